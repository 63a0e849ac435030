// Turns a batch's records into a network whose circulations are the ways that its cartons could
// have moved.
//
// A node is one pharmacy over a run of days, and a new run begins whenever cartons arrive after
// some have left. Cartons come in by shipments, cross by loans, and stay from one run to the next,
// so they never go back in time. Within a day they may move in any order.
import graph
import time { Date }
import ./flows { Circulation, Edge }
import ./records { Count, Loan, Records, Shipment }

// The nodes that every network has. Cartons start at `source`, and all of them reach `sink`.
const source = 0
const sink = 1
const unfound = 2  // What's left at each pharmacy after its last day passes through here.

// The edges that every network has.
const unfound_to_sink = 0
const sink_to_source = 1

// How far a pharmacy's count is believed.
pub type Belief =
  | complete  // It found all that was there.
  | partial   // It may have missed some.
  | ignored
  | unexplained  // It's ignored, but as many cartons may have come by a way that isn't recorded.

pub type Network {
  node_count: Size = 3,
  edges: List<Edge> = [],
  // For each pharmacy that the records name, the edge that carries what's left there uncounted.
  pub readonly leftover_edges: Map<Text, Size> = Map(),
  days: Map<(Text, Date), Day> = Map(),
  count_edges: Map<Text, Size> = Map(),
}

// Cartons arrive at `door`, and are lent or counted from `shelf`. These are one node, except on the
// day of a complete count, when those at the door may have come too late to be counted.
data Day { door: Size, shelf: Size }

pub fn Network.new(records: Records, belief_in: fn(Str) -> Belief) -> Network {
  var network = Network {}
  network.connect(unfound, sink)
  network.connect(sink, source)
  first_date = records.first_date() else return network
  loans = records.loans.filter(loan => loan.date >= first_date)
  for pharmacy, diary in diaries(records.shipments, loans, records.counts) {
    network.add_pharmacy(pharmacy, diary, records.counts.get(pharmacy), belief_in(pharmacy))
  }

  for shipment in records.shipments {
    door = network.day(shipment.pharmacy, shipment.date).door
    network.connect(source, door, least: shipment.cartons, most: shipment.cartons)
  }

  for loan in loans {
    (lender, borrower) =
      (network.day(loan.lender, loan.date), network.day(loan.borrower, loan.date))
    network.connect(lender.shelf, borrower.door, most: loan.cartons)
  }

  network
}

// The days on which something happened at one pharmacy.
data Diary { arrivals: Set<Date> = Set(), departures: Set<Date> = Set() }

fn diaries(shipments: [Shipment], loans: [Loan], counts: Map<Text, Count>) -> Map<Text, Diary> {
  var all = Map<Text, Diary>()
  for shipment in shipments {
    all.get_or_insert(shipment.pharmacy, Diary {}).arrivals.add(shipment.date)
  }

  for loan in loans {
    all.get_or_insert(loan.lender, Diary {}).departures.add(loan.date)
    all.get_or_insert(loan.borrower, Diary {}).arrivals.add(loan.date)
  }

  // Cartons that are counted leave the shelf too.
  for pharmacy, count in counts {
    all.get_or_insert(pharmacy, Diary {}).departures.add(count.date)
  }

  all
}

fn Network.add_pharmacy(edit self, pharmacy: Str, diary: Diary, reply: Count?, belief: Belief) {
  var overnight = @add_node()  // The node whose cartons may still be here on the next day.
  var has_exit = false  // If cartons can already leave that node, later arrivals need a new one.
  if reply is some(count) and belief is :unexplained {
    @connect(source, overnight, most: count.found)
  }

  believed = if belief is :complete | :partial { reply } else { none }
  for date in diary.arrivals.union(diary.departures).keys().sorted() {
    var shelf = overnight
    if has_exit and diary.arrivals.has(date) {
      shelf = @add_node()
      @connect(overnight, shelf)
      has_exit = false
    }

    var door = shelf
    if believed is some(count) and count.date == date {
      @count_edges[pharmacy] = @edges.size
      @connect(shelf, sink, least: count.found, most: count.found)
      if belief is :complete {
        door = @add_node()
        @connect(door, shelf)
      }
    }

    @days[(pharmacy, date)] = Day { door, shelf }
    overnight = door
    if diary.departures.has(date) { has_exit = true }
  }

  @leftover_edges[pharmacy] = @edges.size
  @connect(overnight, unfound)
}

fn Network.add_node(edit self) -> Size {
  @node_count += 1
  @node_count - 1
}

fn Network.connect(edit self, from: Size, to: Size, least: u32 = 0, most: u32? = none) {
  @edges.push(Edge { from, to, least, most })
}

fn Network.day(self, pharmacy: Str, date: Date) -> Day {
  @days.get((pharmacy, date)) else panic("each day in the records has a node")
}

// The edges' capacities for a maximum flow of the cartons that were shipped, in which at most
// `unfound_limit` are left over.
fn Network.capacities(self, unfound_limit: Int) -> List<u32> {
  var capacities = @edges.map(edge => if edge.from == source {
    edge.least
  } else {
    edge.most else u32.max_value()
  })

  capacities[unfound_to_sink] = u32(unfound_limit)
  capacities[sink_to_source] = 0
  capacities
}

fn Network.to_graph(self) -> graph.Network {
  graph.Network.from_edges(@node_count, @edges.map(edge => (Int(edge.from), Int(edge.to))))
    else panic("each edge joins two of the nodes")
}

// A number of cartons by which the counts are off, and the pharmacies whose counts may be the
// cause.
pub data Mismatch { cartons: Int, pharmacies: Set<Text> }

// The fewest of the `found` cartons that can't have reached the pharmacies that counted them.
pub fn Network.excess(self, found: Int) -> Mismatch {
  // Searching backward leaves the counts that can't all be met on the near side of the cut.
  flow = @to_graph().reversed().max_flow(sink, source, @capacities(0))
  Mismatch { cartons: found - flow.total, pharmacies: @counted_before_cut(flow, least_found: 1) }
}

// The fewest cartons that have to be at pharmacies that didn't find them. There must be no excess.
pub fn Network.shortfall(self, shipped: Int, found: Int) -> Mismatch {
  flow = @to_graph().max_flow(source, sink, @capacities(shipped - found))
  Mismatch { cartons: shipped - flow.total, pharmacies: @counted_before_cut(flow, least_found: 0) }
}

fn Network.counted_before_cut(self, flow: graph.Flow, least_found: Int) -> Set<Text> {
  var pharmacies = Set<Text>()
  for pharmacy, index in @count_edges {
    edge = @edges[index]
    if flow.is_source_side[edge.from] and edge.least >= least_found { pharmacies.add(pharmacy) }
  }

  pharmacies
}

// One way in which the cartons could have moved, given how many are left over.
pub fn Network.circulation(self, leftover: Int) -> Circulation {
  flow = @to_graph().max_flow(source, sink, @capacities(leftover))
  var amounts = flow.edge_flows.map(amount => Int(amount))
  amounts[sink_to_source] = flow.total
  Circulation(@node_count, @edges, amounts)
}

// Turns a batch's records into a network whose circulations are the ways that its cartons could
// have moved.
//
// A pharmacy has a node for each day on which something happened there. Cartons come in by
// shipments, cross by loans, and stay from one such day to the next, so they never go back in time.
// Within a day they may move in any order.
import graph
import time { Date }
import ./flows { Circulation, Edge }
import ./records { Records }

// The nodes that every network has. Cartons start at `source`, and all of them reach `sink`.
const source = 0
const sink = 1
const unfound = 2  // What's left at each pharmacy after its last day passes through here.

// The edges that every network has.
const unfound_to_sink = 0
const sink_to_source = 1

const unlimited = u32.max_value()

pub type Network {
  node_count: Size = 3,
  edges: List<Edge> = [],
  // For each pharmacy that the records name, the edge that carries what's left there.
  pub readonly leftover_edges: Map<Text, Size> = Map(),
  shelves: Map<(Text, Date), Size> = Map(),
}

pub fn Network.new(records: Records) -> Network {
  var network = Network {}
  network.connect(unfound, sink)
  network.connect(sink, source)
  for pharmacy, dates in eventful_days(records) {
    network.add_pharmacy(pharmacy, dates.keys().sorted())
  }

  for shipment in records.shipments {
    shelf = network.shelf(shipment.pharmacy, shipment.date)
    network.connect(source, shelf, least: shipment.cartons, most: shipment.cartons)
  }

  for loan in records.loans {
    (from, to) = (network.shelf(loan.lender, loan.date), network.shelf(loan.borrower, loan.date))
    network.connect(from, to, most: loan.cartons)
  }

  network
}

fn eventful_days(records: Records) -> Map<Text, Set<Date>> {
  var days = Map<Text, Set<Date>>()
  for shipment in records.shipments {
    days.get_or_insert(shipment.pharmacy, Set()).add(shipment.date)
  }

  for loan in records.loans {
    days.get_or_insert(loan.lender, Set()).add(loan.date)
    days.get_or_insert(loan.borrower, Set()).add(loan.date)
  }

  days
}

fn Network.add_pharmacy(edit self, pharmacy: Str, dates: [Date]) {
  var overnight: Size? = none  // The node whose cartons may still be here on the next day.
  for date in dates {
    shelf = @add_node()
    @shelves[(pharmacy, date)] = shelf
    if overnight is some(earlier) { @connect(earlier, shelf) }
    overnight = shelf
  }

  @leftover_edges[pharmacy] = @edges.size
  @connect(overnight else panic("a pharmacy in the records has a day"), unfound)
}

fn Network.add_node(edit self) -> Size {
  @node_count += 1
  @node_count - 1
}

fn Network.connect(edit self, from: Size, to: Size, least: u32 = 0, most: u32 = unlimited) {
  @edges.push(Edge { from, to, least, most })
}

fn Network.shelf(self, pharmacy: Str, date: Date) -> Size {
  @shelves.get((pharmacy, date)) else panic("each day in the records has a node")
}

// The edges' capacities for a maximum flow, in which at most `unfound_limit` cartons are left over.
fn Network.capacities(self, unfound_limit: Int) -> List<u32> {
  var capacities = @edges.map(edge => edge.most)
  capacities[unfound_to_sink] = u32(unfound_limit)
  capacities[sink_to_source] = 0
  capacities
}

fn Network.to_graph(self) -> graph.Network {
  graph.Network.from_edges(@node_count, @edges.map(edge => (Int(edge.from), Int(edge.to))))
    else panic("each edge joins two of the nodes")
}

// One way in which the cartons could have moved, given how many are left over.
pub fn Network.circulation(self, leftover: Int) -> Circulation {
  flow = @to_graph().max_flow(source, sink, @capacities(leftover))
  var amounts = flow.edge_flows.map(amount => Int(amount))
  amounts[sink_to_source] = flow.total
  for index, edge in @edges {
    if amounts[index] < edge.least { panic("the cartons can't have moved as the records say") }
  }

  Circulation(@node_count, @edges, amounts)
}

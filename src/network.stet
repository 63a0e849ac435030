// Turns a batch's records into a network whose circulations are the ways that its cartons could
// have moved, and runs maximum flows through it.
import graph
import time { DayNumber }
import ./flows { Circulation, Flow, Range }
import ./histories { History }
import ./places { Place }
import ./promises
import ./records { Count, Dispensing, Loan, Records, Shipment }
import ./timeline { Move, Stop, Timeline }
import ./verdicts { Mismatch, Verdict }

part proofs/network

pub type Network {
  pub readonly records: Records,
  pub readonly verdict: Verdict,  // This says how far each count is believed.
  pub readonly timeline: Timeline,
}
  claim are_moves(@records, @verdict, @timeline.moves)

pub fn Network.new(take records: Records, take verdict: Verdict) -> Network {
  claim identical(result.records, records) and identical(result.verdict, verdict)

  first_day = records.first_day()
  moves = records.shipments.map(shipment_move)
    + records.loans.map(loan_move)
    + records.counts.entry_list().map(it => count_move(it.key, it.value, verdict, first_day))
    + records.dispensings.map(dispensing_move)
  Network { records, verdict, timeline: Timeline(moves) }
}

// The position of the first dispensing among the moves, of which they're the last.
fn Network.first_dispensing(self) -> Size { @timeline.moves.size - @records.dispensings.size }

// The least and the most of the batch that can have ended up at a place.
pub fn Network.share_at(self, circulation: Circulation, place: Place, batch_size: Int) -> Range {
  proved require circulation.edges == @timeline.edges
  proved require batch_size == histories.batch_size(@records)
  claim histories.are_bounds(@records, @verdict, place, result.least, result.most)

  is_chosen = List.filled(@first_dispensing(), false)
    + @records.dispensings.map(it => place.has_patients_of(it.pharmacy))
  owner = place.shelf_owner()
  left = @timeline.tally_range(circulation, is_chosen, owner)
  proof tally_bounds_share(@records, @verdict, @timeline.moves, place, is_chosen, left)
  found = Int(if owner is some(code) { @records.counts.get(code)?.found else 0 } else { 0 })
  if @verdict is :contradiction(_) {
    // The network left the counts out, so the cartons that were found are among these. It also
    // added unexplained ones, which can take a place past the whole batch.
    Range { least: left.least.clamp(found, batch_size), most: left.most.clamp(found, batch_size) }
  } else {
    Range { least: left.least + found, most: left.most + found }
  }
}

fn shipment_move(shipment: Shipment) -> Move {
  to = Stop { pharmacy: shipment.pharmacy, day: shipment.date.day_number() }
  Move { from: none, to, least: shipment.cartons, most: shipment.cartons }
}

fn loan_move(loan: Loan) -> Move {
  day = loan.date.day_number()
  Move {
    from: Stop { pharmacy: loan.lender, day },
    to: Stop { pharmacy: loan.borrower, day },
    most: loan.cartons,
  }
}

fn dispensing_move(dispensing: Dispensing) -> Move {
  from = Stop { pharmacy: dispensing.pharmacy, day: dispensing.date.day_number() }
  Move { from, to: none, most: dispensing.cartons }
}

fn count_move(pharmacy: Str, count: Count, verdict: Verdict, first_day: DayNumber) -> Move {
  // The count is ignored, but if it's in dispute, the excess may have come by an unrecorded way.
  if verdict is :contradiction(excess) {
    most = if excess.pharmacies.has(pharmacy) { min(excess.cartons, count.found) } else { 0 }
    return Move { from: none, to: Stop { pharmacy, day: first_day }, most: u32(most) }
  }

  may_have_missed_some = verdict is :shortfall(short) and short.pharmacies.has(pharmacy)
  Move {
    from: Stop { pharmacy, day: count.date.day_number() },
    to: none,
    least: count.found,
    most: count.found,
    empties_shelf: not may_have_missed_some,
  }
}

// A maximum flow needs the outside to be three nodes. Cartons start at the source and all reach the
// sink, and those that are dispensed, or left at a pharmacy after its last day, pass through
// `unfound`.
fn Network.source(self) -> Size { @timeline.outside() }
fn Network.sink(self) -> Size { @source() + 1 }
fn Network.unfound(self) -> Size { @source() + 2 }

// This has the timeline's edges, and a last one from `unfound` to the sink.
fn Network.to_graph(self) -> graph.Network {
  var ends = List<(Int, Int)>()
  for index, edge in @timeline.edges {
    exit = if index < @first_dispensing() { @sink() } else { @unfound() }
    ends.push((edge.from, if edge.to == @source() { exit } else { edge.to }))
  }

  ends.push((@unfound(), @sink()))
  graph.Network.from_edges(@unfound() + 1, ends) else panic("each edge joins two of the nodes")
}

// The edges' capacities for a maximum flow of the cartons that were shipped, in which at most
// `unfound_limit` are dispensed or left over.
fn Network.capacities(self, unfound_limit: Int) -> List<u32> {
  var capacities = @timeline.edges.map(edge => {
    if edge.from == @source() { edge.least } else { edge.most else u32.max_value() }
  })

  capacities.push(u32(unfound_limit))
  capacities
}

// The fewest of the `found` cartons that can't have reached the pharmacies that counted them.
pub fn Network.excess(self, shipped: Int, found: Int) -> Mismatch {
  claim max(found - shipped, 0) <= result.cartons <= found

  // Searching backward leaves the counts that can't all be met on the near side of the cut.
  flow = @to_graph().reversed().max_flow(@sink(), @source(), @capacities(0))
  if not 0 <= flow.total <= min(shipped, found) { panic("a flow is limited at both of its ends") }
  Mismatch { cartons: found - flow.total, pharmacies: @counted_before_cut(flow, least_found: 1) }
}

// The fewest cartons that have to be at pharmacies that didn't find them. There must be no excess.
pub fn Network.shortfall(self, shipped: Int, found: Int) -> Mismatch {
  flow = @to_graph().max_flow(@source(), @sink(), @capacities(shipped - found))
  Mismatch { cartons: shipped - flow.total, pharmacies: @counted_before_cut(flow, least_found: 0) }
}

fn Network.counted_before_cut(self, flow: graph.Flow, least_found: Int) -> Set<Text> {
  var pharmacies = Set<Text>()
  for index, move in @timeline.moves {
    if move.empties_shelf
        and move.least >= least_found
        and move.from is some(search)
        and flow.is_source_side[@timeline.edges[index].from] {
      pharmacies.add(search.pharmacy)
    }
  }

  pharmacies
}

// One way in which the cartons could have moved, given how many are dispensed or left over.
pub fn Network.circulation(self, leftover: Int) -> Circulation {
  claim result.edges == @timeline.edges

  flow = @to_graph().max_flow(@source(), @sink(), @capacities(leftover))
  amounts = flow.edge_flows[..@timeline.edges.size].map(amount => Int(amount))
  var circulation = Circulation(@timeline.outside() + 1, @timeline.edges, amounts)

  // Otherwise each upper bound has to fetch cartons back from thousands of small dispensings.
  is_dispensing =
    List.filled_by(@timeline.edges.size, i => @first_dispensing() <= i < @timeline.moves.size)
  circulation.drain(is_dispensing, @timeline.outside())
  circulation
}

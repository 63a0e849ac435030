// Works out from a batch's records what each pharmacy's share can be, and which notice it gets.
import ./flows { Circulation }
import ./network { Network }
import ./records { Count, Records }
import ./timeline
import ./verdicts { Mismatch, Verdict }

pub type Status = definite | precautionary | cleared

// Bounds on how many of the batch's cartons ended up at a pharmacy.
pub data Share { at_least: Int, at_most: Int } where 0 <= at_least <= at_most

pub fn Share.status(self) -> Status {
  claim (result is :cleared) == (@at_most == 0)
  claim (result is :definite) == (@at_least > 0)

  if @at_least > 0 { :definite } else if @at_most > 0 { :precautionary } else { :cleared }
}

pub type Trace {
  pub readonly shipped: Int,
  pub readonly found: Int,
  pub readonly verdict: Verdict,
  pub readonly counts: Map<Text, Count>,
  network: Network,
  circulation: Circulation,
}
  claim @circulation.edges == @network.timeline.edges

pub fn Trace.new(records: Records) -> Trace {
  claim result.shipped == records.shipments.sum(shipment => Int(shipment.cartons))
  claim result.found == records.counts.values().sum(count => Int(count.found))
  claim identical(result.counts, records.counts)
  claim if result.found > result.shipped { result.verdict is :contradiction(_) }

  shipped = records.shipments.sum(shipment => Int(shipment.cartons))
  found = records.counts.values().sum(count => Int(count.found))
  trusting = Network(records, :consistent)
  verdict = judge(trusting, shipped, found)
  network = if verdict is :consistent { trusting } else { Network(records, verdict) }
  leftover = if verdict is :contradiction(_) { shipped } else { shipped - found }
  Trace {
    shipped,
    found,
    verdict,
    counts: records.counts,
    circulation: network.circulation(leftover),
    network,
  }
}

fn judge(network: Network, shipped: Int, found: Int) -> Verdict {
  excess = network.excess(found)
  if found > shipped or excess.cartons > 0 { return :contradiction(excess) }
  short = network.shortfall(shipped, found)
  if short.cartons > 0 { :shortfall(short) } else { :consistent }
}

// A count that's too high doesn't account for cartons that can't have been there.
pub fn Trace.unaccounted(self) -> Int {
  @shipped - @found + (if @verdict is :contradiction(excess) { excess.cartons } else { 0 })
}

// This edits only the trace's working state, so the order of calls doesn't matter.
pub fn Trace.share_of(edit self, pharmacy: Str) -> Share {
  // Whatever the other records say, a pharmacy's share includes what it found.
  claim if (old @counts).get(pharmacy) is some(count) { result.at_least >= count.found }

  // However the cartons moved through the network, what the pharmacy ends up with is in bounds.
  claim every plan: flows.Flow {
    if timeline.is_plan(@network.timeline.moves, plan.amounts) {
      left = timeline.stock(@network.timeline.moves, plan.amounts, pharmacy, timeline.dusk)
      if @verdict is :contradiction(_) {
        left <= result.at_most
      } else {
        result.at_least <= left + (@counts.get(pharmacy)?.found else 0) <= result.at_most
      }
    }
  }

  leftover = @network.timeline.final_stock(edit @circulation, pharmacy)
  uncounted = Share { at_least: leftover.least, at_most: leftover.most }
  found = Int(@counts.get(pharmacy)?.found else 0)
  if @verdict is :contradiction(_) {
    // The network left the counts out, so the cartons that were found are among these.
    Share { at_least: max(uncounted.at_least, found), at_most: max(uncounted.at_most, found) }
  } else {
    Share { at_least: uncounted.at_least + found, at_most: uncounted.at_most + found }
  }
}

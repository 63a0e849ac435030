// Works out from a batch's records what each pharmacy's share can be, and which notice it gets.
import json { Json }
import time { Date, DayNumber }
import ./arrivals
import ./flows { Circulation }
import ./histories
import ./network { Network }
import ./places { Place }
import ./pools { pooled }
import ./promises
import ./records { Records }
import ./verdicts { CrossCheck, Mismatch, Verdict }

pub type Status = definite | precautionary | cleared

// Bounds on how many of the batch's cartons ended up at a place.
pub data Share { at_least: Int, at_most: Int } where 0 <= at_least <= at_most
pub Share is Json

pub fn Share.status(self) -> Status {
  claim (result is :cleared) == (@at_most == 0)
  claim (result is :definite) == (@at_least > 0)

  if @at_least > 0 { :definite } else if @at_most > 0 { :precautionary } else { :cleared }
}

pub type Trace {
  pub readonly shipped: Int,
  pub readonly found: Int,
  pub readonly verdict: Verdict,
  pub readonly records: Records,
  pub readonly earliest: Map<Text, Int>,
  network: Network,
  circulation: Circulation,
}
  claim @circulation.edges == @network.timeline.edges
  claim max(@shipped, @found) == histories.batch_size(@records)
  claim histories.are_earliest(@records, @verdict, @earliest)
  claim pools.has_bounds_of(@network.records, @records) and identical(@verdict, @network.verdict)

// `cross_check` is all that a trace knows of other batches. It's empty for a product's only recall.
pub fn Trace.new(take records: Records, cross_check: CrossCheck = CrossCheck {}) -> Trace {
  claim result.shipped == records.shipments.sum(shipment => Int(shipment.cartons))
  claim result.found == records.counts.values().sum(count => Int(count.found))
  claim identical(result.records, records)
  claim if result.found > result.shipped { result.verdict is :contradiction(_) }
  claim identical(
    result.verdict,
    judge(
      Network(pooled(records.confirmed_only()), :consistent),
      cross_check,
      result.shipped,
      result.found,
    ),
  )

  shipped = records.shipments.sum(shipment => Int(shipment.cartons))
  found = records.counts.values().sum(count => Int(count.found))

  // Only confirmed loans can explain a count, but any loan may have carried the batch.
  trusting = Network(pooled(records.confirmed_only()), :consistent)
  verdict = judge(trusting, cross_check, shipped, found)
  network = if verdict is :consistent and records.loans.all(loan => loan.is_confirmed) {
    trusting
  } else {
    drop(trusting)  // A request hasn't the memory for two of the largest networks.
    Network(pooled(records), verdict)
  }

  earliest = arrivals.earliest_days(records, verdict)
  leftover = if verdict is :contradiction(_) { shipped } else { shipped - found }
  Trace {
    shipped,
    found,
    verdict,
    records,
    earliest,
    circulation: network.circulation(leftover),
    network,
  }
}

fn judge(network: Network, cross_check: CrossCheck, shipped: Int, found: Int) -> Verdict {
  if cross_check.excess.cartons > found { panic("no count is over by more than it found") }
  excess = network.excess(shipped, found).joined(cross_check.excess)
  if excess.cartons > 0 { return :contradiction(excess) }

  // Cartons that were found somewhere else aren't missing.
  missing = Mismatch {
    ..cross_check.shortfall,
    cartons: min(cross_check.shortfall.cartons, shipped - found),
  }

  short = network.shortfall(shipped, found).joined(missing)
  if short.cartons > 0 { :shortfall(short) } else { :consistent }
}

// The cartons that are neither found nor certainly dispensed. A count that's too high doesn't
// account for cartons that can't have been there.
pub fn Trace.unaccounted(self) -> Int {
  excess = if @verdict is :contradiction(mismatch) { mismatch.cartons } else { 0 }
  dispensed = @share_at(:all_patients)
  proof promises.none_is_counted_twice(@records, @verdict, dispensed.at_least, dispensed.at_most)
  @shipped - @found + excess - dispensed.at_least
}

pub fn Trace.share_of(self, pharmacy: Str) -> Share {
  // Whatever the other records say, a pharmacy's share includes what it found.
  claim if @records.counts.get(pharmacy) is some(count) { result.at_least >= count.found }

  claim histories.are_bounds(
    @records,
    @verdict,
    :pharmacy(pharmacy),
    result.at_least,
    result.at_most,
  )

  @share_at(:pharmacy(pharmacy))
}

pub fn Trace.share_at(self, place: Place) -> Share {
  claim histories.are_bounds(@records, @verdict, place, result.at_least, result.at_most)

  range = @network.share_at(@circulation, place, batch_size: max(@shipped, @found))
  Share { at_least: range.least, at_most: range.most }
}

// The first date on which the batch could have reached the pharmacy.
pub fn Trace.since(self, pharmacy: Str) -> Date? {
  claim if result is some(date) {
    @earliest.get(pharmacy) == Int(date.day_number())
  } else {
    not @earliest.has(pharmacy)
  }

  Date.from_day_number(DayNumber(try @earliest.get(pharmacy)))
}

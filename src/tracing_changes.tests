// Changes one thing in random records, and checks how far the flags and bounds move.
import random
import ./records { Count, Found, Loan, Records }
import ./sample_records {
  last_day, march, partly_confirmed, pharmacies, every_place, random_dispensing, random_loan,
  random_shipment, small_records, with_dispensings,
}
import ./tracing { Trace }

test "counts that contradict the records lower nobody's upper bound" {
  var rng = random.new(2), contradictions = 0
  for _ in 0..2_000 {
    records = small_records(edit rng)
    (traced, uncounted) = (Trace(records), Trace(Records { ..records, counts: Map() }))
    :contradiction(excess) = traced.verdict else continue
    contradictions += 1
    expect excess.cartons > 0 and not excess.pharmacies.is_empty()
    for pharmacy in pharmacies {
      expect traced.share_of(pharmacy).at_most >= uncounted.share_of(pharmacy).at_most
    }
  }

  expect contradictions > 500
}

test "a lone miscount raises no bound by more than it's wrong, and none past the whole batch" (
  seed: u64,
) {
  var rng = random.new(seed), records = Records { shipments: [] }
  for day in 1..=5 {
    records.shipments.push(random_shipment(edit rng, 4, day, 100))
    records.loans.push(random_loan(edit rng, 4, day, 30))
  }

  (uncounted, error) = (Trace(records), 1 + rng.below(200))
  records.counts["0"] = Count {
    date: march(6),
    found: Found(uncounted.share_of("0").at_most + error),
  }

  traced = Trace(records)
  for pharmacy in pharmacies {
    at_most = traced.share_of(pharmacy).at_most
    expect at_most <= uncounted.share_of(pharmacy).at_most + error
    expect at_most <= max(traced.shipped, traced.found)
  }
}

fn is_no_narrower(wide: Trace, narrow: Trace) -> Bool {
  every_place().all(place => {
    (outer, inner) = (wide.share_at(place), narrow.share_at(place))
    outer.at_least <= inner.at_least and outer.at_most >= inner.at_most
  })
}

test "whatever a borrower says it borrowed, no flag changes and no bound narrows" {
  var rng = random.new(3)
  for number in 0..4_000 {
    var records = partly_confirmed(edit rng, small_records(edit rng))
    if number >= 2_000 { records = with_dispensings(edit rng, records) }
    without = Trace(records)
    loan = random_loan(edit rng, 4, 1 + rng.below(last_day), 4)
    records.loans.insert(rng.below(records.loans.size + 1), Loan { ..loan, is_confirmed: false })
    traced = Trace(records)
    expect traced.verdict == without.verdict and is_no_narrower(traced, without)
    expect traced.unaccounted() >= without.unaccounted()
    if records.dispensings.is_empty() { expect traced.unaccounted() == without.unaccounted() }
  }
}

test "whichever loans are denied, no flag, bound or date changes" {
  var rng = random.new(7)
  for _ in 0..2_000 {
    var records = with_dispensings(edit rng, partly_confirmed(edit rng, small_records(edit rng)))
    before = Trace(records)
    for edit loan in records.loans { loan.is_denied = not loan.is_confirmed and rng.below(3) > 0 }
    after = Trace(records)
    expect after.verdict == before.verdict and after.earliest == before.earliest
    expect every_place().all(place => after.share_at(place) == before.share_at(place))
  }
}

test "a dispensing changes no contradiction, and narrows no bound unless it lessens a shortfall" {
  set_time_limit(120s)
  var rng = random.new(5), lessened = 0
  for _ in 0..10_000 {
    var records = with_dispensings(edit rng, partly_confirmed(edit rng, small_records(edit rng)))
    without = Trace(records)
    records.dispensings.push(random_dispensing(edit rng, 4, 1 + rng.below(last_day), 3))
    traced = Trace(records)
    if traced.verdict == without.verdict {
      expect is_no_narrower(traced, without)
    } else {
      lessened += 1
      expect without.verdict is :shortfall(before)
        and (traced.verdict is :consistent
          or (traced.verdict is :shortfall(after) and after.cartons < before.cartons))
    }
  }

  expect lessened > 50
}

// Checks what a pharmacy is asked and told, on random records.
import random
import ./records { Count, Found }
import ./sample_records {
  last_day, march, partly_confirmed, pharmacies, random_loan, small_records, with_dispensings,
}

test "an instruction asks and tells just what the pharmacy's numbers call for" {
  set_time_limit(120s)
  var rng = random.new(6)
  for _ in 0..5_000 {
    traced = Trace(with_dispensings(edit rng, partly_confirmed(edit rng, small_records(edit rng))))
    for pharmacy in pharmacies {
      standing = Standing(traced, pharmacy)
      text = standing.instruction(traced.records.first_shipment()).lower_ascii()
      (before_reply, rest) = text.cut_text("reply with")
      expect (rest is not none) == standing.needs_count
      expect text.contains("dispensed") == standing.needs_count
      if standing.needs_count {
        since = standing.since else panic("it could have had the batch")
        from = (traced.records.shipments.map(it => it.date) + [since]).sorted()[0]
        expect before_reply.contains("from {from} on")
      }

      for words in ["patients may have", "should be contacted"] {
        expect text.contains(words) == (standing.dispensed.at_most > 0)
      }

      expect text.contains("patients were given") == (standing.dispensed.at_least > 0)
      expect text.contains("no way") == (standing.status is :cleared)
    }
  }
}

// The date from which the pharmacy's instruction asks for its dispensings, if it does.
fn asked_from(traced: Trace, pharmacy: Str) -> Date? {
  text = Standing(traced, pharmacy).instruction(traced.records.first_shipment())
  Date.parse((try text.cut_text("from ").1).first_bytes(10))
}

test "recording just the dispensings that are asked for is enough, whichever loans come to light" {
  var rng = random.new(8), left_out = 0
  for _ in 0..5_000 {
    var all = Records { ..with_dispensings(edit rng, small_records(edit rng)), counts: Map() }
    from = asked_from(Trace(Records { ..all, dispensings: [] }), "0") else continue
    all.counts["0"] = Count { date: march(last_day), found: 0 }
    for _ in 0..3 {
      all.loans.push(random_loan(edit rng, 4, 1 + rng.below(last_day), 2))
    }

    dispensings = all.dispensings.filter(it => it.pharmacy != "0" or it.date >= from)
    left_out += all.dispensings.size - dispensings.size
    (obedient, complete) = (Trace(Records { ..all, dispensings }), Trace(all))
    expect Standing(obedient, "0") == Standing(complete, "0")
  }

  expect left_out > 100
}

// Whether some new count from this pharmacy would leave no contradiction.
fn could_settle(take records: Records, pharmacy: Str) -> Bool {
  for found in 0..=4 {
    records.counts[pharmacy] = Count { date: march(last_day + 1), found: Found(found) }
    if Trace(records).verdict is not :contradiction(_) { return true }
  }

  false
}

test "every pharmacy whose next count could end a contradiction is asked for one" {
  set_time_limit(120s)
  var rng = random.new(9), unnamed = 0
  for _ in 0..60_000 {
    records = with_dispensings(edit rng, partly_confirmed(edit rng, small_records(edit rng)))
    traced = Trace(records)
    :contradiction(excess) = traced.verdict else continue
    for pharmacy in pharmacies {
      if not could_settle(records, pharmacy) { continue }
      if not excess.pharmacies.has(pharmacy) { unnamed += 1 }
      expect Standing(traced, pharmacy).needs_count
    }
  }

  expect unnamed > 20
}

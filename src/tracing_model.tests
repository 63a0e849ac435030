// Checks tracing against a model that shares none of its reasoning, and lists every journey of
// every carton.
import random
import time { Date }
import ./places { Place }
import ./records { Records, Shipment }
import ./sample_records {
  last_day, march, partly_confirmed, pharmacies, every_place, small_records, with_dispensings,
}
import ./tracing { Trace }
import ./verdicts { Mismatch, Verdict }

// The loans that one carton went by, the searches that overlooked it, and where it ended up.
data Journey {
  loans: List<Int> = [],
  missed_by: List<Text> = [],
  pharmacy: Text,
  is_found: Bool = false,
  dispensing: Int? = none,  // The one that gave it to a patient.
}

// Every way for a journey to go on from `day`.
fn endings(records: Records, journey: Journey, day: Int, came_today: Bool) -> List<Journey> {
  if day > last_day { return [journey] }

  var all = List<Journey>()
  for index, loan in records.loans {
    if loan.date == march(day)
        and loan.lender == journey.pharmacy
        and not journey.loans.has(index) {
      lent = Journey { ..journey, loans: journey.loans + [index], pharmacy: loan.borrower }
      all += endings(records, lent, day, true)
    }
  }

  for index, dispensing in records.dispensings {
    if dispensing.date == march(day) and dispensing.pharmacy == journey.pharmacy {
      all.push(Journey { ..journey, dispensing: index })
    }
  }

  var staying = journey
  if records.counts.get(journey.pharmacy)?.date == march(day) {
    all.push(Journey { ..journey, is_found: true })
    if not came_today { staying.missed_by.push(journey.pharmacy) }
  }

  all + endings(records, staying, day + 1, false)
}

// What the journeys of some cartons add up to. Each list is sorted, so that equal ones are merged.
data Outcome {
  loans: List<Int> = [],
  dispensings: List<Int> = [],
  ended_at: List<Text> = [],
  found_at: List<Text> = [],
  missed_by: List<Text> = [],
  first_missed_by: List<Text> = [],  // One entry for each carton that a search overlooked.
  has_late_find: Bool = false,       // Whether one of those was lent on, and then found.
}

fn Outcome.with_carton(self, journey: Journey) -> Outcome {
  Outcome {
    loans: (@loans + journey.loans).sorted(),
    dispensings: if journey.dispensing is some(index) {
      (@dispensings + [index]).sorted()
    } else {
      @dispensings
    },
    ended_at: (@ended_at + [journey.pharmacy]).sorted(),
    found_at: if journey.is_found { (@found_at + [journey.pharmacy]).sorted() } else { @found_at },
    missed_by: (@missed_by + journey.missed_by).sorted(),
    first_missed_by: (@first_missed_by + journey.missed_by.first_items(1)).sorted(),
    has_late_find: @has_late_find or (journey.is_found and not journey.missed_by.is_empty()),
  }
}

fn Outcome.has_room_for(self, records: Records, journey: Journey) -> Bool {
  if journey.dispensing is some(index)
      and @dispensings.count(it => it == index) == records.dispensings[index].cartons {
    return false
  }

  journey.loans.all(loan => @loans.count(it => it == loan) < records.loans[loan].cartons)
}

// How many cartons end up at the place, but no fewer than were found there or more than `limit`.
fn Outcome.share_at(self, records: Records, place: Place, limit: Int) -> Int {
  code = match place {
    :pharmacy(code) | :shelf(code) | :patients(code) => code
    :all_patients => return min(@dispensings.size, limit)
  }

  dispensed = @dispensings.count(index => records.dispensings[index].pharmacy == code)
  if place is :patients(_) { return min(dispensed, limit) }
  here = @ended_at.count(end => end == code) - if place is :shelf(_) { dispensed } else { 0 }
  here.clamp(records.counts.get(code)?.found else 0, limit)
}

// Adds a carton that starts as `shipment` does, in each way that overloads no loan or dispensing.
fn add_carton(records: Records, outcomes: [Outcome], shipment: Shipment) -> List<Outcome> {
  var longer = Set<Outcome>()
  for journey in endings(
    records,
    Journey { pharmacy: shipment.pharmacy },
    shipment.date.day,
    true,
  ) {
    for outcome in outcomes {
      if outcome.has_room_for(records, journey) { longer.add(outcome.with_carton(journey)) }
    }
  }

  longer.keys()
}

// All that the shipments and loans allow, whatever the searches found or overlooked.
fn all_outcomes(records: Records) -> List<Outcome> {
  var all: List<Outcome> = [Outcome {}]
  for shipment in records.shipments {
    for _ in 0..shipment.cartons { all = add_carton(records, all, shipment) }
  }

  all
}

// The pharmacy once for each carton that it says it found and that this outcome doesn't give it.
fn Outcome.unmet(self, records: Records) -> List<Text> {
  var unmet = List<Text>()
  for pharmacy, count in records.counts {
    for _ in @found_at.count(it => it == pharmacy)..count.found { unmet.push(pharmacy) }
  }

  unmet
}

// The outcomes in which each search found just what its count says.
fn as_counted(records: Records) -> List<Outcome> {
  found = records.counts.values().sum(count => Int(count.found))
  all_outcomes(records).filter(it => it.found_at.size == found and it.unmet(records).is_empty())
}

// Each explanation lists a pharmacy for each carton that's amiss. This is the size of the simplest
// ones, and everyone whom any of those names.
fn simplest(explanations: [List<Text>]) -> Mismatch {
  cartons = explanations.map(it => it.size).min() else panic("there's an explanation")
  named = explanations.filter(it => it.size == cartons).flat_map(it => it)
  Mismatch { cartons, pharmacies: Set.of(named) }
}

// A carton that got past one search can't explain a later find, and nor can an unconfirmed loan.
fn model_verdict(all_records: Records) -> Verdict {
  records = Records { ..all_records, loans: all_records.loans.filter(it => it.is_confirmed) }
  excess =
    simplest(all_outcomes(records).filter(it => not it.has_late_find).map(it => it.unmet(records)))
  if excess.cartons > 0 { return :contradiction(excess) }
  short =
    simplest(as_counted(records).filter(it => not it.has_late_find).map(it => it.first_missed_by))
  if short.cartons > 0 { :shortfall(short) } else { :consistent }
}

// The outcomes that NOTES.md says the bounds have to cover.
fn possible_outcomes(records: Records, verdict: Verdict) -> List<Outcome> {
  match verdict {
    :consistent => as_counted(records).filter(it => it.missed_by.is_empty())
    :shortfall(short) =>
      as_counted(records).filter(it => it.missed_by.all(code => short.pharmacies.has(code)))
    :contradiction(excess) => {
      uncounted = Records { ..records, counts: Map() }
      dates = records.shipments.map(it => it.date) + records.counts.values().map(it => it.date)
      date = dates.min() else panic("there's a count")
      var all = all_outcomes(uncounted)
      for pharmacy in excess.pharmacies {
        for _ in 0..min(excess.cartons, records.counts.get(pharmacy)?.found else 0) {
          all = Set.of(all + add_carton(uncounted, all, Shipment { pharmacy, date, cartons: 1 }))
            .keys()
        }
      }

      all
    }
  }
}

// The first day on which one carton, which no search stops, can be at the pharmacy.
fn model_since(records: Records, verdict: Verdict, pharmacy: Str) -> Date? {
  var starts = records.shipments
  if verdict is :contradiction(excess) {
    dates = records.shipments.map(it => it.date) + records.counts.values().map(it => it.date)
    date = dates.min() else panic("there's a count")
    for named in excess.pharmacies { starts.push(Shipment { pharmacy: named, date, cartons: 1 }) }
  }

  var arrivals = List<Date>()
  loans_only = Records { shipments: [], loans: records.loans }
  for start in starts {
    for journey in endings(loans_only, Journey { pharmacy: start.pharmacy }, start.date.day, true) {
      if journey.pharmacy != pharmacy { continue }
      arrivals.push(journey.loans.last().map(index => records.loans[index].date) else start.date)
    }
  }

  arrivals.min()
}

// Returns the trace, if it's what the model gives.
fn checked_trace(records: Records) -> Trace {
  verdict = model_verdict(records)
  traced = Trace(records)
  expect traced.verdict == verdict
  expect 0 <= traced.unaccounted() <= traced.shipped

  // As many cartons are accounted for as can have been found where the counts say, and as have to
  // have been dispensed.
  possible = possible_outcomes(records, verdict)
  most_met = traced.found - (if verdict is :contradiction(excess) { excess.cartons } else { 0 })
  expect possible.map(it => it.dispensings.size).min()
    == traced.shipped - most_met - traced.unaccounted()

  for place in every_place() {
    shares = possible.map(it => it.share_at(records, place, max(traced.shipped, traced.found)))
    share = traced.share_at(place)
    expect shares.min() == share.at_least and shares.max() == share.at_most
  }

  for pharmacy in pharmacies {
    expect traced.since(pharmacy) == model_since(records, verdict, pharmacy)
  }

  traced
}

test "the verdict and the bounds are exactly those of a model of every carton's journey" {
  set_time_limit(120s)
  var rng = random.new(1), with_counts = 0, shortfalls = 0, contradictions = 0
  for number in 0..15_000 {
    var records = small_records(edit rng)
    if number >= 10_000 { records = partly_confirmed(edit rng, records) }
    match checked_trace(records).verdict {
      :consistent => if not records.counts.is_empty() { with_counts += 1 }
      :shortfall(_) => shortfalls += 1
      :contradiction(_) => contradictions += 1
    }
  }

  expect with_counts > 1_000 and shortfalls > 400 and contradictions > 1_000
}

test "they're also those of the model when cartons may have been dispensed" {
  set_time_limit(120s)
  var rng = random.new(4), certain = 0, shortfalls = 0, contradictions = 0
  for number in 0..15_000 {
    var records = with_dispensings(edit rng, small_records(edit rng))
    if number >= 10_000 { records = partly_confirmed(edit rng, records) }
    traced = checked_trace(records)
    dispensed = traced.share_at(:all_patients)
    if dispensed.at_least > 0 { certain += 1 }
    if dispensed.at_most > 0 and traced.verdict is :shortfall(_) { shortfalls += 1 }
    if dispensed.at_most > 0 and traced.verdict is :contradiction(_) { contradictions += 1 }
  }

  expect certain > 100 and shortfalls > 200 and contradictions > 1_000
}

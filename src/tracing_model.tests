// Checks tracing against two things that share none of its reasoning: a model that lists every
// journey of every carton, and simulated pharmacies where the truth is known.
import random { Rng }
import time { Date }
import ./places { Place }
import ./records { Cartons, Count, Dispensing, Found, Loan, Records, Shipment }
import ./standing { Standing }
import ./tracing { Trace }
import ./verdicts { Mismatch, Verdict }

fn march(day: Int) -> Date { Date.of(2027, 3, day) else panic("that's a date") }

fn random_shipment(edit rng: Rng, town_size: Int, day: Int, most: Int) -> Shipment {
  Shipment {
    pharmacy: "{rng.below(town_size)}",
    date: march(day),
    cartons: Cartons(1 + rng.below(most)),
  }
}

fn random_loan(edit rng: Rng, town_size: Int, day: Int, most: Int) -> Loan {
  lender = rng.below(town_size)
  borrower = (lender + 1 + rng.below(town_size - 1)) % town_size
  Loan {
    lender: "{lender}",
    borrower: "{borrower}",
    date: march(day),
    cartons: Cartons(1 + rng.below(most)),
  }
}

fn random_dispensing(edit rng: Rng, town_size: Int, day: Int, most: Int) -> Dispensing {
  Dispensing {
    pharmacy: "{rng.below(town_size)}",
    date: march(day),
    cartons: Cartons(1 + rng.below(most)),
  }
}

// The same records, with up to five small dispensings.
fn with_dispensings(edit rng: Rng, take records: Records) -> Records {
  for _ in 0..rng.below(6) {
    records.dispensings.push(random_dispensing(edit rng, 4, 1 + rng.below(last_day), 2))
  }

  records
}

// The same records, but with about a third of the loans vouched for only by their borrowers.
fn partly_confirmed(edit rng: Rng, take records: Records) -> Records {
  for edit loan in records.loans { loan.is_confirmed = rng.below(3) > 0 }
  records
}

const last_day = 4

const pharmacies: List<Text> = ["0", "1", "2", "3"]

fn places() -> List<Place> {
  var all: List<Place> = [:all_patients]
  for code in pharmacies { all += [:pharmacy(code), :shelf(code), :patients(code)] }
  all
}

// The loans that one carton went by, the searches that overlooked it, and where it ended up.
data Journey {
  loans: List<Int> = [],
  missed_by: List<Text> = [],
  pharmacy: Text,
  is_found: Bool = false,
  dispensing: Int? = none,  // The one that gave it to a patient.
}

// Every way for a journey to go on from `day`.
fn endings(records: Records, journey: Journey, day: Int, came_today: Bool) -> List<Journey> {
  if day > last_day { return [journey] }

  var all = List<Journey>()
  for index, loan in records.loans {
    if loan.date == march(day)
        and loan.lender == journey.pharmacy
        and not journey.loans.has(index) {
      lent = Journey { ..journey, loans: journey.loans + [index], pharmacy: loan.borrower }
      all += endings(records, lent, day, true)
    }
  }

  for index, dispensing in records.dispensings {
    if dispensing.date == march(day) and dispensing.pharmacy == journey.pharmacy {
      all.push(Journey { ..journey, dispensing: index })
    }
  }

  var staying = journey
  if records.counts.get(journey.pharmacy)?.date == march(day) {
    all.push(Journey { ..journey, is_found: true })
    if not came_today { staying.missed_by.push(journey.pharmacy) }
  }

  all + endings(records, staying, day + 1, false)
}

// What the journeys of some cartons add up to. Each list is sorted, so that equal ones are merged.
data Outcome {
  loans: List<Int> = [],
  dispensings: List<Int> = [],
  ended_at: List<Text> = [],
  found_at: List<Text> = [],
  missed_by: List<Text> = [],
  first_missed_by: List<Text> = [],  // One entry for each carton that a search overlooked.
  has_late_find: Bool = false,       // Whether one of those was lent on, and then found.
}

fn Outcome.with_carton(self, journey: Journey) -> Outcome {
  Outcome {
    loans: (@loans + journey.loans).sorted(),
    dispensings: if journey.dispensing is some(index) {
      (@dispensings + [index]).sorted()
    } else {
      @dispensings
    },
    ended_at: (@ended_at + [journey.pharmacy]).sorted(),
    found_at: if journey.is_found { (@found_at + [journey.pharmacy]).sorted() } else { @found_at },
    missed_by: (@missed_by + journey.missed_by).sorted(),
    first_missed_by: (@first_missed_by + journey.missed_by.first_items(1)).sorted(),
    has_late_find: @has_late_find or (journey.is_found and not journey.missed_by.is_empty()),
  }
}

fn Outcome.has_room_for(self, records: Records, journey: Journey) -> Bool {
  if journey.dispensing is some(index)
      and @dispensings.count(it => it == index) == records.dispensings[index].cartons {
    return false
  }

  journey.loans.all(loan => @loans.count(it => it == loan) < records.loans[loan].cartons)
}

// How many cartons end up at the place, but no fewer than were found there or more than `limit`.
fn Outcome.share_at(self, records: Records, place: Place, limit: Int) -> Int {
  code = match place {
    :pharmacy(code) | :shelf(code) | :patients(code) => code
    :all_patients => return min(@dispensings.size, limit)
  }

  dispensed = @dispensings.count(index => records.dispensings[index].pharmacy == code)
  if place is :patients(_) { return min(dispensed, limit) }
  here = @ended_at.count(end => end == code) - if place is :shelf(_) { dispensed } else { 0 }
  here.clamp(records.counts.get(code)?.found else 0, limit)
}

// Adds a carton that starts as `shipment` does, in each way that overloads no loan or dispensing.
fn add_carton(records: Records, outcomes: [Outcome], shipment: Shipment) -> List<Outcome> {
  var longer = Set<Outcome>()
  for journey in endings(
    records,
    Journey { pharmacy: shipment.pharmacy },
    shipment.date.day,
    true,
  ) {
    for outcome in outcomes {
      if outcome.has_room_for(records, journey) { longer.add(outcome.with_carton(journey)) }
    }
  }

  longer.keys()
}

// All that the shipments and loans allow, whatever the searches found or overlooked.
fn all_outcomes(records: Records) -> List<Outcome> {
  var all: List<Outcome> = [Outcome {}]
  for shipment in records.shipments {
    for _ in 0..shipment.cartons { all = add_carton(records, all, shipment) }
  }

  all
}

// The pharmacy once for each carton that it says it found and that this outcome doesn't give it.
fn Outcome.unmet(self, records: Records) -> List<Text> {
  var unmet = List<Text>()
  for pharmacy, count in records.counts {
    for _ in @found_at.count(it => it == pharmacy)..count.found { unmet.push(pharmacy) }
  }

  unmet
}

// The outcomes in which each search found just what its count says.
fn as_counted(records: Records) -> List<Outcome> {
  found = records.counts.values().sum(count => Int(count.found))
  all_outcomes(records).filter(it => it.found_at.size == found and it.unmet(records).is_empty())
}

// Each explanation lists a pharmacy for each carton that's amiss. This is the size of the simplest
// ones, and everyone whom any of those names.
fn simplest(explanations: [List<Text>]) -> Mismatch {
  cartons = explanations.map(it => it.size).min() else panic("there's an explanation")
  named = explanations.filter(it => it.size == cartons).flat_map(it => it)
  Mismatch { cartons, pharmacies: Set.of(named) }
}

// A carton that got past one search can't explain a later find, and nor can an unconfirmed loan.
fn model_verdict(all_records: Records) -> Verdict {
  records = Records { ..all_records, loans: all_records.loans.filter(it => it.is_confirmed) }
  excess =
    simplest(all_outcomes(records).filter(it => not it.has_late_find).map(it => it.unmet(records)))
  if excess.cartons > 0 { return :contradiction(excess) }
  short =
    simplest(as_counted(records).filter(it => not it.has_late_find).map(it => it.first_missed_by))
  if short.cartons > 0 { :shortfall(short) } else { :consistent }
}

// The outcomes that NOTES.md says the bounds have to cover.
fn possible_outcomes(records: Records, verdict: Verdict) -> List<Outcome> {
  match verdict {
    :consistent => as_counted(records).filter(it => it.missed_by.is_empty())
    :shortfall(short) =>
      as_counted(records).filter(it => it.missed_by.all(code => short.pharmacies.has(code)))
    :contradiction(excess) => {
      uncounted = Records { ..records, counts: Map() }
      dates = records.shipments.map(it => it.date) + records.counts.values().map(it => it.date)
      date = dates.min() else panic("there's a count")
      var all = all_outcomes(uncounted)
      for pharmacy in excess.pharmacies {
        for _ in 0..min(excess.cartons, records.counts.get(pharmacy)?.found else 0) {
          all = Set.of(all + add_carton(uncounted, all, Shipment { pharmacy, date, cartons: 1 }))
            .keys()
        }
      }

      all
    }
  }
}

fn small_records(edit rng: Rng) -> Records {
  var records = Records { shipments: [] }
  for _ in 0..=rng.below(2) {
    records.shipments.push(random_shipment(edit rng, 4, 1 + rng.below(3), 2))
  }

  for _ in 0..rng.below(7) {
    records.loans.push(random_loan(edit rng, 4, 1 + rng.below(last_day), 2))
  }

  for _ in 0..rng.below(4) {
    records.counts["{rng.below(4)}"] = Count {
      date: march(1 + rng.below(last_day)),
      found: Found(rng.below(5) / 2),
    }
  }

  records
}

// The first day on which one carton, which no search stops, can be at the pharmacy.
fn model_since(records: Records, verdict: Verdict, pharmacy: Str) -> Date? {
  var starts = records.shipments
  if verdict is :contradiction(excess) {
    dates = records.shipments.map(it => it.date) + records.counts.values().map(it => it.date)
    date = dates.min() else panic("there's a count")
    for named in excess.pharmacies { starts.push(Shipment { pharmacy: named, date, cartons: 1 }) }
  }

  var arrivals = List<Date>()
  loans_only = Records { shipments: [], loans: records.loans }
  for start in starts {
    for journey in endings(loans_only, Journey { pharmacy: start.pharmacy }, start.date.day, true) {
      if journey.pharmacy != pharmacy { continue }
      arrivals.push(journey.loans.last().map(index => records.loans[index].date) else start.date)
    }
  }

  arrivals.min()
}

// Returns the trace, if it's what the model gives.
fn checked_trace(records: Records) -> Trace {
  verdict = model_verdict(records)
  traced = Trace(records)
  expect traced.verdict == verdict
  expect 0 <= traced.unaccounted() <= traced.shipped

  // As many cartons are accounted for as can have been found where the counts say, and as have to
  // have been dispensed.
  possible = possible_outcomes(records, verdict)
  most_met = traced.found - (if verdict is :contradiction(excess) { excess.cartons } else { 0 })
  expect possible.map(it => it.dispensings.size).min()
    == traced.shipped - most_met - traced.unaccounted()

  for place in places() {
    shares = possible.map(it => it.share_at(records, place, max(traced.shipped, traced.found)))
    share = traced.share_at(place)
    expect shares.min() == share.at_least and shares.max() == share.at_most
  }

  for pharmacy in pharmacies {
    expect traced.since(pharmacy) == model_since(records, verdict, pharmacy)
  }

  traced
}

test "the verdict and the bounds are exactly those of a model of every carton's journey" {
  set_time_limit(120s)
  var rng = random.new(1), with_counts = 0, shortfalls = 0, contradictions = 0
  for number in 0..15_000 {
    var records = small_records(edit rng)
    if number >= 10_000 { records = partly_confirmed(edit rng, records) }
    match checked_trace(records).verdict {
      :consistent => if not records.counts.is_empty() { with_counts += 1 }
      :shortfall(_) => shortfalls += 1
      :contradiction(_) => contradictions += 1
    }
  }

  expect with_counts > 1_000 and shortfalls > 400 and contradictions > 1_000
}

test "they're also those of the model when cartons may have been dispensed" {
  set_time_limit(120s)
  var rng = random.new(4), certain = 0, shortfalls = 0, contradictions = 0
  for number in 0..15_000 {
    var records = with_dispensings(edit rng, small_records(edit rng))
    if number >= 10_000 { records = partly_confirmed(edit rng, records) }
    traced = checked_trace(records)
    dispensed = traced.share_at(:all_patients)
    if dispensed.at_least > 0 { certain += 1 }
    if dispensed.at_most > 0 and traced.verdict is :shortfall(_) { shortfalls += 1 }
    if dispensed.at_most > 0 and traced.verdict is :contradiction(_) { contradictions += 1 }
  }

  expect certain > 100 and shortfalls > 200 and contradictions > 1_000
}

test "an instruction asks and tells just what the pharmacy's numbers call for" {
  set_time_limit(120s)
  var rng = random.new(6)
  for _ in 0..5_000 {
    traced = Trace(with_dispensings(edit rng, partly_confirmed(edit rng, small_records(edit rng))))
    for pharmacy in pharmacies {
      standing = Standing(traced, pharmacy)
      text = standing.instruction(traced.records.first_shipment()).lower_ascii()
      (before_reply, rest) = text.cut_text("reply with")
      expect (rest is not none) == standing.needs_count
      expect text.contains("dispensed") == standing.needs_count
      if standing.needs_count {
        since = standing.since else panic("it could have had the batch")
        from = (traced.records.shipments.map(it => it.date) + [since]).sorted()[0]
        expect before_reply.contains("from {from} on")
      }

      for words in ["patients may have", "should be contacted"] {
        expect text.contains(words) == (standing.dispensed.at_most > 0)
      }

      expect text.contains("patients were given") == (standing.dispensed.at_least > 0)
      expect text.contains("no way") == (standing.status is :cleared)
    }
  }
}

// The date from which the pharmacy's instruction asks for its dispensings, if it does.
fn asked_from(traced: Trace, pharmacy: Str) -> Date? {
  text = Standing(traced, pharmacy).instruction(traced.records.first_shipment())
  Date.parse((try text.cut_text("from ").1).first_bytes(10))
}

test "recording just the dispensings that are asked for is enough, whichever loans come to light" {
  var rng = random.new(8), left_out = 0
  for _ in 0..5_000 {
    var all = Records { ..with_dispensings(edit rng, small_records(edit rng)), counts: Map() }
    from = asked_from(Trace(Records { ..all, dispensings: [] }), "0") else continue
    all.counts["0"] = Count { date: march(last_day), found: 0 }
    for _ in 0..3 {
      all.loans.push(random_loan(edit rng, 4, 1 + rng.below(last_day), 2))
    }

    dispensings = all.dispensings.filter(it => it.pharmacy != "0" or it.date >= from)
    left_out += all.dispensings.size - dispensings.size
    (obedient, complete) = (Trace(Records { ..all, dispensings }), Trace(all))
    expect Standing(obedient, "0") == Standing(complete, "0")
  }

  expect left_out > 100
}

test "counts that contradict the records lower nobody's upper bound" {
  var rng = random.new(2), contradictions = 0
  for _ in 0..2_000 {
    records = small_records(edit rng)
    (traced, uncounted) = (Trace(records), Trace(Records { ..records, counts: Map() }))
    :contradiction(excess) = traced.verdict else continue
    contradictions += 1
    expect excess.cartons > 0 and not excess.pharmacies.is_empty()
    for pharmacy in pharmacies {
      expect traced.share_of(pharmacy).at_most >= uncounted.share_of(pharmacy).at_most
    }
  }

  expect contradictions > 500
}

// Whether some new count from this pharmacy would leave no contradiction.
fn could_settle(take records: Records, pharmacy: Str) -> Bool {
  for found in 0..=4 {
    records.counts[pharmacy] = Count { date: march(last_day + 1), found: Found(found) }
    if Trace(records).verdict is not :contradiction(_) { return true }
  }

  false
}

test "every pharmacy whose next count could end a contradiction is asked for one" {
  set_time_limit(120s)
  var rng = random.new(9), unnamed = 0
  for _ in 0..60_000 {
    records = with_dispensings(edit rng, partly_confirmed(edit rng, small_records(edit rng)))
    traced = Trace(records)
    :contradiction(excess) = traced.verdict else continue
    for pharmacy in pharmacies {
      if not could_settle(records, pharmacy) { continue }
      if not excess.pharmacies.has(pharmacy) { unnamed += 1 }
      expect Standing(traced, pharmacy).needs_count
    }
  }

  expect unnamed > 20
}

test "a lone miscount raises no bound by more than it's wrong, and none past the whole batch" (
  seed: u64,
) {
  var rng = random.new(seed), records = Records { shipments: [] }
  for day in 1..=5 {
    records.shipments.push(random_shipment(edit rng, 4, day, 100))
    records.loans.push(random_loan(edit rng, 4, day, 30))
  }

  (uncounted, error) = (Trace(records), 1 + rng.below(200))
  records.counts["0"] = Count {
    date: march(6),
    found: Found(uncounted.share_of("0").at_most + error),
  }

  traced = Trace(records)
  for pharmacy in pharmacies {
    at_most = traced.share_of(pharmacy).at_most
    expect at_most <= uncounted.share_of(pharmacy).at_most + error
    expect at_most <= max(traced.shipped, traced.found)
  }
}

fn is_no_narrower(wide: Trace, narrow: Trace) -> Bool {
  places().all(place => {
    (outer, inner) = (wide.share_at(place), narrow.share_at(place))
    outer.at_least <= inner.at_least and outer.at_most >= inner.at_most
  })
}

test "whatever a borrower says it borrowed, no flag changes and no bound narrows" {
  var rng = random.new(3)
  for number in 0..4_000 {
    var records = partly_confirmed(edit rng, small_records(edit rng))
    if number >= 2_000 { records = with_dispensings(edit rng, records) }
    without = Trace(records)
    loan = random_loan(edit rng, 4, 1 + rng.below(last_day), 4)
    records.loans.insert(rng.below(records.loans.size + 1), Loan { ..loan, is_confirmed: false })
    traced = Trace(records)
    expect traced.verdict == without.verdict and is_no_narrower(traced, without)
    expect traced.unaccounted() >= without.unaccounted()
    if records.dispensings.is_empty() { expect traced.unaccounted() == without.unaccounted() }
  }
}

test "whichever loans are denied, no flag, bound or date changes" {
  var rng = random.new(7)
  for _ in 0..2_000 {
    var records = with_dispensings(edit rng, partly_confirmed(edit rng, small_records(edit rng)))
    before = Trace(records)
    for edit loan in records.loans { loan.is_denied = not loan.is_confirmed and rng.below(3) > 0 }
    after = Trace(records)
    expect after.verdict == before.verdict and after.earliest == before.earliest
    expect places().all(place => after.share_at(place) == before.share_at(place))
  }
}

test "a dispensing changes no contradiction, and narrows no bound unless it lessens a shortfall" {
  set_time_limit(120s)
  var rng = random.new(5), lessened = 0
  for _ in 0..10_000 {
    var records = with_dispensings(edit rng, partly_confirmed(edit rng, small_records(edit rng)))
    without = Trace(records)
    records.dispensings.push(random_dispensing(edit rng, 4, 1 + rng.below(last_day), 3))
    traced = Trace(records)
    if traced.verdict == without.verdict {
      expect is_no_narrower(traced, without)
    } else {
      lessened += 1
      expect without.verdict is :shortfall(before)
        and (traced.verdict is :consistent
          or (traced.verdict is :shortfall(after) and after.cartons < before.cartons))
    }
  }

  expect lessened > 50
}

// What really happened to a batch, and what was written down.
data World {
  records: Records = Records { shipments: [] },
  shelves: Map<Text, Int> = Map(),
  patients: Map<Text, Int> = Map(),
}

const world_size = 12

type Dispenses = nothing | on_record | off_record

// Takes any number of cartons off a shelf, up to `most`.
fn World.take_some(edit self, edit rng: Rng, pharmacy: Str, most: Int) -> Int {
  edit shelf = @shelves.get_or_insert(pharmacy, 0)
  taken = rng.below(min(shelf, most) + 1)
  shelf -= taken
  taken
}

fn World.step(edit self, edit rng: Rng, day: Int, dispenses: Dispenses) {
  pharmacy = "{rng.below(world_size)}"
  match rng.below(10) {
    0 => {
      shipment = random_shipment(edit rng, world_size, day, 20)
      @shelves.get_or_insert(shipment.pharmacy, 0) += shipment.cartons
      @records.shipments.push(shipment)
    }
    1 | 2 => {
      found = replace(edit @shelves.get_or_insert(pharmacy, 0), 0) + @found_at(pharmacy)
      @records.counts[pharmacy] = Count { date: march(day), found: Found(found) }
    }
    3 => if dispenses is not :nothing {
      dispensing = random_dispensing(edit rng, world_size, day, 8)
      given = @take_some(edit rng, dispensing.pharmacy, dispensing.cartons)
      if dispenses is :on_record {
        @patients.get_or_insert(dispensing.pharmacy, 0) += given
        @records.dispensings.push(dispensing)
      }
    }
    else => {
      loan = random_loan(edit rng, world_size, day, 8)
      lent = @take_some(edit rng, loan.lender, loan.cartons)
      @shelves.get_or_insert(loan.borrower, 0) += lent
      @records.loans.push(loan)
    }
  }
}

fn World.found_at(self, pharmacy: Str) -> Int { @records.counts.get(pharmacy)?.found else 0 }

fn World.check_bounds(self, traced: Trace, dispenses: Dispenses) {
  var truths: List<(Place, Int)> = [(:all_patients, @patients.values().sum())]
  for code, on_shelf in @shelves {
    (held, given) = (on_shelf + @found_at(code), @patients.get(code) else 0)
    truths += [(:shelf(code), held), (:patients(code), given), (:pharmacy(code), held + given)]
    if held + given > 0 { expect traced.share_of(code).status() is not :cleared }
  }

  for (place, cartons) in truths {
    share = traced.share_at(place)
    expect cartons <= share.at_most and (dispenses is :off_record or cartons >= share.at_least)
  }
}

test "honest counts never clear a pharmacy that has the batch, even if some was dispensed" (
  seed: u64,
  dispenses: Dispenses,
) {
  var rng = random.new(seed), world = World {}
  for day in 1..=15 {
    for _ in 0..6 { world.step(edit rng, day, dispenses) }

    traced = Trace(world.records)
    expect traced.verdict is :consistent
      or (dispenses is :off_record and traced.verdict is :shortfall(_))
    world.check_bounds(traced, dispenses)
    world.check_bounds(Trace(partly_confirmed(edit rng, world.records)), dispenses)
  }
}

// Checks tracing against two things that share none of its reasoning: a model that lists every
// journey of every carton, and simulated pharmacies where the truth is known.
import random { Rng }
import time { Date }
import ./records { Cartons, Count, Found, Loan, Records, Shipment }
import ./tracing { Trace }

fn march(day: Int) -> Date { Date.of(2027, 3, day) else panic("that's a date") }

fn random_shipment(edit rng: Rng, pharmacies: Int, day: Int, most: Int) -> Shipment {
  Shipment {
    pharmacy: "{rng.below(pharmacies)}",
    date: march(day),
    cartons: Cartons(1 + rng.below(most)),
  }
}

fn random_loan(edit rng: Rng, pharmacies: Int, day: Int, most: Int) -> Loan {
  lender = rng.below(pharmacies)
  borrower = (lender + 1 + rng.below(pharmacies - 1)) % pharmacies
  Loan {
    lender: "{lender}",
    borrower: "{borrower}",
    date: march(day),
    cartons: Cartons(1 + rng.below(most)),
  }
}

const last_day = 4

// The loans that one carton went by, and where it ended up.
data Journey { loans: List<Int> = [], pharmacy: Text, is_found: Bool = false }

// Every way for a journey to go on from `day`.
fn endings(records: Records, journey: Journey, day: Int, came_today: Bool) -> List<Journey> {
  if day > last_day { return [journey] }

  var all = List<Journey>()
  for index, loan in records.loans {
    if loan.date == march(day)
        and loan.lender == journey.pharmacy
        and not journey.loans.has(index) {
      lent = Journey { loans: journey.loans + [index], pharmacy: loan.borrower }
      all += endings(records, lent, day, true)
    }
  }

  is_searched = records.counts.get(journey.pharmacy)?.date == march(day)
  if is_searched { all.push(Journey { ..journey, is_found: true }) }
  if came_today or not is_searched { all += endings(records, journey, day + 1, false) }
  all
}

// Each history has a journey for every carton, and agrees with all of the loans and counts.
fn histories(records: Records) -> List<List<Journey>> {
  var all: List<List<Journey>> = [[]]
  for shipment in records.shipments {
    journeys = endings(records, Journey { pharmacy: shipment.pharmacy }, shipment.date.day, true)
    for _ in 0..shipment.cartons {
      all = all.flat_map(history => journeys.map(journey => history + [journey]))
      for index, loan in records.loans {
        all.retain(history => history.count(journey => journey.loans.has(index)) <= loan.cartons)
      }
    }
  }

  for pharmacy, count in records.counts {
    all.retain(
      history => history.count(it => it.is_found and it.pharmacy == pharmacy) == count.found
    )
  }

  all
}

fn small_records(edit rng: Rng) -> Records {
  var records = Records { shipments: [] }
  for _ in 0..=rng.below(2) {
    records.shipments.push(random_shipment(edit rng, 4, 1 + rng.below(3), 2))
  }

  for _ in 0..rng.below(7) {
    records.loans.push(random_loan(edit rng, 4, 1 + rng.below(last_day), 2))
  }

  for _ in 0..rng.below(4) {
    records.counts["{rng.below(4)}"] = Count {
      date: march(1 + rng.below(last_day)),
      found: Found(rng.below(5) / 2),
    }
  }

  records
}

test "the bounds are exactly the least and the most over every history" {
  var rng = random.new(1), with_counts = 0
  for _ in 0..5_000 {
    records = small_records(edit rng)
    possible = histories(records)
    var traced = Trace(records)
    expect (traced.verdict is :consistent) == not possible.is_empty()
    expect 0 <= traced.unaccounted() <= traced.shipped
    if possible.is_empty() { continue }

    if not records.counts.is_empty() { with_counts += 1 }
    for pharmacy in ["0", "1", "2", "3"] {
      shares = possible.map(history => Int(history.count(journey => journey.pharmacy == pharmacy)))
      share = traced.share_of(pharmacy)
      expect shares.min() == share.at_least and shares.max() == share.at_most
    }
  }

  expect with_counts > 500
}

test "counts that contradict the records lower nobody's upper bound" {
  var rng = random.new(2), contradictions = 0
  for _ in 0..2_000 {
    records = small_records(edit rng)
    var traced = Trace(records), uncounted = Trace(Records { ..records, counts: Map() })
    :contradiction(excess) = copy traced.verdict else continue
    contradictions += 1
    expect excess.cartons > 0 and not excess.pharmacies.is_empty()
    for pharmacy in ["0", "1", "2", "3"] {
      expect traced.share_of(pharmacy).at_most >= uncounted.share_of(pharmacy).at_most
    }
  }

  expect contradictions > 500
}

// What really happened to a batch, and what was written down.
data World { records: Records = Records { shipments: [] }, shelves: Map<Text, Int> = Map() }

const world_size = 12

// Takes any number of cartons off a shelf, up to `most`.
fn World.take_some(edit self, edit rng: Rng, pharmacy: Str, most: Int) -> Int {
  edit shelf = @shelves.get_or_insert(pharmacy, 0)
  taken = rng.below(min(shelf, most) + 1)
  shelf -= taken
  taken
}

fn World.step(edit self, edit rng: Rng, day: Int, dispenses: Bool) {
  pharmacy = "{rng.below(world_size)}"
  match rng.below(10) {
    0 => {
      shipment = random_shipment(edit rng, world_size, day, 20)
      @shelves.get_or_insert(shipment.pharmacy, 0) += shipment.cartons
      @records.shipments.push(shipment)
    }
    1 | 2 => {
      found = replace(edit @shelves.get_or_insert(pharmacy, 0), 0) + @found_at(pharmacy)
      @records.counts[pharmacy] = Count { date: march(day), found: Found(found) }
    }
    3 => if dispenses { _ = @take_some(edit rng, pharmacy, 5) }
    else => {
      loan = random_loan(edit rng, world_size, day, 8)
      lent = @take_some(edit rng, loan.lender, loan.cartons)
      @shelves.get_or_insert(loan.borrower, 0) += lent
      @records.loans.push(loan)
    }
  }
}

fn World.found_at(self, pharmacy: Str) -> Int { @records.counts.get(pharmacy)?.found else 0 }

test "honest counts never clear a pharmacy that has the batch, even if some was dispensed" (
  seed: u64,
  dispenses: Bool,
) {
  var rng = random.new(seed), world = World {}
  for day in 1..=15 {
    for _ in 0..6 { world.step(edit rng, day, dispenses) }

    var traced = Trace(world.records)
    expect traced.verdict is :consistent or (dispenses and traced.verdict is :shortfall(_))
    for pharmacy, on_shelf in world.shelves {
      (held, share) = (on_shelf + world.found_at(pharmacy), traced.share_of(pharmacy))
      expect held <= share.at_most and (dispenses or held >= share.at_least)
      if held > 0 { expect share.status() is not :cleared }
    }
  }
}

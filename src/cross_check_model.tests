// Tests the cross-check, on several recalled batches as they come from the store, against simulated
// pharmacies where the truth is known, and a plain model of the rule in README.md.
import random { Rng }
import time { Date }
import ./gathering
import ./records { Cartons, Count, Dispensing, Found, Loan, Records, Shipment }
import ./sample_records { march }
import ./standing { Standing }
import ./state { Batch, DispensingRow, LoanRow, Recall, ShipmentRow, State }
import ./tracing { Trace }
import ./verdicts { Mismatch, Verdict }

const pharmacies: List<Text> = ["A", "B", "C"]
const last_day = 5

// What really happened to some batches. Each one's records have all of the loans and dispensings.
data World { batches: List<Records>, shelves: Map<(Text, Int), Int> = Map() }

fn World.shelf(edit self, pharmacy: Str, batch: Int) -> edit Int {
  @shelves.get_or_insert((pharmacy, batch), 0)
}

// Takes up to this many cartons off a shelf, of any batches, and returns the batch of each.
fn World.take_some(edit self, edit rng: Rng, pharmacy: Str, cartons: Int) -> List<Int> {
  var taken = List<Int>()
  for _ in 0..cartons {
    batch = rng.below(@batches.size)
    if @shelf(pharmacy, batch) == 0 { continue }
    @shelf(pharmacy, batch) -= 1
    taken.push(batch)
  }

  taken
}

fn World.search(edit self, pharmacy: Str, batch: Int, date: Date) {
  earlier = @batches[batch].counts.get(pharmacy)?.found else 0
  found = replace(edit @shelf(pharmacy, batch), 0) + earlier
  @batches[batch].counts[pharmacy] = Count { date, found: Found(found) }
}

fn World.step(edit self, edit rng: Rng, date: Date) {
  (own, cartons) = (rng.below(3), Cartons(1 + rng.below(3)))
  pharmacy = pharmacies[own]
  match rng.below(7) {
    0..=2 => {
      batch = rng.below(@batches.size)
      @shelf(pharmacy, batch) += cartons
      @batches[batch].shipments.push(Shipment { pharmacy, date, cartons })
    }
    3 | 4 => {
      loan = Loan {
        lender: pharmacy,
        borrower: pharmacies[(own + 1 + rng.below(2)) % 3],
        date,
        cartons,
      }

      for batch in @take_some(edit rng, pharmacy, cartons) { @shelf(loan.borrower, batch) += 1 }
      for edit records in @batches { records.loans.push(loan) }
    }
    5 => {
      _ = @take_some(edit rng, pharmacy, cartons)
      for edit records in @batches {
        records.dispensings.push(Dispensing { pharmacy, date, cartons })
      }
    }
    else => for batch in 0..@batches.size {
      if rng.below(4) > 0 { @search(pharmacy, batch, date) }
    }
  }
}

fn World.drawn(edit rng: Rng, batches: Int) -> World {
  var world = World { batches: List.filled(batches, Records { shipments: [] }) }
  for day in 1..=last_day {
    for _ in 0..4 { world.step(edit rng, march(day)) }
  }

  world
}

// Each batch is recalled, with the product and its position as the id.
fn store_product(edit state: State, product: Str, batches: [Records], is_void: Bool = false) {
  for index, records in batches {
    (id, batch) = ("{product}{index}", Batch(product, "{index}"))
    state.recalls.put(id, Recall { batch, reason: "Wrong label", posted_at: Moment.epoch() })
    for pharmacy, count in records.counts { state.counts.put((id, pharmacy), count) }
    for shipment in records.shipments {
      state.shipments.put("{state.shipments.size()}", ShipmentRow { batch, shipment, is_void })
    }
  }

  for loan in batches[0].loans {
    state.loans.put("{state.loans.size()}", LoanRow { product, loan, recorded_by: "", is_void })
  }

  for dispensing in batches[0].dispensings {
    row = DispensingRow { product, dispensing, recorded_by: "", is_void }
    state.dispensings.put("{state.dispensings.size()}", row)
  }
}

// Traces each batch from a store that also has a void copy of each record, and another product.
fn traces(batches: [Records]) -> List<Trace> {
  var state = State {}
  store_product(edit state, "AMOX", batches)
  store_product(edit state, "AMOX", batches, is_void: true)
  store_product(edit state, "AMOX-2", batches)
  List.filled_by(batches.size, index => {
    recall = state.recalls.get("AMOX{index}") else panic("each batch is recalled")
    gathering.trace_of(state, "AMOX{index}", recall)
  })
}

test "true counts are never flagged, however many batches are recalled" {
  set_time_limit(120s)
  var rng = random.new(1)
  for number in 0..3_000 {
    world = World.drawn(edit rng, batches: 1 + number % 4)
    for traced in traces(world.batches) { expect traced.verdict is :consistent }
  }
}

test "a pharmacy whose counts don't add up is asked to search again" {
  set_time_limit(120s)
  var rng = random.new(2), missing = 0, extra = 0
  for _ in 0..3_000 {
    var world = World.drawn(edit rng, batches: 2), found = 0, shipped = 0
    for edit records in world.batches {
      count = Count { date: march(last_day + 1), found: Found(rng.below(4)) }
      records.counts = Map.of_pairs([("A", count)])
      found += count.found
      shipped += records.shipments.filter(it => it.pharmacy == "A").sum(it => Int(it.cartons))
    }

    Records { loans, dispensings, .. } = world.batches[0]
    borrowed = loans.filter(it => it.borrower == "A").sum(it => Int(it.cartons))
    gone = loans.filter(it => it.lender == "A").sum(it => Int(it.cartons))
      + dispensings.filter(it => it.pharmacy == "A").sum(it => Int(it.cartons))
    if shipped - gone <= found <= shipped + borrowed { continue }
    if found < shipped { missing += 1 } else { extra += 1 }
    expect traces(world.batches).any(traced => Standing(traced, "A").needs_count)
  }

  expect missing > 100 and extra > 100
}

// How far the pharmacy's count is under that batch's shipments to it, and how far over.
fn off_by(records: Records, pharmacy: Str) -> (Int, Int) {
  count = records.counts.get(pharmacy) else panic("it has counted")
  own = records.shipments.filter(it => it.pharmacy == pharmacy)
  (
    max(own.filter(it => it.date < count.date).sum(it => Int(it.cartons)) - count.found, 0),
    max(count.found - own.filter(it => it.date <= count.date).sum(it => Int(it.cartons)), 0),
  )
}

// The shortfall and the contradiction that the cross-check of `batches` gives one of them.
pub fn model_mismatches(batches: [Records], records: Records) -> (Mismatch, Mismatch) {
  var short = Mismatch {}, excess = Mismatch {}
  for pharmacy, count in records.counts {
    several = batches.filter(it => it.counts.get(pharmacy)?.date == count.date)
    if several.size < 2 { continue }

    dates = several.flat_map(it => it.shipments).map(it => it.date)
    var under = several.sum(it => off_by(it, pharmacy).0)
    var over = several.sum(it => off_by(it, pharmacy).1)
    for loan in records.loans {
      if not loan.is_confirmed or loan.date > count.date or dates.all(it => it > loan.date) {
        continue
      }

      if loan.lender == pharmacy { under -= loan.cartons }
      if loan.borrower == pharmacy { over -= loan.cartons }
    }

    for given in records.dispensings {
      if given.date > count.date or dates.all(it => it > given.date) { continue }
      if given.pharmacy == pharmacy { under -= given.cartons }
    }

    (under, over) =
      (min(under, off_by(records, pharmacy).0), min(over, off_by(records, pharmacy).1))
    if under > 0 { short = with_name(short, pharmacy, under) }
    if over > 0 { excess = with_name(excess, pharmacy, over) }
  }

  (short, excess)
}

fn with_name(mismatch: Mismatch, pharmacy: Str, cartons: Int) -> Mismatch {
  Mismatch {
    cartons: mismatch.cartons + cartons,
    pharmacies: Set.of(mismatch.pharmacies.keys() + [pharmacy]),
  }
}

fn model_verdict(batches: [Records], records: Records) -> Verdict {
  alone = Trace(records)
  var (short, excess) = model_mismatches(batches, records)
  if alone.verdict is :contradiction(own) { excess = with_flag(excess, own) }
  if alone.verdict is :shortfall(own) { short = with_flag(short, own) }
  short.cartons = min(short.cartons, alone.shipped - alone.found)
  if excess.cartons > 0 {
    :contradiction(excess)
  } else if short.cartons > 0 {
    :shortfall(short)
  } else {
    :consistent
  }
}

fn with_flag(mismatch: Mismatch, own: Mismatch) -> Mismatch {
  Mismatch {
    cartons: max(mismatch.cartons, own.cartons),
    pharmacies: Set.of(mismatch.pharmacies.keys() + own.pharmacies.keys()),
  }
}

test "the flags are exactly those of the plain model, and a lone recall's are its own" {
  set_time_limit(120s)
  var rng = random.new(3), shortfalls = 0, contradictions = 0
  for number in 0..6_000 {
    var batches = World.drawn(edit rng, batches: 1 + number % 4).batches
    loans = batches[0].loans.map(loan => Loan { ..loan, is_confirmed: rng.below(4) > 0 })
    for edit records in batches {
      records.loans = loans
      for _, edit count in records.counts {
        count.found = Found(max(Int(count.found) + rng.below(4) - 2, 0))
      }
    }

    for index, traced in traces(batches) {
      expect traced.verdict == model_verdict(batches, batches[index])
      if traced.verdict == Trace(batches[index]).verdict { continue }
      expect batches.size > 1
      if traced.verdict is :shortfall(_) { shortfalls += 1 } else { contradictions += 1 }
    }
  }

  expect shortfalls > 100 and contradictions > 50
}

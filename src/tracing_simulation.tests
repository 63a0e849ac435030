// Checks tracing against simulated pharmacies, where the truth is known.
import random { Rng }
import ./places { Place }
import ./records { Count, Found, Records }
import ./sample_records { march, partly_confirmed, random_dispensing, random_loan, random_shipment }
import ./tracing { Trace }

// What really happened to a batch, and what was written down.
data World {
  records: Records = Records { shipments: [] },
  shelves: Map<Text, Int> = Map(),
  patients: Map<Text, Int> = Map(),
}

const world_size = 12

type Dispenses = nothing | on_record | off_record

// Takes any number of cartons off a shelf, up to `most`.
fn World.take_some(edit self, edit rng: Rng, pharmacy: Str, most: Int) -> Int {
  edit shelf = @shelves.get_or_insert(pharmacy, 0)
  taken = rng.below(min(shelf, most) + 1)
  shelf -= taken
  taken
}

fn World.step(edit self, edit rng: Rng, day: Int, dispenses: Dispenses) {
  pharmacy = "{rng.below(world_size)}"
  match rng.below(10) {
    0 => {
      shipment = random_shipment(edit rng, world_size, day, 20)
      @shelves.get_or_insert(shipment.pharmacy, 0) += shipment.cartons
      @records.shipments.push(shipment)
    }
    1 | 2 => {
      found = replace(edit @shelves.get_or_insert(pharmacy, 0), 0) + @found_at(pharmacy)
      @records.counts[pharmacy] = Count { date: march(day), found: Found(found) }
    }
    3 => if dispenses is not :nothing {
      dispensing = random_dispensing(edit rng, world_size, day, 8)
      given = @take_some(edit rng, dispensing.pharmacy, dispensing.cartons)
      if dispenses is :on_record {
        @patients.get_or_insert(dispensing.pharmacy, 0) += given
        @records.dispensings.push(dispensing)
      }
    }
    else => {
      loan = random_loan(edit rng, world_size, day, 8)
      lent = @take_some(edit rng, loan.lender, loan.cartons)
      @shelves.get_or_insert(loan.borrower, 0) += lent
      @records.loans.push(loan)
    }
  }
}

fn World.found_at(self, pharmacy: Str) -> Int { @records.counts.get(pharmacy)?.found else 0 }

fn World.check_bounds(self, traced: Trace, dispenses: Dispenses) {
  var truths: List<(Place, Int)> = [(:all_patients, @patients.values().sum())]
  for code, on_shelf in @shelves {
    (held, given) = (on_shelf + @found_at(code), @patients.get(code) else 0)
    truths += [(:shelf(code), held), (:patients(code), given), (:pharmacy(code), held + given)]
    if held + given > 0 { expect traced.share_of(code).status() is not :cleared }
  }

  for (place, cartons) in truths {
    share = traced.share_at(place)
    expect cartons <= share.at_most and (dispenses is :off_record or cartons >= share.at_least)
  }
}

test "honest counts never clear a pharmacy that has the batch, even if some was dispensed" (
  seed: u64,
  dispenses: Dispenses,
) {
  var rng = random.new(seed), world = World {}
  for day in 1..=15 {
    for _ in 0..6 { world.step(edit rng, day, dispenses) }

    traced = Trace(world.records)
    expect traced.verdict is :consistent
      or (dispenses is :off_record and traced.verdict is :shortfall(_))
    world.check_bounds(traced, dispenses)
    world.check_bounds(Trace(partly_confirmed(edit rng, world.records)), dispenses)
  }
}

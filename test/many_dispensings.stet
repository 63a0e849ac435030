// Pharmacies drawn at random lend and dispense a product for 200 days. A pharmacist has to get
// their notice within 10 s, and the officer the report within 60 s.
import json { Json }
import random
import ./steps/built { Bounds, Dispensing, Loan, Shipment }

const pharmacy_count = 2_000
const stocked = 600
const days = 200

data Line is Json { at_least: Int, at_most: Int, dispensed: Bounds }
data Report is Json { shipped: Int, unaccounted: Int, dispensed: Bounds, pharmacies: List<Line> }

fn drawn_loan(seed: Int) -> Loan {
  var rng = random.new(u64(seed))
  lender = rng.below(pharmacy_count)
  borrower = (lender + 1 + rng.below(pharmacy_count - 1)) % pharmacy_count
  Loan { lender, borrower, day: 1 + rng.below(days), cartons: 1 + rng.below(8) }
}

fn drawn_dispensing(seed: Int) -> Dispensing {
  var rng = random.new(u64(seed))
  Dispensing {
    pharmacy: rng.below(pharmacy_count),
    day: 1 + rng.below(days),
    cartons: 1 + rng.below(8),
  }
}

fn main() {
  server = built.start()
  officer = built.log_in("olive")
  built.add_product(officer, "AMOX")
  built.for_each(pharmacy_count, pharmacy => built.add_pharmacy(officer, pharmacy))
  built.for_each(stocked, to => built.ship(officer, Shipment { to, day: 0, cartons: 5 + to % 96 }))
  built.for_each(20_000, seed => built.lend(officer, drawn_loan(seed)))
  built.for_each(60_000, seed => built.dispense(officer, drawn_dispensing(20_000 + seed)))

  id = built.recall(officer)
  notice = built.get_within<Line>(built.hire(officer, 0), "/notices/{id}", 10s)
  report = built.get_within<Report>(officer, "/recalls/{id}", 60s)
  if notice != report.pharmacies[0] { panic("the notice isn't its line of the report") }

  // Nobody has counted, so no carton has to have been dispensed. Most of them could have been.
  if report.unaccounted != report.shipped
      or report.dispensed.at_least != 0
      or not report.shipped / 2 < report.dispensed.at_most <= report.shipped
      or report.pharmacies.any(line => line.dispensed.at_most > line.at_most) {
    panic("the report is wrong")
  }

  built.stop(server)
}

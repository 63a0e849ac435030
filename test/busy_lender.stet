// One pharmacist uses their whole quota on large loans to and from everyone else, and then on
// dispensings. The officer still has to get the report.
import json { Json }
import random
import ./steps/built { Dispensing, Loan, Shipment }

const pharmacy_count = 2_000
const shipment_size = 50

data Report is Json { unaccounted: Int, audience: Int }

fn drawn_loan(seed: Int) -> Loan {
  var rng = random.new(u64(seed))
  other = 1 + rng.below(pharmacy_count - 1)
  (lender, borrower) = if seed % 2 == 0 { (0, other) } else { (other, 0) }
  Loan { lender, borrower, day: rng.below(3_000), cartons: 1 + rng.below(1_000) }
}

fn main() {
  server = built.start()
  officer = built.log_in("olive")
  built.add_product(officer, "AMOX")
  built.for_each(pharmacy_count, to => {
    built.add_pharmacy(officer, to)
    built.ship(officer, Shipment { to, day: 0, cartons: shipment_size })
  })

  pharmacist = built.hire(officer, 0)
  built.for_each(20_000, seed => built.lend(pharmacist, drawn_loan(seed)))

  id = built.recall(officer)
  expected = Report { unaccounted: pharmacy_count * shipment_size, audience: pharmacy_count }
  if officer.get_json<Report>("/recalls/{id}") != expected { panic("the report is wrong") }

  built.for_each(20_000, number => built.dispense(pharmacist, Dispensing {
    pharmacy: 0,
    day: number % 3_000,
    cartons: 1 + number % 7,
  }))

  if officer.get_json<Report>("/recalls/{id}") != expected { panic("the report is wrong") }
  built.stop(server)
}

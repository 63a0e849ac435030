// Runs the built server on a large recall, and kills it partway.
//
// The pharmacies are in groups of ten. The first of each is shipped the batch, and each lends to
// the next on many days, except that the last one borrowed before the batch was shipped.
import exec
import json { Json }
import tasks
import web
import ./steps/built { code, Loan, Shipment }

const pharmacy_count = 2_000
const loans_per_pair = 10
const shipment_size = 50
const shipment_day = 31

data Line { code: Text, at_least: Int, at_most: Int }
data Report is Json { shipped: Int, unaccounted: Int, audience: Int, pharmacies: List<Line> }

fn record_group(officer: web.Client, first: Int) {
  for number in first..first + 10 { built.add_pharmacy(officer, number) }
  built.ship(officer, Shipment { to: first, day: shipment_day, cartons: shipment_size })
  for lender in first..first + 9 {
    first_day = if lender == first + 8 { 0 } else { shipment_day }
    for day in first_day..first_day + loans_per_pair {
      built.lend(officer, Loan { lender, borrower: lender + 1, day, cartons: 1 })
    }
  }
}

fn expected_line(number: Int) -> Line {
  (at_least, at_most) = match number % 10 {
    0 => (shipment_size - loans_per_pair, shipment_size)
    9 => (0, 0)
    else => (0, loans_per_pair)
  }

  Line { code: code(number), at_least, at_most }
}

fn main() {
  var server = built.start()
  officer = built.log_in("olive")
  built.add_product(officer, "AMOX")
  groups = pharmacy_count / 10
  _ = tasks.map_index(groups, group => record_group(officer, group * 10))
  id = built.recall(officer)

  _ = exec.stop(server, :kill, 0s)
  server = built.start()
  shipped = groups * shipment_size
  expected = Report {
    shipped,
    unaccounted: shipped,
    audience: groups * 9,
    pharmacies: List.filled_by(pharmacy_count, expected_line),
  }

  if officer.get_json<Report>("/recalls/{id}") != expected { panic("the report is wrong") }
  built.stop(server)
}

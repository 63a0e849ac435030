// Every pharmacy dispenses a recalled product daily for a year. That recall and the others still
// have to be answered. Once it has over a million records, the list names it and goes on.
import json { Json }
import web
import ./steps/built { Bounds, Dispensing, Notice, Posted, Shipment }

const pharmacy_count = 2_000
const last = pharmacy_count - 1

data Report is Json { shipped: Int, audience: Int, dispensed: Bounds, unaccounted: Int }

fn definite(id: Str, cartons: Int, most_dispensed: Int = 0) -> Notice {
  Notice {
    recall: Posted { id },
    status: "definite",
    at_least: cartons,
    at_most: cartons,
    dispensed: Bounds { at_least: 0, at_most: most_dispensed },
  }
}

fn check_list(pharmacist: web.Client, items: [Notice], too_large: [Text] = []) {
  listed = built.notices(pharmacist, page_limit: 10s)
  if listed.items != items or listed.too_large != too_large { panic("the list is wrong") }
}

fn check_report(officer: web.Client, id: Str, stocked: Int) {
  shipped = 50 * stocked
  dispensed = Bounds { at_least: 0, at_most: shipped }
  if built.get_within<Report>(officer, "/recalls/{id}", 60s)
      != Report { shipped, audience: stocked, dispensed, unaccounted: shipped } {
    panic("the report is wrong")
  }
}

fn stock(officer: web.Client, product: Str, first: Int, end: Int, cartons: Int) {
  built.for_each(end - first, n => built.ship(officer, Shipment {
    product,
    to: first + n,
    day: 0,
    cartons,
  }))
}

fn dispense(officer: web.Client, first: Int, end: Int) {
  built.for_each(end - first, n => {
    (pharmacy, day) = ((first + n) % pharmacy_count, 1 + (first + n) / pharmacy_count)
    built.dispense(officer, Dispensing {
      product: "X",
      pharmacy,
      day,
      cartons: 1 + (pharmacy + day) % 8,
    })
  })
}

fn main() {
  server = built.start()
  officer = built.log_in("olive")
  for product in ["W", "X", "Y"] { built.add_product(officer, product) }
  built.for_each(pharmacy_count, pharmacy => built.add_pharmacy(officer, pharmacy))
  (stocked, bystander) = (built.hire(officer, 0), built.hire(officer, last))
  stock(officer, "W", last, pharmacy_count, 10)
  stock(officer, "X", 0, 600, 50)
  stock(officer, "Y", last, pharmacy_count, 10)
  (w, x, y) = (built.recall(officer, "W"), built.recall(officer, "X"), built.recall(officer, "Y"))
  dispense(officer, 0, 730_000)

  check_list(bystander, [definite(y, 10), definite(w, 10)])
  if built.get_within<Notice>(stocked, "/notices/{x}", 10s) != definite(x, 50, 50) {
    panic("the notice is wrong")
  }

  check_report(officer, x, 600)

  stock(officer, "X", 600, pharmacy_count, 50)
  check_list(bystander, [definite(y, 10), definite(x, 50, 50), definite(w, 10)])
  check_report(officer, x, pharmacy_count)

  most = 1_000_000 - pharmacy_count  // The shipments are records too.
  dispense(officer, 730_000, most)
  check_list(bystander, [definite(y, 10), definite(x, 50, 50), definite(w, 10)])
  dispense(officer, most, most + 1)
  check_list(bystander, [definite(y, 10), definite(w, 10)], too_large: [x])

  // A later batch of the same product is still worked out, though its count is checked with X's.
  built.ship(officer, Shipment { product: "X", batch: "B8", to: last, day: 600, cartons: 10 })
  later = built.recall(officer, "X", "B8")
  for id in [x, later] { built.count(bystander, id, 0) }
  check_list(bystander, [definite(later, 10), definite(y, 10), definite(w, 10)], too_large: [x])
  built.stop(server)
}

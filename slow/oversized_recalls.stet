// However one recall grows, a pharmacist's list reaches the recalls on either side of it, and has
// that one too, as a notice or as too large. README.md says how to run this.
import random
import web
import /test/steps/built { Dispensing, Loan, Shipment }

const pharmacy_count = 2_000

// The records that pile up for one recall, among the first `size` pharmacies.
data Growth { size: Int, shipments: Int = 0, loans: Int = 0, dispensings: Int = 0, most: Int }

const growths: List<Growth> = [
  Growth { size: 10, loans: 250_000, most: 10 },
  Growth { size: 2_000, loans: 600_000, most: 10 },
  Growth { size: 2_000, shipments: 900_000, most: 10 },
  Growth { size: 2_000, dispensings: 900_000, most: 1_000_000_000 },
  Growth { size: 2_000, loans: 20_000, dispensings: 1_200_000, most: 8 },
]

fn Growth.record(self, officer: web.Client, product: Str, number: Int) {
  var rng = random.new(u64(number))
  (pharmacy, day, cartons) = (rng.below(@size), rng.below(20_000), 1 + rng.below(@most))
  if number < @shipments {
    built.ship(officer, Shipment { product, to: pharmacy, day, cartons })
  } else if number < @shipments + @loans {
    borrower = (pharmacy + 1 + rng.below(@size - 1)) % @size
    built.lend(officer, Loan { product, lender: pharmacy, borrower, day, cartons })
  } else {
    built.dispense(officer, Dispensing { product, pharmacy, day, cartons })
  }
}

// Ships a new product to the first pharmacy, and returns the id of its recall.
fn recall(officer: web.Client, product: Str) -> Text {
  built.add_product(officer, product)
  built.ship(officer, Shipment { product, to: 0, day: 0, cartons: 100_000 })
  built.recall(officer, product)
}

fn main() {
  server = built.start()
  officer = built.log_in("olive")
  built.for_each(pharmacy_count, pharmacy => built.add_pharmacy(officer, pharmacy))
  pharmacist = built.hire(officer, 0)

  var small: List<Text> = [recall(officer, "FIRST")], large = List<Text>()
  for number, growth in growths {
    Console.print("{growth}")
    product = "LARGE{number}"
    large.push(recall(officer, product))
    small.insert(0, recall(officer, "SMALL{number}"))
    built.for_each(
      growth.shipments + growth.loans + growth.dispensings,
      n => growth.record(officer, product, n),
    )

    listed = built.notices(pharmacist, page_limit: 60s)
    (items, too_large) = (listed.recall_ids(), listed.too_large)
    if items.filter(id => not large.has(id)) != small { panic("a small recall is missing") }
    if (items + too_large).sorted() != (copy small + copy large).sorted() {
      panic("the list is wrong")
    }
  }

  built.stop(server)
}

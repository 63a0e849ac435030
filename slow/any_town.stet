// However 20,000 loans are spread among the pharmacies, a pharmacist gets their notice within 10 s
// and the officer gets the report within 60 s. With 60,000 dispensings as well, the report may take
// the 5 minutes that its route allows. README.md says how to run this.
import json
import random { Rng }
import web
import /test/steps/built { Dispensing, Loan, Shipment }

const pharmacy_count = 2_000

data Town {
  size: Int,
  stocked: Int,  // How many pharmacies were shipped the batch.
  stock: Int,
  days: Int,
  largest_loan: Int,
  has_hub: Bool,  // Whether the first pharmacy is a party to every loan.
}

fn pick(edit rng: Rng, choices: [Int]) -> Int { choices[rng.below(choices.size)] }

fn Town.drawn(edit rng: Rng, size: Int) -> Town {
  Town {
    size,
    stocked: size.ceil_div(pick(edit rng, [1, 1, 20])),
    stock: pick(edit rng, [5, 50, 100_000]),
    days: pick(edit rng, [30, 365, 3_000, 20_000]),
    largest_loan: pick(edit rng, [1, 10, 1_000, 1_000_000_000]),
    has_hub: rng.below(3) == 0,
  }
}

fn Town.loan(self, product: Str, seed: Int) -> Loan {
  var rng = random.new(u64(seed))
  one = if @has_hub { 0 } else { rng.below(@size) }
  other = (one + 1 + rng.below(@size - 1)) % @size
  (lender, borrower) = if seed % 2 == 0 { (one, other) } else { (other, one) }
  Loan { product, lender, borrower, day: rng.below(@days), cartons: 1 + rng.below(@largest_loan) }
}

fn Town.dispensing(self, product: Str, seed: Int) -> Dispensing {
  var rng = random.new(u64(seed))
  Dispensing {
    product,
    pharmacy: rng.below(@size),
    day: rng.below(@days),
    cartons: 1 + rng.below(8),
  }
}

// A late or missing reply is only printed, so that the other towns are still timed.
fn is_answered(client: web.Client, path: Url, limit: Duration) -> Bool {
  _ = built.get_within<json.Tree>(client, path, limit) catch e {
    Console.print("  {Str(path)} failed: {e}")
    return false
  }

  true
}

fn main() {
  server = built.start()
  var officer = built.log_in("olive")
  officer.timeout = 5m
  built.for_each(pharmacy_count, pharmacy => built.add_pharmacy(officer, pharmacy))
  pharmacist = built.hire(officer, 1)

  var rng = random.new(1), late = 0
  for number, size in [2, 2, 10, 10, 10, 100, 100, 100, 2_000, 2_000, 2_000, 2_000, 2_000, 2_000] {
    (town, product) = (Town.drawn(edit rng, size), "M{number}")
    Console.print("{town}")
    built.add_product(officer, product)
    built.for_each(town.stocked, to => {
      built.ship(officer, Shipment { product, to, day: 0, cartons: town.stock })
    })

    built.for_each(20_000, seed => built.lend(officer, town.loan(product, seed)))

    id = built.recall(officer, product)
    if not is_answered(pharmacist, "/notices/{id}", 10s) { late += 1 }
    if not is_answered(officer, "/recalls/{id}", 60s) { late += 1 }

    built.for_each(60_000, seed => built.dispense(officer, town.dispensing(product, 20_000 + seed)))
    if not is_answered(pharmacist, "/notices/{id}", 10s) { late += 1 }
    if not is_answered(officer, "/recalls/{id}", 5m) { late += 1 }
  }

  built.stop(server)
  if late > 0 { panic("{late} replies were late or missing") }
}

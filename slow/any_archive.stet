// However many recalls there have been, and however often their products are lent, a pharmacist
// gets every notice, and each page within 10 s. README.md says how to run this.
import random
import /test/steps/built { Loan, Shipment }

const lender_count = 100

// It never borrows, so it has a notice only if it's shipped a batch.
const bystander = lender_count

fn main() {
  server = built.start()
  officer = built.log_in("olive")
  built.for_each(lender_count + 1, pharmacy => built.add_pharmacy(officer, pharmacy))
  pharmacist = built.hire(officer, bystander)

  var rng = random.new(1), expected = List<Text>()
  for round in 0..6 {
    (product, loan_count) = ("M{round}", (1 + rng.below(120)) * Int(10).pow(1 + round % 3))
    recall_count = 1 + rng.below(min(2_000, 10_000_000 / loan_count))
    Console.print("{recall_count} more recalls, of a product with {loan_count} loans")
    built.add_product(officer, product)
    built.for_each(loan_count, number => {
      (lender, borrower) = (number % lender_count, (number + 1) % lender_count)
      built.lend(officer, Loan { product, lender, borrower, day: number / 100, cartons: 1 })
    })

    for number in 0..recall_count {
      (batch, to) = ("B{number}", rng.below(lender_count + 1))
      built.ship(officer, Shipment { product, batch, to, day: 0, cartons: 50 })
      id = built.recall(officer, product, batch)
      if to == bystander { expected.insert(0, id) }
    }

    listed = built.notices(pharmacist, page_limit: 10s)
    if listed.recall_ids() != expected { panic("the notices are wrong") }
  }

  built.stop(server)
}

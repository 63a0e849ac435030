// A pharmacy has been cleared in many recalls of a product that's often lent. It still has to get
// the notice of a new one.
import ./steps/built { Loan, Notice, Page, Shipment }

const lender_count = 100

fn main() {
  server = built.start()
  officer = built.log_in("olive")
  built.add_product(officer, "AMOX")
  built.for_each(lender_count + 1, pharmacy => built.add_pharmacy(officer, pharmacy))
  built.for_each(20_000, number => {
    (lender, borrower) = (number % lender_count, (number + 1) % lender_count)
    built.lend(officer, Loan { lender, borrower, day: number / 20, cartons: 1 })
  })

  built.for_each(2_000, number => {
    batch = "OLD{number}"
    built.ship(officer, Shipment { batch, to: number % lender_count, day: 0, cartons: 50 })
    _ = built.recall(officer, batch: batch)
  })

  built.ship(officer, Shipment { to: lender_count, day: 1_000, cartons: 50 })
  id = built.recall(officer)
  page = built.hire(officer, lender_count).get_json<Page<Notice>>("/notices")
  if page.items.map(notice => notice.recall.id) != [id] { panic("the notice is missing") }
  built.stop(server)
}

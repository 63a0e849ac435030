// A borrower uses its whole quota on loans that the lender denies. They all have to move from one
// list to the other, and the borrower has to keep its notice.
import json { Json }
import web
import ./steps/built { Bounds, Loan, Shipment }

const loan_count = 20_000

data Report is Json { unconfirmed_loans: Int, pharmacies: List<Bounds> }

fn main() {
  server = built.start()
  officer = built.log_in("olive")
  built.add_product(officer, "AMOX")
  for pharmacy in 0..2 { built.add_pharmacy(officer, pharmacy) }
  (lender, borrower) = (built.hire(officer, 0), built.hire(officer, 1))
  built.ship(officer, Shipment { to: 0, day: 0, cartons: loan_count })
  built.for_each(loan_count, day => built.lend(borrower, Loan {
    lender: 0,
    borrower: 1,
    day,
    cartons: 1,
  }))

  ids = built.loan_ids(lender, unconfirmed: true)
  if ids.size != loan_count { panic("a loan isn't listed") }
  built.for_each(loan_count, index => {
    _ = lender.request("/loans/{ids[index]}/deny", web.Request { method: "POST" })
  })

  line = Bounds { at_least: 0, at_most: loan_count }
  report = officer.get_json<Report>("/recalls/{built.recall(officer)}")
  expected = Report { unconfirmed_loans: 0, pharmacies: [line, line] }
  if report != expected { panic("the report is wrong") }

  for reader in [officer, lender, borrower] {
    if built.loan_ids(reader, denied: true) != ids { panic("the denied loans are wrong") }
    if not built.loan_ids(reader, unconfirmed: true).is_empty() { panic("a loan is still waiting") }
  }

  built.stop(server)
}

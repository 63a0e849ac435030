import time { Date }
import ./records { Cartons, Loan, Shipment }

fn march(day: Int) -> Date { Date.of(2027, 3, day) else panic("that's a date") }

fn ship(pharmacy: Str, cartons: Cartons, day: Int) -> Shipment {
  Shipment { pharmacy, date: march(day), cartons }
}

fn lend(lender: Str, borrower: Str, cartons: Cartons, day: Int) -> Loan {
  Loan { lender, borrower, date: march(day), cartons }
}

// The bounds of pharmacies A, B and C.
fn bounds(records: Records) -> Text {
  var traced = Trace(records), parts = List<Text>()
  for pharmacy in ["A", "B", "C"] {
    share = traced.share_of(pharmacy)
    parts.push("{share.at_least}-{share.at_most}")
  }

  parts.join(" ")
}

// A gets ten cartons on the 5th.
fn after_loans(take loans: List<Loan>) -> Records {
  Records { shipments: [ship("A", 10, day: 5)], loans }
}

test "with no loans, a share is what was shipped" {
  shipments: List<Shipment> = [ship("A", 10, day: 5), ship("B", 3, day: 5), ship("A", 2, day: 1)]
  expect bounds(Records { shipments }) == "12-12 3-3 0-0"
  expect bounds(Records { shipments: [] }) == "0-0 0-0 0-0"
}

test "a loan may or may not carry the batch" {
  expect bounds(after_loans([lend("A", "B", 4, day: 6)])) == "6-10 0-4 0-0"
  expect bounds(after_loans([lend("A", "B", 99, day: 6)])) == "0-10 0-10 0-0"
}

test "a loan made before the lender could have received the batch spreads nothing" {
  expect bounds(after_loans([lend("A", "B", 4, day: 4)])) == "10-10 0-0 0-0"
  expect bounds(after_loans([lend("A", "B", 4, day: 7), lend("B", "C", 2, day: 6)]))
    == "6-10 0-4 0-0"
}

test "one day's movements may have happened in any order" {
  expect bounds(after_loans([lend("B", "C", 2, day: 5), lend("A", "B", 4, day: 5)]))
    == "6-10 0-4 0-2"
}

test "a carton isn't counted twice for having two ways to arrive" {
  loans: List<Loan> = [
    lend("A", "B", 3, day: 6),
    lend("B", "C", 3, day: 7),
    lend("B", "C", 3, day: 8),
  ]
  expect bounds(after_loans(loans)) == "7-10 0-3 0-3"
}

test "repaying a loan doesn't clear the borrower, who may have repaid from another batch" {
  expect bounds(after_loans([lend("A", "B", 4, day: 6), lend("B", "A", 4, day: 7)]))
    == "6-10 0-4 0-0"
}

import ./records { Cartons, Count, Found, Loan, max_cartons, Shipment }
import ./sample_records { march }

fn ship(pharmacy: Str, cartons: Cartons, day: Int) -> Shipment {
  Shipment { pharmacy, date: march(day), cartons }
}

fn lend(lender: Str, borrower: Str, cartons: Cartons, day: Int) -> Loan {
  Loan { lender, borrower, date: march(day), cartons }
}

// The bounds of pharmacies A, B and C.
fn bounds(records: Records) -> Text {
  traced = Trace(records)
  var parts = List<Text>()
  for pharmacy in ["A", "B", "C"] {
    share = traced.share_of(pharmacy)
    parts.push("{share.at_least}-{share.at_most}")
  }

  parts.join(" ")
}

// A gets ten cartons on the 5th.
fn after_loans(take loans: List<Loan>) -> Records {
  Records { shipments: [ship("A", 10, day: 5)], loans }
}

test "with no loans, a share is what was shipped" {
  shipments: List<Shipment> = [ship("A", 10, day: 5), ship("B", 3, day: 5), ship("A", 2, day: 1)]
  expect bounds(Records { shipments }) == "12-12 3-3 0-0"
  expect bounds(Records { shipments: [] }) == "0-0 0-0 0-0"
}

test "a loan may or may not carry the batch" {
  expect bounds(after_loans([lend("A", "B", 4, day: 6)])) == "6-10 0-4 0-0"
  expect bounds(after_loans([lend("A", "B", 99, day: 6)])) == "0-10 0-10 0-0"
}

test "a loan made before the lender could have received the batch spreads nothing" {
  expect bounds(after_loans([lend("A", "B", 4, day: 4)])) == "10-10 0-0 0-0"
  expect bounds(after_loans([lend("A", "B", 4, day: 7), lend("B", "C", 2, day: 6)]))
    == "6-10 0-4 0-0"
}

test "one day's movements may have happened in any order" {
  expect bounds(after_loans([lend("B", "C", 2, day: 5), lend("A", "B", 4, day: 5)]))
    == "6-10 0-4 0-2"
}

test "a carton isn't counted twice for having two ways to arrive" {
  loans: List<Loan> = [
    lend("A", "B", 3, day: 6),
    lend("B", "C", 3, day: 7),
    lend("B", "C", 3, day: 8),
  ]
  expect bounds(after_loans(loans)) == "7-10 0-3 0-3"
}

test "repaying a loan doesn't clear the borrower, who may have repaid from another batch" {
  expect bounds(after_loans([lend("A", "B", 4, day: 6), lend("B", "A", 4, day: 7)]))
    == "6-10 0-4 0-0"
}

fn Records.counted(take self, pharmacy: Str, found: Found, day: Int = 10) -> Records {
  @counts[pharmacy] = Count { date: march(day), found }
  self
}

fn mismatch(cartons: Int, pharmacies: [Text]) -> Mismatch {
  Mismatch { cartons, pharmacies: Set.of(pharmacies) }
}

// A lends four of its ten to B, which lends two to C.
fn chain() -> Records {
  after_loans([lend("A", "B", 4, day: 6), lend("B", "C", 2, day: 7)])
}

test "one pharmacy's count tightens the others' bounds" {
  expect bounds(chain().counted("A", 10)) == "10-10 0-0 0-0"
  expect bounds(chain().counted("A", 7)) == "7-7 1-3 0-2"
  expect bounds(chain().counted("C", 2)) == "6-8 0-2 2-2"
  expect bounds(chain().counted("A", 8).counted("B", 0)) == "8-8 0-0 2-2"
  expect Trace(chain().counted("A", 7)).unaccounted() == 3
}

test "a count doesn't cover what arrives after it, or perhaps on the same day" {
  loan = after_loans([lend("A", "B", 4, day: 10)])
  expect bounds(loan.counted("B", 0, day: 9)) == "6-10 0-4 0-0"
  expect bounds(loan.counted("B", 0, day: 10)) == "6-10 0-4 0-0"
  expect bounds(loan.counted("B", 3, day: 10)) == "6-7 3-4 0-0"
  expect bounds(loan.counted("B", 0, day: 11)) == "10-10 0-0 0-0"
}

test "cartons that were found aren't lent afterward" {
  expect bounds(after_loans([lend("A", "B", 4, day: 11)]).counted("A", 10)) == "10-10 0-0 0-0"
}

test "a pharmacy isn't cleared by finding none of what it must have had" {
  short = after_loans([lend("A", "B", 4, day: 11)]).counted("A", 0)
  expect bounds(short) == "6-10 0-4 0-0"
  expect Trace(short).verdict == :shortfall(mismatch(10, ["A"]))
  expect Trace(short).unaccounted() == 10
}

test "missing cartons cast doubt only where they could be" {
  expect bounds(chain().counted("A", 9).counted("B", 0).counted("C", 0)) == "9-10 0-1 0-1"

  apart = Records {
    shipments: [ship("A", 10, day: 5), ship("C", 5, day: 5)],
    loans: [lend("A", "B", 4, day: 6)],
  }

  expect bounds(apart.counted("B", 0).counted("C", 1)) == "10-10 0-0 5-5"
}

test "counts that exceed the number shipped are a contradiction, and clear nobody" {
  over = chain().counted("A", 10).counted("B", 1).counted("C", 0)
  expect Trace(over).verdict == :contradiction(mismatch(1, ["A", "B"]))
  expect bounds(over) == "10-11 1-5 0-2"
}

test "finding more than could have arrived is a contradiction, and doesn't account for the rest" {
  over = Trace(chain().counted("B", 10))
  expect over.verdict == :contradiction(mismatch(6, ["B"]))
  expect over.unaccounted() == 6
}

test "cartons that no record explains may have been lent on, but not before the batch was shipped" {
  expect bounds(after_loans([lend("B", "C", 2, day: 5)]).counted("B", 3)) == "10-10 3-3 0-2"
  expect bounds(after_loans([lend("B", "C", 2, day: 4)]).counted("B", 3)) == "10-10 3-3 0-0"
}

test "a count of none is never blamed for an excess" {
  over = chain().counted("A", 10).counted("B", 0).counted("C", 2)
  expect Trace(over).verdict == :contradiction(mismatch(2, ["A", "C"]))
}

test "the largest numbers fit" {
  huge = Records {
    shipments: [ship("A", max_cartons, day: 5)],
    loans: List.filled(9, lend("A", "B", max_cartons, day: 6)),
  }

  expect bounds(huge) == "0-1000000000 0-1000000000 0-0"

  var over = huge
  for pharmacy in ["A", "B", "C", "D", "E", "F"] { over = over.counted(pharmacy, max_cartons) }
  expect Trace(over).verdict is :contradiction(excess) and excess.cartons == 5_000_000_000
  expect bounds(over) == "1000000000-2000000000 1000000000-3000000000 1000000000-1000000000"
}

test "finding cartons that an earlier search would have met is a contradiction" {
  loans: List<Loan> = [lend("A", "B", 4, day: 6), lend("B", "C", 2, day: 11)]
  over = after_loans(loans).counted("B", 0).counted("C", 2, day: 12)
  expect Trace(over).verdict == :contradiction(mismatch(2, ["C"]))
  expect bounds(over) == "6-10 0-4 2-4"
}

test "a bound can be more than a u32 holds" {
  var over = Records { shipments: [ship("A", 1, day: 5)] }
  for lender in ["D", "E", "F", "G", "H"] {
    over.loans.push(lend(lender, "B", max_cartons, day: 6))
    over = over.counted(lender, max_cartons)
  }

  expect bounds(over) == "1-1 0-5000000000 0-0"
}

// These tests break each rule in `State.rules` on purpose. The routes never do, so nothing else
// would notice if a rule were weakened or removed.
import time { Date }
import ./records { Found }

const date = Date { year: 2027, month: 2, day: 5 }
const pharmacy = Pharmacy { name: "A pharmacy" }
const product = Product { name: "A medicine" }

const shipment = ShipmentRow {
  batch: Batch("AMOX", "B7"),
  shipment: Shipment { pharmacy: "ALDER", date, cartons: 10 },
}

const loan = LoanRow {
  product: "AMOX",
  loan: Loan { lender: "ALDER", borrower: "BIRCH", date, cartons: 4 },
  recorded_by: "ann",
}

const unanswered = LoanRow {
  ..loan,
  loan: Loan { ..loan.loan, is_confirmed: false },
  recorded_by: "bo",
}

const dispensing = DispensingRow {
  product: "AMOX",
  dispensing: Dispensing { pharmacy: "ALDER", date, cartons: 3 },
  recorded_by: "ann",
  recorded_at: Moment.epoch(),
}

const recall = Recall { batch: shipment.batch, reason: "Wrong label", posted_at: Moment.epoch() }
const count = Count { date, found: 7 }

fn example_state() -> State {
  var state = State {}
  for code in ["ALDER", "BIRCH", "CEDAR"] { state.pharmacies.put(code, pharmacy) }
  for (name, code) in [("ann", "ALDER"), ("bo", "BIRCH"), ("cy", "CEDAR")] {
    state.pharmacists.put(name, Pharmacist { pharmacy: code, name })
  }

  state.products.put("AMOX", product)
  state.shipments.put("1", shipment)
  state.loans.put("1", loan)
  state.loans.put("unanswered", unanswered)
  state.loans.put("denied", unanswered.denied())
  state.loans.put("void", LoanRow { ..unanswered, is_void: true })
  state.dispensings.put("1", dispensing)
  state.recalls.put("1", recall)
  state.counts.put(("1", "ALDER"), count)
  state
}

// Whether the rules let `user` make this edit to `before`. Olive is the officer.
fn is_allowed(
  user: Str,
  before: State = example_state(),
  now: Moment = Moment.epoch(),
  make_edit: fn(edit State),
) -> Bool {
  role = if user == "olive" { officer_role } else { 0 }
  var after = copy before, tx = saved_state.fake_tx(user, now, role)
  make_edit(edit after)
  saved_state.run_rules(before, after, edit tx)
  tx.broken_rule is none
}

test "only an officer registers a pharmacy, and it's never removed" {
  expect is_allowed("olive", state => state.pharmacies.put("ELM", pharmacy))
  expect not is_allowed("ann", state => state.pharmacies.put("ELM", pharmacy))
  expect not is_allowed("olive", state => state.pharmacies.remove("ALDER"))
}

test "only an officer says where a pharmacist works" {
  moved = Pharmacist { pharmacy: "BIRCH", name: "ann" }
  expect is_allowed("olive", state => state.pharmacists.put("ann", moved))
  expect not is_allowed("ann", state => state.pharmacists.put("ann", moved))
}

test "only an officer registers a product, and it's never removed" {
  expect is_allowed("olive", state => state.products.put("IBU", product))
  expect not is_allowed("ann", state => state.products.put("IBU", product))
  expect not is_allowed("olive", state => state.products.remove("AMOX"))
}

test "only an officer records a shipment, and after that it can only be voided" {
  voided = ShipmentRow { ..shipment, is_void: true }
  altered = ShipmentRow { ..shipment, batch: Batch("AMOX", "B8") }
  expect is_allowed("olive", state => state.shipments.put("2", shipment))
  expect is_allowed("olive", state => state.shipments.put("1", voided))
  expect not is_allowed("ann", state => state.shipments.put("2", shipment))
  expect not is_allowed("ann", state => state.shipments.put("1", voided))
  expect not is_allowed("olive", state => state.shipments.put("1", altered))
  expect not is_allowed("olive", state => state.shipments.remove("1"))
}

test "a shipment names a registered pharmacy" {
  var stray = shipment
  stray.shipment.pharmacy = "ELM"
  expect not is_allowed("olive", state => state.shipments.put("2", stray))
}

test "an officer or a party records a loan, which is only answered, or voided by an officer" {
  voided = LoanRow { ..loan, is_void: true }
  for user in ["olive", "ann", "bo"] {
    expect is_allowed(user, state => state.loans.put("2", LoanRow {
      ..unanswered,
      recorded_by: user,
    }))
  }

  expect is_allowed("olive", state => state.loans.put("1", voided))
  expect not is_allowed("cy", state => state.loans.put("2", LoanRow {
    ..unanswered,
    recorded_by: "cy",
  }))

  expect not is_allowed("ann", state => state.loans.put("1", voided))
  expect not is_allowed("olive", state => state.loans.put("1", LoanRow { ..loan, product: "IBU" }))
  expect not is_allowed("olive", state => state.loans.remove("1"))
  expect not is_allowed("ann", state => state.loans.put("unanswered", LoanRow {
    ..unanswered.confirmed(),
    product: "IBU",
  }))

  expect not is_allowed("ann", state => state.loans.put("void", LoanRow {
    ..unanswered.confirmed(),
    is_void: true,
  }))

  denied = unanswered.denied()
  expect not is_allowed("ann", state => state.loans.put("unanswered", LoanRow {
    ..denied,
    product: "IBU",
  }))

  expect not is_allowed("ann", state => state.loans.put("void", LoanRow {
    ..denied,
    is_void: true,
  }))

  expect not is_allowed("bo", state => state.loans.put("denied", unanswered))
}

test "only the lender or an officer confirms a loan, and a confirmation is never lost" {
  user = each("olive", "ann", "bo", "cy")
  may_confirm = user == "olive" or user == "ann"
  expect is_allowed(user, state => state.loans.put("2", LoanRow { ..loan, recorded_by: user }))
    == may_confirm
  expect is_allowed(user, state => state.loans.put("unanswered", unanswered.confirmed()))
    == may_confirm
  expect not is_allowed(user, state => state.loans.put("1", LoanRow {
    ..unanswered,
    recorded_by: "ann",
  }))
}

test "only the lender or an officer denies a loan, and not one that's confirmed" {
  user = each("olive", "ann", "bo", "cy")
  (denied, may_deny) = (unanswered.denied(), user == "olive" or user == "ann")
  expect is_allowed(user, state => state.loans.put("unanswered", denied)) == may_deny
  expect is_allowed(user, state => state.loans.put("2", LoanRow { ..denied, recorded_by: user }))
    == may_deny
  expect not is_allowed(user, state => state.loans.put("1", LoanRow {
    ..denied,
    recorded_by: "ann",
  }))
}

test "a loan names registered pharmacies" {
  olives = LoanRow { ..loan, recorded_by: "olive" }
  var from_stranger = olives, to_stranger = olives
  from_stranger.loan.lender = "ELM"
  to_stranger.loan.borrower = "ELM"
  expect not is_allowed("olive", state => state.loans.put("2", from_stranger))
  expect not is_allowed("olive", state => state.loans.put("2", to_stranger))
}

test "a loan has the name of whoever recorded it" {
  expect not is_allowed("ann", state => state.loans.put("2", unanswered))
}

test "a pharmacist records at most 20,000 loans" {
  expect is_allowed("ann", state => for id in 1..=20_000 { state.loans.put("{id}", loan) })
  expect not is_allowed("ann", state => for id in 1..=20_001 { state.loans.put("{id}", loan) })
}

test "an officer or its pharmacy records a dispensing, which is only voided, and by an officer" {
  user = each("olive", "ann", "bo")
  (new, voided) = (
    DispensingRow { ..dispensing, recorded_by: user },
    DispensingRow { ..dispensing, is_void: true },
  )
  expect is_allowed(user, state => state.dispensings.put("2", new)) == (user != "bo")
  expect is_allowed(user, state => state.dispensings.put("1", voided)) == (user == "olive")
  expect not is_allowed(user, state => state.dispensings.put("1", DispensingRow {
    ..voided,
    product: "IBU",
  }))

  expect not is_allowed(user, state => state.dispensings.remove("1"))
}

test "a dispensing names a registered pharmacy" {
  var stray = DispensingRow { ..dispensing, recorded_by: "olive" }
  stray.dispensing.pharmacy = "ELM"
  expect not is_allowed("olive", state => state.dispensings.put("2", stray))
}

test "a dispensing has the name of whoever recorded it" {
  expect not is_allowed("olive", state => state.dispensings.put("2", dispensing))
}

test "a new dispensing has the time at which it was recorded" {
  recorded_at = each(none, some(Moment.epoch() - 1ms))
  new = DispensingRow { ..dispensing, recorded_at }
  expect not is_allowed("ann", state => state.dispensings.put("2", new))
}

test "a pharmacist records at most 20,000 dispensings a month, besides their loans" {
  total = each(20_000, 20_001)
  is_accepted = is_allowed("ann", state => {
    for id in 1..=20_000 { state.loans.put("{id}", loan) }
    for id in 1..=total { state.dispensings.put("{id}", dispensing) }
  })

  expect is_accepted == (total == 20_000)
}

// The moments on either side of the start of a few months, some of them a year apart.
fn month_edges() -> List<Moment> {
  [0, 1, 2, 12, 13].flat_map(months => {
    first = Date { year: 2027, month: 1, day: 1 }.plus_months(months) else panic("that's a date")
    [first.start_of_day() - 1ms, first.start_of_day()]
  })
}

test "a full quota of dispensings refuses another only in the month when they were recorded" {
  set_time_limit(120s)
  filled_at = each(month_edges())
  var before = example_state()
  for id in 1..=20_000 {
    before.dispensings.put("{id}", DispensingRow { ..dispensing, recorded_at: filled_at })
  }

  for now in month_edges() {
    new = DispensingRow { ..dispensing, recorded_at: now }
    expect is_allowed("ann", before, now, state => state.dispensings.put("new", new))
      == ("{now}"[..7] != "{filled_at}"[..7])
  }
}

test "dispensings that were stored with no time count toward no month, and can be voided" {
  var before = example_state()
  stored = DispensingRow { ..dispensing, recorded_at: none }
  for id in 1..=20_000 { before.dispensings.put("{id}", stored) }
  voided = DispensingRow { ..stored, is_void: true }
  expect is_allowed("ann", before, state => state.dispensings.put("new", dispensing))
  expect is_allowed("olive", before, state => state.dispensings.put("1", voided))
}

test "only an officer posts a recall, and it's never changed" {
  other = Recall { ..recall, batch: Batch("AMOX", "B8") }
  expect is_allowed("olive", state => state.recalls.put("2", other))
  expect not is_allowed("ann", state => state.recalls.put("2", other))
  expect not is_allowed("olive", state => state.recalls.put("1", other))
  expect not is_allowed("olive", state => state.recalls.remove("1"))
}

test "only its own pharmacists give a pharmacy's count, and it's never removed" {
  expect is_allowed("bo", state => state.counts.put(("1", "BIRCH"), count))
  expect not is_allowed("ann", state => state.counts.put(("1", "BIRCH"), count))
  expect not is_allowed("olive", state => state.counts.put(("1", "BIRCH"), count))
  expect not is_allowed("ann", state => state.counts.remove(("1", "ALDER")))
}

test "cartons that were found aren't taken back by an earlier search" {
  (day, found) = (each(4, 5, 6), each(6, 7, 8))
  new = Count { date: Date { ..date, day }, found: Found(found) }
  expect is_allowed("ann", state => state.counts.put(("1", "ALDER"), new))
    == ((day, found) != (4, 6))
}

// The rules that every change to the tables has to pass. Each has a function below, and an entry in
// `State.rules`, which is the only place from which a rule is proved for every route.
part of state

const max_loans_per_pharmacist = 20_000
const max_dispensings_per_month = 20_000  // for each pharmacist

pub State is saved_state.Stored {
  keeps_members = true

  fn rules(before: State, after: State, edit tx: Tx) {
    // A new table won't compile until it's listed here.
    State {
      pharmacies: _,
      pharmacists: _,
      products: _,
      shipments: _,
      loans: _,
      recalls: _,
      counts: _,
      dispensings: _,
    } = after

    change = Change {
      before,
      after,
      user_id: tx.user_id,
      is_officer: tx.role >= officer_role,
      workplace: before.pharmacists.get(tx.user_id)?.pharmacy,
      now: tx.now,
    }

    kept_pharmacies = tx.keeps_rule(
      "only an officer registers a pharmacy, and it's never removed",
      change.keeps_pharmacies(),
    )
    proved require kept_pharmacies

    kept_pharmacists =
      tx.keeps_rule("only an officer says where a pharmacist works", change.keeps_pharmacists())
    proved require kept_pharmacists

    kept_products = tx.keeps_rule(
      "only an officer registers a product, and it's never removed",
      change.keeps_products(),
    )
    proved require kept_products

    kept_shipments = tx.keeps_rule(
      "only an officer records a shipment, and after that it can only be voided",
      change.keeps_shipments(),
    )
    proved require kept_shipments

    kept_shipment_register =
      tx.keeps_rule("a shipment names a registered pharmacy", change.keeps_shipment_register())
    proved require kept_shipment_register

    kept_loans = tx.keeps_rule(
      "an officer or a party records a loan, which is only answered, or voided by an officer",
      change.keeps_loans(),
    )
    proved require kept_loans

    kept_loan_register =
      tx.keeps_rule("a loan names registered pharmacies", change.keeps_loan_register())
    proved require kept_loan_register

    kept_loan_recorder =
      tx.keeps_rule("a loan has the name of whoever recorded it", change.keeps_loan_recorder())
    proved require kept_loan_recorder

    kept_confirmations = tx.keeps_rule(
      "only the lender or an officer confirms a loan, and a confirmation is never lost",
      change.keeps_confirmations(),
    )
    proved require kept_confirmations

    kept_denials =
      tx.keeps_rule("only the lender or an officer denies a loan", change.keeps_denials())
    proved require kept_denials

    kept_dispensings = tx.keeps_rule(
      "an officer or its pharmacy records a dispensing, which is only voided, and by an officer",
      change.keeps_dispensings(),
    )
    proved require kept_dispensings

    kept_dispensing_register =
      tx.keeps_rule("a dispensing names a registered pharmacy", change.keeps_dispensing_register())
    proved require kept_dispensing_register

    kept_dispensing_recorder = tx.keeps_rule(
      "a dispensing has the name of whoever recorded it",
      change.keeps_dispensing_recorder(),
    )
    proved require kept_dispensing_recorder

    kept_dispensing_time = tx.keeps_rule(
      "a new dispensing has the time at which it was recorded",
      change.keeps_dispensing_time(),
    )
    proved require kept_dispensing_time

    kept_recalls = tx.keeps_rule(
      "only an officer posts a recall, and it's never changed",
      change.keeps_recalls(),
    )
    proved require kept_recalls

    kept_counts = tx.keeps_rule(
      "only its own pharmacists give a pharmacy's count, and it's never removed",
      change.keeps_counts(),
    )
    proved require kept_counts

    kept_finds = tx.keeps_rule(
      "cartons that were found aren't taken back by an earlier search",
      change.keeps_finds(),
    )
    proved require kept_finds

    // An honest request can go over a quota, so these are checked and not proved.
    tx.guard_rule(
      "a pharmacist's loans are within their quota",
      change.is_within_loan_quota(),
      message: "You have recorded too many loans.",
    )

    tx.guard_rule(
      "a pharmacist's dispensings are within their quota",
      change.is_within_dispensing_quota(),
      message: "You have recorded too many dispensings this month.",
    )
  }
}

// One change to the tables, and who is making it. An officer has no workplace.
data Change {
  before: read State,
  after: read State,
  user_id: Text,
  is_officer: Bool,
  workplace: Text?,
  now: Moment,
}

fn Change.keeps_pharmacies(self) -> Bool {
  @after.pharmacies.all_changes(@before.pharmacies, (_, _, row) => @is_officer and row is not none)
}

fn Change.keeps_pharmacists(self) -> Bool {
  @after.pharmacists.all_changes(@before.pharmacists, (_, _, _) => @is_officer)
}

fn Change.keeps_products(self) -> Bool {
  @after.products.all_changes(@before.products, (_, _, row) => @is_officer and row is not none)
}

fn Change.keeps_shipments(self) -> Bool {
  @after.shipments.all_changes(@before.shipments, (_, old_row, row) => match old_row {
    none => @is_officer
    some(recorded) => @is_officer and row == ShipmentRow { ..recorded, is_void: true }
  })
}

// Only a registered pharmacy has a line in a report, so no record may name any other.
fn Change.keeps_shipment_register(self) -> Bool {
  @after.shipments.all_new_values(
    @before.shipments,
    row => row.shipment.pharmacy,
    code => @after.pharmacies.has(code),
  )
}

// To answer a loan is to confirm or deny it. `keeps_confirmations` and `keeps_denials` say who may.
fn Change.keeps_loans(self) -> Bool {
  @after.loans.all_changes(@before.loans, (_, old_row, row) => match (old_row, row) {
    (_, none) => false
    (none, some(new)) => @is_officer or (@workplace is some(code) and new.loan.involves(code))
    (some(recorded), some(new)) => (@is_officer and new == LoanRow { ..recorded, is_void: true })
      or (not recorded.is_void and new == recorded.confirmed())
      or (not recorded.is_void and not recorded.loan.is_confirmed and new == recorded.denied())
  })
}

fn Change.keeps_loan_register(self) -> Bool {
  @after.loans.all_new_values(
    @before.loans,
    row => row.loan.lender,
    code => @after.pharmacies.has(code),
  )
    and @after.loans.all_new_values(
      @before.loans,
      row => row.loan.borrower,
      code => @after.pharmacies.has(code),
    )
}

// The quota of loans goes by this name.
fn Change.keeps_loan_recorder(self) -> Bool {
  @after.loans.all_new_values(@before.loans, row => row.recorded_by, name => name == @user_id)
}

fn Change.keeps_confirmations(self) -> Bool {
  @after.loans.all_changes(@before.loans, (_, old_row, row) => {
    match (old_row?.loan.is_confirmed else false, row?.loan.is_confirmed else false) {
      (false, true) => @is_officer or @workplace == row?.loan.lender
      (true, false) => false
      else => true
    }
  })
}

fn Change.keeps_denials(self) -> Bool {
  @after.loans.all_changes(@before.loans, (_, old_row, row) => {
    match (old_row?.loan.is_denied else false, row?.loan.is_denied else false) {
      (false, true) => @is_officer or @workplace == row?.loan.lender
      else => true
    }
  })
}

fn Change.keeps_dispensings(self) -> Bool {
  @after.dispensings.all_changes(@before.dispensings, (_, old_row, row) => match (old_row, row) {
    (_, none) => false
    (none, some(new)) => @is_officer or @workplace == new.dispensing.pharmacy
    (some(recorded), some(new)) => @is_officer
      and new == DispensingRow { ..recorded, is_void: true }
  })
}

fn Change.keeps_dispensing_register(self) -> Bool {
  @after.dispensings.all_new_values(
    @before.dispensings,
    row => row.dispensing.pharmacy,
    code => @after.pharmacies.has(code),
  )
}

// The quota of dispensings goes by this name, and by the time.
fn Change.keeps_dispensing_recorder(self) -> Bool {
  @after.dispensings.all_new_values(
    @before.dispensings,
    row => row.recorded_by,
    name => name == @user_id,
  )
}

fn Change.keeps_dispensing_time(self) -> Bool {
  @after.dispensings.all_changes(
    @before.dispensings,
    (_, old_row, row) => old_row is not none or row?.recorded_at == @now,
  )
}

fn Change.keeps_recalls(self) -> Bool {
  @after.recalls.all_changes(@before.recalls, (_, old_row, _) => @is_officer and old_row is none)
}

fn Change.keeps_counts(self) -> Bool {
  @after.counts.all_changes(
    @before.counts,
    ((_, code), _, row) => @workplace == code and row is not none,
  )
}

fn Change.keeps_finds(self) -> Bool {
  @after.counts.all_changes(@before.counts, (_, old_row, row) => match (old_row, row) {
    (some(last), some(new)) => new.found >= last.found or new.date >= last.date
    else => true
  })
}

fn Change.is_within_loan_quota(self) -> Bool {
  @is_officer or @after.loans.count_by(it => it.recorder, @user_id) <= max_loans_per_pharmacist
}

fn Change.is_within_dispensing_quota(self) -> Bool {
  this_month = @after.dispensings.count_by(it => it.recorder_and_month, (@user_id, month_of(@now)))
  @is_officer or this_month <= max_dispensings_per_month
}

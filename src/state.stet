// The stored data, and the rules that every change to it has to pass.
import error
import time { Date }
import server/saved_state { Tx }
import server/store
import ./records { Count, Dispensing, Loan, Records, Shipment }
import ./fields

pub const officer_role = 1

const max_loans_per_pharmacist = 20_000
const max_dispensings_per_month = 20_000  // for each pharmacist

pub data Pharmacy { name: fields.Name }
pub data Pharmacist { pharmacy: Text, name: fields.Name }
pub data Product { name: fields.Name }

// Two products may use the same batch number.
pub data Batch { product: Text, number: Text }
pub Batch is Ordered

pub fn Batch.new(product: Str, number: Str) -> Batch {
  Batch { product, number: number.upper_ascii() }
}

// A void row was a mistake. It's kept on file, and recalls ignore it.
pub data ShipmentRow { batch: Batch, shipment: Shipment, is_void: Bool = false }

pub data ShipmentIndexes {
  batch: store.Index<Batch>,
  batch_and_day: store.Index<(Batch, Int)>,
  batch_and_pharmacy: store.Index<(Batch, Text)>,
}

pub ShipmentIndexes is store.Indexes<Text, ShipmentRow> {
  fn add_keys(edit self, _id: Text, row: ShipmentRow) {
    if row.is_void { return }
    @batch.add_amount(row.batch, row.shipment.cartons)
    @batch_and_day.add((row.batch, row.shipment.date.day_number()))
    @batch_and_pharmacy.add((row.batch, row.shipment.pharmacy))
  }
}

pub data LoanRow { product: Text, loan: Loan, recorded_by: Text, is_void: Bool = false }

pub fn LoanRow.confirmed(self) -> LoanRow {
  LoanRow { ..self, loan: Loan { ..@loan, is_confirmed: true, is_denied: false } }
}

pub fn LoanRow.denied(self) -> LoanRow {
  proved require not @loan.is_confirmed

  LoanRow { ..self, loan: Loan { ..@loan, is_denied: true } }
}

pub data LoanIndexes {
  product_and_day: store.Index<(Text, Int)>,
  party: store.Index<Text>,
  recorder: store.Index<Text>,
  awaits_confirmation: store.Index<Bool>,
  awaiting_party: store.Index<Text>,
  denied: store.Index<Bool>,
  denied_party: store.Index<Text>,
  confirmed_lender: store.Index<(Text, Text, Date)>,    // by product, pharmacy and date
  confirmed_borrower: store.Index<(Text, Text, Date)>,  // the same
}

pub LoanIndexes is store.Indexes<Text, LoanRow> {
  fn add_keys(edit self, _id: Text, row: LoanRow) {
    if not row.is_void {
      @product_and_day.add((row.product, row.loan.date.day_number()))
    }

    @party.add(row.loan.lender)
    @party.add(row.loan.borrower)
    @recorder.add(row.recorded_by)
    if not row.is_void and row.loan.is_unanswered() {
      @awaits_confirmation.add(true)
      @awaiting_party.add(row.loan.lender)
      @awaiting_party.add(row.loan.borrower)
    }

    if not row.is_void and row.loan.is_denied {
      @denied.add(true)
      @denied_party.add(row.loan.lender)
      @denied_party.add(row.loan.borrower)
    }

    if not row.is_void and row.loan.is_confirmed {
      @confirmed_lender.add((row.product, row.loan.lender, row.loan.date))
      @confirmed_borrower.add((row.product, row.loan.borrower, row.loan.date))
    }
  }
}

pub data DispensingRow {
  product: Text,
  dispensing: Dispensing,
  recorded_by: Text,
  recorded_at: Moment? = none,  // Rows that were stored without this count toward no month's quota.
  is_void: Bool = false,
}

// The first day of the month, in UTC.
fn month_of(moment: Moment) -> Date { time.date(moment).with_day(1) }

pub data DispensingIndexes {
  product_and_day: store.Index<(Text, Int)>,
  dispenser: store.Index<(Text, Text, Date)>,  // by product, pharmacy and date
  pharmacy: store.Index<Text>,
  recorder_and_month: store.Index<(Text, Date)>,
}

pub DispensingIndexes is store.Indexes<Text, DispensingRow> {
  fn add_keys(edit self, _id: Text, row: DispensingRow) {
    if not row.is_void {
      @product_and_day.add((row.product, row.dispensing.date.day_number()))
      @dispenser.add((row.product, row.dispensing.pharmacy, row.dispensing.date))
    }

    @pharmacy.add(row.dispensing.pharmacy)
    if row.recorded_at is some(moment) {
      @recorder_and_month.add((row.recorded_by, month_of(moment)))
    }
  }
}

pub data Recall { batch: Batch, reason: fields.Reason, posted_at: Moment }

pub data RecallIndexes { batch: store.Index<Batch> }

pub RecallIndexes is store.Indexes<Text, Recall> {
  fn add_keys(edit self, _id: Text, recall: Recall) { @batch.add_unique(recall.batch) }
}

pub data CountIndexes { pharmacy_and_date: store.Index<(Text, Date)> }

pub CountIndexes is store.Indexes<(Text, Text), Count> {
  fn add_keys(edit self, id: (Text, Text), count: Count) {
    @pharmacy_and_date.add((id.1, count.date))
  }
}

pub type State {
  pub pharmacies: store.Table<Text, Pharmacy> = store.Table(),     // by code
  pub pharmacists: store.Table<Text, Pharmacist> = store.Table(),  // by the id of their account
  pub products: store.Table<Text, Product> = store.Table(),        // by code
  pub shipments: store.Table<Text, ShipmentRow, store.InMemory, ShipmentIndexes> = store.Table(),
  pub loans: store.Table<Text, LoanRow, store.InMemory, LoanIndexes> = store.Table(),
  pub recalls: store.Table<Text, Recall, store.InMemory, RecallIndexes> = store.Table(),
  // These are by recall and pharmacy.
  pub counts: store.Table<(Text, Text), Count, store.InMemory, CountIndexes> = store.Table(),
  pub dispensings: store.Table<Text, DispensingRow, store.InMemory, DispensingIndexes> =
    store.Table(),
}

pub State is store.Tables

// Fails with 400, naming the request's `field`, unless there's such a pharmacy.
pub fn State.check_pharmacy(self, field: Str, code: Str) {
  _ = error.check_field(field, @pharmacies.get(code), "isn't a registered pharmacy")
}

pub fn State.check_product(self, code: Str) {
  _ = error.check_field("product", @products.get(code), "isn't a registered product")
}

pub fn State.cartons_shipped(self, batch: Batch) -> Size {
  @shipments.sum_by(it => it.batch, batch)
}

pub fn State.first_shipment(self, batch: Batch) -> Date? {
  claim every id: Text {
    if @shipments.row(id) is some(row) and row.batch == batch and not row.is_void {
      result is some(date) and date.day_number() <= row.shipment.date.day_number()
    }
  }

  claim if result is some(date) {
    any id: Text {
      @shipments.row(id) is some(row)
        and row.batch == batch
        and not row.is_void
        and row.shipment.date == date
    }
  }

  rows = @shipments.all_by(it => it.batch_and_day).under(batch).limit(1).to_list()
  (try rows.first()).1.shipment.date
}

pub const database = saved_state.Database<State>.new()

pub State is saved_state.Stored {
  keeps_members = true

  fn rules(before: State, after: State, edit tx: Tx) {
    // A new table won't compile until it's listed here.
    State { pharmacies, pharmacists, products, shipments, loans, recalls, counts, dispensings } =
      after
    is_officer = tx.role >= officer_role

    kept_pharmacies = tx.keeps_rule(
      "only an officer registers a pharmacy, and it's never removed",
      pharmacies.all_changes(before.pharmacies, (_, _, row) => is_officer and row is not none),
    )
    proved require kept_pharmacies

    kept_pharmacists = tx.keeps_rule(
      "only an officer says where a pharmacist works",
      pharmacists.all_changes(before.pharmacists, (_, _, _) => is_officer),
    )
    proved require kept_pharmacists

    kept_products = tx.keeps_rule(
      "only an officer registers a product, and it's never removed",
      products.all_changes(before.products, (_, _, row) => is_officer and row is not none),
    )
    proved require kept_products

    kept_shipments = tx.keeps_rule(
      "only an officer records a shipment, and after that it can only be voided",
      shipments.all_changes(before.shipments, (_, old_row, row) => match old_row {
        none => is_officer
        some(recorded) => is_officer and row == ShipmentRow { ..recorded, is_void: true }
      }),
    )
    proved require kept_shipments

    workplace = before.pharmacists.get(tx.user_id)?.pharmacy

    // To answer a loan is to confirm or deny it. The next two rules say who may.
    kept_loans = tx.keeps_rule(
      "an officer or a party records a loan, which is only answered, or voided by an officer",
      loans.all_changes(before.loans, (_, old_row, row) => match (old_row, row) {
        (_, none) => false
        (none, some(new)) => is_officer or (workplace is some(code) and new.loan.involves(code))
        (some(recorded), some(new)) => (is_officer and new == LoanRow { ..recorded, is_void: true })
          or (not recorded.is_void and new == recorded.confirmed())
          or (not recorded.is_void and not recorded.loan.is_confirmed and new == recorded.denied())
      }),
    )
    proved require kept_loans

    kept_confirmations = tx.keeps_rule(
      "only the lender or an officer confirms a loan, and a confirmation is never lost",
      loans.all_changes(before.loans, (_, old_row, row) => {
        match (old_row?.loan.is_confirmed else false, row?.loan.is_confirmed else false) {
          (false, true) => is_officer or workplace == row?.loan.lender
          (true, false) => false
          else => true
        }
      }),
    )
    proved require kept_confirmations

    kept_denials = tx.keeps_rule(
      "only the lender or an officer denies a loan",
      loans.all_changes(before.loans, (_, old_row, row) => {
        match (old_row?.loan.is_denied else false, row?.loan.is_denied else false) {
          (false, true) => is_officer or workplace == row?.loan.lender
          else => true
        }
      }),
    )
    proved require kept_denials

    // The quota goes by this name.
    kept_recorder = tx.keeps_rule(
      "a loan has the name of whoever recorded it",
      loans.all_new_values(before.loans, row => row.recorded_by, name => name == tx.user_id),
    )
    proved require kept_recorder

    tx.guard_rule(
      "a pharmacist's loans are within their quota",
      is_officer or loans.count_by(it => it.recorder, tx.user_id) <= max_loans_per_pharmacist,
      message: "You have recorded too many loans.",
    )

    kept_dispensings = tx.keeps_rule(
      "an officer or its pharmacy records a dispensing, which is only voided, and by an officer",
      dispensings.all_changes(before.dispensings, (_, old_row, row) => match (old_row, row) {
        (_, none) => false
        (none, some(new)) => is_officer or workplace == new.dispensing.pharmacy
        (some(recorded), some(new)) => is_officer
          and new == DispensingRow { ..recorded, is_void: true }
      }),
    )
    proved require kept_dispensings

    kept_dispenser = tx.keeps_rule(
      "a dispensing names a registered pharmacy, and whoever recorded it",
      dispensings.all_new_values(
        before.dispensings,
        row => row.dispensing.pharmacy,
        code => pharmacies.has(code),
      )
        and dispensings.all_new_values(
          before.dispensings,
          row => row.recorded_by,
          name => name == tx.user_id,
        ),
    )
    proved require kept_dispenser

    kept_time = tx.keeps_rule(
      "a new dispensing has the time at which it was recorded",
      dispensings.all_changes(
        before.dispensings,
        (_, old_row, row) => old_row is not none or row?.recorded_at == tx.now,
      ),
    )
    proved require kept_time

    this_month = dispensings.count_by(it => it.recorder_and_month, (tx.user_id, month_of(tx.now)))
    tx.guard_rule(
      "a pharmacist's dispensings are within their quota",
      is_officer or this_month <= max_dispensings_per_month,
      message: "You have recorded too many dispensings this month.",
    )

    kept_recalls = tx.keeps_rule(
      "only an officer posts a recall, and it's never changed",
      recalls.all_changes(before.recalls, (_, old_row, _) => is_officer and old_row is none),
    )
    proved require kept_recalls

    kept_counts = tx.keeps_rule(
      "only its own pharmacists give a pharmacy's count, and it's never removed",
      counts.all_changes(
        before.counts,
        ((_, code), _, row) => workplace == code and row is not none,
      ),
    )
    proved require kept_counts

    kept_finds = tx.keeps_rule(
      "cartons that were found aren't taken back by an earlier search",
      counts.all_changes(before.counts, (_, old_row, row) => match (old_row, row) {
        (some(last), some(new)) => new.found >= last.found or new.date >= last.date
        else => true
      }),
    )
    proved require kept_finds

    // Only a registered pharmacy has a line in a report, so cartons can't be sent to any other.
    kept_register = tx.keeps_rule(
      "a shipment or a loan names registered pharmacies",
      shipments.all_new_values(
        before.shipments,
        row => row.shipment.pharmacy,
        code => pharmacies.has(code),
      )
        and loans.all_new_values(before.loans, row => row.loan.lender, code => pharmacies.has(code))
        and loans.all_new_values(
          before.loans,
          row => row.loan.borrower,
          code => pharmacies.has(code),
        ),
    )
    proved require kept_register
  }
}

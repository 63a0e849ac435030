// The stored data: its rows, their indexes and the tables. src/rules.stet says how they may change.
// Every index keys a day by its number, as tracing and its proofs do.
import error
import time { Date }
import server/saved_state { Tx }
import server/store
import ./fields { Name, Reason }
import ./records { Count, Dispensing, Loan, Shipment }

part rules

pub const officer_role = 1

pub data Pharmacy { name: Name }
pub data Pharmacist { pharmacy: Text, name: Name }
pub data Product { name: Name }

// Two products may use the same batch number.
pub data Batch { product: Text, number: Text }
pub Batch is Ordered

pub fn Batch.new(product: Str, number: Str) -> Batch {
  Batch { product, number: number.upper_ascii() }
}

// A void row was a mistake. It's kept on file, and recalls ignore it.
pub data ShipmentRow { batch: Batch, shipment: Shipment, is_void: Bool = false }

pub data ShipmentIndexes {
  batch: store.Index<Batch>,
  batch_and_day: store.Index<(Batch, Int)>,
  batch_and_pharmacy: store.Index<(Batch, Text)>,
}

pub ShipmentIndexes is store.Indexes<Text, ShipmentRow> {
  fn add_keys(edit self, _id: Text, row: ShipmentRow) {
    if row.is_void { return }
    @batch.add_amount(row.batch, row.shipment.cartons)
    @batch_and_day.add((row.batch, row.shipment.date.day_number()))
    @batch_and_pharmacy.add((row.batch, row.shipment.pharmacy))
  }
}

pub data LoanRow { product: Text, loan: Loan, recorded_by: Text, is_void: Bool = false }

pub fn LoanRow.confirmed(self) -> LoanRow {
  LoanRow { ..self, loan: Loan { ..@loan, is_confirmed: true, is_denied: false } }
}

pub fn LoanRow.denied(self) -> LoanRow {
  proved require not @loan.is_confirmed

  LoanRow { ..self, loan: Loan { ..@loan, is_denied: true } }
}

pub data LoanIndexes {
  product_and_day: store.Index<(Text, Int)>,
  party: store.Index<Text>,
  recorder: store.Index<Text>,
  // These two have the unanswered loans. Renaming either would void the cursors that clients hold.
  awaits_confirmation: store.Index<Bool>,
  awaiting_party: store.Index<Text>,
  denied: store.Index<Bool>,
  denied_party: store.Index<Text>,
  confirmed_lender: store.Index<(Text, Text, Int)>,    // by product, pharmacy and day
  confirmed_borrower: store.Index<(Text, Text, Int)>,  // the same
}

pub LoanIndexes is store.Indexes<Text, LoanRow> {
  fn add_keys(edit self, _id: Text, row: LoanRow) {
    if not row.is_void {
      @product_and_day.add((row.product, row.loan.date.day_number()))
    }

    @party.add(row.loan.lender)
    @party.add(row.loan.borrower)
    @recorder.add(row.recorded_by)
    if not row.is_void and row.loan.is_unanswered() {
      @awaits_confirmation.add(true)
      @awaiting_party.add(row.loan.lender)
      @awaiting_party.add(row.loan.borrower)
    }

    if not row.is_void and row.loan.is_denied {
      @denied.add(true)
      @denied_party.add(row.loan.lender)
      @denied_party.add(row.loan.borrower)
    }

    if not row.is_void and row.loan.is_confirmed {
      @confirmed_lender.add((row.product, row.loan.lender, row.loan.date.day_number()))
      @confirmed_borrower.add((row.product, row.loan.borrower, row.loan.date.day_number()))
    }
  }
}

pub data DispensingRow {
  product: Text,
  dispensing: Dispensing,
  recorded_by: Text,
  recorded_at: Moment? = none,  // Rows that were stored without this count toward no month's quota.
  is_void: Bool = false,
}

// The first day of the month, in UTC.
fn month_of(moment: Moment) -> Int { time.date(moment).with_day(1).day_number() }

pub data DispensingIndexes {
  product_and_day: store.Index<(Text, Int)>,
  dispenser: store.Index<(Text, Text, Int)>,  // by product, pharmacy and day
  pharmacy: store.Index<Text>,
  recorder_and_month: store.Index<(Text, Int)>,
}

pub DispensingIndexes is store.Indexes<Text, DispensingRow> {
  fn add_keys(edit self, _id: Text, row: DispensingRow) {
    if not row.is_void {
      @product_and_day.add((row.product, row.dispensing.date.day_number()))
      @dispenser.add((row.product, row.dispensing.pharmacy, row.dispensing.date.day_number()))
    }

    @pharmacy.add(row.dispensing.pharmacy)
    if row.recorded_at is some(moment) {
      @recorder_and_month.add((row.recorded_by, month_of(moment)))
    }
  }
}

pub data Recall { batch: Batch, reason: Reason, posted_at: Moment }

pub data RecallIndexes { batch: store.Index<Batch> }

pub RecallIndexes is store.Indexes<Text, Recall> {
  fn add_keys(edit self, _id: Text, recall: Recall) { @batch.add_unique(recall.batch) }
}

pub data CountIndexes { pharmacy_and_day: store.Index<(Text, Int)> }

pub CountIndexes is store.Indexes<(Text, Text), Count> {
  fn add_keys(edit self, id: (Text, Text), count: Count) {
    @pharmacy_and_day.add((id.1, count.date.day_number()))
  }
}

pub type State {
  pub pharmacies: store.Table<Text, Pharmacy> = store.Table(),     // by code
  pub pharmacists: store.Table<Text, Pharmacist> = store.Table(),  // by the id of their account
  pub products: store.Table<Text, Product> = store.Table(),        // by code
  pub shipments: store.Table<Text, ShipmentRow, store.InMemory, ShipmentIndexes> = store.Table(),
  pub loans: store.Table<Text, LoanRow, store.InMemory, LoanIndexes> = store.Table(),
  pub recalls: store.Table<Text, Recall, store.InMemory, RecallIndexes> = store.Table(),
  // These are by recall and pharmacy.
  pub counts: store.Table<(Text, Text), Count, store.InMemory, CountIndexes> = store.Table(),
  pub dispensings: store.Table<Text, DispensingRow, store.InMemory, DispensingIndexes> =
    store.Table(),
}

pub State is store.Tables

// Fails with 400, naming the request's `field`, unless there's such a pharmacy.
pub fn State.check_pharmacy(self, field: Str, code: Str) {
  _ = error.check_field(field, @pharmacies.get(code), "isn't a registered pharmacy")
}

pub fn State.check_product(self, code: Str) {
  _ = error.check_field("product", @products.get(code), "isn't a registered product")
}

pub fn State.cartons_shipped(self, batch: Batch) -> Size {
  @shipments.sum_by(it => it.batch, batch)
}

// The batch's shipments that aren't void, from the earliest on.
pub inline fn State.shipments_by_day(
  self,
  batch: Batch,
) -> store.Iter<Text, ShipmentRow, store.InMemory, store.ByIndex<(Batch, Int)>> {
  @shipments.all_by(it => it.batch_and_day).under(batch)
}

pub const database = saved_state.Database<State>.new()

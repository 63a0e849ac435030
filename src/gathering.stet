// Gathers one recall's records from the store, and traces them.
import time { Date, DayNumber }
import server/store
import ./cross_check
import ./histories
import ./records { Count, Dispensing, Records }
import ./state { Batch, DispensingRow, LoanRow, Recall, ShipmentRow, State }
import ./tracing { Trace }
import ./verdicts { Verdict }

part proofs/gathering

// It's inline so that its callers' proofs see which records and which verdict the trace has.
pub inline fn trace_of(state: State, id: Str, recall: Recall) -> Trace {
  known = records_of(state, id, recall)
  checked = cross_check.run(state, recall.batch, known.counts)
  Trace(known, checked)
}

// The verdict on a recall's counts, for which the routes' claims say that the bounds are right.
pub spec fn verdict_of(state: State, id: Str, recall: Recall) -> Verdict {
  known = records_of(state, id, recall)
  Trace(known, cross_check.run(state, recall.batch, known.counts)).verdict
}

// How many records `records_of` gives, found without loading them.
pub fn record_count(state: State, id: Str, recall: Recall) -> Int {
  (product, from) = (recall.batch.product, first_day_of(state, id, recall.batch))
  shipment_rows(state, recall.batch).count()
    + count_rows(state, id).count()
    + loan_rows(state, product, from).count()
    + dispensing_rows(state, product, from).count()
}

pub fn records_of(state: State, id: Str, recall: Recall) -> Records {
  claim result.shipments == shipments_of(state, recall.batch).map(((_, row)) => row.shipment)
  claim every pharmacy: Text {
    result.counts.get(pharmacy) == state.counts.row((id, pharmacy))
  }

  claim result.loans
    == loans_since(state, recall.batch.product, result.first_day()).map(((_, row)) => row.loan)
  claim {
    ids = dispensings_since(state, recall.batch.product, result.first_day())
    result.dispensings.size == ids.size and every i, own in ids {
      state.dispensings.row(own)?.dispensing == result.dispensings[i]
    }
  }

  (product, from) = (recall.batch.product, first_day_of(state, id, recall.batch))
  shipments = shipments_of(state, recall.batch).map(((_, row)) => row.shipment)
  var known = Records { shipments, counts: counts_of(state, id) }
  proof first_days_agree(state, id, recall.batch, known, from)
  known.loans = loans_since(state, product, from).map(((_, row)) => row.loan)
  known.dispensings = dispensings_with(state, dispensings_since(state, product, from))
  known
}

// The day of the recall's first shipment or count, or 0 if it has neither.
fn first_day_of(state: State, id: Str, batch: Batch) -> Int {
  claim is_first_day(state, id, batch, result)

  shipped = first_shipment(state, batch)?.day_number()
  counted = first_count_day(state, id)
  min(shipped else counted else 0, counted else shipped else 0)
}

fn first_shipment(state: State, batch: Batch) -> Date? {
  claim every id: Text {
    if state.shipments.row(id) is some(row) and row.batch == batch and not row.is_void {
      result is some(date) and date.day_number() <= row.shipment.date.day_number()
    }
  }

  claim if result is some(date) {
    any id: Text {
      state.shipments.row(id) is some(row)
        and row.batch == batch
        and not row.is_void
        and row.shipment.date == date
    }
  }

  // This copies the row, since a proof knows a walk's order only from a list.
  rows = state.shipments_by_day(batch).limit(1).to_list()
  (try rows.first()).1.shipment.date
}

fn first_count_day(state: State, id: Str) -> DayNumber? {
  claim every pharmacy: Text {
    if counted_on(state, id, pharmacy) is some(day) { result is some(first) and first <= day }
  }

  claim if result is some(first) {
    any pharmacy: Text { counted_on(state, id, pharmacy) == Int(first) }
  }

  rows = count_rows(state, id).to_list()
  prove every (key, count) in rows { counted_on(state, id, key.1) == Int(count.date.day_number()) }
  rows.map(((_, count)) => count.date.day_number()).min()
}

// These four say which rows are a recall's. The indexes that they use leave out void rows.

inline fn shipment_rows(
  state: State,
  batch: Batch,
) -> store.Iter<Text, ShipmentRow, store.InMemory, store.ByIndex<Text>> {
  state.shipments.all_with_key(it => it.batch, batch)
}

inline fn count_rows(state: State, recall_id: Str) -> store.Iter<(Text, Text), Count> {
  state.counts.all().under(recall_id)
}

inline fn loan_rows(state: State, product: Text, first_day: Int) -> ByDay<LoanRow> {
  state.loans.all_by(it => it.product_and_day).under(product).from((product, first_day))
}

inline fn dispensing_rows(state: State, product: Text, first_day: Int) -> ByDay<DispensingRow> {
  state.dispensings.all_by(it => it.product_and_day).under(product).from((product, first_day))
}

type ByDay<Row: Copy + Owned> = store.Iter<Text, Row, store.InMemory, store.ByIndex<(Text, Int)>>

fn shipments_of(state: State, batch: Batch) -> List<(Text, ShipmentRow)> {
  // It has each of the batch's shipments that isn't void, once, and no others.
  claim every id: Text {
    if state.shipments.row(id) is some(row) and row.batch == batch and not row.is_void {
      result.any(it => it.0 == id)
    }
  }

  claim every (id, row) in result {
    state.shipments.row(id) == row and row.batch == batch and not row.is_void
  }

  claim every j in 0..result.size {
    every i in 0..j { result[i].0 != result[j].0 }
  }

  shipment_rows(state, batch).to_list()
}

fn loans_since(state: State, product: Text, first_day: Int) -> List<(Text, LoanRow)> {
  // It has each of the product's loans from that day on that isn't void, and no others.
  claim every id: Text {
    if state.loans.row(id) is some(row)
        and row.product == product
        and not row.is_void
        and row.loan.date.day_number() >= first_day {
      result.any(it => it.0 == id)
    }
  }

  claim every (id, row) in result {
    state.loans.row(id) == row
      and row.product == product
      and not row.is_void
      and row.loan.date.day_number() >= first_day
  }

  loan_rows(state, product, first_day).to_list()
}

// These are just ids, since a request hasn't the memory for a million whole rows.
fn dispensings_since(state: State, product: Text, first_day: Int) -> List<Text> {
  // It has each of the product's dispensings from that day on that isn't void, and no others.
  claim every id: Text {
    if state.dispensings.row(id) is some(row)
        and row.product == product
        and not row.is_void
        and row.dispensing.date.day_number() >= first_day {
      result.has(id)
    }
  }

  claim every id in result {
    state.dispensings.row(id) is some(row)
      and row.product == product
      and not row.is_void
      and row.dispensing.date.day_number() >= first_day
  }

  dispensing_rows(state, product, first_day).keys()
}

fn dispensings_with(state: State, ids: [Text]) -> List<Dispensing> {
  claim result.size == ids.size
    and every i, id in ids { state.dispensings.row(id)?.dispensing == result[i] }

  var dispensings = List<Dispensing>()
  for id in ids {
    row = state.dispensings.get(id) else panic("the id is a dispensing's")
    dispensings.push(row.dispensing)
  }

  dispensings
}

fn counts_of(state: State, recall_id: Str) -> Map<Text, Count> {
  claim every pharmacy: Text {
    result.get(pharmacy) == state.counts.row((recall_id, pharmacy))
  }

  var counts = Map<Text, Count>()
  rows = count_rows(state, recall_id).to_list()
  for done, (key, count) in rows {
    invariant every pharmacy, kept in counts { state.counts.row((recall_id, pharmacy)) == kept }
    invariant every i in 0..done { counts.has(rows[i].0.1) }

    counts[key.1] = count
  }

  counts
}

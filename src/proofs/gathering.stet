// Why the first day that the store's indexes give is the first day of the records themselves.
part of gathering

spec fn shipped_on(state: State, batch: Batch, id: Text) -> Int? {
  row = try state.shipments.row(id)
  if row.batch == batch and not row.is_void { row.shipment.date.day_number() } else { none }
}

spec fn counted_on(state: State, recall_id: Str, pharmacy: Text) -> Int? {
  Int((try state.counts.row((recall_id, pharmacy))).date.day_number())
}

spec fn is_first_day(state: State, recall_id: Str, batch: Batch, day: Int) -> Bool {
  (every id: Text { day <= (shipped_on(state, batch, id) else day) })
    and (every pharmacy: Text { day <= (counted_on(state, recall_id, pharmacy) else day) })
    and ((any id: Text { shipped_on(state, batch, id) == day })
      or (any pharmacy: Text { counted_on(state, recall_id, pharmacy) == day })
      or (day == 0
        and (every id: Text { shipped_on(state, batch, id) is none })
        and every pharmacy: Text { counted_on(state, recall_id, pharmacy) is none }))
}

proof fn first_days_agree(state: State, id: Str, batch: Batch, records: Records, day: Int) {
  require is_first_day(state, id, batch, day)
  require every shipment in records.shipments {
    any own: Text {
      shipped_on(state, batch, own) == Int(shipment.date.day_number())
    }
  }

  require every own: Text {
    if shipped_on(state, batch, own) is some(on) {
      any shipment in records.shipments { shipment.date.day_number() == on }
    }
  }

  require every pharmacy: Text {
    records.counts.get(pharmacy) == state.counts.row((id, pharmacy))
  }

  claim day == histories.first_day(records)
}

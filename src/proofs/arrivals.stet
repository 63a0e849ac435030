// What holds partway through the search for the earliest days.
part of arrivals

// Each day so far is one on which the batch could really have been there.
spec fn Search.is_sound(self, records: Records, verdict: Verdict) -> Bool {
  every pharmacy, day in @earliest { histories.is_reached(records, verdict, pharmacy, day) }
}

// Whether the pharmacy's loans are still to be followed from its earliest day.
spec fn Search.awaits(self, pharmacy: Str) -> Bool {
  any arrival in @waiting.items() {
    arrival.pharmacy == pharmacy and @earliest.get(pharmacy) == arrival.day
  }
}

spec fn Search.awaits_all(self) -> Bool {
  every pharmacy, _ in @earliest { @awaits(pharmacy) }
}

spec fn Search.has_followed(self, loan: Loan) -> Bool {
  if could_have(@earliest, loan.lender, loan.date.day_number()) {
    could_have(@earliest, loan.borrower, loan.date.day_number())
  }
}

spec fn Search.has_shipments(self, shipments: [Shipment]) -> Bool {
  every shipment in shipments {
    could_have(@earliest, shipment.pharmacy, shipment.date.day_number())
  }
}

// This covers the first `done` counts.
spec fn Search.has_disputes(self, records: Records, verdict: Verdict, done: Int) -> Bool {
  every i, count in records.counts.entry_list() {
    if i < done and histories.is_disputed(verdict, count.key) {
      could_have(@earliest, count.key, histories.first_day(records))
    }
  }
}

spec fn Search.is_under_way(self, records: Records, verdict: Verdict) -> Bool {
  @is_sound(records, verdict)
    and @has_shipments(records.shipments)
    and @has_disputes(records, verdict, records.counts.size)
}

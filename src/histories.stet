// What the records allow, said with no network and no search. The claims about bounds are in these
// terms, so this is the file to read to see what they mean. Nothing here is ever run.
import ./places { Place }
import ./records { Records }
import ./verdicts { Verdict }

// One account of what the records leave open.
pub spec data History {
  lent: List<Int>,         // For each loan, how many of its cartons were of the batch.
  dispensed: List<Int>,    // The same for each dispensing.
  unexplained: List<Int>,  // For each count, how many reached that pharmacy by an unrecorded way.
}

// Days are numbered as `Date.day_number` does it, and this one is after every date.
pub const end_of_time = 5_000_000

pub spec fn is_possible(records: Records, verdict: Verdict, history: History) -> Bool {
  counts = records.counts.entry_list()
  history.lent.size == records.loans.size
    and history.dispensed.size == records.dispensings.size
    and history.unexplained.size == counts.size
    // A loan or a dispensing carries no more than its size.
    and (every i, loan in records.loans { 0 <= history.lent[i] <= loan.cartons })
    and (every i, dispensing in records.dispensings {
      0 <= history.dispensed[i] <= dispensing.cartons
    })
    // Cartons come from nowhere only to explain a count that's in dispute.
    and (every i, count in counts {
      0 <= history.unexplained[i] <= most_unexplained(verdict, count.key, count.value.found)
    })
    // By the end of any day, nobody has lent, dispensed or set aside more than they've received.
    and (every pharmacy: Text {
      every day: Int {
        lent_before(records, history, pharmacy, day)
            + dispensed_before(records, history, pharmacy, day)
            + set_aside_before(records, verdict, pharmacy, day)
          <= received_before(records, history, pharmacy, day)
      }
    })
    // A search finds all that came on earlier days and isn't lent or dispensed by the end of its
    // own.
    and every count in counts {
      day = count.value.date.day_number()
      if is_trusted(verdict, count.key) {
        received_before(records, history, count.key, day)
          <= lent_before(records, history, count.key, day + 1)
            + dispensed_before(records, history, count.key, day + 1)
            + count.value.found
      }
    }
}

pub spec fn is_disputed(verdict: Verdict, pharmacy: Str) -> Bool {
  verdict is :contradiction(excess) and excess.pharmacies.has(pharmacy)
}

// A count that's in dispute is too high by no more than the contradiction, or than its own size.
pub spec fn most_unexplained(verdict: Verdict, pharmacy: Str, found: Int) -> Int {
  :contradiction(excess) = verdict else return 0
  if excess.pharmacies.has(pharmacy) { min(excess.cartons, found) } else { 0 }
}

// Whether the pharmacy's search is taken to have missed nothing.
pub spec fn is_trusted(verdict: Verdict, pharmacy: Str) -> Bool {
  match verdict {
    :consistent => true
    :shortfall(short) => not short.pharmacies.has(pharmacy)
    :contradiction(_) => false
  }
}

pub spec fn received_before(records: Records, history: History, pharmacy: Str, day: Int) -> Int {
  shipped_before(records, pharmacy, day)
    + borrowed_before(records, history, pharmacy, day)
    + if first_day(records) < day { unexplained_at(records, history, pharmacy) } else { 0 }
}

pub spec fn shipped_before(records: Records, pharmacy: Str, day: Int) -> Int {
  records.shipments.sum(it => if it.pharmacy == pharmacy and it.date.day_number() < day {
    it.cartons
  } else {
    0
  })
}

pub spec fn borrowed_before(records: Records, history: History, pharmacy: Str, day: Int) -> Int {
  range_list(0, records.loans.size).sum(i => {
    loan = records.loans[i]
    if loan.borrower == pharmacy and loan.date.day_number() < day {
      history.lent.get(i) else 0
    } else {
      0
    }
  })
}

pub spec fn lent_before(records: Records, history: History, pharmacy: Str, day: Int) -> Int {
  range_list(0, records.loans.size).sum(i => {
    loan = records.loans[i]
    if loan.lender == pharmacy and loan.date.day_number() < day {
      history.lent.get(i) else 0
    } else {
      0
    }
  })
}

pub spec fn dispensed_before(records: Records, history: History, pharmacy: Str, day: Int) -> Int {
  range_list(0, records.dispensings.size).sum(i => {
    dispensing = records.dispensings[i]
    if dispensing.pharmacy == pharmacy and dispensing.date.day_number() < day {
      history.dispensed.get(i) else 0
    } else {
      0
    }
  })
}

pub spec fn unexplained_at(records: Records, history: History, pharmacy: Str) -> Int {
  counts = records.counts.entry_list()
  range_list(0, counts.size)
    .sum(i => if counts[i].key == pharmacy { history.unexplained.get(i) else 0 } else { 0 })
}

// During a contradiction, no count is believed to have taken cartons out of use.
pub spec fn set_aside_before(records: Records, verdict: Verdict, pharmacy: Str, day: Int) -> Int {
  count = records.counts.get(pharmacy) else return 0
  if verdict is not :contradiction(_) and count.date.day_number() < day { count.found } else { 0 }
}

// The day of the first shipment or count.
pub spec fn first_day(records: Records) -> Int {
  shipped = records.shipments.map(it => it.date.day_number()).min()
  counted = records.counts.entry_list().map(it => it.value.date.day_number()).min()
  min(shipped else counted else 0, counted else shipped else 0)
}

// Nothing suggests that the batch has more cartons than were shipped, or than were found.
pub spec fn batch_size(records: Records) -> Int {
  max(
    records.shipments.sum(it => Int(it.cartons)),
    records.counts.values().sum(it => Int(it.found)),
  )
}

// How many cartons end up at the place. That always includes what was found there, and unexplained
// cartons don't take it past the whole batch.
pub spec fn share(records: Records, history: History, place: Place) -> Int {
  max(min(cartons_at(records, history, place), batch_size(records)), found_at(records, place))
}

pub spec fn cartons_at(records: Records, history: History, place: Place) -> Int {
  match place {
    :pharmacy(code) => kept(records, history, code)
    :shelf(code) =>
      kept(records, history, code) - dispensed_before(records, history, code, end_of_time)
    :patients(code) => dispensed_before(records, history, code, end_of_time)
    :all_patients =>
      range_list(0, records.dispensings.size).sum(i => history.dispensed.get(i) else 0)
  }
}

pub spec fn found_at(records: Records, place: Place) -> Int {
  match place {
    :pharmacy(code) | :shelf(code) => records.counts.get(code)?.found else 0
    :patients(_) | :all_patients => 0
  }
}

// What a pharmacy received and didn't lend on, whether or not it dispensed them.
pub spec fn kept(records: Records, history: History, pharmacy: Str) -> Int {
  received_before(records, history, pharmacy, end_of_time)
    - lent_before(records, history, pharmacy, end_of_time)
}

// Every possible history gives the place a share within these bounds, and each is reached by
// one.
pub spec fn are_bounds(
  records: Records,
  verdict: Verdict,
  place: Place,
  at_least: Int,
  at_most: Int,
) -> Bool {
  (every history: History {
    if is_possible(records, verdict, history) {
      at_least <= share(records, history, place) <= at_most
    }
  })
    and (any history: History {
      is_possible(records, verdict, history) and share(records, history, place) == at_least
    })
    and (any history: History {
      is_possible(records, verdict, history) and share(records, history, place) == at_most
    })
}

// Whether some possible history leaves more on the pharmacy's shelf than it found.
pub spec fn could_have_more(records: Records, verdict: Verdict, pharmacy: Str) -> Bool {
  any history: History {
    is_possible(records, verdict, history)
      and share(records, history, :shelf(pharmacy)) > found_at(records, :shelf(pharmacy))
  }
}

// Whether a contradiction may be down to this pharmacy lending cartons that it said it had found.
pub spec fn may_have_lent_its_finds(records: Records, verdict: Verdict, pharmacy: Str) -> Bool {
  count = records.counts.get(pharmacy) else return false
  verdict is :contradiction(_)
    and count.found > 0
    and any loan in records.loans { loan.lender == pharmacy and loan.date > count.date }
}

// Whether the records give no pharmacy a way to receive the batch before its day in `earliest`, or
// at all if it has none there.
pub spec fn is_never_sooner(records: Records, verdict: Verdict, earliest: Map<Text, Int>) -> Bool {
  (every shipment in records.shipments {
    could_have(earliest, shipment.pharmacy, shipment.date.day_number())
  })
    and (every loan in records.loans {
      if could_have(earliest, loan.lender, loan.date.day_number()) {
        could_have(earliest, loan.borrower, loan.date.day_number())
      }
    })
    and every count in records.counts.entry_list() {
      if is_disputed(verdict, count.key) { could_have(earliest, count.key, first_day(records)) }
    }
}

pub spec fn could_have(earliest: Map<Text, Int>, pharmacy: Str, day: Int) -> Bool {
  (earliest.get(pharmacy) else end_of_time) <= day
}

// Whether those days are also as late as they can be, so that each is the first on which shipments
// and loans could have brought the batch.
pub spec fn are_earliest(records: Records, verdict: Verdict, earliest: Map<Text, Int>) -> Bool {
  is_never_sooner(records, verdict, earliest)
    and every pharmacy, day in earliest { is_reached(records, verdict, pharmacy, day) }
}

pub spec fn is_reached(records: Records, verdict: Verdict, pharmacy: Str, day: Int) -> Bool {
  day < end_of_time and every days: Map<Text, Int> {
    if is_never_sooner(records, verdict, days) { could_have(days, pharmacy, day) }
  }
}

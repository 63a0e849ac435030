// Why nobody keeps more than was shipped. Take a pharmacy and every lender as one group. No loan
// can bring the batch into that group, and no member is ever short.
part of promises

// What the first `count` loans bring to a group, less what they take away. With no earliest days,
// every loan is an early one.
spec fn group_gain(records: Records, history: History, group: [Text], count: Int) -> Int {
  early_gain(records, Map(), history, group, count)
}

spec fn shipped_to(records: Records, group: [Text]) -> Int {
  records.shipments.sum(it => if group.has(it.pharmacy) { it.cartons } else { 0 })
}

spec fn dispensed_by(records: Records, history: History, group: [Text]) -> Int {
  range_list(0, records.dispensings.size).sum(i => if group.has(records.dispensings[i].pharmacy) {
    history.dispensed.get(i) else 0
  } else {
    0
  })
}

spec fn found_by(records: Records, group: [Text]) -> Int {
  records.counts.entry_list().sum(it => if group.has(it.key) { it.value.found } else { 0 })
}

// The cartons that a group has dispensed or set aside.
spec fn used_by(records: Records, verdict: Verdict, history: History, group: [Text]) -> Int {
  dispensed_by(records, history, group)
    + if verdict is :contradiction(_) { 0 } else { found_by(records, group) }
}

proof fn dispenses_no_more_than_it_keeps(
  records: Records,
  verdict: Verdict,
  history: History,
  pharmacy: Str,
) {
  require histories.is_possible(records, verdict, history)
  claim 0
    <= histories.dispensed_before(records, history, pharmacy, end_of_time)
    <= histories.kept(records, history, pharmacy)
}

proof fn member_adds_own_use(
  records: Records,
  verdict: Verdict,
  history: History,
  group: [Text],
  pharmacy: Text,
) {
  require histories.is_possible(records, verdict, history)
  claim used_by(records, verdict, history, group + [pharmacy])
    <= used_by(records, verdict, history, group)
      + if group.has(pharmacy) { 0 } else { histories.kept(records, history, pharmacy) }

  prove dispensed_by(records, history, group + [pharmacy])
    == dispensed_by(records, history, group)
      + if group.has(pharmacy) {
        0
      } else {
        histories.dispensed_before(records, history, pharmacy, end_of_time)
      }

  prove found_by(records, group + [pharmacy])
    == found_by(records, group)
      + if group.has(pharmacy) { 0 } else { records.counts.get(pharmacy)?.found else 0 }
}

proof fn all_that_is_used_was_shipped(records: Records, verdict: Verdict, history: History) {
  require histories.is_possible(records, verdict, history)
  require every cartons in history.unexplained { cartons == 0 }

  spec found = records.counts.values().sum(it => Int(it.found))
  claim histories.cartons_at(records, history, :all_patients)
      + (if verdict is :contradiction(_) { 0 } else { found })
    <= records.shipments.sum(it => Int(it.cartons))

  group = records.loans.map(it => it.lender)
    + records.dispensings.map(it => it.pharmacy)
    + records.counts.entry_list().map(it => it.key)
  group_keeps_what_enters(records, verdict, history, group)
  loans_bring_group_nothing(records, verdict, history, group, records.loans.size)
  prove dispensed_by(records, history, group)
    == histories.cartons_at(records, history, :all_patients)
  prove found_by(records, group) == found
}

proof fn group_keeps_what_enters(
  records: Records,
  verdict: Verdict,
  history: History,
  group: [Text],
) {
  require histories.is_possible(records, verdict, history)
  require every cartons in history.unexplained { cartons == 0 }

  spec total = shipped_to(records, group) + group_gain(records, history, group, records.loans.size)
  claim total >= 0
    and every pharmacy in group { histories.kept(records, history, pharmacy) <= total }
  claim used_by(records, verdict, history, group) <= total

  if group.last() is some(last) {
    rest = group[..group.size - 1]
    group_keeps_what_enters(records, verdict, history, rest)
    member_adds_own_gain(records, Map(), history, rest, last, records.loans.size)
    member_adds_own_use(records, verdict, history, rest, last)
    prove shipped_to(records, group)
      == shipped_to(records, rest)
        + if rest.has(last) { 0 } else { histories.shipped_before(records, last, end_of_time) }
    dispenses_no_more_than_it_keeps(records, verdict, history, last)
    prove histories.kept(records, history, last)
      == histories.shipped_before(records, last, end_of_time)
        + own_gain(records, Map(), history, last)
  }
}

proof fn loans_bring_group_nothing(
  records: Records,
  verdict: Verdict,
  history: History,
  group: [Text],
  count: Int,
) {
  require histories.is_possible(records, verdict, history)
  require 0 <= count <= records.loans.size
    and every loan in records.loans { group.has(loan.lender) }
  decreases count
  claim group_gain(records, history, group, count) <= 0

  if count > 0 {
    loans_bring_group_nothing(records, verdict, history, group, count - 1)
  }
}

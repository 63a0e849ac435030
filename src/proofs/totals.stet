// Why nobody keeps more than was shipped. Take a pharmacy and every lender as one group. No loan
// can bring the batch into that group, and no member is ever short.
part of promises

// What the first `count` loans bring to a group, less what they take away. With no earliest days,
// every loan is an early one.
spec fn group_gain(records: Records, history: History, group: [Text], count: Int) -> Int {
  early_gain(records, Map(), history, group, count)
}

spec fn shipped_to(records: Records, group: [Text]) -> Int {
  records.shipments.sum(it => if group.has(it.pharmacy) { it.cartons } else { 0 })
}

proof fn group_keeps_what_enters(
  records: Records,
  verdict: Verdict,
  history: History,
  group: [Text],
) {
  require histories.is_possible(records, verdict, history)
  require every cartons in history.unexplained { cartons == 0 }

  spec total = shipped_to(records, group) + group_gain(records, history, group, records.loans.size)
  claim total >= 0
    and every pharmacy in group { histories.kept(records, history, pharmacy) <= total }

  if group.last() is some(last) {
    rest = group[..group.size - 1]
    group_keeps_what_enters(records, verdict, history, rest)
    member_adds_own_gain(records, Map(), history, rest, last, records.loans.size)
    prove shipped_to(records, group)
      == shipped_to(records, rest)
        + if rest.has(last) { 0 } else { histories.shipped_before(records, last, end_of_time) }
    prove histories.kept(records, history, last) >= 0
    prove histories.kept(records, history, last)
      == histories.shipped_before(records, last, end_of_time)
        + own_gain(records, Map(), history, last)
    prove group_gain(records, history, group, records.loans.size)
      == group_gain(records, history, rest, records.loans.size)
        + if rest.has(last) { 0 } else { own_gain(records, Map(), history, last) }
  }
}

proof fn loans_bring_group_nothing(
  records: Records,
  verdict: Verdict,
  history: History,
  group: [Text],
  count: Int,
) {
  require histories.is_possible(records, verdict, history)
  require 0 <= count <= records.loans.size
    and every loan in records.loans { group.has(loan.lender) }
  decreases count
  claim group_gain(records, history, group, count) <= 0

  if count > 0 {
    loans_bring_group_nothing(records, verdict, history, group, count - 1)
  }
}

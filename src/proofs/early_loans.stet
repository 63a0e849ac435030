// Why early loans spread nothing. Take every pharmacy up to its earliest day as one group. No loan
// can bring the batch into that group, and no member is ever short, so none leaves it either.
part of promises

// What the first `count` loans bring to a group's members before their earliest days, less what
// they take away.
spec fn early_gain(
  records: Records,
  earliest: Map<Text, Int>,
  history: History,
  group: [Text],
  count: Int,
) -> Int {
  decreases count

  if count <= 0 { return 0 }
  loan = records.loans.get(count - 1) else return 0
  (day, amount) = (loan.date.day_number(), history.lent.get(count - 1) else 0)
  early_gain(records, earliest, history, group, count - 1)
    + (if group.has(loan.borrower) and not could_have(earliest, loan.borrower, day) {
      amount
    } else {
      0
    })
    - (if group.has(loan.lender) and not could_have(earliest, loan.lender, day) {
      amount
    } else {
      0
    })
}

spec fn own_gain(
  records: Records,
  earliest: Map<Text, Int>,
  history: History,
  pharmacy: Str,
) -> Int {
  day = earliest.get(pharmacy) else end_of_time
  histories.borrowed_before(records, history, pharmacy, day)
    - histories.lent_before(records, history, pharmacy, day)
}

proof fn only_loans_come_early(
  records: Records,
  verdict: Verdict,
  earliest: Map<Text, Int>,
  history: History,
  pharmacy: Text,
) {
  require is_never_sooner(records, verdict, earliest)
    and histories.is_possible(records, verdict, history)

  spec day = earliest.get(pharmacy) else end_of_time
  claim histories.received_before(records, history, pharmacy, day)
    == histories.borrowed_before(records, history, pharmacy, day)
  claim own_gain(records, earliest, history, pharmacy) >= 0

  prove histories.shipped_before(records, pharmacy, day) == 0
  prove if histories.first_day(records) < day {
    histories.unexplained_at(records, history, pharmacy) == 0
  }
}

proof fn member_adds_own_gain(
  records: Records,
  earliest: Map<Text, Int>,
  history: History,
  group: [Text],
  pharmacy: Text,
  count: Int,
) {
  require 0 <= count <= records.loans.size
  decreases count

  spec day = earliest.get(pharmacy) else end_of_time
  claim early_gain(records, earliest, history, group + [pharmacy], count)
    == early_gain(records, earliest, history, group, count)
      + if group.has(pharmacy) {
        0
      } else {
        range_list(0, count).sum(i => {
          loan = records.loans[i]
          if loan.borrower == pharmacy and loan.date.day_number() < day {
            history.lent.get(i) else 0
          } else {
            0
          }
        })
          - range_list(0, count).sum(i => {
            loan = records.loans[i]
            if loan.lender == pharmacy and loan.date.day_number() < day {
              history.lent.get(i) else 0
            } else {
              0
            }
          })
      }

  if count > 0 {
    member_adds_own_gain(records, earliest, history, group, pharmacy, count - 1)
  }
}

proof fn group_is_never_short(
  records: Records,
  verdict: Verdict,
  earliest: Map<Text, Int>,
  history: History,
  group: [Text],
) {
  require is_never_sooner(records, verdict, earliest)
    and histories.is_possible(records, verdict, history)

  spec gain = early_gain(records, earliest, history, group, records.loans.size)
  claim gain >= 0
    and every pharmacy in group { own_gain(records, earliest, history, pharmacy) <= gain }

  if group.last() is some(last) {
    rest = group[..group.size - 1]
    group_is_never_short(records, verdict, earliest, history, rest)
    member_adds_own_gain(records, earliest, history, rest, last, records.loans.size)
    only_loans_come_early(records, verdict, earliest, history, last)
  }
}

proof fn group_gains_nothing(
  records: Records,
  verdict: Verdict,
  earliest: Map<Text, Int>,
  history: History,
  group: [Text],
  count: Int,
) {
  require is_never_sooner(records, verdict, earliest)
    and histories.is_possible(records, verdict, history)
  require 0 <= count <= records.loans.size
    and every loan in records.loans { group.has(loan.lender) }
  decreases count

  spec gain = early_gain(records, earliest, history, group, count)
  claim gain <= 0
  claim every i in 0..count {
    loan = records.loans[i]
    day = loan.date.day_number()
    if could_have(earliest, loan.borrower, day) and not could_have(earliest, loan.lender, day) {
      gain <= -history.lent[i]
    }
  }

  if count > 0 {
    group_gains_nothing(records, verdict, earliest, history, group, count - 1)
  }
}

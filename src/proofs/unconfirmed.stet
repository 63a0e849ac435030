// Why one more loan narrows no bounds. Each history is still possible, with that loan carrying none
// of the batch.
part of promises

spec fn with_zero(amounts: [Int], index: Int) -> List<Int> {
  range_list(0, amounts.size + 1).map(i => {
    if i == index {
      0
    } else {
      amounts.get(if i < index { i } else { i - 1 }) else 0
    }
  })
}

spec fn with_empty_loan(history: History, index: Int) -> History {
  History { ..history, lent: with_zero(history.lent, index) }
}

proof fn loan_may_carry_nothing(records: Records, index: Int, others: Records, place: Place) {
  require is_without_loan(records, index, others)
  claim every verdict: Verdict {
    every history: History {
      if histories.is_possible(others, verdict, history) {
        any longer: History {
          histories.is_possible(records, verdict, longer)
            and histories.share(records, longer, place) == histories.share(others, history, place)
        }
      }
    }
  } by {
    longer = with_empty_loan(history, index)
    prove every other: Text {
      every day: Int {
        histories.received_before(records, longer, other, day)
            == histories.received_before(others, history, other, day)
          and histories.lent_before(records, longer, other, day)
            == histories.lent_before(others, history, other, day)
          and histories.dispensed_before(records, longer, other, day)
            == histories.dispensed_before(others, history, other, day)
      }
    } by {
      empty_loan_moves_nothing(records, index, others, history, other, day, records.loans.size)
    }

    prove histories.is_possible(records, verdict, longer)
    prove histories.share(records, longer, place) == histories.share(others, history, place)
  }
}

// What the first `count` loans bring to a pharmacy before `day`, and what they take from it.
spec fn traffic(
  records: Records,
  history: History,
  pharmacy: Str,
  day: Int,
  count: Int,
) -> (Int, Int) {
  loans = range_list(0, min(count, records.loans.size))
  (
    loans.sum(i => {
      loan = records.loans[i]
      if loan.borrower == pharmacy and loan.date.day_number() < day {
        history.lent.get(i) else 0
      } else {
        0
      }
    }),
    loans.sum(i => {
      loan = records.loans[i]
      if loan.lender == pharmacy and loan.date.day_number() < day {
        history.lent.get(i) else 0
      } else {
        0
      }
    }),
  )
}

proof fn empty_loan_moves_nothing(
  records: Records,
  index: Int,
  others: Records,
  history: History,
  pharmacy: Str,
  day: Int,
  count: Int,
) {
  require is_without_loan(records, index, others) and history.lent.size == others.loans.size
  require 0 <= count <= records.loans.size
  decreases count
  claim traffic(records, with_empty_loan(history, index), pharmacy, day, count)
    == traffic(others, history, pharmacy, day, if count <= index { count } else { count - 1 })

  if count > 0 {
    empty_loan_moves_nothing(records, index, others, history, pharmacy, day, count - 1)
  }
}

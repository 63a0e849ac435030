// Why one more dispensing narrows no bounds. Each history is still possible, with that dispensing
// having none of the batch.
part of promises

spec fn with_empty_dispensing(history: History, index: Int) -> History {
  History { ..history, dispensed: with_zero(history.dispensed, index) }
}

// What the first `count` dispensings take from a pharmacy before `day`, and what they take in all.
spec fn handed_out(
  records: Records,
  history: History,
  pharmacy: Str,
  day: Int,
  count: Int,
) -> (Int, Int) {
  dispensings = range_list(0, min(count, records.dispensings.size))
  (
    dispensings.sum(i => {
      dispensing = records.dispensings[i]
      if dispensing.pharmacy == pharmacy and dispensing.date.day_number() < day {
        history.dispensed.get(i) else 0
      } else {
        0
      }
    }),
    dispensings.sum(i => history.dispensed.get(i) else 0),
  )
}

proof fn empty_dispensing_takes_nothing(
  records: Records,
  index: Int,
  others: Records,
  history: History,
  pharmacy: Str,
  day: Int,
  count: Int,
) {
  require is_without_dispensing(records, index, others)
  require history.dispensed.size == others.dispensings.size
    and 0 <= count <= records.dispensings.size
  decreases count
  claim handed_out(records, with_empty_dispensing(history, index), pharmacy, day, count)
    == handed_out(others, history, pharmacy, day, if count <= index { count } else { count - 1 })

  if count > 0 {
    empty_dispensing_takes_nothing(records, index, others, history, pharmacy, day, count - 1)
  }
}

proof fn dispensing_may_carry_nothing(
  records: Records,
  index: Int,
  others: Records,
  verdict: Verdict,
  history: History,
  place: Place,
) {
  require is_without_dispensing(records, index, others)
    and histories.is_possible(others, verdict, history)

  spec longer = with_empty_dispensing(history, index)
  claim histories.is_possible(records, verdict, longer)
  claim histories.share(records, longer, place) == histories.share(others, history, place)

  size = records.dispensings.size
  prove every other: Text {
    every day: Int {
      histories.received_before(records, longer, other, day)
          == histories.received_before(others, history, other, day)
        and histories.lent_before(records, longer, other, day)
          == histories.lent_before(others, history, other, day)
        and histories.dispensed_before(records, longer, other, day)
          == histories.dispensed_before(others, history, other, day)
    }
  } by {
    empty_dispensing_takes_nothing(records, index, others, history, other, day, size)
  }

  empty_dispensing_takes_nothing(records, index, others, history, "", 0, size)
}

// Why a denial changes no bounds. The same histories are possible, and give the same shares.
part of promises

proof fn denial_keeps_histories(before: Records, index: Int, after: Records, place: Place) {
  require is_with_denial(before, index, after)
  claim every verdict: Verdict {
    every history: History {
      histories.is_possible(before, verdict, history)
          == histories.is_possible(after, verdict, history)
        and histories.share(before, history, place) == histories.share(after, history, place)
    }
  } by {
    prove every pharmacy: Text {
      every day: Int {
        histories.received_before(before, history, pharmacy, day)
            == histories.received_before(after, history, pharmacy, day)
          and histories.lent_before(before, history, pharmacy, day)
            == histories.lent_before(after, history, pharmacy, day)
          and histories.dispensed_before(before, history, pharmacy, day)
            == histories.dispensed_before(after, history, pharmacy, day)
      }
    }
  }
}

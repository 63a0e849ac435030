// SPEC.md's promises, proved of any bounds for which `histories.are_bounds` holds. They would fail
// if `histories.is_possible` let cartons go back in time, or let a disputed count clear anyone.
// The one about unconfirmed loans is proved of `Trace` itself, since that's what judges the counts.
import ./histories { could_have, end_of_time, History, is_never_sooner }
import ./records { Records }
import ./tracing { Trace }
import ./verdicts { Verdict }

part proofs/promises, proofs/totals, proofs/unconfirmed

// A pharmacy that's cleared found none, and in every history has lent on all that it received.
pub proof fn cleared_holds_none(
  records: Records,
  verdict: Verdict,
  pharmacy: Str,
  history: History,
) {
  require histories.are_bounds(records, verdict, :pharmacy(pharmacy), 0, 0)
  require histories.is_possible(records, verdict, history)
  claim (records.counts.get(pharmacy)?.found else 0) == 0
  claim histories.received_before(records, history, pharmacy, end_of_time)
    == histories.lent_before(records, history, pharmacy, end_of_time)

  if histories.batch_size(records) == 0 {
    keeps_no_more_than_shipped(records, verdict, history, pharmacy)
  }
}

// Without unexplained cartons, nobody can end up with more than was shipped. So limiting a share to
// the batch's size hides none that were.
pub proof fn keeps_no_more_than_shipped(
  records: Records,
  verdict: Verdict,
  history: History,
  pharmacy: Text,
) {
  require histories.is_possible(records, verdict, history)
  require every cartons in history.unexplained { cartons == 0 }
  claim histories.kept(records, history, pharmacy) <= records.shipments.sum(it => Int(it.cartons))

  group = records.loans.map(it => it.lender) + [pharmacy]
  group_keeps_what_enters(records, verdict, history, group)
  loans_bring_group_nothing(records, verdict, history, group, records.loans.size)
}

// During a contradiction, an upper bound covers all that could be if nobody had counted.
pub proof fn contradiction_clears_nobody(
  records: Records,
  verdict: Verdict,
  pharmacy: Str,
  at_least: Int,
  at_most: Int,
  uncounted: Records,
  history: History,
) {
  require verdict is :contradiction(_)
    and histories.are_bounds(records, verdict, :pharmacy(pharmacy), at_least, at_most)
  require uncounted.shipments == records.shipments
    and uncounted.loans == records.loans
    and uncounted.counts.is_empty()
  require histories.is_possible(uncounted, :consistent, history)
  claim histories.share(uncounted, history, :pharmacy(pharmacy)) <= at_most

  same = History { ..history, unexplained: range_list(0, records.counts.size).map(_ => 0) }
  prove every other: Text {
    every day: Int {
      histories.received_before(records, same, other, day)
          == histories.received_before(uncounted, history, other, day)
        and histories.lent_before(records, same, other, day)
          == histories.lent_before(uncounted, history, other, day)
    }
  }

  prove histories.is_possible(records, verdict, same)
}

// A loan that only its borrower vouches for changes no flag, and narrows nobody's bounds.
pub proof fn unconfirmed_loan_clears_nobody(
  records: Records,
  index: Int,
  others: Records,
  pharmacy: Str,
) {
  require is_without_loan(records, index, others) and not records.loans[index].is_confirmed
  claim if Trace(records) returns traced and Trace(others) returns without {
    identical(traced.verdict, without.verdict)
  }

  claim if Trace(records) returns traced and Trace(others) returns without {
    traced.unaccounted() == without.unaccounted()
  }

  claim if Trace(records) returns traced
      and Trace(others) returns without
      and traced.share_of(pharmacy) returns wide
      and without.share_of(pharmacy) returns narrow {
    wide.at_least <= narrow.at_least and wide.at_most >= narrow.at_most
  }

  (before, after) = (records.loans[..index], records.loans[index + 1..])
  filter_join(before, after, it => it.is_confirmed)
  filter_join(before + [records.loans[index]], after, it => it.is_confirmed)
  prove records.loans == before + [records.loans[index]] + after
  prove identical(
    records.loans.filter(it => it.is_confirmed),
    others.loans.filter(it => it.is_confirmed),
  )
  loan_may_carry_nothing(records, index, others, pharmacy)
}

// Whether `others` is all of the records but the loan at `index`.
pub spec fn is_without_loan(records: Records, index: Int, others: Records) -> Bool {
  0 <= index < records.loans.size
    and identical(others.loans, records.loans.without(index))
    and identical(others.shipments, records.shipments)
    and identical(others.counts, records.counts)
}

// A loan made before the lender could have received the batch doesn't add to its borrower's share.
// If the borrower couldn't have had it then either, the next promise covers it.
pub proof fn early_loan_carries_nothing(
  records: Records,
  verdict: Verdict,
  earliest: Map<Text, Int>,
  history: History,
  index: Int,
) {
  require is_never_sooner(records, verdict, earliest)
    and histories.is_possible(records, verdict, history)
  require 0 <= index < records.loans.size

  spec loan = records.loans[index]

  require not could_have(earliest, loan.lender, loan.date.day_number())
  require could_have(earliest, loan.borrower, loan.date.day_number())

  claim history.lent[index] == 0

  lenders = records.loans.map(it => it.lender)
  group_is_never_short(records, verdict, earliest, history, lenders)
  group_gains_nothing(records, verdict, earliest, history, lenders, records.loans.size)
}

// On the eve of its earliest day, a pharmacy has none of the batch, whatever it has borrowed.
pub proof fn has_none_too_soon(
  records: Records,
  verdict: Verdict,
  earliest: Map<Text, Int>,
  history: History,
  pharmacy: Text,
) {
  require is_never_sooner(records, verdict, earliest)
    and histories.is_possible(records, verdict, history)

  spec day = earliest.get(pharmacy) else end_of_time
  claim histories.received_before(records, history, pharmacy, day)
    == histories.lent_before(records, history, pharmacy, day)

  group = records.loans.map(it => it.lender) + [pharmacy]
  group_is_never_short(records, verdict, earliest, history, group)
  group_gains_nothing(records, verdict, earliest, history, group, records.loans.size)
  only_loans_come_early(records, verdict, earliest, history, pharmacy)
}

// A pharmacy that only early loans could have reached is cleared, unless it says it found some.
pub proof fn early_loans_spread_nothing(
  records: Records,
  verdict: Verdict,
  earliest: Map<Text, Int>,
  pharmacy: Text,
  at_least: Int,
  at_most: Int,
) {
  require histories.are_bounds(records, verdict, :pharmacy(pharmacy), at_least, at_most)
  require is_never_sooner(records, verdict, earliest) and not earliest.has(pharmacy)
  claim at_most == (records.counts.get(pharmacy)?.found else 0)

  prove every history: History {
    if histories.is_possible(records, verdict, history) {
      histories.share(records, history, :pharmacy(pharmacy))
        == (records.counts.get(pharmacy)?.found else 0)
    }
  } by {
    has_none_too_soon(records, verdict, earliest, history, pharmacy)
  }
}

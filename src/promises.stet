// What SPEC.md and the rules in NOTES.md promise about bounds, proved of any for which
// `histories.are_bounds` holds. They would fail if `histories.is_possible` let cartons go back in
// time, or let a disputed count clear anyone. Those about unconfirmed and denied loans are proved
// of `Trace` itself, which judges the counts. Their lemmas are in the parts below.
import ./histories { could_have, end_of_time, History, is_never_sooner }
import ./places { Place }
import ./records { Loan, Records }
import ./tracing { Share, Trace }
import ./verdicts { CrossCheck, Verdict }

part proofs/denials, proofs/dispensings, proofs/early_loans, proofs/totals, proofs/unconfirmed

// A pharmacy that's cleared found none, and in every history has lent on all that it received, and
// given none to patients.
pub proof fn cleared_holds_none(
  records: Records,
  verdict: Verdict,
  pharmacy: Str,
  history: History,
) {
  require histories.are_bounds(records, verdict, :pharmacy(pharmacy), 0, 0)
  require histories.is_possible(records, verdict, history)
  claim (records.counts.get(pharmacy)?.found else 0) == 0
  claim histories.received_before(records, history, pharmacy, end_of_time)
    == histories.lent_before(records, history, pharmacy, end_of_time)
  claim histories.dispensed_before(records, history, pharmacy, end_of_time) == 0

  dispenses_no_more_than_it_keeps(records, verdict, history, pharmacy)
  if histories.batch_size(records) == 0 {
    has_no_more_than_shipped(records, verdict, history, :pharmacy(pharmacy))
  }
}

// Without unexplained cartons, no place can end up with more than was shipped. So limiting a share
// to the batch's size hides none that were.
pub proof fn has_no_more_than_shipped(
  records: Records,
  verdict: Verdict,
  history: History,
  place: Place,
) {
  require histories.is_possible(records, verdict, history)
  require every cartons in history.unexplained { cartons == 0 }
  claim histories.cartons_at(records, history, place)
    <= records.shipments.sum(it => Int(it.cartons))

  match place {
    :pharmacy(code) | :shelf(code) | :patients(code) => {
      group = records.loans.map(it => it.lender) + [code]
      group_keeps_what_enters(records, verdict, history, group)
      loans_bring_group_nothing(records, verdict, history, group, records.loans.size)
    }
    :all_patients => all_that_is_used_was_shipped(records, verdict, history)
  }
}

// No carton is counted as both found and certainly dispensed. During a contradiction, none is
// certainly dispensed.
pub proof fn none_is_counted_twice(
  records: Records,
  verdict: Verdict,
  at_least: Int,
  at_most: Int,
) {
  require histories.are_bounds(records, verdict, :all_patients, at_least, at_most)
  claim if verdict is :contradiction(_) {
    at_least == 0
  } else {
    at_least + records.counts.values().sum(it => Int(it.found))
      <= records.shipments.sum(it => Int(it.cartons))
  }

  prove every history: History {
    if histories.is_possible(records, verdict, history) {
      if verdict is :contradiction(_) {
        at_least <= 0
      } else {
        at_least + records.counts.values().sum(it => Int(it.found))
          <= records.shipments.sum(it => Int(it.cartons))
      }
    }
  } by {
    if verdict is :contradiction(_) {
      undispensed = History { ..history, dispensed: history.dispensed.map(_ => 0) }

      prove histories.is_possible(records, verdict, undispensed)
      prove histories.share(records, undispensed, :all_patients) == 0
    } else {
      all_that_is_used_was_shipped(records, verdict, history)
    }
  }
}

// During a contradiction, an upper bound covers all that could be if nobody had counted.
pub proof fn contradiction_clears_nobody(
  records: Records,
  verdict: Verdict,
  place: Place,
  at_least: Int,
  at_most: Int,
  uncounted: Records,
  history: History,
) {
  require verdict is :contradiction(_)
    and histories.are_bounds(records, verdict, place, at_least, at_most)
  require uncounted.shipments == records.shipments
    and uncounted.loans == records.loans
    and uncounted.dispensings == records.dispensings
    and uncounted.counts.is_empty()
  require histories.is_possible(uncounted, :consistent, history)
  claim histories.share(uncounted, history, place) <= at_most

  same = History { ..history, unexplained: range_list(0, records.counts.size).map(_ => 0) }
  prove every other: Text {
    every day: Int {
      histories.received_before(records, same, other, day)
          == histories.received_before(uncounted, history, other, day)
        and histories.lent_before(records, same, other, day)
          == histories.lent_before(uncounted, history, other, day)
        and histories.dispensed_before(records, same, other, day)
          == histories.dispensed_before(uncounted, history, other, day)
    }
  }

  prove histories.is_possible(records, verdict, same)
}

// A loan that only its borrower vouches for changes no flag, narrows no bounds and accounts for no
// carton.
pub proof fn unconfirmed_loan_clears_nobody(
  records: Records,
  index: Int,
  others: Records,
  cross_check: CrossCheck,
  place: Place,
) {
  require is_without_loan(records, index, others) and not records.loans[index].is_confirmed
  claim if Trace(records, cross_check) returns traced
      and Trace(others, cross_check) returns without {
    identical(traced.verdict, without.verdict)
  }

  claim if Trace(records, cross_check) returns traced
      and Trace(others, cross_check) returns without
      and traced.unaccounted() returns more
      and without.unaccounted() returns fewer {
    more >= fewer and if records.dispensings.is_empty() { more == fewer }
  }

  claim if Trace(records, cross_check) returns traced
      and Trace(others, cross_check) returns without
      and traced.share_at(place) returns wide
      and without.share_at(place) returns narrow {
    wide.at_least <= narrow.at_least and wide.at_most >= narrow.at_most
  }

  (before, after) = (records.loans[..index], records.loans[index + 1..])
  filter_join(before, after, it => it.is_confirmed)
  filter_join(before + [records.loans[index]], after, it => it.is_confirmed)
  prove records.loans == before + [records.loans[index]] + after
  prove identical(
    records.loans.filter(it => it.is_confirmed),
    others.loans.filter(it => it.is_confirmed),
  )
  loan_may_carry_nothing(records, index, others, place)
  loan_may_carry_nothing(records, index, others, :all_patients)
}

// Whether `others` is all of the records but the loan at `index`.
pub spec fn is_without_loan(records: Records, index: Int, others: Records) -> Bool {
  0 <= index < records.loans.size
    and identical(others.loans, records.loans.without(index))
    and identical(others.shipments, records.shipments)
    and identical(others.dispensings, records.dispensings)
    and identical(others.counts, records.counts)
}

// A lender can't get anyone out of a recall by denying a loan. No flag or bound changes.
pub proof fn denial_clears_nobody(
  before: Records,
  index: Int,
  after: Records,
  cross_check: CrossCheck,
  place: Place,
) {
  require is_with_denial(before, index, after)
  claim if Trace(before, cross_check) returns first and Trace(after, cross_check) returns second {
    identical(first.verdict, second.verdict)
  }

  claim if Trace(before, cross_check) returns first
      and Trace(after, cross_check) returns second
      and first.share_at(place) returns was
      and second.share_at(place) returns now {
    now == was
  }

  (head, tail) = (before.loans[..index], before.loans[index + 1..])
  filter_join(head + [before.loans[index]], tail, it => it.is_confirmed)
  filter_join(head + [after.loans[index]], tail, it => it.is_confirmed)
  prove before.loans == head + [before.loans[index]] + tail
  prove identical(
    before.loans.filter(it => it.is_confirmed),
    after.loans.filter(it => it.is_confirmed),
  )
  denial_keeps_histories(before, index, after, place)
}

// Whether `after` is the same records, once the loan at `index` has been denied.
pub spec fn is_with_denial(before: Records, index: Int, after: Records) -> Bool {
  0 <= index < before.loans.size
    and not before.loans[index].is_confirmed
    and identical(
      after.loans,
      before.loans[..index]
        + [Loan { ..before.loans[index], is_denied: true }]
        + before.loans[index + 1..],
    )
    and identical(after.shipments, before.shipments)
    and identical(after.dispensings, before.dispensings)
    and identical(after.counts, before.counts)
}

// A dispensing that leaves the verdict as it was narrows no bounds.
pub proof fn dispensing_clears_nobody(
  records: Records,
  index: Int,
  others: Records,
  verdict: Verdict,
  place: Place,
  wide: Share,
  narrow: Share,
) {
  require is_without_dispensing(records, index, others)
  require histories.are_bounds(records, verdict, place, wide.at_least, wide.at_most)
  require histories.are_bounds(others, verdict, place, narrow.at_least, narrow.at_most)
  claim wide.at_least <= narrow.at_least and wide.at_most >= narrow.at_most

  prove every history: History {
    if histories.is_possible(others, verdict, history) {
      wide.at_least <= histories.share(others, history, place) <= wide.at_most
    }
  } by {
    dispensing_may_carry_nothing(records, index, others, verdict, history, place)
  }
}

// Whether `others` is all of the records but the dispensing at `index`.
pub spec fn is_without_dispensing(records: Records, index: Int, others: Records) -> Bool {
  0 <= index < records.dispensings.size
    and identical(others.dispensings, records.dispensings.without(index))
    and identical(others.shipments, records.shipments)
    and identical(others.loans, records.loans)
    and identical(others.counts, records.counts)
}

// A loan made before the lender could have received the batch doesn't add to its borrower's share.
// If the borrower couldn't have had it then either, the next promise covers it.
pub proof fn early_loan_carries_nothing(
  records: Records,
  verdict: Verdict,
  earliest: Map<Text, Int>,
  history: History,
  index: Int,
) {
  require is_never_sooner(records, verdict, earliest)
    and histories.is_possible(records, verdict, history)
  require 0 <= index < records.loans.size

  spec loan = records.loans[index]

  require not could_have(earliest, loan.lender, loan.date.day_number())
  require could_have(earliest, loan.borrower, loan.date.day_number())

  claim history.lent[index] == 0

  lenders = records.loans.map(it => it.lender)
  group_is_never_short(records, verdict, earliest, history, lenders)
  group_gains_nothing(records, verdict, earliest, history, lenders, records.loans.size)
}

// On the eve of its earliest day, a pharmacy has none of the batch, whatever it has borrowed, and
// has dispensed none.
pub proof fn has_none_too_soon(
  records: Records,
  verdict: Verdict,
  earliest: Map<Text, Int>,
  history: History,
  pharmacy: Text,
) {
  require is_never_sooner(records, verdict, earliest)
    and histories.is_possible(records, verdict, history)

  spec day = earliest.get(pharmacy) else end_of_time
  claim histories.received_before(records, history, pharmacy, day)
    == histories.lent_before(records, history, pharmacy, day)
  claim histories.dispensed_before(records, history, pharmacy, day) == 0

  group = records.loans.map(it => it.lender) + [pharmacy]
  group_is_never_short(records, verdict, earliest, history, group)
  group_gains_nothing(records, verdict, earliest, history, group, records.loans.size)
  only_loans_come_early(records, verdict, earliest, history, pharmacy)
}

// A pharmacy that only early loans could have reached is cleared, unless it says it found some.
pub proof fn early_loans_spread_nothing(
  records: Records,
  verdict: Verdict,
  earliest: Map<Text, Int>,
  pharmacy: Text,
  at_least: Int,
  at_most: Int,
) {
  require histories.are_bounds(records, verdict, :pharmacy(pharmacy), at_least, at_most)
  require is_never_sooner(records, verdict, earliest) and not earliest.has(pharmacy)
  claim at_most == (records.counts.get(pharmacy)?.found else 0)

  prove every history: History {
    if histories.is_possible(records, verdict, history) {
      histories.share(records, history, :pharmacy(pharmacy))
        == (records.counts.get(pharmacy)?.found else 0)
    }
  } by {
    has_none_too_soon(records, verdict, earliest, history, pharmacy)
  }
}

// Why the plans for a network's moves are just the histories that its records allow.
part of network

// There's a move for each shipment, then for each loan, each count and each dispensing.
spec fn are_moves(records: Records, verdict: Verdict, moves: [Move]) -> Bool {
  counts = records.counts.entry_list()
  first_loan = records.shipments.size
  first_count = first_loan + records.loans.size
  first_dispensing = first_count + counts.size
  moves.size == first_dispensing + records.dispensings.size
    and (every i, dispensing in records.dispensings {
      is_dispensing_move(dispensing, moves[first_dispensing + i])
    })
    and (every i, shipment in records.shipments { is_shipment_move(shipment, moves[i]) })
    and (every i, loan in records.loans { is_loan_move(loan, moves[first_loan + i]) })
    and every i, count in counts {
      is_count_move(
        count.key,
        count.value,
        verdict,
        histories.first_day(records),
        moves[first_count + i],
      )
    }
}

spec fn is_at(stop: Stop?, pharmacy: Str, day: Int) -> Bool {
  stop is some(it) and it.pharmacy == pharmacy and it.day == day
}

spec fn is_shipment_move(shipment: Shipment, move: Move) -> Bool {
  move.from is none
    and is_at(move.to, shipment.pharmacy, shipment.date.day_number())
    and move.least == shipment.cartons
    and move.most == shipment.cartons
}

spec fn is_loan_move(loan: Loan, move: Move) -> Bool {
  is_at(move.from, loan.lender, loan.date.day_number())
    and is_at(move.to, loan.borrower, loan.date.day_number())
    and move.least == 0
    and move.most == loan.cartons
    and not move.empties_shelf
}

spec fn is_dispensing_move(dispensing: Dispensing, move: Move) -> Bool {
  is_at(move.from, dispensing.pharmacy, dispensing.date.day_number())
    and move.to is none
    and move.least == 0
    and move.most == dispensing.cartons
    and not move.empties_shelf
}

spec fn is_count_move(
  pharmacy: Str,
  count: Count,
  verdict: Verdict,
  first_day: Int,
  move: Move,
) -> Bool {
  if verdict is :contradiction(_) {
    move.from is none
      and is_at(move.to, pharmacy, first_day)
      and move.least == 0
      and move.most == histories.most_unexplained(verdict, pharmacy, count.found)
  } else {
    is_at(move.from, pharmacy, count.date.day_number())
      and move.to is none
      and move.least == count.found
      and move.most == count.found
      and move.empties_shelf == histories.is_trusted(verdict, pharmacy)
  }
}

// Whether a history and some amounts for the moves tell the same story.
spec fn agree(records: Records, verdict: Verdict, history: History, amounts: [Int]) -> Bool {
  counts = records.counts.entry_list()
  first_loan = records.shipments.size
  first_count = first_loan + records.loans.size
  first_dispensing = first_count + counts.size
  history.lent.size == records.loans.size
    and history.dispensed.size == records.dispensings.size
    and history.unexplained.size == counts.size
    and amounts.size >= first_dispensing + records.dispensings.size
    and (every i in 0..records.dispensings.size {
      amounts[first_dispensing + i] == history.dispensed[i]
    })
    and (every i, shipment in records.shipments { amounts[i] == shipment.cartons })
    and (every i in 0..records.loans.size { amounts[first_loan + i] == history.lent[i] })
    and every i, count in counts {
      if verdict is :contradiction(_) {
        amounts[first_count + i] == history.unexplained[i]
      } else {
        amounts[first_count + i] == count.value.found and history.unexplained[i] == 0
      }
    }
}

spec fn stock_after(moves: [Move], amounts: [Int], pharmacy: Str, time: Int, count: Int) -> Int {
  range_list(0, min(count, moves.size))
    .sum(i => moves[i].effect(amounts.get(i) else 0, pharmacy, time))
}

// In each of these, `time` is after the arrivals of the days before `came`, and the departures of
// those before `left`.
proof fn shipments_add_up(
  records: Records,
  verdict: Verdict,
  moves: [Move],
  history: History,
  amounts: [Int],
  pharmacy: Str,
  came: Int,
  left: Int,
  count: Int,
) {
  require are_moves(records, verdict, moves) and agree(records, verdict, history, amounts)
  require came <= left <= came + 1 and 0 <= count <= records.shipments.size
  decreases count
  claim stock_after(moves, amounts, pharmacy, came + left, count)
    == records.shipments[..count].sum(
      it => if it.pharmacy == pharmacy and it.date.day_number() < came { it.cartons } else { 0 }
    )

  if count > 0 {
    shipments_add_up(records, verdict, moves, history, amounts, pharmacy, came, left, count - 1)
  }
}

proof fn loans_add_up(
  records: Records,
  verdict: Verdict,
  moves: [Move],
  history: History,
  amounts: [Int],
  pharmacy: Str,
  came: Int,
  left: Int,
  count: Int,
) {
  require are_moves(records, verdict, moves) and agree(records, verdict, history, amounts)
  require came <= left <= came + 1 and 0 <= count <= records.loans.size
  decreases count
  claim stock_after(moves, amounts, pharmacy, came + left, records.shipments.size + count)
    == stock_after(moves, amounts, pharmacy, came + left, records.shipments.size)
      + range_list(0, count).sum(i => {
        loan = records.loans[i]
        if loan.borrower == pharmacy and loan.date.day_number() < came {
          history.lent.get(i) else 0
        } else {
          0
        }
      })
      - range_list(0, count).sum(i => {
        loan = records.loans[i]
        if loan.lender == pharmacy and loan.date.day_number() < left {
          history.lent.get(i) else 0
        } else {
          0
        }
      })

  if count > 0 {
    loans_add_up(records, verdict, moves, history, amounts, pharmacy, came, left, count - 1)
    prove is_loan_move(records.loans[count - 1], moves[records.shipments.size + count - 1])
  }
}

proof fn counts_add_up(
  records: Records,
  verdict: Verdict,
  moves: [Move],
  history: History,
  amounts: [Int],
  pharmacy: Str,
  came: Int,
  left: Int,
  count: Int,
) {
  require are_moves(records, verdict, moves) and agree(records, verdict, history, amounts)
  require came <= left <= came + 1 and 0 <= count <= records.counts.size
  decreases count

  spec counts = records.counts.entry_list()
  spec first_count = records.shipments.size + records.loans.size
  claim stock_after(moves, amounts, pharmacy, came + left, first_count + count)
    == stock_after(moves, amounts, pharmacy, came + left, first_count)
      + (if histories.first_day(records) < came {
        range_list(0, count)
          .sum(i => if counts[i].key == pharmacy { history.unexplained.get(i) else 0 } else { 0 })
      } else {
        0
      })
      - (if any i in 0..count { counts[i].key == pharmacy } {
        histories.set_aside_before(records, verdict, pharmacy, left)
      } else {
        0
      })

  if count > 0 {
    counts_add_up(records, verdict, moves, history, amounts, pharmacy, came, left, count - 1)
    last = counts[count - 1]
    prove is_count_move(
      last.key,
      last.value,
      verdict,
      histories.first_day(records),
      moves[first_count + count - 1],
    )
    prove records.counts.get(last.key) == last.value
    prove every i in 0..count - 1 { counts[i].key != last.key }
  }
}

proof fn dispensings_add_up(
  records: Records,
  verdict: Verdict,
  moves: [Move],
  history: History,
  amounts: [Int],
  pharmacy: Str,
  came: Int,
  left: Int,
  count: Int,
) {
  require are_moves(records, verdict, moves) and agree(records, verdict, history, amounts)
  require came <= left <= came + 1 and 0 <= count <= records.dispensings.size
  decreases count

  spec first = records.shipments.size + records.loans.size + records.counts.size
  claim stock_after(moves, amounts, pharmacy, came + left, first + count)
    == stock_after(moves, amounts, pharmacy, came + left, first) - range_list(0, count).sum(i => {
      dispensing = records.dispensings[i]
      if dispensing.pharmacy == pharmacy and dispensing.date.day_number() < left {
        history.dispensed.get(i) else 0
      } else {
        0
      }
    })

  if count > 0 {
    dispensings_add_up(records, verdict, moves, history, amounts, pharmacy, came, left, count - 1)
    prove is_dispensing_move(records.dispensings[count - 1], moves[first + count - 1])
  }
}

proof fn stock_adds_up(
  records: Records,
  verdict: Verdict,
  moves: [Move],
  history: History,
  amounts: [Int],
  pharmacy: Str,
  came: Int,
  left: Int,
) {
  require are_moves(records, verdict, moves) and agree(records, verdict, history, amounts)
  require came <= left <= came + 1
  claim timeline.stock(moves, amounts, pharmacy, came + left)
    == histories.received_before(records, history, pharmacy, came)
      - histories.lent_before(records, history, pharmacy, left)
      - histories.dispensed_before(records, history, pharmacy, left)
      - histories.set_aside_before(records, verdict, pharmacy, left)

  shipments_add_up(
    records, verdict, moves, history, amounts, pharmacy, came, left, records.shipments.size,
  )
  loans_add_up(records, verdict, moves, history, amounts, pharmacy, came, left, records.loans.size)
  counts_add_up(
    records, verdict, moves, history, amounts, pharmacy, came, left, records.counts.size,
  )
  dispensings_add_up(
    records, verdict, moves, history, amounts, pharmacy, came, left, records.dispensings.size,
  )
}

spec fn plan_of(records: Records, verdict: Verdict, history: History) -> Flow {
  counted = if verdict is :contradiction(_) {
    history.unexplained
  } else {
    records.counts.entry_list().map(it => Int(it.value.found))
  }

  Flow {
    amounts: records.shipments.map(it => Int(it.cartons))
      + history.lent
      + counted
      + history.dispensed,
  }
}

spec fn history_of(records: Records, verdict: Verdict, amounts: [Int]) -> History {
  first_loan = records.shipments.size
  first_count = first_loan + records.loans.size
  History {
    lent: range_list(0, records.loans.size).map(i => amounts.get(first_loan + i) else 0),
    dispensed: range_list(0, records.dispensings.size)
      .map(i => amounts.get(first_count + records.counts.size + i) else 0),
    unexplained: range_list(0, records.counts.size)
      .map(i => if verdict is :contradiction(_) { amounts.get(first_count + i) else 0 } else { 0 }),
  }
}

proof fn history_is_plan(
  records: Records,
  verdict: Verdict,
  moves: [Move],
  history: History,
  amounts: [Int],
) {
  require are_moves(records, verdict, moves) and histories.is_possible(records, verdict, history)
  require amounts == plan_of(records, verdict, history).amounts
  claim agree(records, verdict, history, amounts) and timeline.is_plan(moves, amounts)

  prove every pharmacy: Text {
    every day: Int { timeline.stock(moves, amounts, pharmacy, 2 * day) >= 0 }
  } by {
    stock_adds_up(records, verdict, moves, history, amounts, pharmacy, day, day)
  }

  first_loan = records.shipments.size
  first_count = first_loan + records.loans.size
  prove every i, move in moves {
    move.least <= amounts[i] <= move.most
      and if move.empties_shelf and move.from is some(from) {
        timeline.stock(moves, amounts, from.pharmacy, 2 * from.day + 1) <= 0
      }
  } by {
    if first_count <= i < first_count + records.counts.size {
      count = records.counts.entry_list()[i - first_count]
      day = count.value.date.day_number()
      stock_adds_up(records, verdict, moves, history, amounts, count.key, day, day + 1)
    }
  }
}

proof fn plan_is_history(
  records: Records,
  verdict: Verdict,
  moves: [Move],
  history: History,
  amounts: [Int],
) {
  require are_moves(records, verdict, moves) and timeline.is_plan(moves, amounts)
  require history == history_of(records, verdict, amounts)
  claim agree(records, verdict, history, amounts)
    and histories.is_possible(records, verdict, history)

  counts = records.counts.entry_list()
  first_loan = records.shipments.size
  first_count = first_loan + records.loans.size

  prove every i, loan in records.loans { 0 <= amounts[first_loan + i] <= loan.cartons }
  prove every i, dispensing in records.dispensings {
    0 <= amounts[first_count + counts.size + i] <= dispensing.cartons
  }

  prove agree(records, verdict, history, amounts)
  prove every pharmacy: Text {
    every day: Int {
      histories.lent_before(records, history, pharmacy, day)
          + histories.dispensed_before(records, history, pharmacy, day)
          + histories.set_aside_before(records, verdict, pharmacy, day)
        <= histories.received_before(records, history, pharmacy, day)
    }
  } by {
    stock_adds_up(records, verdict, moves, history, amounts, pharmacy, day, day)
  }

  prove every i, count in counts {
    if histories.is_trusted(verdict, count.key) {
      histories.received_before(records, history, count.key, count.value.date.day_number())
        <= histories.lent_before(records, history, count.key, count.value.date.day_number() + 1)
          + histories.dispensed_before(
            records,
            history,
            count.key,
            count.value.date.day_number() + 1,
          )
          + count.value.found
    }
  } by {
    day = count.value.date.day_number()
    prove is_count_move(
      count.key,
      count.value,
      verdict,
      histories.first_day(records),
      moves[first_count + i],
    )
    stock_adds_up(records, verdict, moves, history, amounts, count.key, day, day + 1)
  }
}

// Whether the chosen moves are just the dispensings to the place's patients.
spec fn are_chosen(records: Records, place: Place, is_chosen: [Bool]) -> Bool {
  first = records.shipments.size + records.loans.size + records.counts.size
  is_chosen.size == first + records.dispensings.size
    and (every i in 0..first { not is_chosen[i] })
    and every i, dispensing in records.dispensings {
      is_chosen[first + i] == place.has_patients_of(dispensing.pharmacy)
    }
}

// What the first `count` dispensings give to the place's patients.
spec fn given(records: Records, history: History, place: Place, count: Int) -> Int {
  range_list(0, min(count, records.dispensings.size))
    .sum(i => if place.has_patients_of(records.dispensings[i].pharmacy) {
      history.dispensed.get(i) else 0
    } else {
      0
    })
}

proof fn chosen_add_up(
  records: Records,
  verdict: Verdict,
  history: History,
  amounts: [Int],
  place: Place,
  is_chosen: [Bool],
  count: Int,
) {
  require agree(records, verdict, history, amounts) and are_chosen(records, place, is_chosen)
  require 0 <= count <= records.dispensings.size
  decreases count

  spec first = records.shipments.size + records.loans.size + records.counts.size
  claim flows.total(amounts, is_chosen[..first + count]) == given(records, history, place, count)

  if count > 0 {
    chosen_add_up(records, verdict, history, amounts, place, is_chosen, count - 1)
  }
}

// The share of a place whose tally is `left`.
spec fn share_with(records: Records, verdict: Verdict, place: Place, left: Int) -> Int {
  found = histories.found_at(records, place)
  if verdict is :contradiction(_) {
    max(min(left, histories.batch_size(records)), found)
  } else {
    left + found
  }
}

proof fn share_follows_tally(
  records: Records,
  verdict: Verdict,
  moves: [Move],
  history: History,
  amounts: [Int],
  place: Place,
  is_chosen: [Bool],
) {
  require are_moves(records, verdict, moves) and agree(records, verdict, history, amounts)
  require timeline.is_plan(moves, amounts) and histories.is_possible(records, verdict, history)
  require are_chosen(records, place, is_chosen)
  claim histories.share(records, history, place) == share_with(
    records,
    verdict,
    place,
    timeline.tally(moves, amounts, is_chosen, place.shelf_owner()),
  )

  end = histories.end_of_time
  chosen_add_up(records, verdict, history, amounts, place, is_chosen, records.dispensings.size)
  dispensed = given(records, history, place, records.dispensings.size)
  match place {
    :pharmacy(code) | :patients(code) => {
      prove dispensed == histories.dispensed_before(records, history, code, end)
    }
    :shelf(_) => { prove dispensed == 0 }
    :all_patients => {
      prove dispensed == histories.cartons_at(records, history, place)
    }
  }

  if place.shelf_owner() is some(code) {
    stock_adds_up(records, verdict, moves, history, amounts, code, end, end)
  }

  if verdict is not :contradiction(_) {
    promises.has_no_more_than_shipped(records, verdict, history, place)
  }
}

proof fn tally_bounds_share(
  records: Records,
  verdict: Verdict,
  moves: [Move],
  place: Place,
  is_chosen: [Bool],
  left: Range,
) {
  require are_moves(records, verdict, moves) and are_chosen(records, place, is_chosen)
  require timeline.is_tally_range(moves, is_chosen, place.shelf_owner(), left)

  spec at_least = share_with(records, verdict, place, left.least)
  spec at_most = share_with(records, verdict, place, left.most)
  claim histories.are_bounds(records, verdict, place, at_least, at_most)

  prove every history: History {
    if histories.is_possible(records, verdict, history) {
      at_least <= histories.share(records, history, place) <= at_most
    }
  } by {
    plan = plan_of(records, verdict, history)
    history_is_plan(records, verdict, moves, history, plan.amounts)
    share_follows_tally(records, verdict, moves, history, plan.amounts, place, is_chosen)
  }

  prove every plan: Flow {
    if timeline.is_plan(moves, plan.amounts) {
      any history: History {
        histories.is_possible(records, verdict, history)
          and histories.share(records, history, place) == share_with(
            records,
            verdict,
            place,
            timeline.tally(moves, plan.amounts, is_chosen, place.shelf_owner()),
          )
      }
    }
  } by {
    told = history_of(records, verdict, plan.amounts)
    plan_is_history(records, verdict, moves, told, plan.amounts)
    share_follows_tally(records, verdict, moves, told, plan.amounts, place, is_chosen)
  }
}

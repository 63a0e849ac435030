// Why pooling changes no bounds. A history's dispensings can be added up into their pools, and a
// pool's cartons shared out among its dispensings. Either way, each pharmacy has dispensed as many
// by each of its turning days, and those are the only days on which that can matter.
part of pools

spec fn is_turn(records: Records, pharmacy: Str, day: Int) -> Bool {
  (any it in records.shipments { it.pharmacy == pharmacy and it.date.day_number() == day })
    or (any it in records.loans { it.borrower == pharmacy and it.date.day_number() == day })
    or (records.counts.get(pharmacy) is some(count)
      and (day == histories.first_day(records) or day == count.date.day_number() + 1))
}

spec fn has_day(turns: Map<Text, List<Int>>, pharmacy: Str, day: Int) -> Bool {
  turns.get(pharmacy) is some(days) and days.has(day)
}

spec fn are_in_order(turns: Map<Text, List<Int>>) -> Bool {
  every _, days in turns { days.is_sorted() }
}

spec fn has_turn(turns: [Turn], pharmacy: Str, day: Int) -> Bool {
  any turn in turns { turn.pharmacy == pharmacy and turn.day == day }
}

// Whether they're one pharmacy's, with none of its turning days between them.
spec fn are_together(records: Records, one: Dispensing, other: Dispensing) -> Bool {
  one.pharmacy == other.pharmacy and every day: Int {
    if is_turn(records, one.pharmacy, day) {
      (one.date.day_number() < day) == (other.date.day_number() < day)
    }
  }
}

// What the first `count` amounts put in a pool. `homes` has the pool of each.
spec fn gathered(amounts: [Int], homes: [Int], pool: Int, count: Int) -> Int {
  range_list(0, count).sum(i => if homes.get(i) == pool { amounts.get(i) else 0 } else { 0 })
}

spec fn sizes(dispensings: [Dispensing]) -> List<Int> { dispensings.map(it => Int(it.cartons)) }

// Whether `pools` has the first dispensings, one for each of `homes`.
spec fn is_pooling(records: Records, pools: [Dispensing], homes: [Int]) -> Bool {
  homes.size <= records.dispensings.size
    and (every i, home in homes {
      0 <= home < pools.size and are_together(records, records.dispensings[i], pools[home])
    })
    and every j, pool in pools {
      pool.cartons == gathered(sizes(records.dispensings), homes, j, homes.size)
    }
}

spec fn differ_in_dispensings(one: Records, other: Records) -> Bool {
  identical(one.shipments, other.shipments)
    and identical(one.loans, other.loans)
    and identical(one.counts, other.counts)
}

spec fn fits(dispensings: [Dispensing], amounts: [Int]) -> Bool {
  amounts.size == dispensings.size
    and every i, dispensing in dispensings { 0 <= amounts[i] <= dispensing.cartons }
}

// Whether the histories differ only in when cartons were dispensed between turning days.
spec fn are_alike(one: Records, first: History, other: Records, second: History) -> Bool {
  differ_in_dispensings(one, other)
    and first.lent == second.lent
    and first.unexplained == second.unexplained
    and fits(one.dispensings, first.dispensed)
    and fits(other.dispensings, second.dispensed)
    and histories.cartons_at(one, first, :all_patients)
      == histories.cartons_at(other, second, :all_patients)
    and every pharmacy: Text {
      every day: Int {
        if is_turn(one, pharmacy, day) or day >= end_of_time {
          histories.dispensed_before(one, first, pharmacy, day)
            == histories.dispensed_before(other, second, pharmacy, day)
        }
      }
    }
}

// Whether the history leaves the pharmacy owing no cartons on the eve of this day.
spec fn is_covered(
  records: Records,
  verdict: Verdict,
  history: History,
  pharmacy: Str,
  day: Int,
) -> Bool {
  histories.lent_before(records, history, pharmacy, day)
      + histories.dispensed_before(records, history, pharmacy, day)
      + histories.set_aside_before(records, verdict, pharmacy, day)
    <= histories.received_before(records, history, pharmacy, day)
}

// A shelf only gets emptier until the next turning day, when the two histories agree.
proof fn alike_is_covered(
  one: Records,
  first: History,
  other: Records,
  second: History,
  verdict: Verdict,
  pharmacy: Text,
  day: Int,
) {
  require are_alike(one, first, other, second) and histories.is_possible(one, verdict, first)
  decreases max(end_of_time - day, 0)
  claim is_covered(other, verdict, second, pharmacy, day)

  if is_turn(one, pharmacy, day) or day >= end_of_time {
    prove is_covered(one, verdict, first, pharmacy, day)
  } else {
    alike_is_covered(one, first, other, second, verdict, pharmacy, day + 1)
    prove histories.borrowed_before(other, second, pharmacy, day + 1)
      == histories.borrowed_before(other, second, pharmacy, day)
    prove histories.lent_before(other, second, pharmacy, day + 1)
      >= histories.lent_before(other, second, pharmacy, day)
    prove histories.dispensed_before(other, second, pharmacy, day + 1)
      >= histories.dispensed_before(other, second, pharmacy, day)
  }
}

proof fn alike_is_possible(
  one: Records,
  first: History,
  other: Records,
  second: History,
  verdict: Verdict,
  place: Place,
) {
  require are_alike(one, first, other, second) and histories.is_possible(one, verdict, first)
  claim histories.is_possible(other, verdict, second)
  claim histories.share(one, first, place) == histories.share(other, second, place)

  prove every pharmacy: Text {
    every day: Int {
      is_covered(other, verdict, second, pharmacy, day)
        and histories.received_before(one, first, pharmacy, day)
          == histories.received_before(other, second, pharmacy, day)
        and histories.lent_before(one, first, pharmacy, day)
          == histories.lent_before(other, second, pharmacy, day)
    }
  } by {
    alike_is_covered(one, first, other, second, verdict, pharmacy, day)
  }

  prove every count in one.counts.entry_list() {
    is_turn(one, count.key, count.value.date.day_number() + 1)
  }
}

// Adding up some of the pools is adding up the first `count` amounts that went into them.
proof fn pools_add_up(amounts: [Int], homes: [Int], is_chosen: [Bool], count: Int) {
  require 0 <= count <= homes.size and every home in homes { 0 <= home < is_chosen.size }
  decreases count
  claim range_list(0, is_chosen.size)
      .sum(j => if is_chosen[j] { gathered(amounts, homes, j, count) } else { 0 })
    == range_list(0, count).sum(i => if is_chosen[homes[i]] { amounts.get(i) else 0 } else { 0 })

  if count > 0 {
    pools_add_up(amounts, homes, is_chosen, count - 1)
    one_more_in_pools(amounts, homes, is_chosen, count, is_chosen.size)
  }
}

proof fn one_more_in_pools(amounts: [Int], homes: [Int], is_chosen: [Bool], count: Int, end: Int) {
  require 0 < count <= homes.size
    and 0 <= homes[count - 1] < is_chosen.size
    and 0 <= end <= is_chosen.size
  decreases end
  claim range_list(0, end)
      .sum(j => if is_chosen[j] { gathered(amounts, homes, j, count) } else { 0 })
    == range_list(0, end)
        .sum(j => if is_chosen[j] { gathered(amounts, homes, j, count - 1) } else { 0 })
      + if homes[count - 1] < end and is_chosen[homes[count - 1]] {
        amounts.get(count - 1) else 0
      } else {
        0
      }

  if end > 0 { one_more_in_pools(amounts, homes, is_chosen, count, end - 1) }
}

spec fn is_pooled(records: Records, pooled: Records, homes: [Int]) -> Bool {
  differ_in_dispensings(records, pooled)
    and homes.size == records.dispensings.size
    and is_pooling(records, pooled.dispensings, homes)
}

proof fn gathered_is_alike(
  records: Records,
  apart: History,
  pooled: Records,
  together: History,
  homes: [Int],
) {
  require is_pooled(records, pooled, homes)
  require apart.lent == together.lent and apart.unexplained == together.unexplained
  require fits(records.dispensings, apart.dispensed)
    and fits(pooled.dispensings, together.dispensed)
  require every j, amount in together.dispensed {
    amount == gathered(apart.dispensed, homes, j, homes.size)
  }

  claim are_alike(records, apart, pooled, together) and are_alike(pooled, together, records, apart)

  pools_add_up(apart.dispensed, homes, pooled.dispensings.map(_ => true), homes.size)
  prove histories.cartons_at(records, apart, :all_patients)
    == histories.cartons_at(pooled, together, :all_patients)
  prove every pharmacy: Text {
    every day: Int {
      if is_turn(records, pharmacy, day) or day >= end_of_time {
        histories.dispensed_before(records, apart, pharmacy, day)
          == histories.dispensed_before(pooled, together, pharmacy, day)
      }
    }
  } by {
    is_chosen = pooled.dispensings.map(it => it.pharmacy == pharmacy and it.date.day_number() < day)
    pools_add_up(apart.dispensed, homes, is_chosen, homes.size)
  }
}

spec fn added_up(history: History, pools: [Dispensing], homes: [Int]) -> History {
  History {
    ..history,
    dispensed: range_list(0, pools.size)
      .map(j => gathered(history.dispensed, homes, j, homes.size)),
  }
}

proof fn added_up_is_alike(records: Records, history: History, pooled: Records, homes: [Int]) {
  require is_pooled(records, pooled, homes) and fits(records.dispensings, history.dispensed)
  claim are_alike(records, history, pooled, added_up(history, pooled.dispensings, homes))

  prove every j, pool in pooled.dispensings {
    0 <= gathered(history.dispensed, homes, j, homes.size) <= pool.cartons
  }

  gathered_is_alike(records, history, pooled, added_up(history, pooled.dispensings, homes), homes)
}

// Each dispensing takes all that it can of what the earlier ones left of its pool's amount.
spec fn shared_out(amounts: [Int], limits: [Int], homes: [Int]) -> List<Int> {
  range_list(0, homes.size).map(i => {
    left = (amounts.get(homes[i]) else 0) - gathered(limits, homes, homes[i], i)
    max(min(left, limits.get(i) else 0), 0)
  })
}

proof fn sharing_fills_in_order(
  amounts: [Int],
  limits: [Int],
  homes: [Int],
  pool: Int,
  count: Int,
) {
  require 0 <= count <= homes.size and 0 <= pool < amounts.size and amounts[pool] >= 0
  require limits.size == homes.size and every limit in limits { limit >= 0 }
  decreases count
  claim gathered(shared_out(amounts, limits, homes), homes, pool, count)
    == min(amounts[pool], gathered(limits, homes, pool, count))

  if count > 0 {
    sharing_fills_in_order(amounts, limits, homes, pool, count - 1)
  }
}

spec fn split_up(history: History, dispensings: [Dispensing], homes: [Int]) -> History {
  History { ..history, dispensed: shared_out(history.dispensed, sizes(dispensings), homes) }
}

proof fn split_up_is_alike(records: Records, history: History, pooled: Records, homes: [Int]) {
  require is_pooled(records, pooled, homes) and fits(pooled.dispensings, history.dispensed)

  spec apart = split_up(history, records.dispensings, homes)
  claim are_alike(pooled, history, records, apart)

  prove every j, amount in history.dispensed {
    amount == gathered(apart.dispensed, homes, j, homes.size)
  } by {
    sharing_fills_in_order(history.dispensed, sizes(records.dispensings), homes, j, homes.size)
  }

  gathered_is_alike(records, apart, pooled, history, homes)
}

// Whether each share that's possible with the one set of records is possible with the other.
spec fn allows_no_more(one: Records, other: Records, verdict: Verdict, place: Place) -> Bool {
  every first: History {
    if histories.is_possible(one, verdict, first) {
      any second: History {
        histories.is_possible(other, verdict, second)
          and histories.share(other, second, place) == histories.share(one, first, place)
      }
    }
  }
}

proof fn pooling_keeps_shares(
  records: Records,
  pooled: Records,
  homes: [Int],
  verdict: Verdict,
  place: Place,
) {
  require is_pooled(records, pooled, homes)
  claim allows_no_more(records, pooled, verdict, place)
    and allows_no_more(pooled, records, verdict, place)

  prove every first: History {
    if histories.is_possible(records, verdict, first) {
      any second: History {
        histories.is_possible(pooled, verdict, second)
          and histories.share(pooled, second, place) == histories.share(records, first, place)
      }
    }
  } by {
    added_up_is_alike(records, first, pooled, homes)
    alike_is_possible(
      records,
      first,
      pooled,
      added_up(first, pooled.dispensings, homes),
      verdict,
      place,
    )
  }

  prove every first: History {
    if histories.is_possible(pooled, verdict, first) {
      any second: History {
        histories.is_possible(records, verdict, second)
          and histories.share(records, second, place) == histories.share(pooled, first, place)
      }
    }
  } by {
    split_up_is_alike(records, first, pooled, homes)
    alike_is_possible(
      pooled,
      first,
      records,
      split_up(first, records.dispensings, homes),
      verdict,
      place,
    )
  }
}

proof fn pooling_keeps_bounds(records: Records, pooled: Records, homes: [Int]) {
  require is_pooled(records, pooled, homes)
  claim has_bounds_of(pooled, records)

  prove every verdict: Verdict {
    every place: Place {
      allows_no_more(records, pooled, verdict, place)
        and allows_no_more(pooled, records, verdict, place)
    }
  } by {
    pooling_keeps_shares(records, pooled, homes, verdict, place)
  }
}

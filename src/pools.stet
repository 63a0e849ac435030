// Adds up the dispensings that only matter by their total, so that a recall's network doesn't grow
// with every day's sales. Nothing reaches a pharmacy's shelf between two of its turning days, and
// nobody searches it, so a carton that could be dispensed on one of those days could be on any.
import ./histories { end_of_time, History }
import ./places { Place }
import ./records { Dispensing, max_cartons, Records }
import ./verdicts { Verdict }

part proofs/pools

// Whether any bounds that are exact for `one` are exact for `other` too.
pub spec fn has_bounds_of(one: Records, other: Records) -> Bool {
  histories.batch_size(one) == histories.batch_size(other) and every verdict: Verdict {
    every place: Place {
      every at_least: Int {
        every at_most: Int {
          if histories.are_bounds(one, verdict, place, at_least, at_most) {
            histories.are_bounds(other, verdict, place, at_least, at_most)
          }
        }
      }
    }
  }
}

// The same records, with a pharmacy's dispensings between two turning days made into one. That
// takes them in the order given, so it works best if they're sorted by date.
pub fn pooled(records: Records) -> Records {
  claim has_bounds_of(result, records)

  turns = by_pharmacy(turning_days(records))
  var pools = List<Dispensing>(), latest = Map<Text, Size>()
  spec var homes = List<Int>()
  for done, dispensing in records.dispensings {
    invariant homes.size == done and is_pooling(records, pools, homes)
    invariant every pharmacy, at in latest { at < pools.size and pools[at].pharmacy == pharmacy }

    if latest.get(dispensing.pharmacy) is some(at) and can_join(turns, pools[at], dispensing) {
      spec homes += [at]
      pools[at].cartons += dispensing.cartons
    } else {
      spec homes += [pools.size]
      latest[dispensing.pharmacy] = pools.size
      pools.push(dispensing)
    }
  }

  fewer = Records { ..records, dispensings: pools }
  proof pooling_keeps_bounds(records, fewer, homes)
  fewer
}

fn can_join(turns: Map<Text, List<Int>>, pool: Dispensing, dispensing: Dispensing) -> Bool {
  proved require are_in_order(turns)
  claim if result {
    pool.cartons + dispensing.cartons <= max_cartons and every day: Int {
      if has_day(turns, dispensing.pharmacy, day) {
        (pool.date.day_number() < day) == (dispensing.date.day_number() < day)
      }
    }
  }

  if pool.cartons + dispensing.cartons > max_cartons { return false }
  days = turns.get(dispensing.pharmacy) else return true
  (one, other) = (pool.date.day_number(), dispensing.date.day_number())
  days.partition_point(day => day <= one) == days.partition_point(day => day <= other)
}

data Turn { pharmacy: Text, day: Int }

// The days on which cartons may reach each pharmacy, and the one after its search.
fn turning_days(records: Records) -> List<Turn> {
  claim every pharmacy: Text {
    every day: Int {
      if is_turn(records, pharmacy, day) { has_turn(result, pharmacy, day) }
    }
  }

  (counts, first_day) = (records.counts.entry_list(), records.first_day())
  shipped = records.shipments.map(it => Turn { pharmacy: it.pharmacy, day: it.date.day_number() })
  borrowed = records.loans.map(it => Turn { pharmacy: it.borrower, day: it.date.day_number() })
  searched = counts.map(it => Turn { pharmacy: it.key, day: it.value.date.day_number() + 1 })

  // A count that's in dispute may be explained by cartons that came on the first day.
  unexplained = counts.map(it => Turn { pharmacy: it.key, day: first_day })
  shipped + borrowed + searched + unexplained
}

fn by_pharmacy(turns: [Turn]) -> Map<Text, List<Int>> {
  claim are_in_order(result) and every turn in turns { has_day(result, turn.pharmacy, turn.day) }

  var days = Map<Text, List<Int>>()
  for done, turn in turns {
    invariant every i in 0..done { has_day(days, turns[i].pharmacy, turns[i].day) }

    days.get_or_insert(turn.pharmacy, []).push(turn.day)
  }

  var in_order = Map<Text, List<Int>>()
  for pharmacy, own in days {
    invariant are_in_order(in_order)
    invariant every other, theirs in days {
      _rest.has(other) or every day in theirs { has_day(in_order, other, day) }
    }

    in_order[pharmacy] = own.sorted()
  }

  in_order
}

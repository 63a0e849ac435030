// How soon the batch could have reached each pharmacy. This goes by dates alone, since one carton
// fits in any loan.
import ./histories { could_have, end_of_time }
import ./records { Loan, Records, Shipment }
import ./verdicts { Verdict }

part proofs/arrivals

data Arrival { day: Int, pharmacy: Text }

fn is_sooner(one: Arrival, other: Arrival) -> Bool { one.day < other.day }

// `waiting` has the arrivals whose onward loans are still to be followed.
data Search { earliest: Map<Text, Int> = Map(), waiting: Heap<Arrival> = Heap() }

fn Search.reach(edit self, pharmacy: Str, day: Int) {
  claim could_have(@earliest, pharmacy, day)
  claim every other: Text {
    if other == pharmacy and not could_have(old @earliest, pharmacy, day) {
      @earliest.get(other) == day and @awaits(other)
    } else {
      @earliest.get(other) == (old @earliest).get(other)
        and if (old self).awaits(other) { @awaits(other) }
    }
  }

  if (@earliest.get(pharmacy) else end_of_time) <= day { return }
  @earliest[pharmacy] = day
  @waiting.push(Arrival { day, pharmacy }, is_sooner)
}

// A search that has reached those who could have had the batch without borrowing it.
fn Search.new(records: Records, verdict: Verdict) -> Search {
  claim result.is_under_way(records, verdict) and result.awaits_all()

  var search = Search {}
  for done, shipment in records.shipments {
    invariant search.is_sound(records, verdict) and search.awaits_all()
    invariant search.has_shipments(records.shipments[..done])

    search.reach(shipment.pharmacy, shipment.date.day_number())
  }

  :contradiction(excess) = verdict else return search
  first_day = records.first_day()
  for done, count in records.counts.entry_list() {
    invariant search.is_sound(records, verdict) and search.awaits_all()
    invariant search.has_shipments(records.shipments)
      and search.has_disputes(records, verdict, done)

    if excess.pharmacies.has(count.key) { search.reach(count.key, first_day) }
  }

  search
}

// The number of that day, for each pharmacy that has one.
pub fn earliest_days(records: Records, verdict: Verdict) -> Map<Text, Int> {
  claim histories.are_earliest(records, verdict, result)

  // Taking the soonest first means that each lender's loans are followed only once.
  var search = Search(records, verdict)
  by_lender = records.loans.group_by(loan => loan.lender)
  while not search.waiting.is_empty() {
    invariant search.is_under_way(records, verdict)
    invariant every loan in records.loans {
      search.has_followed(loan) or search.awaits(loan.lender)
    }

    arrival = search.waiting.pop(is_sooner) else break
    if search.earliest.get(arrival.pharmacy) != arrival.day { continue }
    loans = by_lender.get(arrival.pharmacy) else continue
    for done, loan in loans {
      invariant search.is_under_way(records, verdict)
        and search.earliest.get(arrival.pharmacy) == arrival.day
      invariant every i in 0..done { search.has_followed(loans[i]) }
      invariant every other in records.loans {
        other.lender == arrival.pharmacy
          or search.has_followed(other)
          or search.awaits(other.lender)
      }

      day = loan.date.day_number()
      if day >= arrival.day { search.reach(loan.borrower, day) }
    }
  }

  search.earliest
}

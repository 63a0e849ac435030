// How soon the batch could have reached each pharmacy. This goes by dates alone, since one carton
// fits in any loan.
import ./histories { end_of_time }
import ./records { Records }
import ./verdicts { Verdict }

data Arrival { day: Int, pharmacy: Text }

fn is_sooner(one: Arrival, other: Arrival) -> Bool { one.day < other.day }

// `waiting` has the arrivals whose onward loans are still to be followed.
data Search { earliest: Map<Text, Int> = Map(), waiting: Heap<Arrival> = Heap() }

fn Search.reach(edit self, pharmacy: Str, day: Int) {
  if (@earliest.get(pharmacy) else end_of_time) <= day { return }
  @earliest[pharmacy] = day
  @waiting.push(Arrival { day, pharmacy }, is_sooner)
}

// The number of that day, for each pharmacy that has one.
pub fn earliest_days(records: Records, verdict: Verdict) -> Map<Text, Int> {
  claim histories.are_earliest(records, verdict, result)

  var search = Search {}
  for shipment in records.shipments { search.reach(shipment.pharmacy, shipment.date.day_number()) }

  if verdict is :contradiction(excess) {
    first_day = records.first_day()
    for pharmacy, _ in records.counts {
      if excess.pharmacies.has(pharmacy) { search.reach(pharmacy, first_day) }
    }
  }

  // Taking the soonest first means that each lender's loans are followed only once.
  by_lender = records.loans.group_by(loan => loan.lender)
  while search.waiting.pop(is_sooner) is some(arrival) {
    if search.earliest.get(arrival.pharmacy) != arrival.day { continue }
    for loan in by_lender.get(arrival.pharmacy) else continue {
      day = loan.date.day_number()
      if day >= arrival.day { search.reach(loan.borrower, day) }
    }
  }

  search.earliest
}

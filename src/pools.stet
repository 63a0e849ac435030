// Adds up the dispensings that only matter by their total, so that a recall's network doesn't grow
// with every day's sales. Nothing reaches a pharmacy's shelf between two of its turning days, and
// nobody searches it, so a carton that could be dispensed on one of those days could be on any.
import ./records { Dispensing, max_cartons, Records }

// The same records, with a pharmacy's dispensings between two turning days made into one. That
// takes them in the order given, so it works best if they're sorted by date.
pub fn pooled(records: Records) -> Records {
  turns = turning_days(records)
  var pools = List<Dispensing>(), latest = Map<Text, Size>()
  for dispensing in records.dispensings {
    if latest.get(dispensing.pharmacy) is some(at) and can_join(turns, pools[at], dispensing) {
      pools[at].cartons += dispensing.cartons
    } else {
      latest[dispensing.pharmacy] = pools.size
      pools.push(dispensing)
    }
  }

  Records { ..records, dispensings: pools }
}

fn can_join(turns: Map<Text, List<Int>>, pool: Dispensing, dispensing: Dispensing) -> Bool {
  if pool.cartons + dispensing.cartons > max_cartons { return false }
  days = turns.get(dispensing.pharmacy) else return true
  (one, other) = (pool.date.day_number(), dispensing.date.day_number())
  days.partition_point(day => day <= one) == days.partition_point(day => day <= other)
}

// For each pharmacy, the days on which cartons may reach it, and the one after its search, in
// order.
fn turning_days(records: Records) -> Map<Text, List<Int>> {
  var turns = Map<Text, List<Int>>()
  for shipment in records.shipments {
    turns.get_or_insert(shipment.pharmacy, []).push(shipment.date.day_number())
  }

  for loan in records.loans {
    turns.get_or_insert(loan.borrower, []).push(loan.date.day_number())
  }

  // A count that's in dispute may be explained by cartons that came on the first day.
  first_day = records.first_day()
  for pharmacy, count in records.counts {
    turns.get_or_insert(pharmacy, []).extend([first_day, count.date.day_number() + 1])
  }

  for _, edit days in turns { days.sort() }
  turns
}

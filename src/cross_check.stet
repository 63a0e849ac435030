// The cross-check of a product's recalls. Each is traced alone, so one loan or dispensing could
// explain a pharmacy's counts in all of them. This adds up its counts of one date, and compares
// them with what it lent, dispensed and borrowed.
import time { Date }
import ./records { Count }
import ./state { Batch, State }
import ./verdicts { CrossCheck }

// How far a count is below the batch's shipments to the pharmacy, and how far above. Those of its
// own date may have come before the search or after it.
data Gap { under: Int, over: Int }

fn Gap.new(state: State, batch: Batch, pharmacy: Str, count: Count) -> Gap {
  var earlier = 0, same_day = 0
  for row in state.shipments.all_with_key(it => it.batch_and_pharmacy, (batch, pharmacy)) {
    shipment = row.value().shipment
    if shipment.date < count.date { earlier += shipment.cartons }
    if shipment.date == count.date { same_day += shipment.cartons }
  }

  Gap { under: max(earlier - count.found, 0), over: max(count.found - earlier - same_day, 0) }
}

// What the cross-check says of the recall of `batch`, which has these counts.
pub fn run(state: State, batch: Batch, counts: Map<Text, Count>) -> CrossCheck {
  var checked = CrossCheck {}
  for pharmacy, count in counts {
    own = Gap(state, batch, pharmacy, count)
    if own.under == 0 and own.over == 0 { continue }
    several = counted_on(state, batch.product, pharmacy, count.date)
    if several.size < 2 { continue }

    remaining = remaining_gap(state, batch.product, pharmacy, count.date, several)
    checked.shortfall.add(pharmacy, min(remaining.under, own.under))
    checked.excess.add(pharmacy, min(remaining.over, own.over))
  }

  checked
}

// The pharmacy's counts of that date in the product's recalls.
fn counted_on(state: State, product: Str, pharmacy: Str, date: Date) -> List<(Batch, Count)> {
  state.counts
    .all_with_key(it => it.pharmacy_and_day, (pharmacy, date.day_number()))
    .filter_map(row => {
      recall = state.recalls.get(row.key().0) else panic("a count is for a recall")
      if recall.batch.product == product { (recall.batch, row.value()) } else { none }
    })
}

// The counts' gaps in all, less the cartons of the pharmacy's confirmed loans and dispensings.
fn remaining_gap(
  state: State,
  product: Text,
  pharmacy: Text,
  date: Date,
  counts: [(Batch, Count)],
) -> Gap {
  gaps = counts.map(((batch, count)) => Gap(state, batch, pharmacy, count))
  (under, over) = (gaps.sum(gap => gap.under), gaps.sum(gap => gap.over))
  first_day = counts.filter_map(((batch, _)) => first_shipped(state, batch)).min()
    else return Gap { under, over }
  first = (product, pharmacy, first_day)
  last = (product, pharmacy, date.day_number())

  // Each record has at least one carton, so there's no need to read more of them than the gap. An
  // old recall's millions of records then don't slow a new one.
  lent = state.loans.all_by(it => it.confirmed_lender).from(first).through(last).limit(under)
  borrowed = state.loans.all_by(it => it.confirmed_borrower).from(first).through(last).limit(over)
  dispensed = state.dispensings.all_by(it => it.dispenser).from(first).through(last).limit(under)
  gone = lent.map(row => Int(row.value().loan.cartons)).sum()
    + dispensed.map(row => Int(row.value().dispensing.cartons)).sum()
  Gap {
    under: max(under - gone, 0),
    over: max(over - borrowed.map(row => Int(row.value().loan.cartons)).sum(), 0),
  }
}

fn first_shipped(state: State, batch: Batch) -> Int? {
  (try state.shipments_by_day(batch).first()).value().shipment.date.day_number()
}

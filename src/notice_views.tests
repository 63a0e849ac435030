// Pages through drawn recalls, with budgets that are small enough to run out.
import random { Rng }
import time { Date }
import ./paging { PageSize }
import ./records { Count, Dispensing, Loan, Shipment }
import ./state { Batch, DispensingRow, LoanRow, Product, ShipmentRow }
import ./tracing_limits { usual_budget }

// Alder and Birch are each shipped some of the batches, and Alder lends to Birch.
fn drawn_state(edit rng: Rng) -> State {
  var state = State {}
  date = Date { year: 2027, month: 2, day: 5 }
  state.products.put("AMOX", Product { name: "Amoxicillin" })
  for number in 0..rng.below(12) {
    (id, pharmacy) = (number.zero_pad(2), if rng.below(3) == 0 { "ALDER" } else { "BIRCH" })
    (batch, shipment) = (Batch("AMOX", id), Shipment { pharmacy, date, cartons: 10 })
    state.shipments.put(id, ShipmentRow { batch, shipment })
    state.recalls.put(id, Recall { batch, reason: "Wrong label", posted_at: Moment.epoch() })
  }

  for number in 0..rng.below(6) {
    loan = Loan { lender: "ALDER", borrower: "BIRCH", date, cartons: 1 }
    state.loans.put("{number}", LoanRow { product: "AMOX", loan, recorded_by: "ann" })
  }

  state
}

test "the pages have each notice once, and none traces more than its share of records" (seed: u64) {
  var rng = random.new(seed)
  state = drawn_state(edit rng)
  (limit, max_records) = (PageSize(1 + rng.below(3)), rng.below(30))
  budget = Budget { ..usual_budget, shared: max_records }
  newest_first = state.recalls.all().reversed().keys()
  var ids = List<Text>(), cursor = "not a cursor", done = 0
  loop {
    page = page_of(state, "ALDER", Wanted { from: cursor, limit }, :whole_page, budget)
    ids += page.items.map(notice => notice.recall.id)
    expect page.items.size <= limit and page.too_large.is_empty()

    end = if page.next is some(next) { newest_first.find(next) else 0 } else { newest_first.size }
    expect end > done or newest_first.is_empty()
    expect end - done == 1 or (end - done) * (2 + state.loans.size()) <= max_records
    (cursor, done) = (page.next else break, end)
  }

  expect ids == newest_first.filter(id => state.shipments.get(id)?.shipment.pharmacy == "ALDER")
}

// The same, but some of the batches were shipped or counted earlier, and so have more records.
fn uneven_state(edit rng: Rng) -> State {
  var state = drawn_state(edit rng)
  for id in state.recalls.all().keys() {
    date = Date { year: 2027, month: 1, day: time.Day(1 + rng.below(9)) }
    if rng.below(3) == 0 { state.counts.put((id, "CEDAR"), Count { date, found: 0 }) }
    shipment = Shipment { pharmacy: "BIRCH", date, cartons: 1 }
    row = ShipmentRow { batch: Batch("AMOX", id), shipment, is_void: rng.below(2) == 0 }
    state.shipments.put("early {id}", row)
    dispensing = Dispensing { pharmacy: "BIRCH", date, cartons: 1 }
    state.dispensings.put(id, DispensingRow { product: "AMOX", dispensing, recorded_by: "bo" })
  }

  state
}

test "the pages name each recall that has too many records once, and reach all the others" (
  seed: u64,
) {
  attempt = each(Attempt.all)
  var rng = random.new(seed)
  state = uneven_state(edit rng)
  limit = PageSize(1 + rng.below(3))
  budget = Budget { shared: rng.below(30), alone: rng.below(15) }
  var all = NoticePage { next: "" }
  while all.next is some(from) {
    page = page_of(state, "ALDER", Wanted { from, limit }, attempt, budget)
    expect page.items.size + page.too_large.size <= limit
    expect attempt is :whole_page or page.items.size + page.too_large.size <= 1
    all = NoticePage {
      ..page,
      items: all.items + page.items,
      too_large: all.too_large + page.too_large,
    }
  }

  most = match attempt {
    :whole_page => budget.alone
    :trace_first => budget.shared
    :name_first => 0
  }

  var items = List<Text>(), too_large = List<Text>()
  for (id, recall) in state.recalls.all().reversed().to_list() {
    known = gathering.records_of(state, id, recall)
    size = known.shipments.size + known.loans.size + known.dispensings.size + known.counts.size
    if size > most {
      too_large.push(id)
    } else if known.shipments.any(shipment => shipment.pharmacy == "ALDER") {
      items.push(id)
    }
  }

  expect all.items.map(notice => notice.recall.id) == items
  expect all.too_large.map(recall => recall.id) == too_large
}

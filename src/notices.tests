import random { Rng }
import sim
import server/scenarios { day, wait }
import ./paging { PageSize }
import ./records { Dispensing, Loan, Shipment }
import ./scenes { deny_loan, lend, open_town, send_count, with_server }
import ./state { Batch, DispensingRow, LoanRow, Product, ShipmentRow }

test "notices go to those who might hold the batch, and a count narrows the audience"
    with scenarios {
  with_server(() => {
    town = open_town()
    id = town.recall_after_a_loan()
    expect town.alder.get("/notices").text_at("items.0.status") == "definite"
    expect town.birch.get("/notices").text_at("items.0.status") == "precautionary"
    expect town.birch.get("/notices").text_at("items.0.recall.id") == id
    expect town.birch.get("/notices/{id}").json_at("count") == "null"
    expect town.cedar.get("/notices").int_at("items.size") == 0

    expect send_count(town.alder, id, 10).status() == 204
    expect town.birch.get("/notices").int_at("items.size") == 0
    expect town.birch.get("/notices/{id}").text_at("status") == "cleared"
    expect town.alder.get("/notices/{id}").text_at("instruction").starts_with("Keep the cartons")

    report = town.officer.get("/recalls/{id}")
    expect report.int_at("audience") == 1 and report.int_at("unaccounted") == 0
    expect report.json_at("pharmacies.0.count") == `{"date":"2027-03-01","found":10}`
    expect report.json_at("pharmacies.0.needs_count") == "false"
  })
}

test "a corrected count brings a notice back" with scenarios {
  with_server(() => {
    town = open_town()
    id = town.recall_after_a_loan()
    for found in [10, 7] { expect send_count(town.alder, id, found).status() == 204 }
    expect town.birch.get("/notices").text_at("items.0.status") == "definite"
    expect town.standings(id) == "definite 7-7, definite 3-3, cleared 0-0"
    expect town.officer.get("/recalls/{id}").int_at("unaccounted") == 3
  })
}

test "yesterday's count, arriving late, doesn't clear a pharmacy that found some today"
    with scenarios {
  with_server(() => {
    town = open_town()
    id = town.recall_after_a_loan()
    wait(day)
    expect send_count(town.birch, id, 3, date: "2027-03-02").status() == 204
    late = send_count(town.birch, id, 0, date: "2027-03-01")
    expect town.standings(id) == "definite 7-7, definite 3-3, cleared 0-0"
    expect late.status() == 409 and late.text_at("error") == "later_count"
  })
}

test "a count whose date and total were both too high is corrected one at a time" with scenarios {
  with_server(() => {
    town = open_town()
    id = town.recall_after_a_loan()
    wait(day)
    for (found, date) in [(4, "2027-03-02"), (1, "2027-03-02"), (1, "2027-03-01")] {
      expect send_count(town.birch, id, found, date).status() == 204
    }

    expect town.birch.get("/notices/{id}").json_at("count") == `{"date":"2027-03-01","found":1}`
  })
}

test "a pharmacy that borrows after its count is asked to search again" with scenarios {
  with_server(() => {
    town = open_town()
    id = town.recall_after_a_loan()
    expect send_count(town.birch, id, 0).status() == 204
    expect town.birch.get("/notices").int_at("items.size") == 0

    expect lend(town.alder, "ALDER", "BIRCH", 2, "2027-03-01").status() == 201
    expect town.birch.get("/notices").text_at("items.0.instruction").contains("Search again")

    wait(day)
    expect send_count(town.birch, id, 0, date: "2027-03-02").status() == 204
    expect town.birch.get("/notices").int_at("items.size") == 0
  })
}

test "a count that's dated tomorrow doesn't clear a pharmacy that borrows today" with scenarios {
  with_server(() => {
    town = open_town()
    expect town.ship("ALDER", 10, "2027-02-05").status() == 201
    id = town.recall("B7").text_at("id")
    wait(9h)
    early = send_count(town.birch, id, 0, date: "2027-03-02")
    expect lend(town.alder, "ALDER", "BIRCH", 4, "2027-03-01").status() == 201
    expect town.standings(id) == "definite 6-10, precautionary 0-4, cleared 0-0"
    expect early.status() == 400 and early.text_at("field") == "date"
  })
}

test "counts that exceed the number shipped are flagged until one is corrected" with scenarios {
  with_server(() => {
    town = open_town()
    id = town.recall_after_a_loan()
    expect send_count(town.alder, id, 10).status() == 204
    expect send_count(town.cedar, id, 2).status() == 204
    report = town.officer.get("/recalls/{id}")
    expect report.json_at("contradiction") == `{"cartons":2,"pharmacies":["CEDAR"]}`
    expect report.int_at("found") == 12 and report.int_at("unaccounted") == 0
    expect town.standings(id) == "definite 10-10, precautionary 0-4, definite 2-2"
    expect town.cedar.get("/notices").json_at("items.0.needs_count") == "true"

    expect send_count(town.cedar, id, 0).status() == 204
    expect town.officer.get("/recalls/{id}").json_at("contradiction") == "null"
    expect town.standings(id) == "definite 10-10, cleared 0-0, cleared 0-0"
  })
}

test "a pharmacy that lent after counting all it had is asked to search again" with scenarios {
  with_server(() => {
    town = open_town()
    expect town.ship("ALDER", 10, "2026-12-10").status() == 201
    expect town.ship("CEDAR", 5, "2026-12-10").status() == 201
    id = town.recall("B7").text_at("id")
    expect send_count(town.alder, id, 10).status() == 204
    expect send_count(town.cedar, id, 5).status() == 204

    wait(day)
    expect lend(town.alder, "ALDER", "BIRCH", 4, "2027-03-02").status() == 201
    expect send_count(town.birch, id, 4, date: "2027-03-02").status() == 204
    expect town.officer.get("/recalls/{id}").json_at("contradiction")
      == `{"cartons":4,"pharmacies":["BIRCH"]}`
    expect town.cedar.get("/notices/{id}").json_at("needs_count") == "false"
    for pharmacist in [town.alder, town.birch] {
      notice = pharmacist.get("/notices/{id}")
      expect notice.json_at("needs_count") == "true"
      expect notice.text_at("instruction").contains("Search again")
    }

    expect send_count(town.alder, id, 6, date: "2027-03-02").status() == 204
    report = town.officer.get("/recalls/{id}")
    expect report.json_at("contradiction") == "null" and report.json_at("shortfall") == "null"
    for line in 0..3 {
      expect report.json_at("pharmacies.{line}.needs_count") == "false"
    }
  })
}

test "any loan on a later day puts a find in doubt, but only during a contradiction"
    with scenarios {
  with_server(() => {
    town = open_town()
    expect town.ship("ALDER", 10, "2026-12-10").status() == 201
    id = town.recall("B7").text_at("id")
    expect send_count(town.alder, id, 10).status() == 204
    expect lend(town.alder, "ALDER", "BIRCH", 4, "2027-03-01").status() == 201
    expect send_count(town.cedar, id, 1).status() == 204
    expect town.alder.get("/notices/{id}").json_at("needs_count") == "false"

    wait(day)
    loan = lend(town.birch, "ALDER", "BIRCH", 4, "2027-03-02").text_at("id")
    expect deny_loan(town.alder, loan).status() == 204
    expect town.alder.get("/notices/{id}").json_at("needs_count") == "true"

    expect send_count(town.cedar, id, 0).status() == 204
    expect town.alder.get("/notices/{id}").json_at("needs_count") == "false"
  })
}

test "a count that's one too high raises a bound by one" with scenarios {
  with_server(() => {
    town = open_town()
    expect town.ship("ALDER", 10, "2026-12-01").status() == 201
    expect town.ship("CEDAR", 90, "2026-12-01").status() == 201
    expect lend(town.alder, "ALDER", "BIRCH", 4, "2026-12-05").status() == 201
    id = town.recall("B7").text_at("id")
    expect send_count(town.alder, id, 11).status() == 204

    report = town.officer.get("/recalls/{id}")
    expect report.json_at("contradiction") == `{"cartons":1,"pharmacies":["ALDER"]}`
    expect town.standings(id) == "definite 11-11, precautionary 0-4, definite 90-90"
    expect report.json_at("pharmacies.0.needs_count") == "true"
  })
}

test "cartons that nobody finds stay unaccounted for" with scenarios {
  with_server(() => {
    town = open_town()
    id = town.recall_after_a_loan()
    expect send_count(town.alder, id, 7).status() == 204
    expect send_count(town.birch, id, 0).status() == 204
    report = town.officer.get("/recalls/{id}")
    expect report.json_at("shortfall") == `{"cartons":3,"pharmacies":["ALDER","BIRCH"]}`
    expect report.int_at("unaccounted") == 3 and report.json_at("contradiction") == "null"
    expect town.standings(id) == "definite 7-10, precautionary 0-3, cleared 0-0"
  })
}

test "a count applies only to its own recall" with scenarios {
  with_server(() => {
    town = open_town()
    id = town.recall_after_a_loan()
    expect town.ship("ALDER", 3, "2027-02-01", batch: "B8").status() == 201
    other = town.recall("B8").text_at("id")
    expect send_count(town.alder, other, 3).status() == 204
    expect town.standings(id) == "definite 6-10, precautionary 0-4, cleared 0-0"

    // The newer recall has cleared Birch, and doesn't use up its page.
    expect town.birch.get("/notices?limit=1").text_at("items.0.recall.id") == id
  })
}

test "a count needs a pharmacist, a recall, and a date between the recall and today"
    with scenarios {
  with_server(() => {
    town = open_town()
    id = town.recall_after_a_loan()
    expect send_count(town.officer, id, 1).status() == 403
    expect send_count(town.alder, "unknown", 1).status() == 404
    expect send_count(town.alder, id, -1).text_at("field") == "found"
    expect send_count(town.alder, id, 1, date: "2027-02-27").text_at("field") == "date"
    expect send_count(town.alder, id, 1, date: "2027-03-02").text_at("field") == "date"
    expect town.officer.get("/recalls/{id}").int_at("found") == 0
  })
}

// Alder and Birch are each shipped some of the batches, and Alder lends to Birch.
fn drawn_state(edit rng: Rng) -> State {
  var state = State {}
  date = Date { year: 2027, month: 2, day: 5 }
  state.products.put("AMOX", Product { name: "Amoxicillin" })
  for number in 0..rng.below(12) {
    (id, pharmacy) = (number.zero_pad(2), if rng.below(3) == 0 { "ALDER" } else { "BIRCH" })
    (batch, shipment) = (Batch("AMOX", id), Shipment { pharmacy, date, cartons: 10 })
    state.shipments.put(id, ShipmentRow { batch, shipment })
    state.recalls.put(id, Recall { batch, reason: "Wrong label", posted_at: Moment.epoch() })
  }

  for number in 0..rng.below(6) {
    loan = Loan { lender: "ALDER", borrower: "BIRCH", date, cartons: 1 }
    state.loans.put("{number}", LoanRow { product: "AMOX", loan, recorded_by: "ann" })
  }

  state
}

test "the pages have each notice once, and none traces more than its share of records" (seed: u64) {
  var rng = random.new(seed)
  state = drawn_state(edit rng)
  (limit, max_records) = (PageSize(1 + rng.below(3)), rng.below(30))
  newest_first = state.recalls.all().reversed().keys()
  var ids = List<Text>(), cursor = "not a cursor", done = 0
  loop {
    page = page_of(
      state,
      "ALDER",
      Wanted { from: cursor, limit },
      Budget { ..usual_budget, per_page: max_records },
    )
    ids += page.items.map(notice => notice.recall.id)
    expect page.items.size <= limit and page.too_large.is_empty()

    end = if page.next is some(next) { newest_first.find(next) else 0 } else { newest_first.size }
    expect end > done or newest_first.is_empty()
    expect end - done == 1 or (end - done) * (2 + state.loans.size()) <= max_records
    (cursor, done) = (page.next else break, end)
  }

  expect ids == newest_first.filter(id => state.shipments.get(id)?.shipment.pharmacy == "ALDER")
}

// The same, but some of the batches were shipped or counted earlier, and so have more records.
fn uneven_state(edit rng: Rng) -> State {
  var state = drawn_state(edit rng)
  for id in state.recalls.all().keys() {
    date = Date { year: 2027, month: 1, day: time.Day(1 + rng.below(9)) }
    if rng.below(3) == 0 { state.counts.put((id, "CEDAR"), Count { date, found: 0 }) }
    shipment = Shipment { pharmacy: "BIRCH", date, cartons: 1 }
    row = ShipmentRow { batch: Batch("AMOX", id), shipment, is_void: rng.below(2) == 0 }
    state.shipments.put("early {id}", row)
    dispensing = Dispensing { pharmacy: "BIRCH", date, cartons: 1 }
    state.dispensings.put(id, DispensingRow { product: "AMOX", dispensing, recorded_by: "bo" })
  }

  state
}

test "the pages name each recall that has too many records once, and reach all the others" (
  seed: u64,
) {
  var rng = random.new(seed)
  state = uneven_state(edit rng)
  limit = PageSize(1 + rng.below(3))
  budget = Budget { per_page: rng.below(30), per_recall: rng.below(15) }
  var all = NoticePage { next: "" }
  while all.next is some(from) {
    page = page_of(state, "ALDER", Wanted { from, limit }, budget)
    expect page.items.size + page.too_large.size <= limit
    all = NoticePage {
      ..page,
      items: all.items + page.items,
      too_large: all.too_large + page.too_large,
    }
  }

  var items = List<Text>(), too_large = List<Text>()
  for (id, recall) in state.recalls.all().reversed().to_list() {
    known = gathering.records_of(state, id, recall)
    size = known.shipments.size + known.loans.size + known.dispensings.size + known.counts.size
    if size > budget.per_recall {
      too_large.push(id)
    } else if known.shipments.any(shipment => shipment.pharmacy == "ALDER") {
      items.push(id)
    }
  }

  expect all.items.map(notice => notice.recall.id) == items
  expect all.too_large.map(recall => recall.id) == too_large
}

test "a page that runs out of memory is tried with one recall, and then with none" {
  sim.allow_panics(2)
  (most_that_fits, expected) = each((1_000_000, "1000000"), (100_000, "100000"), (5, "0"))
  page = first_that_fits(tasks.Limits { memory: 1 << 20 }, budget => {
    scratch = List.filled(if budget.per_recall > most_that_fits { 1 << 22 } else { 0 }, 1)
    NoticePage { next: "{budget.per_recall + scratch.sum()}" }
  })

  expect page.next == expected
}

import server/scenarios { day, wait }
import ./scenes { deny_loan, instruction, lend, open_town, send_count, with_server }

test "notices go to those who might hold the batch, and a count narrows the audience"
    with scenarios {
  with_server(() => {
    town = open_town()
    id = town.recall_after_a_loan()
    expect town.alder.get("/notices").text_at("items.0.status") == "definite"
    expect town.birch.get("/notices").text_at("items.0.status") == "precautionary"
    expect town.birch.get("/notices").text_at("items.0.recall.id") == id
    expect town.birch.get("/notices/{id}").json_at("count") == "null"
    expect town.cedar.get("/notices").int_at("items.size") == 0

    expect send_count(town.alder, id, 10).status() == 204
    expect town.birch.get("/notices").int_at("items.size") == 0
    expect town.birch.get("/notices/{id}").text_at("status") == "cleared"
    expect instruction(town.alder, id).starts_with("Keep the cartons")

    report = town.officer.get("/recalls/{id}")
    expect report.int_at("audience") == 1 and report.int_at("unaccounted") == 0
    expect report.json_at("pharmacies.0.count") == `{"date":"2027-03-01","found":10}`
    expect report.json_at("pharmacies.0.needs_count") == "false"
  })
}

test "a corrected count brings a notice back" with scenarios {
  with_server(() => {
    town = open_town()
    id = town.recall_after_a_loan()
    for found in [10, 7] { expect send_count(town.alder, id, found).status() == 204 }
    expect town.birch.get("/notices").text_at("items.0.status") == "definite"
    expect town.standings(id) == "definite 7-7, definite 3-3, cleared 0-0"
    expect town.officer.get("/recalls/{id}").int_at("unaccounted") == 3
  })
}

test "yesterday's count, arriving late, doesn't clear a pharmacy that found some today"
    with scenarios {
  with_server(() => {
    town = open_town()
    id = town.recall_after_a_loan()
    wait(day)
    expect send_count(town.birch, id, 3, date: "2027-03-02").status() == 204
    late = send_count(town.birch, id, 0, date: "2027-03-01")
    expect town.standings(id) == "definite 7-7, definite 3-3, cleared 0-0"
    expect late.status() == 409 and late.text_at("error") == "later_count"
  })
}

test "a count whose date and total were both too high is corrected one at a time" with scenarios {
  with_server(() => {
    town = open_town()
    id = town.recall_after_a_loan()
    wait(day)
    for (found, date) in [(4, "2027-03-02"), (1, "2027-03-02"), (1, "2027-03-01")] {
      expect send_count(town.birch, id, found, date).status() == 204
    }

    expect town.birch.get("/notices/{id}").json_at("count") == `{"date":"2027-03-01","found":1}`
  })
}

test "a pharmacy that borrows after its count is asked to search again" with scenarios {
  with_server(() => {
    town = open_town()
    id = town.recall_after_a_loan()
    expect send_count(town.birch, id, 0).status() == 204
    expect town.birch.get("/notices").int_at("items.size") == 0

    expect lend(town.alder, "ALDER", "BIRCH", 2, "2027-03-01").status() == 201
    expect town.birch.get("/notices").text_at("items.0.instruction").contains("Search again")

    wait(day)
    expect send_count(town.birch, id, 0, date: "2027-03-02").status() == 204
    expect town.birch.get("/notices").int_at("items.size") == 0
  })
}

test "a count that's dated tomorrow doesn't clear a pharmacy that borrows today" with scenarios {
  with_server(() => {
    town = open_town()
    id = town.recall_ten(shipped_on: "2027-02-05")
    wait(9h)
    early = send_count(town.birch, id, 0, date: "2027-03-02")
    expect lend(town.alder, "ALDER", "BIRCH", 4, "2027-03-01").status() == 201
    expect town.standings(id) == "definite 6-10, precautionary 0-4, cleared 0-0"
    expect early.status() == 400 and early.text_at("field") == "date"
  })
}

test "counts that exceed the number shipped are flagged until one is corrected" with scenarios {
  with_server(() => {
    town = open_town()
    id = town.recall_after_a_loan()
    expect send_count(town.alder, id, 10).status() == 204
    expect send_count(town.cedar, id, 2).status() == 204
    report = town.officer.get("/recalls/{id}")
    expect report.json_at("contradiction") == `{"cartons":2,"pharmacies":["CEDAR"]}`
    expect report.int_at("found") == 12 and report.int_at("unaccounted") == 0
    expect town.standings(id) == "definite 10-10, precautionary 0-4, definite 2-2"
    expect town.cedar.get("/notices").json_at("items.0.needs_count") == "true"

    expect send_count(town.cedar, id, 0).status() == 204
    expect town.officer.get("/recalls/{id}").json_at("contradiction") == "null"
    expect town.standings(id) == "definite 10-10, cleared 0-0, cleared 0-0"
  })
}

test "a pharmacy that lent after counting all it had is asked to search again" with scenarios {
  with_server(() => {
    town = open_town()
    expect town.ship("ALDER", 10, "2026-12-10").status() == 201
    expect town.ship("CEDAR", 5, "2026-12-10").status() == 201
    id = town.recall("B7").text_at("id")
    expect send_count(town.alder, id, 10).status() == 204
    expect send_count(town.cedar, id, 5).status() == 204

    wait(day)
    expect lend(town.alder, "ALDER", "BIRCH", 4, "2027-03-02").status() == 201
    expect send_count(town.birch, id, 4, date: "2027-03-02").status() == 204
    expect town.officer.get("/recalls/{id}").json_at("contradiction")
      == `{"cartons":4,"pharmacies":["BIRCH"]}`
    expect town.cedar.get("/notices/{id}").json_at("needs_count") == "false"
    for pharmacist in [town.alder, town.birch] {
      expect pharmacist.get("/notices/{id}").json_at("needs_count") == "true"
      expect instruction(pharmacist, id).contains("Search again")
    }

    expect send_count(town.alder, id, 6, date: "2027-03-02").status() == 204
    report = town.officer.get("/recalls/{id}")
    expect report.json_at("contradiction") == "null" and report.json_at("shortfall") == "null"
    for line in 0..3 {
      expect report.json_at("pharmacies.{line}.needs_count") == "false"
    }
  })
}

test "any loan on a later day puts a find in doubt, but only during a contradiction"
    with scenarios {
  with_server(() => {
    town = open_town()
    id = town.recall_ten(shipped_on: "2026-12-10")
    expect send_count(town.alder, id, 10).status() == 204
    expect lend(town.alder, "ALDER", "BIRCH", 4, "2027-03-01").status() == 201
    expect send_count(town.cedar, id, 1).status() == 204
    expect town.alder.get("/notices/{id}").json_at("needs_count") == "false"

    wait(day)
    loan = lend(town.birch, "ALDER", "BIRCH", 4, "2027-03-02").text_at("id")
    expect deny_loan(town.alder, loan).status() == 204
    expect town.alder.get("/notices/{id}").json_at("needs_count") == "true"

    expect send_count(town.cedar, id, 0).status() == 204
    expect town.alder.get("/notices/{id}").json_at("needs_count") == "false"
  })
}

test "a count that's one too high raises a bound by one" with scenarios {
  with_server(() => {
    town = open_town()
    expect town.ship("ALDER", 10, "2026-12-01").status() == 201
    expect town.ship("CEDAR", 90, "2026-12-01").status() == 201
    expect lend(town.alder, "ALDER", "BIRCH", 4, "2026-12-05").status() == 201
    id = town.recall("B7").text_at("id")
    expect send_count(town.alder, id, 11).status() == 204

    report = town.officer.get("/recalls/{id}")
    expect report.json_at("contradiction") == `{"cartons":1,"pharmacies":["ALDER"]}`
    expect town.standings(id) == "definite 11-11, precautionary 0-4, definite 90-90"
    expect report.json_at("pharmacies.0.needs_count") == "true"
  })
}

test "cartons that nobody finds stay unaccounted for" with scenarios {
  with_server(() => {
    town = open_town()
    id = town.recall_after_a_loan()
    expect send_count(town.alder, id, 7).status() == 204
    expect send_count(town.birch, id, 0).status() == 204
    report = town.officer.get("/recalls/{id}")
    expect report.json_at("shortfall") == `{"cartons":3,"pharmacies":["ALDER","BIRCH"]}`
    expect report.int_at("unaccounted") == 3 and report.json_at("contradiction") == "null"
    expect town.standings(id) == "definite 7-10, precautionary 0-3, cleared 0-0"
  })
}

test "a count applies only to its own recall" with scenarios {
  with_server(() => {
    town = open_town()
    id = town.recall_after_a_loan()
    expect town.ship("ALDER", 3, "2027-02-01", batch: "B8").status() == 201
    other = town.recall("B8").text_at("id")
    expect send_count(town.alder, other, 3).status() == 204
    expect town.standings(id) == "definite 6-10, precautionary 0-4, cleared 0-0"

    // The newer recall has cleared Birch, and doesn't use up its page.
    expect town.birch.get("/notices?limit=1").text_at("items.0.recall.id") == id
  })
}

test "a count needs a pharmacist, a recall, and a date between the recall and today"
    with scenarios {
  with_server(() => {
    town = open_town()
    id = town.recall_after_a_loan()
    expect send_count(town.officer, id, 1).status() == 403
    expect send_count(town.alder, "unknown", 1).status() == 404
    expect send_count(town.alder, id, -1).text_at("field") == "found"
    expect send_count(town.alder, id, 1, date: "2027-02-27").text_at("field") == "date"
    expect send_count(town.alder, id, 1, date: "2027-03-02").text_at("field") == "date"
    expect town.officer.get("/recalls/{id}").int_at("found") == 0
  })
}

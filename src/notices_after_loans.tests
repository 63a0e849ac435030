// How unconfirmed and denied loans move notices and the report.
import server/scenarios { kill, start }
import ./scenes { confirm_loan, deny_loan, lend, listed_ids, open_town, send_count, with_server }

test "a borrower's word doesn't clear the lender, until the lender confirms it" with scenarios {
  with_server(() => {
    town = open_town()
    expect town.ship("ALDER", 10, "2026-12-01").status() == 201
    birchs = lend(town.birch, "ALDER", "BIRCH", 4, "2026-12-05").text_at("id")
    cedars = lend(town.cedar, "ALDER", "CEDAR", 10, "2026-12-05").text_at("id")
    for reader in [town.alder, town.officer] {
      expect listed_ids(reader, "/loans?unconfirmed=true&") == [cedars, birchs]
    }

    expect listed_ids(town.birch, "/loans?unconfirmed=true&") == [birchs]
    expect listed_ids(town.cedar, "/loans?unconfirmed=true&") == [cedars]
    id = town.recall("B7").text_at("id")
    expect town.officer.get("/recalls/{id}").int_at("unconfirmed_loans") == 2
    expect send_count(town.cedar, id, 10).status() == 204

    expect town.standings(id) == "precautionary 0-10, precautionary 0-4, definite 10-10"
    report = town.officer.get("/recalls/{id}")
    expect report.json_at("contradiction") == `{"cartons":10,"pharmacies":["CEDAR"]}`
    expect report.int_at("unaccounted") == 10 and report.int_at("audience") == 3
    expect report.json_at("pharmacies.2.needs_count") == "true"
    for pharmacist in [town.alder, town.birch] {
      expect pharmacist.get("/notices").text_at("items.0.recall.id") == id
    }

    confirmers = [town.cedar, town.birch, town.alder, town.alder]
    expect confirmers.map(it => confirm_loan(it, cedars).status()) == [403, 404, 204, 204]
    kill()
    start([])
    expect town.standings(id) == "cleared 0-0, cleared 0-0, definite 10-10"
    settled = town.officer.get("/recalls/{id}")
    expect settled.json_at("contradiction") == "null" and settled.json_at("shortfall") == "null"
    expect settled.int_at("unaccounted") == 0 and settled.int_at("unconfirmed_loans") == 1
    expect settled.json_at("pharmacies.2.needs_count") == "false"
  })
}

test "a loan that both parties record doesn't hide a count that's too high" with scenarios {
  with_server(() => {
    town = open_town()
    expect town.ship("ALDER", 8, "2026-12-01").status() == 201
    expect lend(town.alder, "ALDER", "BIRCH", 4, "2026-12-05").status() == 201
    birchs = lend(town.birch, "ALDER", "BIRCH", 4, "2026-12-05").text_at("id")
    id = town.recall("B7").text_at("id")
    expect send_count(town.birch, id, 8).status() == 204

    report = town.officer.get("/recalls/{id}")
    expect report.json_at("contradiction") == `{"cartons":4,"pharmacies":["BIRCH"]}`
    expect report.int_at("unaccounted") == 4
    expect town.standings(id) == "precautionary 0-8, definite 8-8, cleared 0-0"

    expect town.officer.post("/loans/{birchs}/void", "").status() == 204
    expect town.standings(id) == "definite 4-8, definite 8-8, cleared 0-0"
    expect confirm_loan(town.alder, birchs).status() == 409
  })
}

test "an unconfirmed loan doesn't explain a shortfall, but its borrower gets a notice"
    with scenarios {
  with_server(() => {
    town = open_town()
    expect town.ship("ALDER", 100, "2026-12-01").status() == 201
    id = town.recall("B7").text_at("id")
    expect send_count(town.alder, id, 63).status() == 204
    expect lend(town.cedar, "ALDER", "CEDAR", 1_000, "2026-12-05").status() == 201

    expect town.officer.get("/recalls/{id}").json_at("shortfall")
      == `{"cartons":37,"pharmacies":["ALDER"]}`
    expect town.standings(id) == "definite 63-100, cleared 0-0, precautionary 0-37"
  })
}

test "a shortfall casts doubt on a borrower's search only once the loan is confirmed"
    with scenarios {
  with_server(() => {
    town = open_town()
    expect town.ship("ALDER", 10, "2026-12-01").status() == 201
    loan = lend(town.birch, "ALDER", "BIRCH", 4, "2026-12-05").text_at("id")
    id = town.recall("B7").text_at("id")
    expect send_count(town.alder, id, 6).status() == 204
    expect send_count(town.birch, id, 0).status() == 204
    expect town.officer.get("/recalls/{id}").json_at("shortfall")
      == `{"cartons":4,"pharmacies":["ALDER"]}`
    expect town.standings(id) == "definite 10-10, cleared 0-0, cleared 0-0"

    expect confirm_loan(town.officer, loan).status() == 204
    expect town.officer.get("/recalls/{id}").json_at("shortfall")
      == `{"cartons":4,"pharmacies":["ALDER","BIRCH"]}`
    expect town.standings(id) == "definite 6-10, precautionary 0-4, cleared 0-0"
  })
}

test "a report doesn't count a denied loan as unconfirmed" with scenarios {
  with_server(() => {
    town = open_town()
    report = "/recalls/{town.recall_ten()}"
    (first, second) = (town.borrow_from_cedar(4), town.borrow_from_cedar(2))
    expect town.officer.get(report).int_at("unconfirmed_loans") == 2
    expect deny_loan(town.cedar, first).status() == 204
    expect town.officer.get(report).int_at("unconfirmed_loans") == 1
    expect confirm_loan(town.cedar, second).status() == 204
    expect town.officer.get(report).int_at("unconfirmed_loans") == 0
  })
}

test "a lender's denial doesn't clear the borrower, until an officer voids the loan"
    with scenarios {
  with_server(() => {
    town = open_town()
    expect town.ship("CEDAR", 10, "2026-12-01").status() == 201
    loan = town.borrow_from_cedar(4)
    id = town.recall("B7").text_at("id")
    notices = town.birch.get("/notices").body
    expect deny_loan(town.cedar, loan).status() == 204
    expect town.standings(id) == "cleared 0-0, precautionary 0-4, definite 6-10"
    expect town.birch.get("/notices").body == notices

    expect town.officer.post("/loans/{loan}/void", "").status() == 204
    expect town.standings(id) == "cleared 0-0, cleared 0-0, definite 10-10"
  })
}

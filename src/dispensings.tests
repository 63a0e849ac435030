import time { Date }
import server/scenarios { kill, start, TestClient, wait }
import ./scenes {
  dispense, instruction, lend, listed_ids, log_in, notice, open_town, send_count, totals, Town,
  with_server,
}

test "a dispensing is recorded and seen by its pharmacy and the officer, and nobody else"
    with scenarios {
  with_server(() => {
    town = open_town()
    made = dispense(town.alder, "ALDER", 4)
    alders = made.text_at("id")
    expect made.status() == 201
    expect made.body
      == `{"id":"ID","product":"AMOX","pharmacy":"ALDER","date":"2026-12-10","cartons":4,"is_void":false}`.replace(
        "ID",
        alders,
      )

    birchs = dispense(town.birch, "BIRCH", 1).text_at("id")
    officers = dispense(town.officer, "ALDER", 2, date: "2026-12-01").text_at("id")
    refused = dispense(town.birch, "ALDER", 4)
    expect refused.status() == 403 and refused.text_at("error") == "not_your_pharmacy"

    expect listed_ids(town.officer, "/dispensings?") == [officers, birchs, alders]
    expect listed_ids(town.alder, "/dispensings?") == [officers, alders]
    expect listed_ids(town.birch, "/dispensings?") == [birchs]
    expect listed_ids(town.cedar, "/dispensings?").is_empty()
  })
}

test "a dispensing with a bad field is refused" with scenarios {
  with_server(() => {
    town = open_town()
    for (reply, field) in [
      (dispense(town.alder, "ALDER", 0), "cartons"),
      (dispense(town.alder, "ALDER", 1_000_000_001), "cartons"),
      (dispense(town.alder, "ALDER", 4, date: "2027-03-02"), "date"),
      (dispense(town.alder, "ALDER", 4, product: "AMOXX"), "product"),
      (dispense(town.officer, "ELM", 4), "pharmacy"),
    ] {
      expect reply.status() == 400 and reply.text_at("field") == field
    }

    expect town.officer.get("/dispensings").int_at("items.size") == 0
    expect dispense(town.alder, "ALDER", 1_000_000_000, date: "2027-03-01").status() == 201
  })
}

test "only an officer voids a dispensing, and it stays listed" with scenarios {
  with_server(() => {
    town = open_town()
    id = dispense(town.birch, "BIRCH", 4).text_at("id")
    for pharmacist in [town.alder, town.birch] {
      expect pharmacist.post("/dispensings/{id}/void", "").status() == 403
    }

    expect town.officer.post("/dispensings/unknown/void", "").status() == 404
    expect town.birch.get("/dispensings").json_at("items.0.is_void") == "false"
    for _ in 0..2 {
      expect town.officer.post("/dispensings/{id}/void", "").status() == 204
    }

    kill()
    start([])
    for reader in [town.birch, town.officer] {
      expect reader.get("/dispensings").json_at("items.0.is_void") == "true"
    }
  })
}

test "the quota of dispensings starts afresh at 00:00 UTC on the first of the month"
    with scenarios {
  set_time_limit(5m)
  with_server(() => {
    town = open_town()
    for _ in 0..20_000 {
      expect dispense(town.cedar, "CEDAR", 1, product: "IBU").status() == 201
    }

    for date in ["2026-12-10", "2027-03-01"] {
      expect dispense(town.cedar, "CEDAR", 1, date).status() == 409
    }

    kill()
    start([])
    wait(Date { year: 2027, month: 4, day: 1 }.start_of_day() - Clock.now() - 10s)
    cedar = log_in("cedar")
    expect dispense(cedar, "CEDAR", 1).status() == 409
    wait(10s)
    expect dispense(cedar, "CEDAR", 1).status() == 201
  })
}

// Alder is shipped ten cartons of B7. Returns the id of its recall.
fn recall_ten(town: Town) -> Text {
  expect town.ship("ALDER", 10, "2026-12-01").status() == 201
  town.recall("B7").text_at("id")
}

fn since(pharmacist: TestClient, id: Str) -> Text {
  pharmacist.get("/notices/{id}").json_at("since")
}

test "a lender's dispensing may explain its count, until the borrower finds none" with scenarios {
  with_server(() => {
    town = open_town()
    id = recall_ten(town)
    expect lend(town.alder, "ALDER", "BIRCH", 4, "2026-12-05").status() == 201
    expect send_count(town.alder, id, 6).status() == 204
    expect notice(town.birch, id) == "definite 4-4, dispensed 0-0, needs a count"

    expect dispense(town.alder, "ALDER", 4).status() == 201
    expect notice(town.alder, id) == "definite 6-10, dispensed 0-4"
    expect notice(town.birch, id) == "precautionary 0-4, dispensed 0-0, needs a count"
    expect since(town.alder, id) == `"2026-12-01"` and since(town.birch, id) == `"2026-12-05"`
    expect instruction(town.alder, id)
      == "Keep the cartons that you found set aside. Patients may have this batch, and should be contacted."
    expect instruction(town.birch, id)
      == "You may have this batch. Set any aside. First record what you've dispensed of this product from "
        + "2026-12-01 on, if you haven't yet. Then reply with a count, even 0."
    expect totals(town, id) == "dispensed 0-4, 4 unaccounted"

    expect send_count(town.birch, id, 0).status() == 204
    expect notice(town.alder, id) == "definite 10-10, dispensed 4-4"
    expect notice(town.birch, id) == "cleared 0-0, dispensed 0-0"
    expect since(town.birch, id) == `"2026-12-05"`
    expect instruction(town.alder, id).contains("Patients were given this batch.")
    expect totals(town, id) == "dispensed 4-4, 0 unaccounted"
  })
}

test "the batch can be certainly dispensed, though it isn't known by whom" with scenarios {
  with_server(() => {
    town = open_town()
    id = recall_ten(town)
    expect lend(town.alder, "ALDER", "BIRCH", 4, "2026-12-05").status() == 201
    expect dispense(town.alder, "ALDER", 50).status() == 201
    birchs = dispense(town.birch, "BIRCH", 50).text_at("id")
    for pharmacist in [town.alder, town.birch] {
      expect send_count(pharmacist, id, 0).status() == 204
    }

    for _ in 0..2 {
      expect notice(town.alder, id) == "definite 6-10, dispensed 6-10"
      expect notice(town.birch, id) == "precautionary 0-4, dispensed 0-4"
      expect town.birch.get("/notices").text_at("items.0.recall.id") == id
      expect instruction(town.birch, id)
        == "The records leave none of this batch on your shelf. Patients may have this batch, and should be contacted."
      expect totals(town, id) == "dispensed 10-10, 0 unaccounted"
      expect town.officer.get("/recalls/{id}").int_at("audience") == 2
      kill()
      start([])
    }

    expect town.officer.post("/dispensings/{birchs}/void", "").status() == 204
    expect notice(town.alder, id) == "definite 10-10, dispensed 10-10"
    expect notice(town.birch, id) == "cleared 0-0, dispensed 0-0"
  })
}

test "a dispensing that's recorded after a count brings the notice back" with scenarios {
  with_server(() => {
    town = open_town()
    expect lend(town.alder, "ALDER", "BIRCH", 4, "2026-12-05").status() == 201
    id = recall_ten(town)
    expect send_count(town.birch, id, 0).status() == 204
    expect notice(town.birch, id) == "cleared 0-0, dispensed 0-0"
    expect town.birch.get("/notices").int_at("items.size") == 0

    expect dispense(town.birch, "BIRCH", 3).status() == 201
    expect town.birch.get("/notices").text_at("items.0.recall.id") == id
    expect notice(town.birch, id) == "precautionary 0-3, dispensed 0-3"
    expect instruction(town.birch, id).contains("Patients may have this batch")
  })
}

test "a pharmacy that did as it was told gets its notice back when an earlier loan is recorded"
    with scenarios {
  with_server(() => {
    town = open_town()
    expect town.ship("ALDER", 10, "2026-12-10").status() == 201
    expect lend(town.alder, "ALDER", "BIRCH", 2, "2027-01-04").status() == 201
    id = town.recall("B7").text_at("id")
    expect since(town.birch, id) == `"2027-01-04"`
    expect instruction(town.birch, id).contains("dispensed of this product from 2026-12-10 on")

    expect dispense(town.birch, "BIRCH", 3, date: "2026-12-20").status() == 201
    expect send_count(town.birch, id, 0).status() == 204
    expect notice(town.birch, id) == "cleared 0-0, dispensed 0-0"

    expect lend(town.alder, "ALDER", "BIRCH", 4, "2026-12-15").status() == 201
    expect town.birch.get("/notices").text_at("items.0.recall.id") == id
    expect since(town.birch, id) == `"2026-12-15"`
    expect notice(town.birch, id) == "precautionary 0-3, dispensed 0-3"
    expect instruction(town.birch, id).contains("Patients may have this batch")
  })
}

test "a dispensing that's too early, or of another product, has none of the batch" with scenarios {
  with_server(() => {
    town = open_town()
    id = recall_ten(town)
    expect lend(town.alder, "ALDER", "BIRCH", 4, "2026-12-05").status() == 201
    expect dispense(town.birch, "BIRCH", 20, date: "2026-12-03").status() == 201
    expect lend(town.birch, "BIRCH", "CEDAR", 9, "2026-12-04").status() == 201
    expect dispense(town.cedar, "CEDAR", 20).status() == 201
    expect notice(town.alder, id) == "definite 6-10, dispensed 0-0, needs a count"
    expect notice(town.birch, id) == "precautionary 0-4, dispensed 0-0, needs a count"
    expect notice(town.cedar, id) == "cleared 0-0, dispensed 0-0"
    expect since(town.cedar, id) == "null"
    expect totals(town, id) == "dispensed 0-0, 10 unaccounted"

    expect dispense(town.birch, "BIRCH", 1, date: "2026-12-05").status() == 201
    expect notice(town.birch, id) == "precautionary 0-4, dispensed 0-1, needs a count"
    expect totals(town, id) == "dispensed 0-1, 10 unaccounted"

    before = town.officer.get("/recalls/{id}").body
    expect dispense(town.alder, "ALDER", 5, product: "IBU").status() == 201
    expect town.officer.get("/recalls/{id}").body == before
  })
}

test "only the cartons that can't have been dispensed are a shortfall" with scenarios {
  with_server(() => {
    town = open_town()
    id = recall_ten(town)
    expect dispense(town.alder, "ALDER", 3).status() == 201
    expect send_count(town.alder, id, 6).status() == 204
    expect notice(town.alder, id) == "definite 10-10, dispensed 0-3, needs a count"
    expect totals(town, id) == `dispensed 0-3, 4 unaccounted, shortfall of 1 at ["ALDER"]`

    expect send_count(town.alder, id, 7).status() == 204
    expect notice(town.alder, id) == "definite 10-10, dispensed 3-3"
    expect totals(town, id) == "dispensed 3-3, 0 unaccounted"
  })
}

test "an unconfirmed loan makes fewer cartons certainly dispensed" with scenarios {
  with_server(() => {
    town = open_town()
    id = recall_ten(town)
    expect dispense(town.alder, "ALDER", 8).status() == 201
    expect send_count(town.alder, id, 2).status() == 204
    expect notice(town.alder, id) == "definite 10-10, dispensed 8-8"
    expect totals(town, id) == "dispensed 8-8, 0 unaccounted"

    expect lend(town.cedar, "ALDER", "CEDAR", 5, "2026-12-05").status() == 201
    expect notice(town.alder, id) == "definite 5-10, dispensed 3-8"
    expect notice(town.cedar, id) == "precautionary 0-5, dispensed 0-0, needs a count"
    expect since(town.cedar, id) == `"2026-12-05"`
    expect totals(town, id) == "dispensed 3-8, 5 unaccounted"
  })
}

test "during a contradiction, no carton is certainly dispensed" with scenarios {
  with_server(() => {
    town = open_town()
    id = recall_ten(town)
    expect dispense(town.alder, "ALDER", 8).status() == 201
    expect send_count(town.alder, id, 2).status() == 204
    expect send_count(town.birch, id, 1).status() == 204
    expect notice(town.alder, id) == "definite 10-10, dispensed 0-8, needs a count"
    expect since(town.birch, id) == `"2026-12-01"`
    expect totals(town, id) == `dispensed 0-8, 8 unaccounted, contradiction of 1 at ["BIRCH"]`

    // With Birch's unexplained carton, eleven could have gone to patients.
    for code in ["ALDER", "BIRCH"] { expect dispense(town.officer, code, 50).status() == 201 }
    expect totals(town, id) == `dispensed 0-10, 8 unaccounted, contradiction of 1 at ["BIRCH"]`
  })
}

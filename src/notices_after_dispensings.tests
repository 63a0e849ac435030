// How dispensings move notices and the report.
import server/scenarios { kill, start, TestClient }
import ./scenes { dispense, instruction, lend, notice, open_town, send_count, totals, with_server }

fn since(pharmacist: TestClient, id: Str) -> Text {
  pharmacist.get("/notices/{id}").json_at("since")
}

test "a lender's dispensing may explain its count, until the borrower finds none" with scenarios {
  with_server(() => {
    town = open_town()
    id = town.recall_ten()
    expect lend(town.alder, "ALDER", "BIRCH", 4, "2026-12-05").status() == 201
    expect send_count(town.alder, id, 6).status() == 204
    expect notice(town.birch, id) == "definite 4-4, dispensed 0-0, needs a count"

    expect dispense(town.alder, "ALDER", 4).status() == 201
    expect notice(town.alder, id) == "definite 6-10, dispensed 0-4"
    expect notice(town.birch, id) == "precautionary 0-4, dispensed 0-0, needs a count"
    expect since(town.alder, id) == `"2026-12-01"` and since(town.birch, id) == `"2026-12-05"`
    expect instruction(town.alder, id)
      == "Keep the cartons that you found set aside. Patients may have this batch, and should be contacted."
    expect instruction(town.birch, id)
      == "You may have this batch. Set any aside. First record what you've dispensed of this product from "
        + "2026-12-01 on, if you haven't yet. Then reply with a count, even 0."
    expect totals(town, id) == "dispensed 0-4, 4 unaccounted"

    expect send_count(town.birch, id, 0).status() == 204
    expect notice(town.alder, id) == "definite 10-10, dispensed 4-4"
    expect notice(town.birch, id) == "cleared 0-0, dispensed 0-0"
    expect since(town.birch, id) == `"2026-12-05"`
    expect instruction(town.alder, id).contains("Patients were given this batch.")
    expect totals(town, id) == "dispensed 4-4, 0 unaccounted"
  })
}

test "the batch can be certainly dispensed, though it isn't known by whom" with scenarios {
  with_server(() => {
    town = open_town()
    id = town.recall_ten()
    expect lend(town.alder, "ALDER", "BIRCH", 4, "2026-12-05").status() == 201
    expect dispense(town.alder, "ALDER", 50).status() == 201
    birchs = dispense(town.birch, "BIRCH", 50).text_at("id")
    for pharmacist in [town.alder, town.birch] {
      expect send_count(pharmacist, id, 0).status() == 204
    }

    for _ in 0..2 {
      expect notice(town.alder, id) == "definite 6-10, dispensed 6-10"
      expect notice(town.birch, id) == "precautionary 0-4, dispensed 0-4"
      expect town.birch.get("/notices").text_at("items.0.recall.id") == id
      expect instruction(town.birch, id)
        == "The records leave none of this batch on your shelf. Patients may have this batch, and should be contacted."
      expect totals(town, id) == "dispensed 10-10, 0 unaccounted"
      expect town.officer.get("/recalls/{id}").int_at("audience") == 2
      kill()
      start([])
    }

    expect town.officer.post("/dispensings/{birchs}/void", "").status() == 204
    expect notice(town.alder, id) == "definite 10-10, dispensed 10-10"
    expect notice(town.birch, id) == "cleared 0-0, dispensed 0-0"
  })
}

test "a dispensing that's recorded after a count brings the notice back" with scenarios {
  with_server(() => {
    town = open_town()
    expect lend(town.alder, "ALDER", "BIRCH", 4, "2026-12-05").status() == 201
    id = town.recall_ten()
    expect send_count(town.birch, id, 0).status() == 204
    expect notice(town.birch, id) == "cleared 0-0, dispensed 0-0"
    expect town.birch.get("/notices").int_at("items.size") == 0

    expect dispense(town.birch, "BIRCH", 3).status() == 201
    expect town.birch.get("/notices").text_at("items.0.recall.id") == id
    expect notice(town.birch, id) == "precautionary 0-3, dispensed 0-3"
    expect instruction(town.birch, id).contains("Patients may have this batch")
  })
}

test "a pharmacy that did as it was told gets its notice back when an earlier loan is recorded"
    with scenarios {
  with_server(() => {
    town = open_town()
    expect town.ship("ALDER", 10, "2026-12-10").status() == 201
    expect lend(town.alder, "ALDER", "BIRCH", 2, "2027-01-04").status() == 201
    id = town.recall("B7").text_at("id")
    expect since(town.birch, id) == `"2027-01-04"`
    expect instruction(town.birch, id).contains("dispensed of this product from 2026-12-10 on")

    expect dispense(town.birch, "BIRCH", 3, date: "2026-12-20").status() == 201
    expect send_count(town.birch, id, 0).status() == 204
    expect notice(town.birch, id) == "cleared 0-0, dispensed 0-0"

    expect lend(town.alder, "ALDER", "BIRCH", 4, "2026-12-15").status() == 201
    expect town.birch.get("/notices").text_at("items.0.recall.id") == id
    expect since(town.birch, id) == `"2026-12-15"`
    expect notice(town.birch, id) == "precautionary 0-3, dispensed 0-3"
    expect instruction(town.birch, id).contains("Patients may have this batch")
  })
}

test "a dispensing that's too early, or of another product, has none of the batch" with scenarios {
  with_server(() => {
    town = open_town()
    id = town.recall_ten()
    expect lend(town.alder, "ALDER", "BIRCH", 4, "2026-12-05").status() == 201
    expect dispense(town.birch, "BIRCH", 20, date: "2026-12-03").status() == 201
    expect lend(town.birch, "BIRCH", "CEDAR", 9, "2026-12-04").status() == 201
    expect dispense(town.cedar, "CEDAR", 20).status() == 201
    expect notice(town.alder, id) == "definite 6-10, dispensed 0-0, needs a count"
    expect notice(town.birch, id) == "precautionary 0-4, dispensed 0-0, needs a count"
    expect notice(town.cedar, id) == "cleared 0-0, dispensed 0-0"
    expect since(town.cedar, id) == "null"
    expect totals(town, id) == "dispensed 0-0, 10 unaccounted"

    expect dispense(town.birch, "BIRCH", 1, date: "2026-12-05").status() == 201
    expect notice(town.birch, id) == "precautionary 0-4, dispensed 0-1, needs a count"
    expect totals(town, id) == "dispensed 0-1, 10 unaccounted"

    before = town.officer.get("/recalls/{id}").body
    expect dispense(town.alder, "ALDER", 5, product: "IBU").status() == 201
    expect town.officer.get("/recalls/{id}").body == before
  })
}

test "only the cartons that can't have been dispensed are a shortfall" with scenarios {
  with_server(() => {
    town = open_town()
    id = town.recall_ten()
    expect dispense(town.alder, "ALDER", 3).status() == 201
    expect send_count(town.alder, id, 6).status() == 204
    expect notice(town.alder, id) == "definite 10-10, dispensed 0-3, needs a count"
    expect totals(town, id) == `dispensed 0-3, 4 unaccounted, shortfall of 1 at ["ALDER"]`

    expect send_count(town.alder, id, 7).status() == 204
    expect notice(town.alder, id) == "definite 10-10, dispensed 3-3"
    expect totals(town, id) == "dispensed 3-3, 0 unaccounted"
  })
}

test "an unconfirmed loan makes fewer cartons certainly dispensed" with scenarios {
  with_server(() => {
    town = open_town()
    id = town.recall_ten()
    expect dispense(town.alder, "ALDER", 8).status() == 201
    expect send_count(town.alder, id, 2).status() == 204
    expect notice(town.alder, id) == "definite 10-10, dispensed 8-8"
    expect totals(town, id) == "dispensed 8-8, 0 unaccounted"

    expect lend(town.cedar, "ALDER", "CEDAR", 5, "2026-12-05").status() == 201
    expect notice(town.alder, id) == "definite 5-10, dispensed 3-8"
    expect notice(town.cedar, id) == "precautionary 0-5, dispensed 0-0, needs a count"
    expect since(town.cedar, id) == `"2026-12-05"`
    expect totals(town, id) == "dispensed 3-8, 5 unaccounted"
  })
}

test "during a contradiction, no carton is certainly dispensed" with scenarios {
  with_server(() => {
    town = open_town()
    id = town.recall_ten()
    expect dispense(town.alder, "ALDER", 8).status() == 201
    expect send_count(town.alder, id, 2).status() == 204
    expect send_count(town.birch, id, 1).status() == 204
    expect notice(town.alder, id) == "definite 10-10, dispensed 0-8, needs a count"
    expect since(town.birch, id) == `"2026-12-01"`
    expect totals(town, id) == `dispensed 0-8, 8 unaccounted, contradiction of 1 at ["BIRCH"]`

    // With Birch's unexplained carton, eleven could have gone to patients.
    for code in ["ALDER", "BIRCH"] { expect dispense(town.officer, code, 50).status() == 201 }
    expect totals(town, id) == `dispensed 0-10, 8 unaccounted, contradiction of 1 at ["BIRCH"]`
  })
}

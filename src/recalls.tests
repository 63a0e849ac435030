import server/scenarios
import ./scenes { instruction, lend, notice, open_town, send_count, totals, with_server }

test "a recall follows the batch's shipments and the product's loans" with scenarios {
  with_server(() => {
    town = open_town()
    id = town.recall_after_a_loan()
    expect town.ship("CEDAR", 5, "2027-02-05", batch: "B8").status() == 201
    expect town.ship("CEDAR", 5, "2027-02-05", product: "IBU").status() == 201
    expect lend(town.alder, "ALDER", "CEDAR", 5, "2027-02-06", product: "IBU").status() == 201
    expect lend(town.alder, "ALDER", "CEDAR", 5, "2027-02-04").status() == 201
    expect lend(town.birch, "BIRCH", "CEDAR", 5, "2027-02-05").status() == 201
    expect town.standings(id) == "definite 6-10, precautionary 0-4, cleared 0-0"

    shown = town.officer.get("/recalls/{id}")
    expect shown.text_at("recall.product_name") == "Amoxicillin"
    expect shown.int_at("shipped") == 10 and shown.int_at("found") == 0
    expect shown.int_at("unaccounted") == 10 and shown.int_at("audience") == 2
    expect shown.json_at("contradiction") == "null" and shown.json_at("shortfall") == "null"
  })
}

test "records that are added or voided after a recall change it" with scenarios {
  with_server(() => {
    town = open_town()
    id = town.recall_after_a_loan()
    loan = lend(town.cedar, "ALDER", "CEDAR", 1, "2027-02-05").text_at("id")
    shipment = town.ship("BIRCH", 2, "2027-02-20", batch: "b7").text_at("id")
    expect town.standings(id) == "definite 5-10, definite 2-6, precautionary 0-1"

    expect town.officer.post("/loans/{loan}/void", "").status() == 204
    expect town.officer.post("/shipments/{shipment}/void", "").status() == 204
    expect town.standings(id) == "definite 6-10, precautionary 0-4, cleared 0-0"
  })
}

test "a batch is recalled once, and only if it was shipped" with scenarios {
  with_server(() => {
    town = open_town()
    id = town.recall_after_a_loan()
    expect town.recall("b7").text_at("error") == "already_recalled"
    expect town.recall("B77").text_at("error") == "never_shipped"

    listed = town.officer.get("/recalls")
    expect listed.int_at("items.size") == 1 and listed.text_at("items.0.id") == id
    expect town.officer.get("/recalls/unknown").status() == 404
  })
}

test "a recall whose shipments are all void looks finished, until someone finds the batch"
    with scenarios {
  with_server(() => {
    town = open_town()
    shipment = town.ship("ALDER", 10, "2026-12-10").text_at("id")
    expect lend(town.alder, "ALDER", "BIRCH", 4, "2026-12-15").status() == 201
    id = town.recall("B7").text_at("id")
    expect town.officer.post("/shipments/{shipment}/void", "").status() == 204

    report = town.officer.get("/recalls/{id}")
    expect report.int_at("shipped") == 0 and report.int_at("audience") == 0
    expect totals(town, id) == "dispensed 0-0, 0 unaccounted"
    expect town.standings(id) == "cleared 0-0, cleared 0-0, cleared 0-0"
    for line in 0..2 { expect report.json_at("pharmacies.{line}.since") == "null" }
    expect town.alder.get("/notices").body == `{"items":[],"too_large":[],"next":null}`

    expect send_count(town.alder, id, 3).status() == 204
    expect totals(town, id) == `dispensed 0-0, 0 unaccounted, contradiction of 3 at ["ALDER"]`
    expect notice(town.alder, id) == "definite 3-3, dispensed 0-0, needs a count"
  })
}

test "a contradiction hides a shortfall until it's settled" with scenarios {
  with_server(() => {
    town = open_town()
    expect town.ship("ALDER", 10, "2026-12-10").status() == 201
    expect town.ship("CEDAR", 5, "2026-12-10").status() == 201
    id = town.recall("B7").text_at("id")
    expect send_count(town.cedar, id, 1).status() == 204
    expect totals(town, id) == `dispensed 0-0, 14 unaccounted, shortfall of 4 at ["CEDAR"]`

    expect send_count(town.alder, id, 11).status() == 204
    expect totals(town, id) == `dispensed 0-0, 4 unaccounted, contradiction of 1 at ["ALDER"]`
    expect notice(town.alder, id) == "definite 11-11, dispensed 0-0, needs a count"
    expect notice(town.cedar, id) == "definite 5-5, dispensed 0-0, needs a count"

    expect send_count(town.alder, id, 10).status() == 204
    expect totals(town, id) == `dispensed 0-0, 4 unaccounted, shortfall of 4 at ["CEDAR"]`
    expect notice(town.alder, id) == "definite 10-10, dispensed 0-0"
    expect notice(town.cedar, id) == "definite 5-5, dispensed 0-0, needs a count"
  })
}

test "once its first shipment is void, a recall starts from the next" with scenarios {
  with_server(() => {
    town = open_town()
    first = town.ship("CEDAR", 5, "2026-12-01").text_at("id")
    expect town.ship("ALDER", 10, "2026-12-10").status() == 201
    expect lend(town.birch, "CEDAR", "BIRCH", 2, "2026-12-05").status() == 201
    id = town.recall("B7").text_at("id")
    before = town.officer.get("/recalls/{id}")
    expect before.int_at("audience") == 3 and before.int_at("unconfirmed_loans") == 1
    expect instruction(town.alder, id).contains("from 2026-12-01 on")

    expect town.officer.post("/shipments/{first}/void", "").status() == 204
    after = town.officer.get("/recalls/{id}")
    expect after.int_at("shipped") == 10
    expect after.int_at("audience") == 1 and after.int_at("unconfirmed_loans") == 0
    expect instruction(town.alder, id).contains("from 2026-12-10 on")
  })
}

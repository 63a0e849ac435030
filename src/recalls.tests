import server/scenarios
import ./scenes { lend, open_town, with_server }

test "a recall follows the batch's shipments and the product's loans" with scenarios {
  with_server(() => {
    town = open_town()
    id = town.recall_after_a_loan()
    expect town.ship("CEDAR", 5, "2027-02-05", batch: "B8").status() == 201
    expect town.ship("CEDAR", 5, "2027-02-05", product: "IBU").status() == 201
    expect lend(town.alder, "ALDER", "CEDAR", 5, "2027-02-06", product: "IBU").status() == 201
    expect lend(town.alder, "ALDER", "CEDAR", 5, "2027-02-04").status() == 201
    expect lend(town.birch, "BIRCH", "CEDAR", 5, "2027-02-05").status() == 201
    expect town.standings(id) == "definite 6-10, precautionary 0-4, cleared 0-0"

    shown = town.officer.get("/recalls/{id}")
    expect shown.text_at("recall.product_name") == "Amoxicillin"
    expect shown.int_at("shipped") == 10 and shown.int_at("found") == 0
    expect shown.int_at("unaccounted") == 10 and shown.int_at("audience") == 2
    expect shown.json_at("contradiction") == "null" and shown.json_at("shortfall") == "null"
  })
}

test "records that are added or voided after a recall change it" with scenarios {
  with_server(() => {
    town = open_town()
    id = town.recall_after_a_loan()
    loan = lend(town.cedar, "ALDER", "CEDAR", 1, "2027-02-05").text_at("id")
    shipment = town.ship("BIRCH", 2, "2027-02-20", batch: "b7").text_at("id")
    expect town.standings(id) == "definite 5-10, definite 2-6, precautionary 0-1"

    expect town.officer.post("/loans/{loan}/void", "").status() == 204
    expect town.officer.post("/shipments/{shipment}/void", "").status() == 204
    expect town.standings(id) == "definite 6-10, precautionary 0-4, cleared 0-0"
  })
}

test "a batch is recalled once, and only if it was shipped" with scenarios {
  with_server(() => {
    town = open_town()
    id = town.recall_after_a_loan()
    expect town.recall("b7").text_at("error") == "already_recalled"
    expect town.recall("B77").text_at("error") == "never_shipped"

    listed = town.officer.get("/recalls")
    expect listed.int_at("items.size") == 1 and listed.text_at("items.0.id") == id
    expect town.officer.get("/recalls/unknown").status() == 404
  })
}

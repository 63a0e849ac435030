import server/scenarios
import ./scenes { open_town, with_server }

test "shipments are listed newest first, and a void one stays in the list" with scenarios {
  with_server(() => {
    town = open_town()
    first = town.ship("ALDER", 10, "2027-02-05", batch: "b7").text_at("id")
    expect town.ship("BIRCH", 5, "2027-02-06").status() == 201
    expect town.officer.post("/shipments/{first}/void", "").status() == 204
    expect town.officer.post("/shipments/unknown/void", "").status() == 404

    listed = town.officer.get("/shipments")
    expect listed.text_at("items.0.pharmacy") == "BIRCH"
      and listed.json_at("items.0.is_void") == "false"
    expect listed.text_at("items.1.batch") == "B7" and listed.json_at("items.1.is_void") == "true"
  })
}

test "a shipment with a bad field is refused" with scenarios {
  with_server(() => {
    town = open_town()
    expect town.ship("ELM", 1, "2027-02-05").text_at("field") == "pharmacy"
    expect town.ship("ALDER", 0, "2027-02-05").text_at("field") == "cartons"
    expect town.ship("ALDER", 1, "2027-02-30").text_at("field") == "date"
    expect town.ship("ALDER", 1, "2027-03-02").text_at("field") == "date"
    expect town.ship("ALDER", 1, "2027-02-05", batch: "B7 ").text_at("field") == "batch"
    expect town.ship("ALDER", 1, "2027-02-05", product: "AMOXX").text_at("field") == "product"
    expect town.officer.get("/shipments").int_at("items.size") == 0
  })
}

test "a batch's total is limited, not counting void shipments" with scenarios {
  with_server(() => {
    town = open_town()
    id = town.ship("ALDER", max_cartons, "2027-02-05").text_at("id")
    expect town.ship("BIRCH", 1, "2027-02-05").text_at("error") == "batch_too_large"
    expect town.ship("BIRCH", 1, "2027-02-05", batch: "B8").status() == 201
    expect town.officer.post("/shipments/{id}/void", "").status() == 204
    expect town.ship("BIRCH", 1, "2027-02-05").status() == 201
  })
}

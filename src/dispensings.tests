import time { Date }
import server/scenarios { kill, start, wait }
import ./scenes { dispense, listed_ids, log_in, open_town, with_server }

test "a dispensing is recorded and seen by its pharmacy and the officer, and nobody else"
    with scenarios {
  with_server(() => {
    town = open_town()
    made = dispense(town.alder, "ALDER", 4)
    alders = made.text_at("id")
    expect made.status() == 201
    expect made.body
      == `{"id":"ID","product":"AMOX","pharmacy":"ALDER","date":"2026-12-10","cartons":4,"is_void":false}`.replace(
        "ID",
        alders,
      )

    birchs = dispense(town.birch, "BIRCH", 1).text_at("id")
    officers = dispense(town.officer, "ALDER", 2, date: "2026-12-01").text_at("id")
    refused = dispense(town.birch, "ALDER", 4)
    expect refused.status() == 403 and refused.text_at("error") == "not_your_pharmacy"

    expect listed_ids(town.officer, "/dispensings?") == [officers, birchs, alders]
    expect listed_ids(town.alder, "/dispensings?") == [officers, alders]
    expect listed_ids(town.birch, "/dispensings?") == [birchs]
    expect listed_ids(town.cedar, "/dispensings?").is_empty()
  })
}

test "a dispensing with a bad field is refused" with scenarios {
  with_server(() => {
    town = open_town()
    for (reply, field) in [
      (dispense(town.alder, "ALDER", 0), "cartons"),
      (dispense(town.alder, "ALDER", 1_000_000_001), "cartons"),
      (dispense(town.alder, "ALDER", 4, date: "2027-03-02"), "date"),
      (dispense(town.alder, "ALDER", 4, product: "AMOXX"), "product"),
      (dispense(town.officer, "ELM", 4), "pharmacy"),
    ] {
      expect reply.status() == 400 and reply.text_at("field") == field
    }

    expect town.officer.get("/dispensings").int_at("items.size") == 0
    expect dispense(town.alder, "ALDER", 1_000_000_000, date: "2027-03-01").status() == 201
  })
}

test "only an officer voids a dispensing, and it stays listed" with scenarios {
  with_server(() => {
    town = open_town()
    id = dispense(town.birch, "BIRCH", 4).text_at("id")
    for pharmacist in [town.alder, town.birch] {
      expect pharmacist.post("/dispensings/{id}/void", "").status() == 403
    }

    expect town.officer.post("/dispensings/unknown/void", "").status() == 404
    expect town.birch.get("/dispensings").json_at("items.0.is_void") == "false"
    for _ in 0..2 {
      expect town.officer.post("/dispensings/{id}/void", "").status() == 204
    }

    kill()
    start([])
    for reader in [town.birch, town.officer] {
      expect reader.get("/dispensings").json_at("items.0.is_void") == "true"
    }
  })
}

test "the quota of dispensings starts afresh at 00:00 UTC on the first of the month"
    with scenarios {
  set_time_limit(5m)
  with_server(() => {
    town = open_town()
    for _ in 0..20_000 {
      expect dispense(town.cedar, "CEDAR", 1, product: "IBU").status() == 201
    }

    for date in ["2026-12-10", "2027-03-01"] {
      expect dispense(town.cedar, "CEDAR", 1, date).status() == 409
    }

    kill()
    start([])
    wait(Date { year: 2027, month: 4, day: 1 }.start_of_day() - Clock.now() - 10s)
    cedar = log_in("cedar")
    expect dispense(cedar, "CEDAR", 1).status() == 409
    wait(10s)
    expect dispense(cedar, "CEDAR", 1).status() == 201
  })
}

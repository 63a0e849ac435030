import server/scenarios { day, TestClient, wait }
import ./scenes {
  confirm_loan, deny_loan, dispense, lend, notice, open_town, send_count, totals, Town, with_server,
}

// Ships Alder this many of each of the batches B1, B2 and so on, and returns their recalls' ids.
fn recall_batches(town: Town, batches: Int, cartons: Int) -> List<Text> {
  List.filled_by(batches, index => {
    expect town.ship("ALDER", cartons, "2026-12-10", batch: "B{index + 1}").status() == 201
    town.recall("B{index + 1}").text_at("id")
  })
}

fn count_each(pharmacist: TestClient, ids: [Text], found: [Int]) {
  for index, id in ids {
    expect send_count(pharmacist, id, found[index]).status() == 204
  }
}

test "one dispensing doesn't account for two batches" with scenarios {
  with_server(() => {
    town = open_town()
    ids = recall_batches(town, 2, cartons: 10)
    expect dispense(town.alder, "ALDER", 10, "2026-12-20").status() == 201
    count_each(town.alder, ids, [0, 0])
    for id in ids {
      expect totals(town, id) == `dispensed 0-10, 10 unaccounted, shortfall of 10 at ["ALDER"]`
      expect notice(town.alder, id) == "definite 10-10, dispensed 0-10, needs a count"
    }

    expect send_count(town.alder, ids[1], 10).status() == 204
    expect totals(town, ids[0]) == "dispensed 10-10, 0 unaccounted"
    expect totals(town, ids[1]) == "dispensed 0-0, 0 unaccounted"
  })
}

// Alder is shipped four each of two batches, and lends Birch four, once.
fn recall_two_after_a_loan(town: Town) -> List<Text> {
  expect lend(town.alder, "ALDER", "BIRCH", 4, "2026-12-15").status() == 201
  recall_batches(town, 2, cartons: 4)
}

test "one loan doesn't clear its lender of two batches" with scenarios {
  with_server(() => {
    town = open_town()
    ids = recall_two_after_a_loan(town)
    count_each(town.alder, ids, [0, 0])
    for id in ids {
      expect totals(town, id) == `dispensed 0-0, 4 unaccounted, shortfall of 4 at ["ALDER"]`
      for pharmacist in [town.alder, town.birch] {
        expect notice(pharmacist, id) == "precautionary 0-4, dispensed 0-0, needs a count"
      }
    }

    expect town.alder.get("/notices").int_at("items.size") == 2
  })
}

test "one loan doesn't explain its borrower's finds of two batches" with scenarios {
  with_server(() => {
    town = open_town()
    ids = recall_two_after_a_loan(town)
    count_each(town.birch, ids, [4, 4])
    for id in ids {
      expect totals(town, id) == `dispensed 0-0, 4 unaccounted, contradiction of 4 at ["BIRCH"]`
      expect notice(town.alder, id) == "precautionary 0-4, dispensed 0-0, needs a count"
      expect notice(town.birch, id) == "definite 4-4, dispensed 0-0, needs a count"
    }
  })
}

test "a loan may have had some of each batch" with scenarios {
  with_server(() => {
    town = open_town()
    ids = recall_two_after_a_loan(town)
    count_each(town.alder, ids, [1, 3])
    count_each(town.birch, ids, [3, 1])
    for id in ids {
      expect totals(town, id) == "dispensed 0-0, 0 unaccounted"
      expect not town.officer.get("/recalls/{id}").body.contains(`"needs_count":true`)
    }
  })
}

test "each recall shows no more than its count is under, joined with its own shortfall"
    with scenarios {
  with_server(() => {
    town = open_town()
    ids = recall_batches(town, 3, cartons: 10)
    expect dispense(town.alder, "ALDER", 3, "2026-12-20").status() == 201
    count_each(town.alder, ids, [10, 7, 0])
    expect town.ship("CEDAR", 5, "2026-12-10", batch: "B3").status() == 201
    expect send_count(town.cedar, ids[2], 4).status() == 204
    expect totals(town, ids[0]) == "dispensed 0-0, 0 unaccounted"
    expect totals(town, ids[1]) == `dispensed 0-3, 3 unaccounted, shortfall of 3 at ["ALDER"]`
    expect totals(town, ids[2])
      == `dispensed 0-3, 11 unaccounted, shortfall of 10 at ["ALDER","CEDAR"]`
  })
}

test "a batch that's all found has no shortfall" with scenarios {
  with_server(() => {
    town = open_town()
    ids = recall_batches(town, 2, cartons: 10)
    expect lend(town.alder, "ALDER", "BIRCH", 4, "2026-12-15").status() == 201
    count_each(town.alder, ids, [6, 8])
    expect send_count(town.birch, ids[0], 4).status() == 204
    expect totals(town, ids[0]) == "dispensed 0-0, 0 unaccounted"
    expect totals(town, ids[1]) == `dispensed 0-0, 2 unaccounted, shortfall of 2 at ["ALDER"]`
  })
}

test "recounting one batch on a later day takes it out of the cross-check, until both are"
    with scenarios {
  with_server(() => {
    town = open_town()
    ids = recall_batches(town, 2, cartons: 10)
    expect dispense(town.alder, "ALDER", 10, "2026-12-20").status() == 201
    count_each(town.alder, ids, [0, 0])
    short = `dispensed 0-10, 10 unaccounted, shortfall of 10 at ["ALDER"]`
    for id in ids { expect totals(town, id) == short }

    wait(day)
    expect send_count(town.alder, ids[1], 0, date: "2027-03-02").status() == 204
    for id in ids { expect totals(town, id) == "dispensed 10-10, 0 unaccounted" }

    expect send_count(town.alder, ids[0], 0, date: "2027-03-02").status() == 204
    for id in ids { expect totals(town, id) == short }
  })
}

test "a loan explains the counts only once it's confirmed, and a dispensing until it's void"
    with scenarios {
  with_server(() => {
    town = open_town()
    ids = recall_batches(town, 2, cartons: 10)
    dispensing = dispense(town.alder, "ALDER", 4, "2026-12-20").text_at("id")
    count_each(town.alder, ids, [6, 6])
    loan = lend(town.birch, "ALDER", "BIRCH", 4, "2026-12-15").text_at("id")
    bounds = "definite 6-10, precautionary 0-4, cleared 0-0"
    before = ids.map(id => town.officer.get("/recalls/{id}"))
    for index, id in ids {
      expect totals(town, id) == `dispensed 0-4, 4 unaccounted, shortfall of 4 at ["ALDER"]`
      expect town.standings(id) == bounds and before[index].int_at("unconfirmed_loans") == 1
    }

    expect deny_loan(town.officer, loan).status() == 204
    for index, id in ids {
      expect town.officer.get("/recalls/{id}").body
        == before[index].body.replace(`"unconfirmed_loans":1`, `"unconfirmed_loans":0`)
    }

    expect confirm_loan(town.officer, loan).status() == 204
    for id in ids {
      expect totals(town, id) == "dispensed 0-4, 4 unaccounted" and town.standings(id) == bounds
      expect notice(town.alder, id) == "definite 6-10, dispensed 0-4"
    }

    expect town.officer.post("/dispensings/{dispensing}/void", "").status() == 204
    for id in ids {
      expect totals(town, id) == `dispensed 0-0, 4 unaccounted, shortfall of 4 at ["ALDER"]`
      expect town.standings(id) == bounds
    }
  })
}

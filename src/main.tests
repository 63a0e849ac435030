// Tests of the whole server: races, failures, and who may use each route.
import tasks
import server/access_test { Customer }
import server/request_search
import server/scenarios {
  anonymous, fill_in_path, power_loss, Reply, served_routes, set_disk_fault, start, TestClient,
}
import server/two_worlds
import ./scenes {
  confirm_loan, credentials, deny_loan, newest_loan_marks, dispense, hire, id_of, lend, listed_ids,
  log_in, log_in_officer, open_pharmacy, open_town, send_count, start_with_officer, Town,
  with_server,
}

test "counts that are sent at the same time all take effect" with scenarios {
  with_server(() => {
    town = open_town()
    id = town.recall_after_a_loan()
    replies = [(town.alder, 7), (town.birch, 3), (town.cedar, 0)]
    statuses = simulate(
      only: [],
      () => tasks.map_index(3, i => send_count(replies[i].0, id, replies[i].1).status()),
    )
    expect statuses == [204, 204, 204]
    expect town.officer.get("/recalls/{id}").int_at("unaccounted") == 0
  })
}

test "when one pharmacy's two searches are sent at the same time, the later stands" with scenarios {
  with_server(() => {
    town = open_town()
    id = town.recall_after_a_loan()
    searches = [(2, "2027-02-28"), (3, "2027-03-01")]
    _ = simulate(
      only: [],
      () => tasks.map_index(2, i => send_count(town.birch, id, searches[i].0, searches[i].1)),
    )
    expect town.officer.get("/recalls/{id}").int_at("found") == 3
  })
}

test "when a batch is recalled twice at the same time, only one is posted" with scenarios {
  with_server(() => {
    town = open_town()
    expect town.ship("ALDER", 10, "2027-02-05").status() == 201
    statuses = simulate(only: [], () => tasks.map_index(2, _ => town.recall("B7").status()))
    expect statuses.has(201) and statuses.has(409)
  })
}

test "a loan that's confirmed and voided at the same time keeps whatever was accepted"
    with scenarios {
  with_server(() => {
    town = open_town()
    id = lend(town.birch, "ALDER", "BIRCH", 4, "2027-02-06").text_at("id")
    (confirmed, voided) = simulate(
      only: [],
      () => tasks.all(
        () => confirm_loan(town.alder, id).status(),
        () => town.officer.post("/loans/{id}/void", "").status(),
      ),
    )

    listed = town.birch.get("/loans")
    expect voided == 204 and listed.json_at("items.0.is_void") == "true"
    expect confirmed == if listed.json_at("items.0.is_confirmed") == "true" { 204 } else { 409 }
  })
}

test "a loan that's confirmed and denied at the same time ends up just confirmed" with scenarios {
  with_server(() => {
    town = open_town()
    id = lend(town.birch, "ALDER", "BIRCH", 4, "2027-02-06").text_at("id")
    (confirmed, denied) = simulate(
      only: [],
      () => tasks.all(() => confirm_loan(town.officer, id), () => deny_loan(town.alder, id)),
    )

    expect confirmed.status() == 204 and newest_loan_marks(town.birch) == "confirmed"
    expect denied.status() == 204 or denied.text_at("error") == "loan_confirmed"
  })
}

test "whatever fails, an accepted denial is kept" with scenarios {
  set_time_limit(120s)
  with_server(() => {
    town = open_town()
    id = lend(town.birch, "ALDER", "BIRCH", 4, "2027-02-06").text_at("id")
    reply = simulate(() => deny_loan(town.alder, id))
    power_loss()
    start([])
    if reply.end is :status(204) { expect newest_loan_marks(town.birch) == "denied" }
  })
}

test "whatever fails, an accepted confirmation is kept" with scenarios {
  set_time_limit(120s)
  with_server(() => {
    town = open_town()
    id = lend(town.birch, "ALDER", "BIRCH", 4, "2027-02-06").text_at("id")
    reply = simulate(() => confirm_loan(town.alder, id))
    power_loss()
    start([])
    if reply.end is :status(204) {
      expect town.birch.get("/loans").json_at("items.0.is_confirmed") == "true"
    }
  })
}

// Birch lends to Cedar while Alder sends its count.
fn lend_and_count(town: Town, id: Str) -> List<Reply> {
  birch = town.birch.with_header("idempotency-key", "loan")
  tasks.map_index(2, i => {
    if i == 0 {
      lend(birch, "BIRCH", "CEDAR", 1, "2027-02-07")
    } else {
      send_count(town.alder, id, 7)
    }
  })
}

test "whatever fails, an accepted record is kept and a retry doesn't save it twice" with scenarios {
  set_time_limit(120s)
  with_server(() => {
    town = open_town()
    id = town.recall_after_a_loan()
    replies = simulate(() => lend_and_count(town, id))
    if replies[0].end is :status(201) {
      expect town.cedar.get("/notices").int_at("items.size") == 1
    }

    if replies[1].end is :status(204) {
      expect town.officer.get("/recalls/{id}").int_at("found") == 7
    }

    expect lend_and_count(town, id).map(reply => reply.status()) == [201, 204]
    power_loss()
    start([])
    expect town.standings(id) == "definite 7-7, definite 2-3, precautionary 0-1"
  })
}

test "whatever fails, dispensings sent at the same time are kept, and none is saved twice"
    with scenarios {
  set_time_limit(120s)
  with_server(() => {
    town = open_town()
    clients = [town.alder, town.officer].map(it => it.with_header("idempotency-key", "today"))
    replies = simulate(() => tasks.map(clients, client => dispense(client, "ALDER", 2)))
    power_loss()
    start([])
    kept = listed_ids(town.alder, "/dispensings?")
    for reply in replies {
      if reply.end is :status(201) { expect kept.has(reply.text_at("id")) }
    }

    for client in clients { expect dispense(client, "ALDER", 2).status() == 201 }
    expect town.alder.get("/dispensings").int_at("items.size") == 2
  })
}

// Every pharmacy can see the register, the catalog and the recall, so these don't have a
// customer's name in them.
fn with_recall(scene: fn()) {
  with_server(() => {
    for number in 0..=access_test.names.size { start_with_officer("spare{number}") }
    _ = open_town().recall_after_a_loan()
    scene()
  })
}

// A customer is a pharmacy, which borrows from Alder, lends to Birch, denies another loan to it,
// dispenses and sends a count.
fn set_up_customer(name: Str) -> Customer {
  (officer, code) = (log_in_officer(), name.upper_ascii())
  pharmacist = open_pharmacy(officer, code)
  locum_id = hire(officer, code, "{name}-locum")
  expect lend(pharmacist, "ALDER", code, 2, "2027-02-07").status() == 201
  loan_id = lend(officer, code, "BIRCH", 1, "2027-02-08").text_at("id")
  expect confirm_loan(pharmacist, loan_id).status() == 204
  mistaken_id = lend(log_in("birch"), code, "BIRCH", 1, "2027-02-08").text_at("id")
  expect deny_loan(pharmacist, mistaken_id).status() == 204
  expect dispense(pharmacist, code, 1, date: "2027-02-09").status() == 201
  recall_id = pharmacist.get("/notices").text_at("items.0.recall.id")
  expect send_count(pharmacist, recall_id, 1).status() == 204
  spare_id = officer.get("/officers").text_at("items.1.id")
  expect officer.delete("/officers/{spare_id}").status() == 204

  Customer {
    people: [pharmacist],
    staff: [officer],
    staff_only: [
      "POST /pharmacies", "POST /products", "/pharmacists/*", "/shipments/*", "/loans/:id/void",
      "/dispensings/:id/void", "/recalls/*", "/officers/*",
    ],
    leavers: [
      (log_in("{name}-locum"), officer.new_request("DELETE", "/pharmacists/{locum_id}", "")),
    ],
  }
}

test "each route keeps pharmacies apart, and the officer's are closed to them" with scenarios {
  set_time_limit(5m)
  access_test.run(with_recall, set_up_customer, [:shared_reply("GET /pharmacies")])
}

test "no sequence of requests breaks a rule" (seed: request_search.Seed) with scenarios {
  set_time_limit(5m)
  request_search.run(with_recall, seed, set_up_customer)
}

// `two_worlds` needs a denial that works, to try the same with other loans.
fn town_with_a_denial() -> Town {
  town = open_town()
  id = lend(town.birch, "CEDAR", "BIRCH", 1, "2027-02-06", product: "IBU").text_at("id")
  expect deny_loan(town.cedar, id).status() == 204
  town
}

test "a pharmacy can't tell what two others lent each other, if it can't have reached it"
    with scenarios {
  set_time_limit(5m)
  (lender, borrower) = each(("ALDER", "BIRCH"), ("BIRCH", "ALDER"))
  two_worlds.run(with_server, worlds => {
    town = town_with_a_denial()
    _ = town.recall_after_a_loan()
    _ = worlds.secretly(
      owner: town.alder,
      outsiders: [town.cedar, anonymous()],
      () => lend(town.alder, lender, borrower, 3, "2027-02-07"),
    )
    worlds.also_get(["/loans?limit=1", "/loans?unconfirmed=true", "/notices?limit=1"])
  })
}

test "a pharmacy can't tell that a loan between two others was denied" with scenarios {
  set_time_limit(5m)
  two_worlds.run(with_server, worlds => {
    town = town_with_a_denial()
    _ = town.recall_after_a_loan()
    id = lend(town.birch, "ALDER", "BIRCH", 3, "2027-02-07").text_at("id")
    _ = worlds.secretly(
      owner: town.alder,
      outsiders: [town.cedar, anonymous()],
      () => deny_loan(town.alder, id),
    )
    worlds.also_get(["/loans?denied=true", "/loans?unconfirmed=true"])
  })
}

test "a pharmacy can't tell what another dispensed, if that doesn't move its own bounds"
    with scenarios {
  set_time_limit(5m)
  two_worlds.run(with_server, worlds => {
    town = town_with_a_denial()
    _ = town.recall_after_a_loan()
    _ = worlds.secretly(
      owner: town.alder,
      outsiders: [town.birch, town.cedar, anonymous()],
      () => dispense(town.alder, "ALDER", 3, date: "2027-02-07"),
    )
    worlds.also_get(["/dispensings?limit=1"])
  })
}

// Recording a loan with Alder is meant to tell, since Alder's count then bounds Cedar's share.
test "a pharmacy can't tell what another counted, if that doesn't move its own bounds"
    with scenarios {
  set_time_limit(5m)
  two_worlds.run(
    with_server,
    worlds => {
      town = town_with_a_denial()
      id = town.recall_after_a_loan()
      expect town.ship("CEDAR", 5, "2027-02-05").status() == 201
      _ = worlds.secretly(
        owner: town.alder,
        outsiders: [town.cedar, anonymous()],
        () => send_count(town.alder, id, 7),
      )
    },
    except: ["POST /loans"],
  )
}

test "an officer who has left can't void a record" with scenarios {
  with_server(() => {
    town = open_town()
    shipment = town.ship("ALDER", 10, "2026-12-01").text_at("id")
    start_with_officer("oscar")
    oscar = log_in("oscar")
    removal = town.officer.delete("/officers/{id_of("oscar")}")
    expect oscar.post("/shipments/{shipment}/void", "").status() == 401
    expect removal.status() == 204
  })
}

fn is_refused_by_every_route(client: TestClient) -> Bool {
  routes = served_routes().filter(((_, pattern)) => pattern != "/login" and pattern != "/healthz")
  expect not routes.is_empty()
  routes.all(((method, pattern)) => {
    fill_in_path(pattern, ["1"]).all(path => client.call(method, path, "").status() == 401)
  })
}

test "when officers remove each other at once, one remains and the removed are shut out"
    with scenarios {
  set_time_limit(120s)
  names = ["olive", "oscar", "otto"].first_items(each(2, 3))
  with_server(() => {
    for name in names { start_with_officer(name) }
    (officers, ids) = (names.map(name => log_in(name)), names.map(name => id_of(name)))

    // Each is to be removed by the next. The slow disk lets them all sign in before any is gone.
    set_disk_fault(:slow(1s))
    statuses = simulate(only: [], () => tasks.map_index(names.size, i => {
      officers[(i + 1) % names.size].delete("/officers/{ids[i]}").status()
    }))

    set_disk_fault(:ok)
    expect 0 < statuses.count(status => status == 204) < names.size
    for i, name in names {
      is_removed = statuses[i] == 204
      expect (officers[i].get("/shipments").status() == 200) == not is_removed
      if not is_removed { continue }

      expect is_refused_by_every_route(officers[i])
      start_with_officer(name)
      expect anonymous().post("/login", credentials(name)).status() == 401
    }
  })
}

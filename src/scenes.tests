// Steps for the tests that run the real server on a simulated network, disk and clock. Each scene
// starts on 2027-03-01, just after 09:00 UTC.
import json
import server/scenarios { Reply, TestClient, anonymous, as_user, start }
import ./main

pub fn with_server(scene: fn()) {
  scenarios.run(main.main, settings: ["OFFICER_NAME=olive", "OFFICER_PASSWORD={password}"], scene)
}

pub const password = "a long password"

pub fn credentials(name: Str) -> Text {
  json.object().put("name", name).put("password", password).finish()
}

pub fn log_in(name: Str) -> TestClient {
  as_user(name).with_login(anonymous().post("/login", credentials(name)))
}

pub fn log_in_officer() -> TestClient { log_in("olive") }

// Restarts the server with this as `OFFICER_NAME`.
pub fn start_with_officer(name: Str) { start(["OFFICER_NAME={name}"]) }

pub fn id_of(name: Str) -> Text { anonymous().post("/login", credentials(name)).text_at("id") }

// Returns the new pharmacist's id.
pub fn hire(officer: TestClient, pharmacy: Str, name: Str) -> Text {
  body = json.object().put("pharmacy", pharmacy).put("name", name).put("password", password)
  officer.post("/pharmacists", body.finish()).text_at("id")
}

// Registers a pharmacy, and returns a pharmacist who is signed in there.
pub fn open_pharmacy(officer: TestClient, code: Str) -> TestClient {
  body = json.object().put("code", code).put("name", "{code} Pharmacy")
  expect officer.post("/pharmacies", body.finish()).status() == 201
  _ = hire(officer, code, code.lower_ascii())
  log_in(code.lower_ascii())
}

// The officer, and a pharmacist at each of three pharmacies.
pub data Town { officer: TestClient, alder: TestClient, birch: TestClient, cedar: TestClient }

// This also registers two products, AMOX and IBU.
pub fn open_town() -> Town {
  officer = log_in_officer()
  expect officer.post("/products", `{"code":"AMOX","name":"Amoxicillin"}`).status() == 201
  expect officer.post("/products", `{"code":"IBU","name":"Ibuprofen"}`).status() == 201
  Town {
    alder: open_pharmacy(officer, "ALDER"),
    birch: open_pharmacy(officer, "BIRCH"),
    cedar: open_pharmacy(officer, "CEDAR"),
    officer,
  }
}

pub fn Town.ship(
  self,
  pharmacy: Str,
  cartons: Int,
  date: Str,
  batch: Str = "B7",
  product: Str = "AMOX",
) -> Reply {
  body = json.object().put("product", product).put("batch", batch).put("pharmacy", pharmacy)
  @officer.post("/shipments", body.put("date", date).put("cartons", cartons).finish())
}

pub fn lend(
  client: TestClient,
  lender: Str,
  borrower: Str,
  cartons: Int,
  date: Str,
  product: Str = "AMOX",
) -> Reply {
  body = json.object().put("product", product).put("lender", lender).put("borrower", borrower)
  client.post("/loans", body.put("date", date).put("cartons", cartons).finish())
}

// Birch records a loan from Cedar. Returns its id.
pub fn Town.borrow_from_cedar(self, cartons: Int) -> Text {
  lend(@birch, "CEDAR", "BIRCH", cartons, "2026-12-05").text_at("id")
}

pub fn confirm_loan(client: TestClient, id: Str) -> Reply { client.post("/loans/{id}/confirm", "") }
pub fn deny_loan(client: TestClient, id: Str) -> Reply { client.post("/loans/{id}/deny", "") }

// Which of "confirmed", "denied" and "void" the newest loan in the client's list is.
pub fn newest_loan_marks(client: TestClient) -> Text {
  listed = client.get("/loans")
  ["confirmed", "denied", "void"]
    .filter(mark => listed.json_at("items.0.is_{mark}") == "true")
    .join(", ")
}

pub fn dispense(
  client: TestClient,
  pharmacy: Str,
  cartons: Int,
  date: Str = "2026-12-10",
  product: Str = "AMOX",
) -> Reply {
  body = json.object().put("product", product).put("pharmacy", pharmacy)
  client.post("/dispensings", body.put("date", date).put("cartons", cartons).finish())
}

// The ids in a list, fetched one to a page. `path` has to end with ? or &.
pub fn listed_ids(client: TestClient, path: Str) -> List<Text> {
  var ids = List<Text>(), cursor = ""
  loop {
    page = client.get("{path}limit=1&from={cursor}")
    if page.int_at("items.size") > 0 { ids.push(page.text_at("items.0.id")) }
    if page.json_at("next") == "null" { return ids }
    cursor = page.text_at("next")
  }
}

pub fn Town.recall(self, batch: Str) -> Reply {
  body = json.object().put("product", "AMOX").put("batch", batch).put("reason", "Wrong label")
  @officer.post("/recalls", body.finish())
}

// Alder gets ten cartons of B7. Returns the id of B7's recall.
pub fn Town.recall_ten(self, shipped_on: Str = "2026-12-01") -> Text {
  expect @ship("ALDER", 10, shipped_on).status() == 201
  @recall("B7").text_at("id")
}

// Alder gets ten cartons of B7 and lends four cartons to Birch. Returns the id of B7's recall.
pub fn Town.recall_after_a_loan(self) -> Text {
  expect @ship("ALDER", 10, "2027-02-05").status() == 201
  expect lend(@alder, "ALDER", "BIRCH", 4, "2027-02-06").status() == 201
  @recall("B7").text_at("id")
}

// What the officer's report says of Alder, Birch and Cedar.
pub fn Town.standings(self, recall_id: Str) -> Text {
  report = @officer.get("/recalls/{recall_id}")
  var lines = List<Text>()
  for index in 0..report.int_at("pharmacies.size") {
    line = "pharmacies.{index}"
    (least, most) = (report.int_at("{line}.at_least"), report.int_at("{line}.at_most"))
    lines.push("{report.text_at("{line}.status")} {least}-{most}")
  }

  lines.join(", ")
}

pub fn send_count(
  client: TestClient,
  recall_id: Str,
  found: Int,
  date: Str = "2027-03-01",
) -> Reply {
  body = json.object().put("date", date).put("found", found)
  client.put("/notices/{recall_id}/count", body.finish())
}

fn bounds(reply: Reply, path: Str) -> Text {
  "{reply.int_at("{path}at_least")}-{reply.int_at("{path}at_most")}"
}

// What a pharmacy's notice says, in brief.
pub fn notice(pharmacist: TestClient, id: Str) -> Text {
  shown = pharmacist.get("/notices/{id}")
  "{shown.text_at("status")} {bounds(shown, "")}, dispensed {bounds(shown, "dispensed.")}"
    + if shown.json_at("needs_count") == "true" { ", needs a count" } else { "" }
}

pub fn instruction(pharmacist: TestClient, id: Str) -> Text {
  pharmacist.get("/notices/{id}").text_at("instruction")
}

// What the report says of the whole batch.
pub fn totals(town: Town, id: Str) -> Text {
  report = town.officer.get("/recalls/{id}")
  var parts = "dispensed {bounds(report, "dispensed.")}, {report.int_at("unaccounted")} unaccounted"
  for flag in ["contradiction", "shortfall"] {
    if report.json_at(flag) == "null" { continue }
    parts += ", {flag} of {report.int_at("{flag}.cartons")} at {report.json_at("{flag}.pharmacies")}"
  }

  parts
}

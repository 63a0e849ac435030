// Steps for the scripts that run the built server, over real sockets and files.
import exec
import json { Json }
import settings
import tasks
import time { Date }
import web

const password = "a long password"

data Session is Json { token: Text }
pub data Posted { id: Text }
pub Posted is Json

pub fn start() -> exec.Child {
  program = settings.program("PROGRAM") else panic("PROGRAM isn't set")
  options = exec.Start {
    output: :pipe,
    env: [
      exec.Variable { name: "OFFICER_NAME", value: "olive" },
      exec.Variable { name: "OFFICER_PASSWORD", value: password },
    ],
    overrides: exec.any_environment(),
  }

  :started(server) = exec.start(program, options) else panic("the server didn't start")
  if Exec.stream(server, :output)?.next() is none { panic("the server didn't say it was ready") }
  server
}

pub fn stop(server: exec.Child) {
  if exec.stop(server, :term, 10s) is not :exited(0) { panic("the server didn't stop cleanly") }
}

// A client waits as long for each reply as a person might.
const patience = 60s

pub fn log_in(name: Str) -> web.Client {
  url = settings.url("URL") else panic("URL isn't set")
  var client = web.Client { site: web.site(url), timeout: patience }
  login = json.object().put("name", name).put("password", password).finish()
  client.auth = web.bearer_from_secret(client.post_json<Session>("/login", login).token, url)
  client
}

// Fails if the reply takes longer than `limit`. A slow one is printed, with its time.
pub fn get_within<T: Json + Owned>(client: web.Client, path: Url, limit: Duration) -> T {
  start = Clock.monotonic()
  reply = client.get_json<T>(path)
  taken = Clock.monotonic() - start
  if taken >= 50ms { Console.print("  {Str(path)} took {taken.ms()} ms") }
  if taken > limit { fail LateReply { limit } }
  reply
}

pub data LateReply { limit: Duration }

pub LateReply is Shown {
  fn text(self) -> LogLine { "the reply took over {@limit}" }
}

// Only a page of notices has `too_large`.
pub data Page<T> { items: List<T>, too_large: List<Posted>?, next: Text? }
pub Page<T: Json> is Json

// Follows `next` to the end of a list. Each page has to come within `limit`.
fn all_pages<T: Json + Owned + Copy>(
  client: web.Client,
  path_from: fn(Str) -> Url,
  limit: Duration,
) -> List<Page<T>> {
  var pages = List<Page<T>>(), cursor: Text? = ""
  while cursor is some(from) {
    page = get_within<Page<T>>(client, path_from(from), limit)
    cursor = page.next
    pages.push(page)
  }

  pages
}

pub fn loan_ids(client: web.Client, unconfirmed: Bool = false, denied: Bool = false) -> List<Text> {
  pages = all_pages<Posted>(
    client,
    from => "/loans?unconfirmed={unconfirmed}&denied={denied}&limit=200&from={from}",
    patience,
  )
  pages.flat_map(page => page.items).map(loan => loan.id)
}

pub data Bounds { at_least: Int, at_most: Int }
pub data Notice { recall: Posted, status: Text, at_least: Int, at_most: Int, dispensed: Bounds }
pub Notice is Json

// A pharmacist's whole list. `too_large` has the ids of recalls.
pub data NoticeList { items: List<Notice>, too_large: List<Text> }

pub fn NoticeList.recall_ids(self) -> List<Text> { @items.map(notice => notice.recall.id) }

pub fn notices(pharmacist: web.Client, page_limit: Duration) -> NoticeList {
  pages = all_pages<Notice>(pharmacist, from => "/notices?from={from}", page_limit)
  too_large = pages.flat_map(page => page.too_large else panic("a page has no `too_large`"))
  NoticeList { items: pages.flat_map(page => page.items), too_large: too_large.map(it => it.id) }
}

pub fn code(pharmacy: Int) -> Text { "P{pharmacy.zero_pad(4)}" }

// Runs `step` for each number below `count`, many at a time.
pub fn for_each<E>(count: Int, step: concurrent fn(Int) fails E) {
  _ = tasks.map_index(count, max_tasks: 64, index => step(index))
}

pub fn add_product(officer: web.Client, product: Str) {
  body = json.object().put("code", product).put("name", "A medicine")
  _ = officer.post_json<json.Tree>("/products", body.finish())
}

pub fn add_pharmacy(officer: web.Client, pharmacy: Int) {
  body = json.object().put("code", code(pharmacy)).put("name", "x".repeat(200))
  _ = officer.post_json<json.Tree>("/pharmacies", body.finish())
}

// Returns a pharmacist who is signed in there.
pub fn hire(officer: web.Client, pharmacy: Int) -> web.Client {
  body = json.object().put("pharmacy", code(pharmacy)).put("name", code(pharmacy))
  _ = officer.post_json<Posted>("/pharmacists", body.put("password", password).finish())
  log_in(code(pharmacy))
}

// Days are counted from the start of 1970.
fn date(day: Int) -> Text { "{Date.from_day_number(time.DayNumber(day))}" }

pub data Shipment { product: Text = "AMOX", batch: Text = "B7", to: Int, day: Int, cartons: Int }

pub fn ship(officer: web.Client, shipment: Shipment) {
  Shipment { product, batch, to, day, cartons } = shipment
  body = json.object().put("product", product).put("batch", batch).put("pharmacy", code(to))
  _ = officer.post_json<Posted>(
    "/shipments",
    body.put("date", date(day)).put("cartons", cartons).finish(),
  )
}

pub data Loan { product: Text = "AMOX", lender: Int, borrower: Int, day: Int, cartons: Int }

pub fn lend(client: web.Client, loan: Loan) {
  body = json.object()
    .put("product", loan.product)
    .put("lender", code(loan.lender))
    .put("borrower", code(loan.borrower))
    .put("date", date(loan.day))
    .put("cartons", loan.cartons)
  _ = client.post_json<Posted>("/loans", body.finish())
}

pub data Dispensing { product: Text = "AMOX", pharmacy: Int, day: Int, cartons: Int }

pub fn dispense(client: web.Client, dispensing: Dispensing) {
  Dispensing { product, pharmacy, day, cartons } = dispensing
  body = json.object().put("product", product).put("pharmacy", code(pharmacy))
  _ = client.post_json<Posted>(
    "/dispensings",
    body.put("date", date(day)).put("cartons", cartons).finish(),
  )
}

// Returns the recall's id.
pub fn recall(officer: web.Client, product: Str = "AMOX", batch: Str = "B7") -> Text {
  body = json.object().put("product", product).put("batch", batch).put("reason", "Wrong label")
  officer.post_json<Posted>("/recalls", body.finish()).id
}

// Sends a count that's dated today.
pub fn count(pharmacist: web.Client, recall_id: Str, found: Int) {
  body = json.object().put("date", "{time.date(Clock.now())}").put("found", found).finish()
  request = web.Request { method: "PUT", body: :bytes("application/json", body) }
  _ = pharmacist.request("/notices/{recall_id}/count", request)
}

// Runs the built server on a large recall, over real sockets and files, and kills it partway.
//
// The pharmacies are in groups of ten. The first of each is shipped the batch, and each lends to
// the next on many days, except that the last one borrowed before the batch was shipped.
import exec
import json { Json }
import settings
import tasks
import web

const pharmacy_count = 2_000
const loans_per_pair = 10
const shipment_size = 50

data Session is Json { token: Text }
data Posted is Json { id: Text }
data Line { code: Text, at_least: Int, at_most: Int }
data Report is Json { shipped: Int, unaccounted: Int, audience: Int, pharmacies: List<Line> }

const password = "a long password"

fn start() -> exec.Child {
  program = settings.program("PROGRAM") else panic("PROGRAM isn't set")
  options = exec.Start {
    output: :pipe,
    env: [
      exec.Variable { name: "OFFICER_NAME", value: "olive" },
      exec.Variable { name: "OFFICER_PASSWORD", value: password },
    ],
    overrides: exec.any_environment(),
  }

  :started(server) = exec.start(program, options) else panic("the server didn't start")
  if Exec.stream(server, :output)?.next() is none { panic("the server didn't say it was ready") }
  server
}

fn code(number: Int) -> Text { "P{number.zero_pad(4)}" }

fn record_group(officer: web.Client, first: Int) {
  for number in first..first + 10 {
    _ = officer.post_json<json.Tree>(
      "/pharmacies",
      json.object().put("code", code(number)).put("name", "x".repeat(200)).finish(),
    )
  }

  shipment = json.object()
    .put("product", "AMOX")
    .put("batch", "B7")
    .put("pharmacy", code(first))
    .put("date", "2026-02-01")
    .put("cartons", shipment_size)
  _ = officer.post_json<Posted>("/shipments", shipment.finish())

  for lender in first..first + 9 {
    month = if lender == first + 8 { "2026-01" } else { "2026-02" }
    for day in 1..=loans_per_pair {
      loan = json.object()
        .put("product", "AMOX")
        .put("lender", code(lender))
        .put("borrower", code(lender + 1))
        .put("date", "{month}-{day.zero_pad(2)}")
        .put("cartons", 1)
      _ = officer.post_json<Posted>("/loans", loan.finish())
    }
  }
}

fn expected_line(number: Int) -> Line {
  (at_least, at_most) = match number % 10 {
    0 => (shipment_size - loans_per_pair, shipment_size)
    9 => (0, 0)
    else => (0, loans_per_pair)
  }

  Line { code: code(number), at_least, at_most }
}

fn main() {
  url = settings.url("URL") else panic("URL isn't set")
  var officer = web.Client { site: web.site(url) }, server = start()
  login = json.object().put("name", "olive").put("password", password).finish()
  officer.auth = web.bearer_from_secret(officer.post_json<Session>("/login", login).token, url)

  _ = officer.post_json<json.Tree>("/products", `{"code":"AMOX","name":"Amoxicillin"}`)
  groups = pharmacy_count / 10
  _ = tasks.map_index(groups, group => record_group(officer, group * 10))
  recall =
    officer.post_json<Posted>("/recalls", `{"product":"AMOX","batch":"B7","reason":"Wrong label"}`)

  _ = exec.stop(server, :kill, 0s)
  server = start()
  shipped = groups * shipment_size
  expected = Report {
    shipped,
    unaccounted: shipped,
    audience: groups * 9,
    pharmacies: List.filled_by(pharmacy_count, expected_line),
  }

  if officer.get_json<Report>("/recalls/{recall.id}") != expected { panic("the report is wrong") }
  if exec.stop(server, :term, 10s) is not :exited(0) { panic("the server didn't stop cleanly") }
}

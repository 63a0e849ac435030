import random
import system { FakeEnv }
import server/scenarios { checkpoint, move_clock, run_command, start }
import ./main
import ./scenes { lend, open_town, send_count, Town, with_server }

fn at(text: Str) -> Moment { time.parse(text) else panic("that's a time") }

const march_2 = Date { year: 2027, month: 3, day: 2 }

test "an offset has a sign, two digits of hours and two of minutes, from -12:00 to +14:00" {
  expect parse_zone("+05:30") == Zone { utc_offset: 330m }
  expect parse_zone("-00:30") == Zone { utc_offset: -30m }
  expect parse_zone(each("Z", "05:30", "+5:30", "+0530", "+05:30:00", " 05:30", "+05:30 ")) is none
  expect parse_zone(each("+05.30", "+05:60", "+-5:30", "+05:+3", "+é:30")) is none
  expect parse_zone(each("+14:01", "-12:01")) is none
}

test "a date is accepted once it has begun in the easternmost zone, if that's the setting"
    with settings.Given = settings.give(Zone { utc_offset: 14h }) {
  expect check_not_future(march_2, at("2027-03-01T09:59:59Z")) fails error.Error { status: 400, .. }
  check_not_future(march_2, at("2027-03-01T10:00:00Z"))
}

test "a count may have the date that the westernmost zone had when the recall was posted" {
  check_not_before_recall(march_2, at("2027-03-03T11:59:59Z"))
  expect check_not_before_recall(march_2, at("2027-03-03T12:00:00Z")) fails error.Error {
    status: 400,
    ..,
  }
}

fn set_clock(to: Moment) { move_clock(to - Moment.from_ms(checkpoint().at)) }

// Whether a count, a loan and a shipment with this date are accepted. They all have to agree.
fn Town.accepts(self, recall_id: Str, date: Str) -> Bool {
  replies = [
    send_count(@birch, recall_id, 0, date),
    lend(@alder, "ALDER", "BIRCH", 1, date),
    @ship("ALDER", 1, date),
  ]

  if replies.map(reply => reply.status()) == [204, 201, 201] { return true }
  expect replies.all(reply => reply.status() == 400 and reply.text_at("field") == "date")
  false
}

test "at any offset, a date is accepted from the minute that it begins there" (seed: u64)
    with scenarios {
  with_server(() => {
    town = open_town()
    id = town.recall_after_a_loan()
    var rng = random.new(seed)
    for day, minutes in [-12 * 60, rng.below(26 * 60) - 12 * 60, 14 * 60] {
      size = "{(minutes.abs() / 60).zero_pad(2)}:{(minutes.abs() % 60).zero_pad(2)}"
      offset = "{if minutes < 0 { "-" } else { "+" }}{size}"
      date = "2027-03-0{3 + 2 * day}"
      start(["UTC_OFFSET={offset}"])

      midnight = at("{date}T00:00:00{offset}")
      set_clock(midnight - 30s)
      expect not town.accepts(id, date)
      set_clock(midnight)
      expect town.accepts(id, date)
    }
  })
}

test "at 18:00 UTC, the next day has begun at +06:00, but not at +05:30 or by default"
    with scenarios {
  with_server(() => {
    set_clock(at("2027-01-08T18:00:00Z"))
    town = open_town()
    id = town.recall_ten()
    expect not town.accepts(id, "2027-01-09")
    start(["UTC_OFFSET=+06:00"])
    expect town.accepts(id, "2027-01-09")
    start(["UTC_OFFSET=+05:30"])
    expect not town.accepts(id, "2027-01-09")

    // What was stored under the other offset stays.
    expect town.officer.get("/recalls/{id}").int_at("shipped") == 11
    expect town.birch.get("/notices/{id}").text_at("count.date") == "2027-01-09"
  })
}

test "a bad offset stops the server from starting" with scenarios {
  offset = each("6", "+14:30")
  scenarios.run(main.main, autostart: false, settings: ["UTC_OFFSET={offset}"], () => {
    ended = run_command("")
    expect ended.exit_code == 2
    expect ended.stderr.contains("UTC_OFFSET") and ended.stderr.contains(offset)
  })
}

// A scene can't try this, since `UTC_OFFSET=` unsets the variable there.
test "an empty offset is a bad one"
    with Env = FakeEnv { vars: Map.of_pairs([("UTC_OFFSET", "")]) } {
  expect zone_from_settings() fails settings.Invalid { .. }
}

fn at(text: Str) -> Moment { time.parse(text) else panic("that's a time") }

const march_2 = Date { year: 2027, month: 3, day: 2 }

test "a date is accepted once it has begun in the easternmost zone" {
  expect check_not_future(march_2, at("2027-03-01T09:59:59Z")) fails error.Error { status: 400, .. }
  check_not_future(march_2, at("2027-03-01T10:00:00Z"))
}

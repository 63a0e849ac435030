fn at(text: Str) -> Moment { time.parse(text) else panic("that's a time") }

const march_2 = Date { year: 2027, month: 3, day: 2 }

test "a date is accepted once it has begun in the easternmost zone" {
  expect check_not_future(march_2, at("2027-03-01T09:59:59Z")) fails error.Error { status: 400, .. }
  check_not_future(march_2, at("2027-03-01T10:00:00Z"))
}

test "a count may have the date that the westernmost zone had when the recall was posted" {
  check_not_before_recall(march_2, at("2027-03-03T11:59:59Z"))
  expect check_not_before_recall(march_2, at("2027-03-03T12:00:00Z")) fails error.Error {
    status: 400,
    ..,
  }
}

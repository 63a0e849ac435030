// Dates are in the users' own calendar, whose time zone is given by the setting UTC_OFFSET.
import error
import settings
import time { Date }

pub data Zone { utc_offset: Duration }

pub fn zone_from_settings() -> Zone {
  // `settings.text` would take an empty value to be unset.
  text = Env.get("UTC_OFFSET") else return Zone { utc_offset: 0s }
  parse_zone(text) else fail settings.invalid(
    "UTC_OFFSET",
    "{text} isn't an offset like +05:30, from -12:00 to +14:00",
  )
}

fn parse_zone(text: Str) -> Zone? {
  [sign, _, _, ':', _, _] = text.bytes else return none
  hours = try text.bytes[1..3].parse_digits(10)
  minutes = try text.bytes[4..].parse_digits(10)
  if sign is not ('+' | '-') or minutes > 59 { return none }
  size = 1h * Int(hours) + 1m * Int(minutes)
  utc_offset = if sign == '-' { -size } else { size }
  if -12h <= utc_offset <= 14h { Zone { utc_offset } } else { none }
}

// Fails with 400 if `date` is after today. A count would otherwise seem to cover the loans that are
// still to come, and a loan to come after those that passed its cartons on.
pub fn check_not_future(date: Date, now: Moment) {
  if date > time.date(now + settings.Given<Zone>.get().utc_offset) {
    fail error.with_field(error.bad_request("is in the future"), "date")
  }
}

// Fails with 400 if `date` had ended everywhere when the recall was posted. Nobody set cartons
// aside before then.
pub fn check_not_before_recall(date: Date, posted_at: Moment) {
  if date < time.date(posted_at - 12h) {
    fail error.with_field(error.bad_request("is before the recall"), "date")
  }
}

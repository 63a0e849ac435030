// Dates are in the users' own calendar, and the service doesn't know their time zone. So it refuses
// only a date that's wrong in every zone.
import error
import time { Date }

// Fails with 400 if `date` hasn't begun anywhere. A loan with a mistyped year would otherwise seem
// to come after the loans that passed its cartons on.
pub fn check_not_future(date: Date, now: Moment) {
  if date > time.date(now + 14h) {
    fail error.with_field(error.bad_request("is in the future"), "date")
  }
}

// Fails with 400 if `date` had ended everywhere when the recall was posted. Nobody set cartons
// aside before then.
pub fn check_not_before_recall(date: Date, posted_at: Moment) {
  if date < time.date(posted_at - 12h) {
    fail error.with_field(error.bad_request("is before the recall"), "date")
  }
}

// Which dates a move, a visit or a change to a pen may have.
import calls
import time { Date }

// The server doesn't know a farm's time zone, so it goes by the one that's furthest ahead.
pub fn latest_today(now: Moment) -> Date { time.date(now + 14h) }

// The rule and the mutations share this, so they'd agree on a mistake in it.
test "tomorrow begins at 10:00 UTC, which is midnight in Kiribati" {
  (instant, today) = each(
    ("2027-03-01T00:00:00Z", "2027-03-01"),
    ("2027-03-01T09:59:59Z", "2027-03-01"),
    ("2027-03-01T10:00:00Z", "2027-03-02"),
  )

  expect time.parse(instant) is some(now) and "{latest_today(now)}" == today
}

pub fn check_has_come(date: Date, now: Moment) {
  claim succeeds == (date.year >= 2000 and date <= latest_today(now))

  if date > latest_today(now) {
    fail calls.invalid("That day hasn't come yet.", field: "date")
  }

  if date.year < 2000 { fail calls.invalid("Check the year.", field: "date") }
}

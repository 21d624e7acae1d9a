// Which dates a move or a visit may have.
import calls
import time { Date }

// The server doesn't know a farm's time zone, so it goes by the one that's furthest ahead.
pub fn latest_today(now: Moment) -> Date { time.date(now + 14h) }

pub fn check_has_come(date: Date, now: Moment) {
  claim succeeds == (date.year >= 2000 and date <= latest_today(now))

  if date > latest_today(now) {
    fail calls.invalid("That day hasn't come yet.", field: "date")
  }

  if date.year < 2000 { fail calls.invalid("Check the year.", field: "date") }
}

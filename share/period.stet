// Which of a farm's visits a report covers.
import time { Date }

pub type VisitCount = Int where it >= 1

pub type Period = latest(VisitCount) | on(Date) | all

// How an address or a select spells a period.
pub fn Period.code(self) -> Text {
  match self {
    :latest(count) => "last-{count}"
    :on(date) => "{date}"
    :all => "all"
  }
}

pub const usual_period = Period.latest(3)

pub fn from_code(code: Str) -> Period {
  if code == "all" { return :all }
  if Date.parse(code) is some(date) { return :on(date) }
  count = code.strip_prefix("last-")?.to_int() else return usual_period
  :latest(VisitCount.of(count) else return usual_period)
}

// Picks from the days of the visits, which are oldest first.
pub fn Period.pick(self, days: [Date]) -> List<Date> {
  claim match self {
    :latest(count) =>
      result.size == min(count, days.size) and days[days.size - result.size..] == result
    :on(date) => every day: Date { result.has(day) == (day == date and days.has(day)) }
    :all => result == days
  }

  match self {
    :latest(count) => days[days.size - min(count, days.size)..]
    :on(date) => days.filter(day => day == date)
    :all => days
  }
}

test "a period reads back from its code" (period: Period) {
  expect from_code(period.code()) == period
}

expect from_code(each("", "last-0", "soon")) == usual_period

// Figures in words.
import ../../share/checks { Checks }
import ../../src/expected { Tenths }

pub const expected_in_words = "“Found” is the new cases traced to a pen, “Expected” is how many its cows' exams would have turned up at the whole farm's rate, and “Extra” is found less expected."

pub fn days_in_words(days: Int) -> Text {
  if days > 0 and days % 7 == 0 {
    (days / 7).with_noun("week", "weeks")
  } else {
    days.with_noun("day", "days")
  }
}

pub fn hits_in_words(checks: Checks) -> Text {
  "{checks.hits.with_commas()} of {checks.total.with_commas()}"
}

pub fn with_sign(extra: Tenths) -> Text {
  if extra > 0 { "+{extra}" } else { "{extra}" }
}

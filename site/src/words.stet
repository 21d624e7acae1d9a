// Figures in words.
import ../../share/checks { Checks }

pub fn days_in_words(days: Int) -> Text {
  if days > 0 and days % 7 == 0 {
    (days / 7).with_noun("week", "weeks")
  } else {
    days.with_noun("day", "days")
  }
}

pub fn hits_in_words(checks: Checks) -> Text {
  "{checks.hits.with_commas()} of {checks.total.with_commas()}"
}

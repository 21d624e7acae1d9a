// Figures in words.

pub fn days_in_words(days: Int) -> Text {
  if days > 0 and days % 7 == 0 {
    (days / 7).with_noun("week", "weeks")
  } else {
    days.with_noun("day", "days")
  }
}

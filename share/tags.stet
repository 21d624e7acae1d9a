// The number or name that a farm knows a cow by.
import ./refusals

pub type Tag = Text where is_tag(it), "A tag is up to 20 letters, digits or hyphens."

pub const not_a_tag = refusals.message_of<Tag>(`""`)

fn is_tag(text: Str) -> Bool {
  tag = text.trim()
  1 <= tag.size <= 20 and tag.bytes.all(byte => byte is 'a'..='z' | 'A'..='Z' | '0'..='9' | '-')
}

// The one spelling of a tag that's saved. Leading zeros go, since a spreadsheet drops them anyway.
pub fn tidy(typed: Str) -> Text {
  var tag = typed.trim()
  if tag.bytes.all(byte => byte.is_digit()) {
    while tag.size > 1 and tag.starts_with("0") { tag = tag[1..] }
  }

  tag.upper_ascii()
}

expect tidy(" 0042 ") == "42" and tidy("000") == "0" and tidy("b07") == "B07" and tidy("0a") == "0A"
expect Tag.of("12 34") is none and Tag.of(" ") is none and Tag.of("uk-12 ") is not none

test "a tidy tag is a tag, and stays as it is" (tag: Tag) {
  expect Tag.of(tidy(tag)) is not none and tidy(tidy(tag)) == tidy(tag)
}

// The message after a type's `where`, for code that tests a value itself and has to say why not.
import json { Json }

// Stet only gives the message to a reader, so this reads some JSON that the type refuses.
pub fn message_of<T: Json + Owned>(refused: Str) -> Text {
  _ = json.decode<T>(refused) catch error { return "{error.reason}" }
  panic("the type accepts that")
}

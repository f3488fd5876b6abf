// Returns the line and the message that a reader refuses this text with, or "none" if it doesn't.
pub fn mistake_in<T>(reader: fn(Str) -> T fails Mistake, text: Str) -> Text {
  _ = reader(text) catch e { return "{e.line}: {e.message}" }
  "none"
}

// The names of clauses, questions and choices.
import ./source { Place }

pub const characters = ascii_set_where(c => c is 'a'..='z' | 'A'..='Z' | '0'..='9' | '_' | '-')

// Returns the name in lower case, since `Pets` and `pets` are the same name. `what` is for the
// message, as in "a label".
pub fn parse(text: Str, what: Str, place: Place) -> Text {
  name = text.trim()
  if name.is_empty() or name.bytes.skip(0, characters) < name.size {
    fail place.mistake("expected {what}, made of a-z, 0-9, _ and -, but found \"{name}\"")
  }

  name.lower_ascii()
}

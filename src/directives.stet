// Reads the directive, such as @clause, that begins a line of a template.
import ./names
import ./source { Line }

pub type Directive = question | clause | passage | list | numbered | item | why | include | require

// The "clause" of "@clause rent", whether or not it's a directive's name.
fn name_in(text: Str) -> Str? {
  rest = try text.strip_prefix("@")
  rest[..rest.bytes.skip(0, names.characters)]
}

pub fn at_start_of(text: Str) -> Directive? { Directive.from_name(try name_in(text)) }

// Splits "@clause rent: Rent" into the directive and what follows it. Words have no directive, and
// a misspelled one is a mistake.
pub fn split(line: Line) -> (Directive, Str)? {
  name = try name_in(line.text)
  directive = Directive.from_name(name) else {
    known = Directive.all.map(each => "@{each.name}").join(", ")
    fail line.place.mistake("@{name} isn't one of {known}. To print an @ here, write \\@")
  }

  (directive, line.text["@".size + name.size..].trim())
}

// Parses the words of a template, as opposed to its directives.
import scan
import ./comments
import ./joins
import ./names
import ./source { Place }
import ./template { Piece }

const escapable = ascii_set("\\\{}@|/.")

// A line of words holds no clause, passage or list.
pub spec fn is_prose(pieces: [Piece]) -> Bool {
  every piece in pieces { piece is not :clause(_) | :passage(_) | :list(_) }
}

// Parses what follows a left brace.
fn parse_braces(edit input: scan.Scanner, place: Place) -> Piece {
  inside = input.eat_until('}')
  if not input.eat("}") {
    fail place.mistake("a \{ isn't closed. To print one, write \\\{")
  }

  if inside.trim().strip_prefix("#") is some(label) {
    return :reference(names.parse(label, "a label", place), place)
  }

  :blank(names.parse(inside, "a question's name", place), place)
}

fn parse_words(text: Str, place: Place) -> List<Piece> {
  claim if succeeds {
    every piece in result { piece is :words(_) | :blank(_, _) | :reference(_, _) }
  }

  var pieces = List<Piece>(), words = "", input = scan.new(text)
  while input.next() is some(c) {
    if c == '\\' and input.peek_byte() is some(next) and escapable.has(next) {
      words.push_char(input.next() else panic("a character was just seen"))
    } else if c == '{' {
      if not words.is_empty() { pieces.push(:words(replace(edit words, ""))) }
      pieces.push(parse_braces(edit input, place))
    } else if c == '}' {
      fail place.mistake("a } has no \{ before it. To print one, write \\}")
    } else {
      words.push_char(c)
    }
  }

  if not words.is_empty() { pieces.push(:words(words)) }
  pieces
}

// A heading is only words, since the note shows it even when its blanks couldn't be filled.
pub fn parse_heading(text: Str, place: Place) -> Text {
  comments.refuse_among(text, :template, place)
  match parse_words(text.trim(), place) {
    [] => ""
    [:words(words)] => words
    else => fail place.mistake("a heading can't have braces. Put these words on the next line")
  }
}

// Parses one line, along with what joins it to the line before.
pub fn parse_line(text: Str, place: Place) -> List<Piece> {
  claim if succeeds { is_prose(result) }

  // It's marked as a lead-in, after all its words, just when it ends with a colon.
  claim if succeeds { result.last() == :lead_in(place) or not text.ends_with(":") }
  claim if succeeds {
    every at, piece in result {
      if piece is :lead_in(_) { at == result.size - 1 and text.ends_with(":") }
    }
  }

  after_bar = text.strip_prefix("|")
  printed = after_bar?.trim() else text
  comments.refuse_among(printed, :template, place)
  start = joins.attached_start(printed, :template)

  var pieces = List<Piece>()
  pieces.push(if after_bar is none { :seam(joins.side_before(start)) } else { :line_break })
  marks = if joins.only_closes(start, printed) { start } else { "" }
  if not marks.is_empty() { pieces.push(:closing(marks)) }
  pieces.append(parse_words(printed[marks.size..], place))
  if text.ends_with(":") { pieces.push(:lead_in(place)) }
  pieces
}

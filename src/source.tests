import ./helpers { brief, page, stops }

fn nested_lines(file: Str, contents: Str) -> List<Line> { nested(flat_lines(file, contents)) }

fn shape(lines: [Line]) -> Text {
  lines
    .map(line => if line.children.is_empty() {
      line.text
    } else {
      "{line.text}({shape(line.children)})"
    })
    .join(" ")
}

test "lines nest by their indentation, however wide it is" {
  expect shape(nested_lines("t", "a\n  b\n     c\n  d\ne\n f")) == "a(b(c) d) e(f)"
}

test "comments and blank lines are dropped, but still counted" {
  lines = nested_lines("t", "a\n   // a comment\nb\n \u{a0}\n// another\nc")
  expect lines.map(line => (line.place.line, line.follows_blank))
    == [(1, false), (3, false), (6, true)]
}

test "a file from Windows reads the same" {
  expect shape(nested_lines("t", "\u{feff}a\r\n  b \r\n")) == "a(b)"
}

test "a line that could belong to two parents is refused" {
  expect nested_lines("t", "a\n    b\n  c") fails Mistake { place: Place { line: 3, .. }, .. }
  expect nested_lines("t", "  a") fails Mistake { place: Place { line: 1, .. }, .. }
}

test "indentation that can't be counted by eye is refused" {
  indent = each("\t", " \t", "\u{a0}", "\u{200b}")
  expect nested_lines("t", "a\n{indent}b") fails Mistake { place: Place { line: 2, .. }, .. }
}

test "control characters are refused" {
  expect nested_lines("t", each("a\u{1b}b", "a\rb", "a\u{202e}b")) fails Mistake { .. }
}

test "a name keeps the invisible character that shapes its last letter" {
  name = each("രാജന്\u{200d}", "辻\u{e0100}")
  expect page("@question who: Who?\nDear \{who},", "who: {name}") == "Dear {name},\n"
}

// Each is one character to a reader, and ends with one that's invisible by itself.
table Shaped | text: Str {
  joined     | "ന്\u{200d}"
  unjoined   | "ന്\u{200c}"
  variant    | "葛\u{e0100}"
  mongolian  | "ᠠ\u{180b}"
  ticked_box | "☑\u{fe0f}"
}

table Litter   | text: Str {
  space        | " "
  no_break     | "\u{a0}"
  zero_width   | "\u{200b}"
  byte_order   | "\u{feff}"
  loose_joiner | " \u{200d}"
}

test "words lose the invisible litter around them, and nothing of their own" (
  shaped: Shaped,
  litter: List<Litter>,
) {
  around = litter.map(each => each.text).join("")
  words = shaped.text + around
  text = """
    @question who: Who?
    @clause c:{around}{words}
      {words}
      @passage p:{around}{words}
      \{who}
    """
  expect brief(text, "who:{around}{words}\n|{around}{words}")
    == "1. {shaped.text} / {List.filled(4, shaped.text).join(" ")}"

  // After ASCII, the same characters are litter too, and can't hide that there's no answer.
  invisible = shaped.text.char_list().last() else panic("it isn't empty")
  expect stops(text, "who: ?{invisible}{around}") == "t:5: who is unanswered: Who?"
}

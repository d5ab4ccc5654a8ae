fn nested_lines(file: Str, contents: Str) -> List<Line> { nested(flat_lines(file, contents)) }

fn shape(lines: [Line]) -> Text {
  lines
    .map(line => if line.children.is_empty() {
      line.text
    } else {
      "{line.text}({shape(line.children)})"
    })
    .join(" ")
}

test "lines nest by their indentation, however wide it is" {
  expect shape(nested_lines("t", "a\n  b\n     c\n  d\ne\n f")) == "a(b(c) d) e(f)"
}

test "comments and blank lines are dropped, but still counted" {
  lines = nested_lines("t", "a\n   // a comment\nb\n \u{a0}\n// another\nc")
  expect lines.map(line => (line.place.line, line.follows_blank))
    == [(1, false), (3, false), (6, true)]
}

test "a file from Windows reads the same" {
  expect shape(nested_lines("t", "\u{feff}a\r\n  b \r\n")) == "a(b)"
}

test "a line that could belong to two parents is refused" {
  expect nested_lines("t", "a\n    b\n  c") fails Mistake { place: Place { line: 3, .. }, .. }
  expect nested_lines("t", "  a") fails Mistake { place: Place { line: 1, .. }, .. }
}

test "indentation that can't be counted by eye is refused" {
  indent = each("\t", " \t", "\u{a0}", "\u{200b}")
  expect nested_lines("t", "a\n{indent}b") fails Mistake { place: Place { line: 2, .. }, .. }
}

test "control characters are refused" {
  expect nested_lines("t", each("a\u{1b}b", "a\rb", "a\u{202e}b")) fails Mistake { .. }
}

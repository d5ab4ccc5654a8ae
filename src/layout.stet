// Sets paragraphs on the page.
import unicode
import unicode/wrapping

const indent_per_depth = 6

// The marker is a clause's number, which hangs in the margin. A newline in `text` ends a line.
pub data Paragraph { depth: Size = 0, marker: Text = "", text: Text = "" }

fn Paragraph.lines(self, width: Size) -> List<Text> {
  indent = @depth * indent_per_depth
  hanging = if @marker.is_empty() {
    ""
  } else {
    "{" ".repeat(indent - indent_per_depth)}{@marker} "
  }

  margin = hanging.pad_end(indent)
  room = if width == 0 { F64.infinity() } else { F64(width - margin.size) }

  var rows = wrapping.at_spaces(@text, room, word => F64(unicode.display_width(word)))
  if rows.is_empty() { rows.push("") }
  for index, edit row in rows {
    row = "{if index == 0 { margin } else { " ".repeat(margin.size) }}{row}".trim_end()
  }

  rows
}

// A width of 0 leaves each line as long as it is.
pub fn page(paragraphs: [Paragraph], width: Size) -> Text {
  var page = ""
  for index, paragraph in paragraphs {
    if index > 0 { page.add("\n") }
    for line in paragraph.lines(width) { page.add("{line}\n") }
  }

  page
}

test "lines are filled up to the width, which counts letters and not bytes" {
  expect page([Paragraph { text: "é ü  ç d extraordinary e" }], 5) == "é ü ç\nd\nextraordinary\ne\n"
  expect page([Paragraph { text: "a b\n\nc" }, Paragraph { text: "d" }], 0) == "a b\n\nc\n\nd\n"
}

test "a no-break space holds two words together" {
  expect page([Paragraph { text: "to Mr\u{a0}Li" }], 6) == "to\nMr\u{a0}Li\n"
}

test "a number hangs in the margin, and a long one pushes its words along" {
  expect page([Paragraph { depth: 2, marker: "1.1", text: "aa bb cc" }], 17)
    == "      1.1   aa bb\n            cc\n"
  expect page([Paragraph { depth: 1, marker: "123456.", text: "a b" }], 1)
    == "123456. a\n        b\n"
  expect page([Paragraph { depth: 1, marker: "1." }], 72) == "1.\n"
}

data Drawn { depth: Depth, marker: Text, text: Text }
type Depth = Size where 1 <= it <= 9

test "a page has each paragraph's number and words, in order and unbroken" (
  drawn: List<Drawn>,
  width: u8,
) {
  paragraphs =
    drawn.map(each => Paragraph { depth: each.depth, marker: each.marker, text: each.text })
  expected = drawn.map(each => "{each.marker} {each.text}").join(" ")
  expect page(paragraphs, width).words().list() == expected.words().list()
}

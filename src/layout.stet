// Sets paragraphs on the page.
import unicode
import unicode/wrapping

// A newline in `text` ends a line.
pub data Paragraph { text: Text = "" }

// A width of 0 leaves each line as long as it is.
pub fn page(paragraphs: [Paragraph], width: Size) -> Text {
  room = if width == 0 { F64.infinity() } else { F64(width) }
  var page = ""
  for index, paragraph in paragraphs {
    if index > 0 { page.add("\n") }
    for row in wrapping.at_spaces(paragraph.text, room, word => F64(unicode.display_width(word))) {
      page.add("{row}\n")
    }
  }

  page
}

test "lines are filled up to the width, which counts letters and not bytes" {
  expect page([Paragraph { text: "é ü  ç d extraordinary e" }], 5) == "é ü ç\nd\nextraordinary\ne\n"
  expect page([Paragraph { text: "a b\n\nc" }, Paragraph { text: "d" }], 0) == "a b\n\nc\n\nd\n"
}

test "a no-break space holds two words together" {
  expect page([Paragraph { text: "to Mr\u{a0}Li" }], 6) == "to\nMr\u{a0}Li\n"
}

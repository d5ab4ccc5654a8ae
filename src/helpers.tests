// Runs the steps that main runs, on texts in place of files.
import ./document
import ./layout
import ./parse
import ./source
import ./template { Template }

pub fn parsed(text: Str) -> Template { parse.parse("t", source.nested_lines("t", text)) }

// The mistake in a template, after its line number.
pub fn mistake_in(text: Str) -> Text {
  _ = parsed(text) catch e { return "{e.place.line}: {e.message}" }
  "no mistake"
}

pub fn page(text: Str) -> Text { layout.page(document.paragraphs(parsed(text)), 0) }

// The document with no indentation, and " / " between its paragraphs.
pub fn brief(text: Str) -> Text {
  page(text).split_text("\n\n").map(paragraph => paragraph.words().list().join(" ")).join(" / ")
}

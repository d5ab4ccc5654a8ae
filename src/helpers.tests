// Runs the steps that main runs, on texts in place of files.
import ./answers
import ./document
import ./explain
import ./layout
import ./parse
import ./plan { Plan }
import ./template { Template }

pub fn parsed(text: Str) -> Template { parse.parse("t", parse.lines_of("t", text)) }

// The mistake in a template, after its line number.
pub fn mistake_in(text: Str) -> Text {
  _ = parsed(text) catch e { return "{e.place.line}: {e.message}" }
  "no mistake"
}

pub fn planned(text: Str, replies: Str) -> Plan {
  whole = parsed(text)
  plan.make(whole, answers.parse("a", replies, whole.questions))
}

pub fn page(text: Str, replies: Str = "") -> Text {
  layout.page(document.paragraphs(planned(text, replies)), 0)
}

// The document with no indentation, and " / " between its paragraphs.
pub fn brief(text: Str, replies: Str = "") -> Text { shortened(page(text, replies)) }

pub fn shortened(whole: Str) -> Text {
  whole.split_text("\n\n").map(paragraph => paragraph.words().list().join(" ")).join(" / ")
}

// The reasons why the document stops, a line for each.
pub fn stops(text: Str, replies: Str = "") -> Text {
  whole = parsed(text)
  given = answers.parse("a", replies, whole.questions)
  _ = plan.make(whole, given) catch e { return explain.obstacles(e, whole, given).join("\n") }
  "it goes ahead"
}

// Runs the steps that main runs, on texts in place of files.
import ./answers
import ./document
import ./explain
import ./layout
import ./parse
import ./plan { Plan }
import ./source { Mistake }
import ./template { Template }

pub const yes_or_no = "@question a (yes/no): A?\n@question b (yes/no): B?\n"

pub fn parsed(text: Str) -> Template { parse.parse("t", parse.lines_of("t", text)) }

pub fn planned(text: Str, replies: Str) -> Plan {
  whole = parsed(text)
  plan.make(whole, answers.parse("a", replies, whole.questions))
}

pub fn page(text: Str, replies: Str = "") -> Text {
  layout.page(document.paragraphs(planned(text, replies)), 0)
}

// The document with no indentation, and " / " between its paragraphs.
pub fn brief(text: Str, replies: Str = "") -> Text { shortened(page(text, replies)) }

pub fn shortened(whole: Str) -> Text {
  whole.split_text("\n\n").map(paragraph => paragraph.words().list().join(" ")).join(" / ")
}

pub type Outcome =
  | refused(Mistake)
  | stopped(reasons: Text)  // There's a line for each.
  | printed(Text)

pub fn outcome(text: Str, replies: Str) -> Outcome {
  whole = parsed(text) catch e { return :refused(e) }
  given = answers.parse("a", replies, whole.questions) catch e { return :refused(e) }
  made = plan.make(whole, given) catch e {
    return :stopped(explain.obstacles(e, whole, given).join("\n"))
  }

  :printed(layout.page(document.paragraphs(made), 0))
}

// The mistake in a template or its answers, after its file and line.
pub fn mistake_in(text: Str, replies: Str = "") -> Text {
  :refused(mistake) = outcome(text, replies) else return "no mistake"
  "{mistake.place}: {mistake.message}"
}

pub fn stops(text: Str, replies: Str = "") -> Text {
  match outcome(text, replies) {
    :refused(mistake) => fail mistake
    :stopped(reasons) => reasons
    :printed(_) => "it goes ahead"
  }
}

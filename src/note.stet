// The caseworker's note, which explains each omission.
import ./explain
import ./layout { Paragraph }
import ./plan { Plan }
import ./template { Clause }

const excerpt_word_count = 8

// A clause's heading, or else its first few words, so that a caseworker can tell what it was.
fn excerpt(clause: Clause) -> Text {
  if not clause.heading.is_empty() { return clause.heading }

  var text = ""
  for piece in clause.body {
    match piece {
      :words(words) | :closing(words) => text.add(words)
      :blank(question, _) => text.add("\{{question}}")
      :reference(label, _) => text.add("\{#{label}}")
      :seam(:free) | :line_break | :paragraph_break => text.add(" ")
      :seam(:attached) | :lead_in(_) => {}
      :clause(_) | :passage(_) | :list(_) => break
    }
  }

  words = text.words().list()
  words.first_items(excerpt_word_count).join(" ")
    + if words.size > excerpt_word_count { " ..." } else { "" }
}

fn title(clause: Clause) -> Text {
  words = excerpt(clause)
  quoted = if words.is_empty() { "" } else { ", \"{words}\"" }
  "{clause.label}{quoted} ({clause.place})"
}

fn explanation(planned: Plan, clause: Clause) -> Text {
  own = clause.condition else panic("only a condition omits a clause")
  var lines: List<Text> = ["It applies only if {own.wording()}."]
  for (name, answer) in explain.settling_answers(clause, planned.answers) {
    lines.push("Asked \"{planned.template.question(name).wording}\", the answer was {answer}.")
  }

  if not clause.why.is_empty() { lines.push("Why: {clause.why.join(" ")}") }
  lines.join("\n")
}

// Such a full stop meets the list's own punctuation, and only a person can tell whether it ends a
// sentence or an abbreviation.
fn full_stops_to_check(planned: Plan) -> List<Text> {
  claim every name: Text {
    result.has(name) == any id in 0..planned.fates.size {
      planned.fates[id] == :kept
        and planned.template.clauses[id].blank_at(:end) is some((question, _))
        and question == name
        and planned.printed_answer(name).ends_with(".")
    }
  }

  claim every at in 1..result.size { result[at - 1] < result[at] }

  var questions = List<Text>()
  for id, clause in planned.template.clauses {
    if planned.is_kept(id)
        and clause.blank_at(:end) is some((question, _))
        and planned.printed_answer(question).ends_with(".") {
      questions.push(question)
    }
  }

  questions.sort()
  questions.dedup()
  questions
}

pub fn paragraphs(planned: Plan, answers_file: Str) -> List<Paragraph> {
  clauses = planned.template.clauses
  count = planned.fates.count(fate => fate is :omitted)
  var note: List<Paragraph> = [
    Paragraph { text: "CASEWORKER'S NOTE (not to be sent with the document)" },
    Paragraph {
      text: "Template: {clauses[template.root].place.file}\nAnswers: {answers_file}\nOmissions: {count}",
    },
  ]

  for id, clause in clauses {
    match planned.fates[id] {
      :kept => {}
      :omitted => {
        note.push(Paragraph { text: "Omitted: {title(clause)}" })
        note.push(Paragraph { depth: 1, text: explanation(planned, clause) })
      }
      // The clauses are in order, so the last paragraph explains the one that this is inside.
      :omitted_with(_) => note[note.size - 1].text.add("\nOmitted with it: {title(clause)}")
      :undecided | :inside_undecided => panic("an undecided clause stops the document")
    }
  }

  unasked = planned.answers.unasked
  if not unasked.is_empty() {
    note.push(Paragraph {
      text: "The template has no question for these answers: {unasked.join(", ")}",
    })
  }

  to_check = full_stops_to_check(planned)
  if not to_check.is_empty() {
    note.push(Paragraph {
      text: "Check the full stop that ends these answers in a list: {to_check.join(", ")}",
    })
  }

  note
}

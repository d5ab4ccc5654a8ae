// Words what the caseworker is told.
import ./answers { Question }
import ./plan { Stopped }
import ./template { Template }

fn question_named(parsed: Template, name: Str) -> read Question {
  parsed.questions.get(name) else panic("the parser refuses a question that isn't declared")
}

// Returns a line for each obstacle. A question is asked once, where it's first needed.
pub fn obstacles(stopped: Stopped, parsed: Template) -> List<Text> {
  var lines = List<Text>(), asked = Set<Text>()
  for obstacle in stopped.obstacles {
    match obstacle {
      :unanswered(name, place) => {
        if asked.has(name) { continue }
        asked.add(name)
        question = question_named(parsed, name)
        choices = if question.choices.is_empty() { "" } else { " ({question.choices.join("/")})" }
        lines.push("{place}: {name} is unanswered: {question.wording}{choices}")
      }
      :emptied_clause(id) => {
        clause = parsed.clauses[id]
        lines.push("{clause.place}: nothing is left of {clause.label} for this client")
      }
    }
  }

  lines
}

// Tells the caseworker why a document is stopped.
import ./answers { Answers }
import ./dangling { Edge }
import ./plan { Stopped }
import ./template { Clause, Template }

// The name and the answer of each question that rules an omitted clause out.
pub fn settling_answers(clause: Clause, given: Answers) -> List<(Text, Text)> {
  own = clause.condition else panic("only a condition omits a clause")
  Set.of(own.reasons(given.given))
    .map(name => (name, given.given.get(name) else panic("it's a reason")))
}

table rule_at(edge: Edge) -> Str {
  :start => "begins an item, so it can't begin with a comma, a semicolon"
  :end   => "ends an item, so it can't end with a comma, a semicolon, a colon"
}

// Returns a line for each obstacle. A question is asked once, where it's first needed.
pub fn obstacles(stopped: Stopped, parsed: Template, given: Answers) -> List<Text> {
  var lines = List<Text>(), asked = Set<Text>()
  for obstacle in stopped.obstacles {
    match obstacle {
      :unanswered(name, place) => {
        if asked.has(name) { continue }
        asked.add(name)
        question = parsed.question(name)
        choices = if question.choices.is_empty() { "" } else { " ({question.choices.join("/")})" }
        lines.push("{place}: {name} is unanswered: {question.wording}{choices}")
      }
      :omitted_target(target, cause, place) => {
        along = if cause == target { "" } else { " along with {parsed.clauses[cause].label}" }
        why = settling_answers(parsed.clauses[cause], given)
          .map(((name, answer)) => "{name} is {answer}")
        lines.push(
          "{place}: this refers to {parsed.clauses[target].label}, which is omitted{along} because {why.join(" and ")}"
        )
      }
      :emptied_list(place) => lines.push("{place}: no item of this list is left for this client")
      :stranded_lead_in(place) =>
        lines.push("{place}: nothing is left of what this line introduces for this client")
      :dangling_answer(name, edge, place) =>
        lines.push("{place}: the answer to {name} {rule_at(edge)} or a word such as \"and\"")
      :unmet_requirement(words, place) => lines.push("{place}: {words}")
      :emptied_clause(id) => {
        clause = parsed.clauses[id]
        lines.push("{clause.place}: nothing is left of {clause.label} for this client")
      }
    }
  }

  lines
}

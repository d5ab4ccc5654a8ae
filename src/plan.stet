// Applies a client's answers to a template, and decides whether the document can go ahead.
import ./answers { Answers }
import ./numbering { Number }
import ./source { Place }
import ./template { ClauseId, Piece, Template }

pub type Obstacle = unanswered(question: Text, place: Place)

pub data Stopped { obstacles: List<Obstacle> }

// Outside this module, a Plan comes only from `make`, so nothing stands in its document's way.
pub type Plan {
  pub readonly template: Template,
  pub readonly answers: Answers,
  numbers: List<Number?>,
}

fn Plan.obstacle_at(self, piece: Piece) -> Obstacle? {
  match piece {
    :blank(question, place) => if @answers.given.has(question) {
      none
    } else {
      :unanswered(question, place)
    }
    :words(_) | :space | :line_break | :paragraph_break | :clause(_) => none
  }
}

pub fn make(parsed: Template, given: Answers) -> Plan {
  numbers = numbering.assign(parsed.clauses.map(clause => clause.depth))
  plan = Plan { template: parsed, answers: given, numbers }
  obstacles =
    parsed.clauses.flat_map(clause => clause.body.filter_map(piece => plan.obstacle_at(piece)))
  if not obstacles.is_empty() { fail Stopped { obstacles } }
  plan
}

pub fn Plan.answer(self, question: Str) -> Str {
  from self

  @answers.given.get(question) else panic("an unanswered blank stops the document")
}

pub fn Plan.number(self, id: ClauseId) -> [Int] {
  @numbers[id] else panic("only a numbered clause that's in the document is asked for its number")
}

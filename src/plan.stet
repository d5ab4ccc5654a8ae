// Applies a client's answers to a template, and decides whether the document can go ahead.
import ./answers { Answers }
import ./numbering { Number }
import ./selection { Fate }
import ./source { Place }
import ./template { ClauseId, Piece, Template }

pub type Obstacle = unanswered(question: Text, place: Place) | emptied_clause(ClauseId)

pub data Stopped { obstacles: List<Obstacle> }

// Outside this module, a Plan comes only from `make`, so nothing stands in its document's way.
pub type Plan {
  pub readonly template: Template,
  pub readonly answers: Answers,
  // There's a fate and a number for each of the template's clauses.
  pub readonly fates: List<Fate>,
  numbers: List<Number?>,
}

pub fn Plan.is_kept(self, id: ClauseId) -> Bool { @fates[id] is :kept }

fn Plan.is_omitted(self, id: ClauseId) -> Bool { @fates[id] is :omitted | :omitted_with(_) }

// Whether anything is left of a clause but its heading. What's undecided may yet be kept.
fn Plan.has_contents(self, id: ClauseId) -> Bool {
  @template.clauses[id].body.any(piece => match piece {
    :space | :line_break | :paragraph_break => false
    :words(_) | :blank(_, _) => true
    :clause(child) => not @is_omitted(child)
    :passage(child) => not @is_omitted(child) and @has_contents(child)
  })
}

fn Plan.obstacle_at(self, piece: Piece) -> Obstacle? {
  match piece {
    :blank(question, place) => if @answers.given.has(question) {
      none
    } else {
      :unanswered(question, place)
    }
    :words(_) | :space | :line_break | :paragraph_break | :clause(_) | :passage(_) => none
  }
}

fn Plan.obstacles_in(self, id: ClauseId) -> List<Obstacle> {
  clause = @template.clauses[id]
  match @fates[id] {
    :omitted | :omitted_with(_) | :inside_undecided => []
    :undecided => {
      own = clause.condition else panic("only a condition leaves a clause undecided")
      own.reasons(@answers.given).map(question => Obstacle.unanswered(question, clause.place))
    }
    :kept => {
      if clause.kind is not :passage and not @has_contents(id) { return [:emptied_clause(id)] }
      clause.body.filter_map(piece => @obstacle_at(piece))
    }
  }
}

pub fn make(parsed: Template, given: Answers) -> Plan {
  fates = selection.select(parsed.clauses, given.given)
  depths = List.filled_by(fates.size, id => if fates[id] is :kept {
    parsed.clauses[id].depth
  } else {
    none
  })

  plan = Plan { template: parsed, answers: given, fates, numbers: numbering.assign(depths) }

  var obstacles = List<Obstacle>()
  for id in 0..fates.size { obstacles.append(plan.obstacles_in(id)) }
  if not obstacles.is_empty() { fail Stopped { obstacles } }

  plan
}

pub fn Plan.answer(self, question: Str) -> Str {
  from self

  @answers.given.get(question) else panic("an unanswered blank stops the document")
}

pub fn Plan.number(self, id: ClauseId) -> [Int] {
  @numbers[id] else panic("only a numbered clause that's in the document is asked for its number")
}

// Applies a client's answers to a template, and decides whether the document can go ahead.
import ./answers { Answers }
import ./condition { Condition, bears_out }
import ./dangling { Edge }
import ./lead_ins { carries_on, introduces, is_wording, part_in }
import ./numbering { Number, is_numbered_right, is_under }
import ./outline { is_inside, is_well_formed }
import ./selection { Fate, applies, goes_with_outer, is_accounted_for, is_decided }
import ./source { Place }
import ./template { Clause, ClauseId, Piece, Requirement, Template }

pub type Obstacle =
  | unanswered(question: Text, place: Place)
  | omitted_target(target: ClauseId, cause: ClauseId, place: Place)
  | emptied_list(Place)
  | emptied_clause(ClauseId)
  | stranded_lead_in(Place)
  | dangling_answer(question: Text, edge: Edge, place: Place)
  | unmet_requirement(words: Text, place: Place)

pub data Stopped { obstacles: List<Obstacle> }

// Outside this module, a Plan comes only from `make`, so nothing stands in its document's way.
pub type Plan {
  pub readonly template: Template,
  pub readonly answers: Answers,
  // There's a fate and a number for each of the template's clauses.
  pub readonly fates: List<Fate>,
  pub readonly numbers: List<Number?>,
}
  claim is_well_formed(@template) and @fates.size == @template.clauses.size
  claim selection.keeps_parents(@template.clauses, @fates)
  claim @numbers.size == @fates.size and every id in 0..@fates.size {
    (@numbers[id] is not none) == (@fates[id] == :kept and @template.clauses[id].kind.is_numbered)
  }

pub fn Plan.is_kept(self, id: ClauseId) -> Bool { @fates[id] is :kept }

fn Plan.is_omitted(self, id: ClauseId) -> Bool { @fates[id] is :omitted | :omitted_with(_) }

// What's undecided may yet be kept. A kept passage is only as much as is left in it.
spec fn Plan.may_be_left(self, id: Int) -> Bool {
  decreases (max(@fates.size - id, 0), 1)

  fate = @fates.get(id) else return false
  match fate {
    :omitted | :omitted_with(_) => false
    :undecided | :inside_undecided => true
    :kept => @template.clauses[id].kind is not :passage or @may_have_contents(id)
  }
}

spec fn Plan.may_have_contents(self, id: Int) -> Bool {
  decreases (max(@fates.size - id, 0), 0)

  clause = @template.clauses.get(id) else return false
  any piece in clause.body {
    is_wording(piece) or (part_in(piece) is some(child) and child > id and @may_be_left(child))
  }
}

fn Plan.is_left(self, id: ClauseId) -> Bool {
  claim result == @may_be_left(id)

  if @is_kept(id) and @template.clauses[id].kind is :passage {
    @has_contents(id)
  } else {
    not @is_omitted(id)
  }
}

// Whether anything is left of a clause but its heading and its closing punctuation.
fn Plan.has_contents(self, id: ClauseId) -> Bool {
  require id < @fates.size
  claim result == @may_have_contents(id)

  @template.clauses[id].body.any(piece => match piece {
    :closing(_) | :seam(_) | :line_break | :paragraph_break | :lead_in(_) => false
    :words(_) | :blank(_, _) | :reference(_, _) | :list(_) => true
    :clause(child) | :passage(child) => @is_left(child)
  })
}

spec fn Plan.can_print(self, piece: Piece) -> Bool {
  match piece {
    :blank(question, _) => @answers.given.has(question)
    :reference(label, _) =>
      @template.labels.get(label) is some(target) and @fates.get(target) == :kept
    :list(series) => any item in series.items { @fates.get(item) == :kept }
    else => true
  }
}

// A lead-in that's followed by these pieces introduces something, and nothing is left of it.
spec fn Plan.strands(self, following: [Piece]) -> Bool {
  not carries_on(following)
    and (any id: ClauseId { introduces(following, id) })
    and every id: ClauseId {
      if introduces(following, id) { not @may_be_left(id) }
    }
}

spec fn Plan.follows_up_lead_ins(self, body: [Piece]) -> Bool {
  every at in 0..body.size {
    if body[at] is :lead_in(_) { not @strands(body[at + 1..]) }
  }
}

// The template has a clause or a passage among these pieces, before their sentence is closed.
spec fn has_part_to_come(following: [Piece]) -> Bool {
  any at in 0..following.size {
    part_in(following[at]) is not none
      and every before in 0..at { following[before] is not :closing(_) }
  }
}

spec fn Plan.says_more(self, following: [Piece]) -> Bool {
  any piece in following {
    is_wording(piece) or (part_in(piece) is some(id) and @may_be_left(id))
  }
}

spec fn Plan.never_ends_at_a_lead_in(self, body: [Piece]) -> Bool {
  every at in 0..body.size {
    if body[at] is :lead_in(_) and has_part_to_come(body[at + 1..]) { @says_more(body[at + 1..]) }
  }
}

proof fn Plan.leaves_more(self, body: [Piece]) {
  require @follows_up_lead_ins(body)
  claim @never_ends_at_a_lead_in(body)

  prove every at in 0..body.size {
    if body[at] is :lead_in(_) and has_part_to_come(body[at + 1..]) { @says_more(body[at + 1..]) }
  }
}

// If the clause is an item with a blank at this edge, its answer brings no joining word or mark.
spec fn Plan.has_clean_edge(self, clause: Clause, edge: Edge) -> Bool {
  every at, piece in clause.body {
    if piece is :blank(question, _)
        and clause.has_at_edge(at, edge)
        and @answers.given.has(question) {
      not dangling.is_in_answer(@printed_answer(question), edge)
    }
  }
}

spec fn Plan.meets_requirements(self, clause: Clause) -> Bool {
  every requirement in clause.requirements { requirement.condition.verdict(@answers.given) == :yes }
}

spec fn Plan.is_all_decided(self) -> Bool {
  every fate in @fates { is_decided(fate) }
}

// Nothing in this clause stands in the document's way.
spec fn Plan.is_clear(self, id: Int) -> Bool {
  clause = @template.clauses.get(id) else return false
  @fates[id] != :kept
    or ((clause.kind is :passage or @may_have_contents(id))
      and @meets_requirements(clause)
      and @follows_up_lead_ins(clause.body)
      and @has_clean_edge(clause, :start)
      and @has_clean_edge(clause, :end)
      and every piece in clause.body { @can_print(piece) })
}

spec fn Plan.is_ready(self) -> Bool {
  @is_all_decided() and every id in 0..@fates.size { @is_clear(id) }
}

fn Plan.obstacle_at(self, piece: Piece) -> Obstacle? {
  claim if @is_all_decided() { (result is none) == @can_print(piece) }

  match piece {
    :blank(question, place) => if @answers.given.has(question) {
      none
    } else {
      :unanswered(question, place)
    }
    :reference(label, place) => {
      target = @template.target(label)
      match @fates[target] {
        :kept => none
        :omitted => :omitted_target(target, target, place)
        :omitted_with(outer) => :omitted_target(target, outer, place)
        :undecided | :inside_undecided => none  // The unanswered question is the obstacle.
      }
    }
    :list(series) => if series.items.all(item => @is_omitted(item)) {
      :emptied_list(series.place)
    } else {
      none
    }
    :words(_) | :closing(_) | :seam(_) | :line_break | :paragraph_break => none
    :clause(_) | :passage(_) => none
    :lead_in(_) => none  // `stranded_lead_ins` judges it, by the pieces that follow.
  }
}

fn Plan.stranded_lead_ins(self, body: [Piece]) -> List<Obstacle> {
  claim (result.size == 0) == @follows_up_lead_ins(body)

  var obstacles = List<Obstacle>()
  for at, piece in body {
    invariant (obstacles.size == 0) == every done in 0..at {
      if body[done] is :lead_in(_) { not @strands(body[done + 1..]) }
    }

    :lead_in(place) = piece else continue
    run = lead_ins.introduced(body[at + 1..])
    prove @strands(body[at + 1..]) == (run.size > 0 and every id in run { not @may_be_left(id) })
    if not run.is_empty() and not run.any(id => @is_left(id)) {
      obstacles.push(:stranded_lead_in(place))
    }
  }

  obstacles
}

fn Plan.dangling_answer(self, clause: Clause, edge: Edge) -> Obstacle? {
  claim (result is none) == @has_clean_edge(clause, edge)

  (question, place) = try clause.blank_at(edge)
  if @answers.given.has(question) and dangling.is_in_answer(@printed_answer(question), edge) {
    :dangling_answer(question, edge, place)
  } else {
    none
  }
}

fn Plan.questions_for(self, undecided: Condition, place: Place) -> List<Obstacle> {
  undecided.reasons(@answers.given).map(question => Obstacle.unanswered(question, place))
}

fn Plan.obstacles_from(self, requirement: Requirement) -> List<Obstacle> {
  claim (result.size == 0) == (requirement.condition.verdict(@answers.given) == :yes)

  match requirement.condition.verdict(@answers.given) {
    :yes => []
    :no => [:unmet_requirement(requirement.words, requirement.place)]
    :unknown => @questions_for(requirement.condition, requirement.place)
  }
}

fn Plan.obstacles_in(self, id: ClauseId) -> List<Obstacle> {
  claim if @fates[id] == :undecided { result.size > 0 }
  claim if @is_all_decided() { (result.size == 0) == @is_clear(id) }

  clause = @template.clauses[id]
  match @fates[id] {
    :omitted | :omitted_with(_) | :inside_undecided => []
    :undecided => {
      own = clause.condition else panic("only a condition leaves a clause undecided")
      @questions_for(own, clause.place)
    }
    :kept => {
      unmet = clause.requirements.flat_map(requirement => @obstacles_from(requirement))
      stranded = @stranded_lead_ins(clause.body)
      if clause.kind is not :passage and not @has_contents(id) {
        return unmet + [Obstacle.emptied_clause(id)] + stranded
      }

      dangling_answers = Edge.all.filter_map(edge => @dangling_answer(clause, edge))
      unmet + clause.body.filter_map(piece => @obstacle_at(piece)) + stranded + dangling_answers
    }
  }
}

// The plan as it is before anything has been checked.
fn draft(parsed: Template, given: Answers) -> Plan {
  proved require is_well_formed(parsed)
  claim identical(result.template, parsed) and identical(result.answers, given)
  claim result.fates == selection.select(parsed.clauses, given.given)

  fates = selection.select(parsed.clauses, given.given)
  depths = List.filled_by(fates.size, id => if fates[id] is :kept {
    parsed.clauses[id].number_depth()
  } else {
    none
  })

  proof outline.is_deeper_inside(parsed.clauses)
  Plan { template: parsed, answers: given, fates, numbers: numbering.assign(depths) }
}

pub fn make(parsed: Template, given: Answers) -> Plan {
  proved require is_well_formed(parsed)

  // It only stops for a reason: a clause is undecided, or one that's kept isn't clear.
  claim succeeds == draft(parsed, given).is_ready()
  claim if succeeds {
    identical(result.template, parsed)
      and identical(result.answers, given)
      and result.fates.size == parsed.clauses.size
      and result.numbers.size == parsed.clauses.size
  }

  // The document has the clauses that apply, whatever the unanswered questions turn out to be.
  claim if succeeds {
    every facts: Map<Text, Text> {
      every id in 0..parsed.clauses.size {
        if bears_out(facts, given.given) {
          (result.fates[id] == :kept) == applies(parsed.clauses, id, facts)
        }
      }
    }
  }

  // The answers meet each requirement of a clause that's kept.
  claim if succeeds {
    every id in 0..parsed.clauses.size {
      if result.fates[id] == :kept { result.meets_requirements(parsed.clauses[id]) }
    }
  }

  // So nothing that's learned later could show that the template wasn't for this client.
  claim if succeeds {
    every facts: Map<Text, Text> {
      if bears_out(facts, given.given) { selection.qualifies(parsed.clauses, facts) }
    }
  }

  // Every blank in it is answered, every reference is to a clause that's in it too, and no list is
  // empty.
  claim if succeeds {
    every id in 0..parsed.clauses.size {
      if result.fates[id] == :kept {
        every piece in parsed.clauses[id].body { result.can_print(piece) }
      }
    }
  }

  // No answer dangles from either end of an item, however many items are left.
  claim if succeeds {
    every id in 0..parsed.clauses.size {
      if result.fates[id] == :kept {
        result.has_clean_edge(parsed.clauses[id], :start)
          and result.has_clean_edge(parsed.clauses[id], :end)
      }
    }
  }

  // No lead-in goes out when all that it introduces has been omitted.
  claim if succeeds {
    every id in 0..parsed.clauses.size {
      if result.fates[id] == :kept { result.follows_up_lead_ins(parsed.clauses[id].body) }
    }
  }

  // So a lead-in is never the last words left of its clause, if the template has more after it.
  claim if succeeds {
    every id in 0..parsed.clauses.size {
      if result.fates[id] == :kept { result.never_ends_at_a_lead_in(parsed.clauses[id].body) }
    }
  } by {
    if succeeds and result.fates[id] == :kept { result.leaves_more(parsed.clauses[id].body) }
  }

  // Its numbers run on with no gap, and an omitted clause has none.
  claim if succeeds {
    every id in 0..parsed.clauses.size {
      if result.fates[id] == :kept {
        is_numbered_right(
          result.numbers[..id],
          result.numbers[id],
          parsed.clauses[id].number_depth(),
        )
      } else {
        result.numbers[id] is none
      }
    }
  }

  // A clause's number begins with that of each numbered clause that it's inside.
  claim if succeeds {
    every id in 0..parsed.clauses.size {
      every outer in 0..id {
        if result.numbers[id] is not none
            and result.numbers[outer] is not none
            and is_inside(parsed.clauses, id, outer) {
          is_under(result.numbers[id], result.numbers[outer])
        }
      }
    }
  }

  // No number is used twice.
  claim if succeeds {
    every later in 0..parsed.clauses.size {
      every earlier in 0..later {
        result.numbers[later] is none or result.numbers[earlier] != result.numbers[later]
      }
    }
  }

  // Each clause is kept, or has a cause for the note to give.
  claim if succeeds {
    every id in 0..parsed.clauses.size {
      is_decided(result.fates[id])
        and is_accounted_for(parsed.clauses[id], result.fates[id], result.fates[..id], given.given)
    }
  }

  claim if succeeds { goes_with_outer(parsed.clauses, result.fates) }

  plan = draft(parsed, given)
  var obstacles = List<Obstacle>()
  for id in 0..plan.fates.size {
    invariant if obstacles.size == 0 {
      every done in 0..id { plan.fates[done] != :undecided }
    }

    invariant if plan.is_all_decided() {
      (obstacles.size == 0) == every done in 0..id { plan.is_clear(done) }
    }

    obstacles.append(plan.obstacles_in(id))
  }

  if not obstacles.is_empty() { fail Stopped { obstacles } }

  plan
}

pub fn Plan.printed_answer(self, question: Str) -> Str {
  from self

  answer = @answers.given.get(question) else panic("an unanswered blank stops the document")
  @template.question(question).printed(answer)
}

pub fn Plan.number(self, id: ClauseId) -> [Int] {
  @numbers[id] else panic("only a numbered clause that's in the document is asked for its number")
}

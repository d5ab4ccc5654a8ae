// Applies a client's answers to a template, and decides whether the document can go ahead.
import ./answers { Answers }
import ./condition { Condition, bears_out }
import ./contents { has_contents, may_have_contents }
import ./dangling { Edge }
import ./lead_ins { follows_up_lead_ins, never_ends_at_a_lead_in }
import ./numbering { Number, is_numbered_right, is_under }
import ./outline { is_inside, is_well_formed }
import ./selection { Fate, applies, goes_with_outer, is_accounted_for, is_decided }
import ./source { Place }
import ./template { Clause, ClauseId, Piece, Requirement, Template }

pub type Obstacle =
  | unanswered(question: Text, place: Place)
  | omitted_target(target: ClauseId, cause: ClauseId, place: Place)
  | emptied_list(Place)
  | emptied_clause(ClauseId)
  | stranded_lead_in(Place)
  | dangling_answer(question: Text, edge: Edge, place: Place)
  | unmet_requirement(words: Text, place: Place)

pub data Stopped { obstacles: List<Obstacle> }

// Outside this module, a Plan comes only from `make`, so nothing stands in its document's way.
pub type Plan {
  pub readonly template: Template,
  pub readonly answers: Answers,
  // There's a fate and a number for each of the template's clauses.
  pub readonly fates: List<Fate>,
  pub readonly numbers: List<Number?>,
}
  claim is_well_formed(@template) and @fates.size == @template.clauses.size
  claim selection.keeps_parents(@template.clauses, @fates)
  claim @numbers.size == @fates.size and every id in 0..@fates.size {
    (@numbers[id] is not none) == (@fates[id] == :kept and @template.clauses[id].kind.is_numbered)
  }

pub fn Plan.is_kept(self, id: ClauseId) -> Bool { @fates[id] is :kept }

fn Plan.is_omitted(self, id: ClauseId) -> Bool { @fates[id] is :omitted | :omitted_with(_) }

spec fn Plan.can_print(self, piece: Piece) -> Bool {
  match piece {
    :blank(question, _) => @answers.given.has(question)
    :reference(label, _) =>
      @template.labels.get(label) is some(target) and @fates.get(target) == :kept
    :list(series) => any item in series.items { @fates.get(item) == :kept }
    else => true
  }
}

// If the clause is an item with a blank at this edge, its answer brings no joining word or mark.
spec fn Plan.has_clean_edge(self, clause: Clause, edge: Edge) -> Bool {
  every at, piece in clause.body {
    if piece is :blank(question, _)
        and clause.has_at_edge(at, edge)
        and @answers.given.has(question) {
      not dangling.is_in_answer(@printed_answer(question), edge)
    }
  }
}

spec fn Plan.meets_requirements(self, clause: Clause) -> Bool {
  every requirement in clause.requirements { requirement.condition.verdict(@answers.given) == :yes }
}

spec fn Plan.is_all_decided(self) -> Bool {
  every fate in @fates { is_decided(fate) }
}

// Nothing in this clause stands in the document's way.
spec fn Plan.is_clear(self, id: Int) -> Bool {
  clause = @template.clauses.get(id) else return false
  @fates[id] != :kept
    or ((clause.kind is :passage or may_have_contents(@template, @fates, id))
      and @meets_requirements(clause)
      and follows_up_lead_ins(@template, @fates, clause.body)
      and @has_clean_edge(clause, :start)
      and @has_clean_edge(clause, :end)
      and every piece in clause.body { @can_print(piece) })
}

spec fn Plan.is_ready(self) -> Bool {
  @is_all_decided() and every id in 0..@fates.size { @is_clear(id) }
}

fn Plan.obstacle_at(self, piece: Piece) -> Obstacle? {
  claim if @is_all_decided() { (result is none) == @can_print(piece) }

  match piece {
    :blank(question, place) => if @answers.given.has(question) {
      none
    } else {
      :unanswered(question, place)
    }
    :reference(label, place) => {
      target = @template.target(label)
      match @fates[target] {
        :kept => none
        :omitted => :omitted_target(target, target, place)
        :omitted_with(outer) => :omitted_target(target, outer, place)
        :undecided | :inside_undecided => none  // The unanswered question is the obstacle.
      }
    }
    :list(series) => if series.items.all(item => @is_omitted(item)) {
      :emptied_list(series.place)
    } else {
      none
    }
    :words(_) | :closing(_) | :seam(_) | :line_break | :paragraph_break => none
    :clause(_) | :passage(_) => none
    :lead_in(_) => none  // `lead_ins.stranded` judges it, by the pieces that follow.
  }
}

fn Plan.dangling_answer(self, clause: Clause, edge: Edge) -> Obstacle? {
  claim (result is none) == @has_clean_edge(clause, edge)

  (question, place) = try clause.blank_at(edge)
  if @answers.given.has(question) and dangling.is_in_answer(@printed_answer(question), edge) {
    :dangling_answer(question, edge, place)
  } else {
    none
  }
}

fn Plan.questions_for(self, undecided: Condition, place: Place) -> List<Obstacle> {
  undecided.reasons(@answers.given).map(question => Obstacle.unanswered(question, place))
}

fn Plan.obstacles_from(self, requirement: Requirement) -> List<Obstacle> {
  claim (result.size == 0) == (requirement.condition.verdict(@answers.given) == :yes)

  match requirement.condition.verdict(@answers.given) {
    :yes => []
    :no => [:unmet_requirement(requirement.words, requirement.place)]
    :unknown => @questions_for(requirement.condition, requirement.place)
  }
}

fn Plan.obstacles_in(self, id: ClauseId) -> List<Obstacle> {
  claim if @fates[id] == :undecided { result.size > 0 }
  claim if @is_all_decided() { (result.size == 0) == @is_clear(id) }

  clause = @template.clauses[id]
  match @fates[id] {
    :omitted | :omitted_with(_) | :inside_undecided => []
    :undecided => {
      own = clause.condition else panic("only a condition leaves a clause undecided")
      @questions_for(own, clause.place)
    }
    :kept => {
      unmet = clause.requirements.flat_map(requirement => @obstacles_from(requirement))
      stranded = lead_ins.stranded(@template, @fates, clause.body)
        .map(place => Obstacle.stranded_lead_in(place))
      if clause.kind is not :passage and not has_contents(@template, @fates, id) {
        return unmet + [Obstacle.emptied_clause(id)] + stranded
      }

      dangling_answers = Edge.all.filter_map(edge => @dangling_answer(clause, edge))
      unmet + clause.body.filter_map(piece => @obstacle_at(piece)) + stranded + dangling_answers
    }
  }
}

// The plan as it is before anything has been checked.
fn draft(parsed: Template, given: Answers) -> Plan {
  proved require is_well_formed(parsed)
  claim identical(result.template, parsed) and identical(result.answers, given)
  claim result.fates == selection.select(parsed.clauses, given.given)

  fates = selection.select(parsed.clauses, given.given)
  depths = List.filled_by(fates.size, id => if fates[id] is :kept {
    parsed.clauses[id].number_depth()
  } else {
    none
  })

  proof outline.is_deeper_inside(parsed.clauses)
  Plan { template: parsed, answers: given, fates, numbers: numbering.assign(depths) }
}

pub fn make(parsed: Template, given: Answers) -> Plan {
  proved require is_well_formed(parsed)

  // It only stops for a reason: a clause is undecided, or one that's kept isn't clear.
  claim succeeds == draft(parsed, given).is_ready()
  claim if succeeds {
    identical(result.template, parsed)
      and identical(result.answers, given)
      and result.fates.size == parsed.clauses.size
      and result.numbers.size == parsed.clauses.size
  }

  // The document has the clauses that apply, whatever the unanswered questions turn out to be.
  claim if succeeds {
    every facts: Map<Text, Text> {
      every id in 0..parsed.clauses.size {
        if bears_out(facts, given.given) {
          (result.fates[id] == :kept) == applies(parsed.clauses, id, facts)
        }
      }
    }
  }

  // The answers meet each requirement of a clause that's kept.
  claim if succeeds {
    every id in 0..parsed.clauses.size {
      if result.fates[id] == :kept { result.meets_requirements(parsed.clauses[id]) }
    }
  }

  // So nothing that's learned later could show that the template wasn't for this client.
  claim if succeeds {
    every facts: Map<Text, Text> {
      if bears_out(facts, given.given) { selection.qualifies(parsed.clauses, facts) }
    }
  }

  // Every blank in it is answered, every reference is to a clause that's in it too, and no list is
  // empty.
  claim if succeeds {
    every id in 0..parsed.clauses.size {
      if result.fates[id] == :kept {
        every piece in parsed.clauses[id].body { result.can_print(piece) }
      }
    }
  }

  // No answer dangles from either end of an item, however many items are left.
  claim if succeeds {
    every id in 0..parsed.clauses.size {
      if result.fates[id] == :kept {
        result.has_clean_edge(parsed.clauses[id], :start)
          and result.has_clean_edge(parsed.clauses[id], :end)
      }
    }
  }

  // No lead-in goes out when all that it introduces has been omitted.
  claim if succeeds {
    every id in 0..parsed.clauses.size {
      if result.fates[id] == :kept {
        follows_up_lead_ins(parsed, result.fates, parsed.clauses[id].body)
      }
    }
  }

  // So a lead-in is never the last words left of its clause, if the template has more after it.
  claim if succeeds {
    every id in 0..parsed.clauses.size {
      if result.fates[id] == :kept {
        never_ends_at_a_lead_in(parsed, result.fates, parsed.clauses[id].body)
      }
    }
  } by {
    if succeeds and result.fates[id] == :kept {
      lead_ins.rule_prevents_harm(parsed, result.fates, parsed.clauses[id].body)
    }
  }

  // Its numbers run on with no gap, and an omitted clause has none.
  claim if succeeds {
    every id in 0..parsed.clauses.size {
      if result.fates[id] == :kept {
        is_numbered_right(
          result.numbers[..id],
          result.numbers[id],
          parsed.clauses[id].number_depth(),
        )
      } else {
        result.numbers[id] is none
      }
    }
  }

  // A clause's number begins with that of each numbered clause that it's inside.
  claim if succeeds {
    every id in 0..parsed.clauses.size {
      every outer in 0..id {
        if result.numbers[id] is not none
            and result.numbers[outer] is not none
            and is_inside(parsed.clauses, id, outer) {
          is_under(result.numbers[id], result.numbers[outer])
        }
      }
    }
  }

  // No number is used twice.
  claim if succeeds {
    every later in 0..parsed.clauses.size {
      every earlier in 0..later {
        result.numbers[later] is none or result.numbers[earlier] != result.numbers[later]
      }
    }
  }

  // Each clause is kept, or has a cause for the note to give.
  claim if succeeds {
    every id in 0..parsed.clauses.size {
      is_decided(result.fates[id])
        and is_accounted_for(parsed.clauses[id], result.fates[id], result.fates[..id], given.given)
    }
  }

  claim if succeeds { goes_with_outer(parsed.clauses, result.fates) }

  plan = draft(parsed, given)
  var obstacles = List<Obstacle>()
  for id in 0..plan.fates.size {
    invariant if obstacles.size == 0 {
      every done in 0..id { plan.fates[done] != :undecided }
    }

    invariant if plan.is_all_decided() {
      (obstacles.size == 0) == every done in 0..id { plan.is_clear(done) }
    }

    obstacles.append(plan.obstacles_in(id))
  }

  if not obstacles.is_empty() { fail Stopped { obstacles } }

  plan
}

pub fn Plan.printed_answer(self, question: Str) -> Str {
  from self

  answer = @answers.given.get(question) else panic("an unanswered blank stops the document")
  @template.question(question).printed(answer)
}

pub fn Plan.number(self, id: ClauseId) -> [Int] {
  @numbers[id] else panic("only a numbered clause that's in the document is asked for its number")
}

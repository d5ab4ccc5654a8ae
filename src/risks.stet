// Lists where a template could go wrong, and says for which clients it does. This is plan.stet's
// reasoning for all clients at once, so a new kind of obstacle there needs a risk here.
import ./condition { holds }
import ./contents
import ./dangling { Edge }
import ./formula { Formula }
import ./lead_ins
import ./outline { is_tree }
import ./selection { applies, qualifies }
import ./source { Place }
import ./template { Clause, ClauseId, Piece, Template }

// What stops the document, if it's in something that's kept.
pub type Cause =
  | omitted(ClauseId)
  | nothing_left_of(List<ClauseId>)
  | choosing(question: Text, choices: List<Text>)

pub data Risk { owner: ClauseId, cause: Cause }

pub type Concern =
  | stop(Risk)        // Some client may be stopped.
  | unused(ClauseId)  // It may be that no client gets this.

// What the check would say about a place, if the concern were borne out.
pub data Candidate { place: Place, words: Text, concern: Concern }

fn stop_at(place: Place, take words: Text, owner: ClauseId, take cause: Cause) -> Candidate {
  Candidate { place, words, concern: :stop(Risk { owner, cause }) }
}

// The clause applies, or there's no clause left to ask about.
spec fn reaches(clauses: [Clause], next: ClauseId?, facts: Map<Text, Text>) -> Bool {
  if next is some(id) { applies(clauses, id, facts) } else { true }
}

pub fn kept(clauses: [Clause], id: ClauseId) -> Formula {
  claim if is_tree(clauses) {
    every facts: Map<Text, Text> { result.covers(facts) == applies(clauses, id, facts) }
  }

  var conditions = List<Formula>(), next: ClauseId? = id
  while next is some(at) {
    invariant if is_tree(clauses) {
      every facts: Map<Text, Text> {
        applies(clauses, id, facts)
          == (reaches(clauses, next, facts) and every part in conditions { part.covers(facts) })
      }
    }

    if clauses[at].condition is some(own) { conditions.push(:met(own)) }
    next = clauses[at].parent
  }

  :all_of(conditions)
}

// The clause's own condition omits it, or else keeps it and `inside` is met. Nothing inside it is
// settled while it's undecided.
fn omitted_or(clause: Clause, take inside: Formula) -> Formula {
  claim every facts: Map<Text, Text> {
    result.covers(facts)
      == ((old inside).covers(facts) or (clause.condition is some(own) and not holds(own, facts)))
  }

  own = clause.condition else return inside
  :any_of([:met(:negated(own)), :all_of([:met(own), inside])])
}

fn omitted(clauses: [Clause], id: ClauseId) -> Formula {
  claim if is_tree(clauses) {
    every facts: Map<Text, Text> { result.covers(facts) == not applies(clauses, id, facts) }
  }

  var whole = Formula.any_of([]), next: ClauseId? = id
  while next is some(at) {
    invariant if is_tree(clauses) {
      every facts: Map<Text, Text> {
        applies(clauses, id, facts) == (reaches(clauses, next, facts) and not whole.covers(facts))
      }
    }

    whole = omitted_or(clauses[at], whole)
    next = clauses[at].parent
  }

  whole
}

// These are inside something that's kept. A kept passage is only as much as is left in it.
fn nothing_left_of(clauses: [Clause], ids: [ClauseId]) -> Formula {
  :all_of(ids.map(id => {
    clause = clauses[id]
    parts = if clause.kind is :passage { contents.optional_parts(clause.body) } else { none }
    omitted_or(
      clause,
      if parts is some(inner) { nothing_left_of(clauses, inner) } else { :any_of([]) },
    )
  }))
}

// The clients whom `cause` stops, where it's in the clause `owner`.
pub fn stopped(clauses: [Clause], owner: ClauseId, cause: Cause) -> Formula {
  // A reference stops just the clients who get it and don't get its target.
  claim if is_tree(clauses) and cause is :omitted(target) {
    every facts: Map<Text, Text> {
      result.covers(facts)
        == (applies(clauses, owner, facts) and not applies(clauses, target, facts))
    }
  }

  happens: Formula = match cause {
    :omitted(target) => omitted(clauses, target)
    :nothing_left_of(ids) => nothing_left_of(clauses, ids)
    :choosing(question, choices) =>
      :any_of(choices.map(choice => Formula.met(:chosen(question, choice))))
  }

  :all_of([kept(clauses, owner), happens])
}

// The clients who meet every requirement that applies to them.
pub fn qualified(clauses: [Clause]) -> Formula {
  claim if is_tree(clauses) {
    every facts: Map<Text, Text> { result.covers(facts) == qualifies(clauses, facts) }
  }

  var parts = List<Formula>()
  for id, clause in clauses {
    invariant if is_tree(clauses) {
      every facts: Map<Text, Text> {
        (every part in parts { part.covers(facts) })
          == every done in 0..id { selection.satisfies(clauses, done, facts) }
      }
    }

    if clause.requirements.is_empty() { continue }
    all_met = Formula.all_of(clause.requirements.map(each => Formula.met(each.condition)))
    parts.push(:any_of([omitted(clauses, id), all_met]))
  }

  :all_of(parts)
}

// An answer in words has no choices, so it counts as harmless.
fn dangling_answer(parsed: Template, owner: ClauseId, edge: Edge) -> Candidate? {
  (name, place) = try parsed.clauses[owner].blank_at(edge)
  question = parsed.question(name)
  choices = question.choices.filter(each => dangling.is_in_answer(question.printed(each), edge))
  if choices.is_empty() { return none }

  stop_at(place, "dangling answer to {name}", owner, :choosing(name, choices))
}

fn add_candidates(edit found: List<Candidate>, parsed: Template, owner: ClauseId) {
  Clause { label, kind, place: start, body, .. } = parsed.clauses[owner]
  found.push(Candidate { place: start, words: "no client gets {label}", concern: :unused(owner) })
  if kind is not :passage and contents.optional_parts(body) is some(parts) {
    found.push(stop_at(start, "nothing left of {label}", owner, :nothing_left_of(parts)))
  }

  if dangling_answer(parsed, owner, :start) is some(candidate) { found.push(candidate) }
  for at, piece in body {
    match piece {
      :reference(target, place) => {
        words = "reference to omitted {target}"
        found.push(stop_at(place, words, owner, :omitted(parsed.target(target))))
      }
      :list(series) => {
        words = "nothing left of this list"
        found.push(stop_at(series.place, words, owner, :nothing_left_of(series.items)))
        for item in series.items { add_candidates(edit found, parsed, item) }
      }
      :lead_in(place) => {
        run = lead_ins.introduced(body[at + 1..])
        if run.is_empty() { continue }
        found.push(stop_at(place, "nothing left after this lead-in", owner, :nothing_left_of(run)))
      }
      :clause(child) | :passage(child) => add_candidates(edit found, parsed, child)
      :words(_) | :closing(_) | :blank(_, _) | :seam(_) | :line_break | :paragraph_break => {}
    }
  }

  if dangling_answer(parsed, owner, :end) is some(candidate) { found.push(candidate) }
}

// In the order of their lines, and on one line, of their words.
pub fn candidates(parsed: Template) -> List<Candidate> {
  var found = List<Candidate>()
  add_candidates(edit found, parsed, template.root)
  found.chunks_by(each => each.place).flat_map(line => line.sorted_by(each => each.words[..]))
}

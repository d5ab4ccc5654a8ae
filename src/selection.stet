// Decides which clauses a client's document has.
import ./condition { bears_out, holds }
import ./outline { is_inside, is_tree }
import ./template { Clause, ClauseId }

pub type Fate =
  | kept
  | omitted                 // Its own condition is no.
  | omitted_with(ClauseId)  // It's somewhere inside that omitted clause.
  | undecided               // Its own condition is unknown.
  | inside_undecided

// A clause applies to a client if its condition holds, and so do those of all the clauses it's in.
pub spec fn applies(clauses: [Clause], id: Int, facts: Map<Text, Text>) -> Bool {
  decreases max(id, 0)

  clause = clauses.get(id) else return false
  (if clause.condition is some(own) { holds(own, facts) } else { true })
    and (if clause.parent is some(parent) {
      parent < id and applies(clauses, parent, facts)
    } else {
      true
    })
}

// The client meets this clause's requirements, if it applies to them.
pub spec fn satisfies(clauses: [Clause], id: Int, facts: Map<Text, Text>) -> Bool {
  not applies(clauses, id, facts)
    or every requirement in clauses[id].requirements { holds(requirement.condition, facts) }
}

pub spec fn qualifies(clauses: [Clause], facts: Map<Text, Text>) -> Bool {
  every id in 0..clauses.size { satisfies(clauses, id, facts) }
}

pub spec fn is_decided(fate: Fate) -> Bool { fate is :kept | :omitted | :omitted_with(_) }

// Each fate has the cause that the note and the list of obstacles give for it.
pub spec fn is_accounted_for(
  clause: Clause,
  fate: Fate,
  earlier: [Fate],
  given: Map<Text, Text>,
) -> Bool {
  match fate {
    :kept => true
    :omitted => clause.condition is some(own) and own.verdict(given) == :no
    :omitted_with(outer) => earlier.get(outer) == :omitted
    :undecided => clause.condition is some(own) and own.verdict(given) == :unknown
    :inside_undecided => earlier.has(:undecided)
  }
}

// A clause is omitted with another just when it's inside that one, and that one's own condition
// omitted it.
pub spec fn goes_with_outer(clauses: [Clause], fates: [Fate]) -> Bool {
  every id in 0..fates.size {
    every outer in 0..id {
      (fates[id] is :omitted_with(cause) and cause == outer)
        == (fates[outer] == :omitted and is_inside(clauses, id, outer))
    }
  }
}

pub spec fn keeps_parents(clauses: [Clause], fates: [Fate]) -> Bool {
  fates.size <= clauses.size and every id in 1..fates.size {
    if fates[id] == :kept { fates.get(outline.parent_of(clauses[id])) == :kept }
  }
}

fn fate_of(clause: Clause, earlier: [Fate], given: Map<Text, Text>) -> Fate {
  if clause.parent is some(parent) {
    match earlier[parent] {
      :kept => {}
      :omitted => return :omitted_with(parent)
      :omitted_with(outer) => return :omitted_with(outer)
      :undecided | :inside_undecided => return :inside_undecided
    }
  }

  own = clause.condition else return :kept
  match own.verdict(given) {
    :yes => :kept
    :no => :omitted
    :unknown => :undecided
  }
}

pub fn select(clauses: [Clause], given: Map<Text, Text>) -> List<Fate> {
  proved require is_tree(clauses)
  claim result.size == clauses.size and result[0] == :kept
  claim every id in 0..clauses.size {
    is_accounted_for(clauses[id], result[id], result[..id], given)
  }

  claim goes_with_outer(clauses, result) and keeps_parents(clauses, result)

  // No answer that's still to come could bring back a clause that's omitted, or remove one that's
  // kept.
  claim every facts: Map<Text, Text> {
    every id in 0..clauses.size {
      if bears_out(facts, given) and is_decided(result[id]) {
        (result[id] == :kept) == applies(clauses, id, facts)
      }
    }
  }

  var fates = List<Fate>()
  for clause in clauses { fates.push(fate_of(clause, fates, given)) }

  fates
}

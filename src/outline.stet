// What the parser promises about how a template's clauses fit together. The plan goes by each
// clause's parent and depth, and the document goes by its body, so these have to agree.
import ./template { Clause, ClauseId, Kind, Piece, Template }

// The root is the one clause with no parent.
pub spec fn parent_of(clause: Clause) -> Int { clause.parent else -1 }

// It's a level below its parent if it takes a number, and level with it if not.
pub spec fn is_placed_right(clauses: [Clause], id: Int) -> Bool {
  clause = clauses.get(id) else return false
  parent = parent_of(clause)
  0 <= parent < id
    and clause.depth == clauses[parent].depth + if clause.kind.is_numbered { 1 } else { 0 }
}

// All the clauses after `outer`, up to `end`, are somewhere inside it.
pub spec fn encloses(clauses: [Clause], outer: Int, end: Int) -> Bool {
  0 <= outer < end <= clauses.size
    and every id in outer + 1..end { parent_of(clauses[id]) >= outer }
}

// The clauses are one tree, in the order of a table of contents.
pub spec fn is_tree(clauses: [Clause]) -> Bool {
  clauses.size > 0
    and clauses[0].kind == :document
    and clauses[0].parent is none
    and clauses[0].condition is none
    and clauses[0].depth == 0
    and every id in 1..clauses.size {
      is_placed_right(clauses, id) and encloses(clauses, parent_of(clauses[id]), id)
    }
}

pub spec fn labels_agree(parsed: Template) -> Bool {
  every label, id in parsed.labels {
    id < parsed.clauses.size and parsed.clauses[id].label == label
  }
}

pub spec fn is_well_formed(parsed: Template) -> Bool {
  is_tree(parsed.clauses) and labels_agree(parsed)
}

// Parsing has only added clauses, and all of them are inside `owner`.
pub spec fn has_grown(before: [Clause], after: [Clause], owner: Int) -> Bool {
  before.size <= after.size
    and every id in 0..before.size {
      after[id].label == before[id].label
        and after[id].kind == before[id].kind
        and after[id].parent == before[id].parent
        and after[id].depth == before[id].depth
    }
    and every id in before.size..after.size {
      parent_of(after[id]) == owner or parent_of(after[id]) >= before.size
    }
}

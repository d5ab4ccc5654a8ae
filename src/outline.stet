// What the parser promises about how a template's clauses fit together. The plan goes by each
// clause's parent and depth, and the document goes by its body, so these have to agree.
import ./template { Clause, ClauseId, Kind, Piece, Template }

// The root is the one clause with no parent.
pub spec fn parent_of(clause: Clause) -> Int { clause.parent else -1 }

// It's a level below its parent if it takes a number, and level with it if not.
pub spec fn is_placed_right(clauses: [Clause], id: Int) -> Bool {
  clause = clauses.get(id) else return false
  parent = parent_of(clause)
  0 <= parent < id
    and clause.depth == clauses[parent].depth + if clause.kind.is_numbered { 1 } else { 0 }
}

// All the clauses after `outer`, up to `end`, are somewhere inside it.
pub spec fn encloses(clauses: [Clause], outer: Int, end: Int) -> Bool {
  0 <= outer < end <= clauses.size
    and every id in outer + 1..end { parent_of(clauses[id]) >= outer }
}

pub spec fn is_inside(clauses: [Clause], id: Int, outer: Int) -> Bool {
  outer < id and encloses(clauses, outer, id + 1)
}

// The clauses are one tree, in the order of a table of contents.
pub spec fn is_tree(clauses: [Clause]) -> Bool {
  clauses.size > 0
    and clauses[0].kind == :document
    and clauses[0].parent is none
    and clauses[0].condition is none
    and clauses[0].depth == 0
    and every id in 1..clauses.size {
      is_placed_right(clauses, id) and encloses(clauses, parent_of(clauses[id]), id)
    }
}

spec fn is_deeper(inner: Clause, outer: Clause) -> Bool {
  inner.depth >= outer.depth + if inner.kind.is_numbered { 1 } else { 0 }
}

proof fn deepens(clauses: [Clause], id: Int, outer: Int) {
  require is_tree(clauses), is_inside(clauses, id, outer)
  claim is_deeper(clauses[id], clauses[outer])
  decreases id

  parent = parent_of(clauses[id])
  if parent > outer { deepens(clauses, parent, outer) }
}

pub proof fn is_deeper_inside(clauses: [Clause]) {
  require is_tree(clauses)
  claim every id in 0..clauses.size {
    every outer in 0..id {
      if is_inside(clauses, id, outer) { is_deeper(clauses[id], clauses[outer]) }
    }
  } by {
    if is_inside(clauses, id, outer) { deepens(clauses, id, outer) }
  }
}

// Each label leads to the one clause that has it.
pub spec fn labels_agree(parsed: Template) -> Bool {
  (every label, id in parsed.labels {
    0 < id < parsed.clauses.size and parsed.clauses[id].label == label
  }) and every id in 1..parsed.clauses.size { parsed.labels.get(parsed.clauses[id].label) == id }
}

pub spec fn held_by(piece: Piece) -> [ClauseId] {
  match piece {
    :clause(id) | :passage(id) => [id]
    :list(series) => series.items
    else => []
  }
}

pub spec fn held(body: [Piece]) -> [ClauseId] { body.flat_map(piece => held_by(piece)) }

// The kind of the clauses that a piece holds.
pub spec fn kind_in(piece: Piece) -> Kind {
  match piece {
    :list(series) => if series.style is :numbered { :numbered_item } else { :run_in_item }
    :clause(_) => :clause
    else => :passage
  }
}

// Of the clauses from `start` on, `ids` has just those whose parent is `owner`, once and in order.
pub spec fn are_children(clauses: [Clause], owner: Int, start: Int, ids: [ClauseId]) -> Bool {
  0 <= start
    and (every id in ids {
      start <= id < clauses.size and parent_of(clauses[id]) == owner
    })
    and (every id in start..clauses.size {
      if parent_of(clauses[id]) == owner { ids.has(id) }
    })
    and every later in 0..ids.size {
      every earlier in 0..later { ids[earlier] < ids[later] }
    }
}

pub spec fn kinds_agree(clauses: [Clause], body: [Piece]) -> Bool {
  every piece in body {
    every id in held_by(piece) { id < clauses.size and clauses[id].kind == kind_in(piece) }
  }
}

// Each clause from `start` on has its own children in its body, and no others.
pub spec fn bodies_agree(clauses: [Clause], start: Int) -> Bool {
  0 <= start and every id in start..clauses.size {
    are_children(clauses, id, id + 1, held(clauses[id].body))
      and kinds_agree(clauses, clauses[id].body)
  }
}

pub spec fn is_well_formed(parsed: Template) -> Bool {
  is_tree(parsed.clauses) and labels_agree(parsed) and bodies_agree(parsed.clauses, 0)
}

// What a body holds comes later in the template, which is why a walk down the bodies ends.
pub proof fn holds_its_children(parsed: Template, owner: ClauseId) {
  require is_well_formed(parsed), owner < parsed.clauses.size
  claim every piece in parsed.clauses[owner].body {
    every id in held_by(piece) {
      owner < id < parsed.clauses.size
        and parent_of(parsed.clauses[id]) == owner
        and parsed.clauses[id].kind == kind_in(piece)
    }
  }
}

// The parser is in the middle of `owner`, whose body isn't stored until it ends.
pub spec fn is_open(parsed: Template, owner: Int) -> Bool {
  is_tree(parsed.clauses)
    and labels_agree(parsed)
    and encloses(parsed.clauses, owner, parsed.clauses.size)
}

// Parsing has added `children` to `owner`, each complete with all that's inside it.
pub spec fn has_grown(before: [Clause], after: [Clause], owner: Int, children: [ClauseId]) -> Bool {
  before.size <= after.size
    and (every id in 0..before.size {
      after[id].kind == before[id].kind
        and after[id].parent == before[id].parent
        and identical(after[id].body, before[id].body)
    })
    and (every id in before.size..after.size {
      parent_of(after[id]) == owner or parent_of(after[id]) >= before.size
    })
    and are_children(after, owner, before.size, children)
    and bodies_agree(after, before.size)
}

// Storing its body completes a clause. The four lists are from before it was added, just after
// that, after its children were parsed, and after its body was stored.
pub proof fn finishes(
  before: [Clause],
  opened: [Clause],
  filled: [Clause],
  after: [Clause],
  owner: Int,
) {
  require 0 <= owner < before.size, opened.size == before.size + 1
  require identical(opened[..before.size], before), parent_of(opened[before.size]) == owner
  require after.size == filled.size, opened.size <= filled.size
  require identical(after, filled.with_item_at(before.size, Clause {
    ..filled[before.size],
    body: after[before.size].body,
  }))

  require has_grown(opened, filled, before.size, held(after[before.size].body))
  require kinds_agree(filled, after[before.size].body)
  claim has_grown(before, after, owner, [before.size])
}

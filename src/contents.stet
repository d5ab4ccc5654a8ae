// Says which pieces count as words, and whether anything is left of a clause for a client.
import ./outline { is_well_formed }
import ./selection { Fate }
import ./template { ClauseId, Piece, Template }

pub spec fn is_wording(piece: Piece) -> Bool {
  piece is :words(_) | :blank(_, _) | :reference(_, _) | :list(_)
}

pub spec fn part_in(piece: Piece) -> ClauseId? {
  match piece {
    :clause(id) | :passage(id) => id
    else => none
  }
}

pub type Role =
  | words           // These are always left, if what they're in is kept.
  | part(ClauseId)  // A clause or a passage, which may be omitted.
  | closing
  | spacing

pub fn role(piece: Piece) -> Role {
  claim (result is :words) == is_wording(piece)
  claim if result is :part(id) { part_in(piece) == id } else { part_in(piece) is none }

  match piece {
    :words(_) | :blank(_, _) | :reference(_, _) | :list(_) => :words
    :clause(id) | :passage(id) => :part(id)
    :closing(_) => :closing
    :seam(_) | :line_break | :paragraph_break | :lead_in(_) => :spacing
  }
}

// The clauses and passages in a body, or none if it has words of its own.
pub fn optional_parts(body: [Piece]) -> List<ClauseId>? {
  var parts = List<ClauseId>()
  for piece in body {
    match role(piece) {
      :words => return none
      :part(id) => parts.push(id)
      :closing | :spacing => {}
    }
  }

  parts
}

// There's a fate for each of the template's clauses.
pub spec fn fits(parsed: Template, fates: [Fate]) -> Bool {
  is_well_formed(parsed) and fates.size == parsed.clauses.size
}

// What's undecided may yet be kept. A kept passage is only as much as is left in it.
pub spec fn may_be_left(parsed: Template, fates: [Fate], id: Int) -> Bool {
  decreases (max(parsed.clauses.size - id, 0), 1)

  fate = fates.get(id) else return false
  clause = parsed.clauses.get(id) else return false
  match fate {
    :omitted | :omitted_with(_) => false
    :undecided | :inside_undecided => true
    :kept => clause.kind is not :passage or may_have_contents(parsed, fates, id)
  }
}

pub spec fn may_have_contents(parsed: Template, fates: [Fate], id: Int) -> Bool {
  decreases (max(parsed.clauses.size - id, 0), 0)

  clause = parsed.clauses.get(id) else return false
  any piece in clause.body {
    is_wording(piece)
      or (part_in(piece) is some(child) and child > id and may_be_left(parsed, fates, child))
  }
}

pub fn is_left(parsed: Template, fates: [Fate], id: ClauseId) -> Bool {
  proved require fits(parsed, fates)
  claim result == may_be_left(parsed, fates, id)

  if fates[id] is :kept and parsed.clauses[id].kind is :passage {
    has_contents(parsed, fates, id)
  } else {
    fates[id] is not :omitted | :omitted_with(_)
  }
}

// Whether anything is left of a clause but its heading and its closing punctuation.
pub fn has_contents(parsed: Template, fates: [Fate], id: ClauseId) -> Bool {
  proved require fits(parsed, fates)
  require id < fates.size
  claim result == may_have_contents(parsed, fates, id)

  proof outline.holds_its_children(parsed, id)
  for piece in parsed.clauses[id].body {
    match role(piece) {
      :words => return true
      :part(child) => if is_left(parsed, fates, child) { return true }
      :closing | :spacing => {}
    }
  }

  false
}

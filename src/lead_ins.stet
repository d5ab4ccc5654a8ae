// Finds what a lead-in such as "We enclose:" introduces. Each function is given the pieces that
// follow the lead-in in its own clause, passage or document.
import ./template { ClauseId, Piece }

pub spec fn is_wording(piece: Piece) -> Bool {
  piece is :words(_) | :blank(_, _) | :reference(_, _) | :list(_)
}

spec fn ends_run(piece: Piece) -> Bool { is_wording(piece) or piece is :closing(_) }

pub spec fn part_in(piece: Piece) -> ClauseId? {
  match piece {
    :clause(id) | :passage(id) => id
    else => none
  }
}

// A lead-in introduces the clauses and passages before the next words, list or closing punctuation.
pub spec fn introduces(following: [Piece], id: ClauseId) -> Bool {
  any at in 0..following.size {
    part_in(following[at]) == id and every before in 0..at { not ends_run(following[before]) }
  }
}

// The last of them is a passage, and the next words or list follow it with no blank line.
pub spec fn carries_on(following: [Piece]) -> Bool {
  next = following.find_where(piece => ends_run(piece)) else return false
  is_wording(following[next]) and any last in 0..next {
    following[last] is :passage(_)
      and every at in last + 1..next { following[at] is :seam(_) | :line_break | :lead_in(_) }
  }
}

// The clauses and passages that a lead-in depends on. There are none if its sentence carries on
// after them, since it's then complete without them.
pub fn introduced(following: [Piece]) -> List<ClauseId> {
  claim every id: ClauseId {
    result.has(id) == (introduces(following, id) and not carries_on(following))
  }

  var run = List<ClauseId>(), is_mid_sentence = false
  for done, piece in following {
    invariant every at in 0..done { not ends_run(following[at]) }

    invariant is_mid_sentence == any last in 0..done {
      following[last] is :passage(_)
        and every at in last + 1..done { following[at] is :seam(_) | :line_break | :lead_in(_) }
    }

    match piece {
      :clause(id) | :passage(id) => {
        run.push(id)
        is_mid_sentence = piece is :passage(_)
      }
      :paragraph_break => is_mid_sentence = false
      :seam(_) | :line_break | :lead_in(_) => {}
      :closing(_) => break
      :words(_) | :blank(_, _) | :reference(_, _) | :list(_) => {
        if is_mid_sentence { return [] }
        break
      }
    }
  }

  run
}

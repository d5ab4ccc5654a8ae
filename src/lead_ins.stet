// Finds what a lead-in such as "We enclose:" introduces, and whether any of that is left. Here,
// `following` is the pieces that follow a lead-in in its own clause, passage or document.
import ./contents { fits, is_wording, may_be_left, part_in }
import ./selection { Fate }
import ./source { Place }
import ./template { ClauseId, Piece, Template }

spec fn ends_run(piece: Piece) -> Bool { is_wording(piece) or piece is :closing(_) }

// A lead-in introduces the clauses and passages before the next words, list or closing punctuation.
spec fn introduces(following: [Piece], id: ClauseId) -> Bool {
  any at in 0..following.size {
    part_in(following[at]) == id and every before in 0..at { not ends_run(following[before]) }
  }
}

// The last of them is a passage, and the next words or list follow it with no blank line.
spec fn carries_on(following: [Piece]) -> Bool {
  next = following.find_where(piece => ends_run(piece)) else return false
  is_wording(following[next]) and any last in 0..next {
    following[last] is :passage(_)
      and every at in last + 1..next { following[at] is :seam(_) | :line_break | :lead_in(_) }
  }
}

// The clauses and passages that a lead-in depends on. There are none if its sentence carries on
// after them, since it's then complete without them.
pub fn introduced(following: [Piece]) -> List<ClauseId> {
  claim every id: ClauseId {
    result.has(id) == (introduces(following, id) and not carries_on(following))
  }

  var run = List<ClauseId>(), is_mid_sentence = false
  for done, piece in following {
    invariant every at in 0..done { not ends_run(following[at]) }

    invariant is_mid_sentence == any last in 0..done {
      following[last] is :passage(_)
        and every at in last + 1..done { following[at] is :seam(_) | :line_break | :lead_in(_) }
    }

    match contents.role(piece) {
      :part(id) => {
        run.push(id)
        is_mid_sentence = piece is :passage(_)
      }
      :spacing => if piece is :paragraph_break { is_mid_sentence = false }
      :words if is_mid_sentence => return []
      :words | :closing => break
    }
  }

  run
}

// The lead-in introduces something, and nothing is left of it.
spec fn strands(parsed: Template, fates: [Fate], following: [Piece]) -> Bool {
  not carries_on(following)
    and (any id: ClauseId { introduces(following, id) })
    and every id: ClauseId {
      if introduces(following, id) { not may_be_left(parsed, fates, id) }
    }
}

// This is the rule as README.md gives it.
pub spec fn follows_up_lead_ins(parsed: Template, fates: [Fate], body: [Piece]) -> Bool {
  every at in 0..body.size {
    if body[at] is :lead_in(_) { not strands(parsed, fates, body[at + 1..]) }
  }
}

// The place of each lead-in in this body that breaks the rule.
pub fn stranded(parsed: Template, fates: [Fate], body: [Piece]) -> List<Place> {
  proved require fits(parsed, fates)
  claim (result.size == 0) == follows_up_lead_ins(parsed, fates, body)

  var places = List<Place>()
  for at, piece in body {
    invariant (places.size == 0) == every done in 0..at {
      if body[done] is :lead_in(_) { not strands(parsed, fates, body[done + 1..]) }
    }

    :lead_in(place) = piece else continue
    run = introduced(body[at + 1..])
    prove strands(parsed, fates, body[at + 1..])
      == (run.size > 0 and every id in run { not may_be_left(parsed, fates, id) })
    if not run.is_empty() and not run.any(id => contents.is_left(parsed, fates, id)) {
      places.push(place)
    }
  }

  places
}

// The template has a clause or a passage among these pieces, before their sentence is closed.
spec fn has_part_to_come(following: [Piece]) -> Bool {
  any at in 0..following.size {
    part_in(following[at]) is not none
      and every before in 0..at { following[before] is not :closing(_) }
  }
}

spec fn says_more(parsed: Template, fates: [Fate], following: [Piece]) -> Bool {
  any piece in following {
    is_wording(piece) or (part_in(piece) is some(id) and may_be_left(parsed, fates, id))
  }
}

// This is the harm that the rule is there to prevent: a clause that ends at "We enclose:". It says
// less than `follows_up_lead_ins`, but it doesn't use `introduces` or `carries_on`. So if a slip in
// the rule let that harm through, and the code had the same slip, only this would fail to prove.
pub spec fn never_ends_at_a_lead_in(parsed: Template, fates: [Fate], body: [Piece]) -> Bool {
  every at in 0..body.size {
    if body[at] is :lead_in(_) and has_part_to_come(body[at + 1..]) {
      says_more(parsed, fates, body[at + 1..])
    }
  }
}

pub proof fn rule_prevents_harm(parsed: Template, fates: [Fate], body: [Piece]) {
  require follows_up_lead_ins(parsed, fates, body)
  claim never_ends_at_a_lead_in(parsed, fates, body)

  prove every at in 0..body.size {
    if body[at] is :lead_in(_) and has_part_to_come(body[at + 1..]) {
      says_more(parsed, fates, body[at + 1..])
    }
  }
}

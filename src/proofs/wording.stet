// Lemmas that find one text inside another, for `has_each_kept_clause`.
part of wording

proof fn is_in_pieces(planned: Plan, owner: Int, pieces: [Piece], child: ClauseId) {
  require held(pieces).has(child), planned.fates.get(child) == :kept
  claim of_pieces(planned, owner, pieces).contains(of_child(planned, owner, child))
  decreases pieces.size

  (rest, last) = (pieces[..pieces.size - 1], pieces[pieces.size - 1])
  own = of_child(planned, owner, child)
  is_in_join(of_pieces(planned, owner, rest), of_piece(planned, owner, last), own)
  if not held_by(last).has(child) {
    is_in_pieces(planned, owner, rest, child)
  } else if last is :list(series) {
    items = kept_items(planned, series)
    prove items[..items.size].has(child)
    is_in_items(planned, owner, series, items.size, child)
  } else {
    prove appears_at(own, own, 0)
  }
}

proof fn is_in_items(planned: Plan, owner: Int, series: Series, count: Int, child: ClauseId) {
  require 0 <= count <= kept_items(planned, series).size,
    kept_items(planned, series)[..count].has(child)
  claim of_items(planned, owner, series, count).contains(of_child(planned, owner, child))
  decreases count

  item = kept_items(planned, series)[count - 1]
  own = of_child(planned, owner, child)
  before = of_items(planned, owner, series, count - 1)
  if item != child { is_in_items(planned, owner, series, count - 1, child) }
  prove appears_at(own, own, 0)
  is_in_join(before, of_child(planned, owner, item), own)
  is_in_join(before + of_child(planned, owner, item), series.conjunction.word.bytes, own)
}

proof fn is_in_join(left: [u8], right: [u8], part: [u8]) {
  claim if left.contains(part) or right.contains(part) { (left + right).contains(part) }

  prove appears_at(left + right, left, 0) and appears_at(left + right, right, left.size)

  is_in_part(left + right, left, part)
  is_in_part(left + right, right, part)
}

proof fn is_in_part(whole: [u8], middle: [u8], part: [u8]) {
  claim if whole.contains(middle) and middle.contains(part) { whole.contains(part) }

  prove every outer in 0..whole.size + 1 {
    every inner in 0..middle.size + 1 {
      if appears_at(whole, middle, outer) and appears_at(middle, part, inner) {
        appears_at(whole, part, outer + inner) and whole.contains(part)
      }
    }
  }
}

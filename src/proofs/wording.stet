// Lemmas that split a text, or find one inside another.
part of wording

proof fn ignores_leading_spaces(text: Str) {
  claim bare(text.trim_start()) == bare(text.bytes)
  claim unspaced(text.trim_start()) == unspaced(text.bytes)

  skipped = text.size - text.trim_start().size
  prove unspaced(text.bytes[..skipped]).size == 0
}

pub proof fn splits_at(words: Str, start: Str) {
  require words.starts_with(start)
  claim is_split_of(words.bytes, start.bytes, words[start.size..].trim_start().bytes)

  ignores_leading_spaces(words[start.size..])
}

proof fn is_in_pieces(planned: Plan, owner: Int, pieces: [Piece], child: ClauseId) {
  require held(pieces).has(child), planned.fates.get(child) == :kept
  claim of_pieces(planned, owner, pieces)
    .contains(of_child(planned, owner, child, word_for(planned, pieces, child)))
  decreases pieces.size

  (rest, last) = (pieces[..pieces.size - 1], pieces[pieces.size - 1])
  if not held_by(last).has(child) {
    is_in_pieces(planned, owner, rest, child)
  } else if last is :list(series) {
    items = kept_items(planned, series)
    is_in_items(planned, owner, series, items.size, child)
  }
}

proof fn is_in_items(planned: Plan, owner: Int, series: Series, count: Int, child: ClauseId) {
  require 0 <= count <= kept_items(planned, series).size,
    kept_items(planned, series)[..count].has(child)
  claim of_items(planned, owner, series, count)
    .contains(of_child(planned, owner, child, word_in_list(planned, series, child)))
  decreases count

  if kept_items(planned, series)[..count - 1].has(child) {
    is_in_items(planned, owner, series, count - 1, child)
  }
}

// What a document should say, for the claims in document.stet. Most is stated apart from spacing
// and from full stops, commas and semicolons, which depend on what was printed just before.
part proofs/wording

import ./layout { Paragraph }
import ./numbering
import ./outline { held, held_by }
import ./plan { Plan }
import ./template { ClauseId, Piece, Series }

// Each paragraph's number and words, one after another.
pub spec fn written(paragraphs: [Paragraph]) -> [u8] {
  last = paragraphs.last() else return []
  written(paragraphs[..paragraphs.size - 1]) + last.marker.bytes + last.text.bytes
}

pub spec fn bare(text: [u8]) -> [u8] {
  text.filter(byte => not byte.is_space() and byte is not '.' | ',' | ';')
}

pub spec fn unspaced(text: [u8]) -> [u8] { text.filter(byte => not byte.is_space()) }

// The two parts have all of the whole but its spacing.
pub spec fn is_split_of(whole: [u8], first: [u8], second: [u8]) -> Bool {
  bare(whole) == bare(first) + bare(second)
    and unspaced(whole) == unspaced(first) + unspaced(second)
}

// All that was written is still there, and what has been added after it reads as `text`.
pub spec fn adds(before: [Paragraph], after: [Paragraph], text: [u8]) -> Bool {
  written(before).is_prefix_of(written(after))
    and bare(written(after)) == bare(written(before)) + bare(text)
}

// What has been added is `text` with every mark that it has, after any comma that ends a list.
pub spec fn adds_whole(before: [Paragraph], after: [Paragraph], text: [u8]) -> Bool {
  unspaced(written(after)) == unspaced(written(before)) + unspaced(text)
    or unspaced(written(after)) == unspaced(written(before)) + ",".bytes + unspaced(text)
}

// The full number of the clause that has this label.
pub spec fn cited(planned: Plan, label: Text) -> [u8] {
  target = planned.template.labels.get(label) else return []
  some(some(number)) = planned.numbers.get(target) else return []
  numbering.in_full(number)
}

// A numbered clause begins with that same number, as it stands in the margin, and its heading.
pub spec fn number_and_heading(planned: Plan, id: Int) -> [u8] {
  clause = planned.template.clauses.get(id) else return []
  some(some(number)) = planned.numbers.get(id) else return []
  numbering.in_margin(number) + clause.heading.bytes
}

// The client's own words, or their choice as the template spells it.
pub spec fn answer_to(planned: Plan, name: Text) -> [u8] {
  answer = planned.answers.given.get(name) else return []
  question = planned.template.questions.get(name) else return []
  if question.choices.size == 0 { return answer.bytes }
  spelling = question.spellings.get(answer) else return []
  spelling.bytes
}

pub spec fn kept_items(planned: Plan, series: Series) -> [ClauseId] {
  series.items.filter(item => planned.fates.get(item) == :kept)
}

pub spec fn is_punctuated(paragraphs: [Paragraph]) -> Bool {
  paragraphs.last() is some(last) and last.text.bytes.last() is some('?' | '!')
}

// Exactly what a list prints after an item, which ends `paragraphs` and has `to_come` after it.
pub spec fn ending_after(paragraphs: [Paragraph], series: Series, to_come: Int) -> [u8] {
  if to_come == 0 { return [] }

  mark = match series.style {
    :run_in => if to_come == 1 { [] } else { ",".bytes }
    :numbered => if is_punctuated(paragraphs) { [] } else { ";".bytes }
  }

  mark + if to_come == 1 { " ".bytes + series.conjunction.word.bytes } else { [] }
}

// The word that a list opens with, if it has one for as many items as are left.
pub spec fn opening_word(planned: Plan, series: Series) -> [u8] {
  left = kept_items(planned, series).size
  if left < 2 { return [] }
  if series.conjunction is :either { return "either".bytes }
  if series.conjunction is :both and left < 3 { "both".bytes } else { [] }
}

// What a kept clause inside `owner` says, with any word that its list puts after its number. An
// omitted one says nothing.
pub spec fn of_child(planned: Plan, owner: Int, child: Int, word: [u8]) -> [u8] {
  decreases (max(planned.fates.size - owner, 0), 0, 0)

  if child <= owner or planned.fates.get(child) != :kept { return [] }
  number_and_heading(planned, child)
    + word
    + of_pieces(planned, child, planned.template.clauses[child].body)
}

// The first `count` of the items that are left, with any opening word in the first and the
// conjunction before the last, and neither anywhere else.
pub spec fn of_items(planned: Plan, owner: Int, series: Series, count: Int) -> [u8] {
  decreases (max(planned.fates.size - owner, 0), 1, max(count, 0))

  items = kept_items(planned, series)
  item = items.get(count - 1) else return []
  of_items(planned, owner, series, count - 1)
    + of_child(planned, owner, item, if count == 1 { opening_word(planned, series) } else { [] })
    + if count == items.size - 1 { series.conjunction.word.bytes } else { [] }
}

pub spec fn of_piece(planned: Plan, owner: Int, piece: Piece) -> [u8] {
  decreases (max(planned.fates.size - owner, 0), 2, 0)

  match piece {
    :words(words) | :closing(words) => words.bytes
    :blank(question, _) => answer_to(planned, question)
    :reference(label, _) => cited(planned, label)
    :clause(child) | :passage(child) => of_child(planned, owner, child, [])
    :list(series) => of_items(planned, owner, series, kept_items(planned, series).size)
    :seam(_) | :line_break | :paragraph_break | :lead_in(_) => []
  }
}

pub spec fn of_pieces(planned: Plan, owner: Int, pieces: [Piece]) -> [u8] {
  decreases (max(planned.fates.size - owner, 0), 3, pieces.size)

  last = pieces.last() else return []
  of_pieces(planned, owner, pieces[..pieces.size - 1]) + of_piece(planned, owner, last)
}

// All that's inside a clause, or for the root, the whole document.
pub spec fn of_body(planned: Plan, id: Int) -> [u8] {
  clause = planned.template.clauses.get(id) else return []
  of_pieces(planned, id, clause.body)
}

// The opening word of the list among these pieces whose first kept item is `child`, if there is
// one.
spec fn word_for(planned: Plan, pieces: [Piece], child: ClauseId) -> [u8] {
  last = pieces.last() else return []
  if not held_by(last).has(child) { return word_for(planned, pieces[..pieces.size - 1], child) }
  if last is :list(series) { word_in_list(planned, series, child) } else { [] }
}

spec fn word_in_list(planned: Plan, series: Series, item: ClauseId) -> [u8] {
  if kept_items(planned, series).first() == item { opening_word(planned, series) } else { [] }
}

// No kept clause is lost: the document has it whole, under the number that its references show.
// Only its list's opening word can come between the two.
pub proof fn has_each_kept_clause(planned: Plan, id: ClauseId) {
  require 0 < id < planned.fates.size, planned.fates[id] == :kept

  spec parent = outline.parent_of(planned.template.clauses[id])
  spec word = word_for(planned, planned.template.clauses[parent].body, id)
  claim of_body(planned, template.root)
    .contains(number_and_heading(planned, id) + word + of_body(planned, id))

  decreases id

  is_in_pieces(planned, parent, planned.template.clauses[parent].body, id)
  if parent > 0 { has_each_kept_clause(planned, parent) }
}

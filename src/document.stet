// Writes out the words of the document.
import ./joins { Sequel, Side, Voice }
import ./layout { Paragraph }
import ./numbering
import ./outline
import ./plan { Plan }
import ./punctuation
import ./template { ClauseId, Series }
import ./wording { adds, written }

// Where the next words go.
type Flow =
  | open        // In the last paragraph.
  | closed      // In a new paragraph.
  | after_list  // In a new one too, but the last is a list's last item, and has no punctuation yet.

type Writer {
  paragraphs: List<Paragraph> = [],
  flow: Flow = :closed,
  end: Side = :free,  // How the open paragraph ends.
}

fn Writer.last_text(self) -> edit Text { @paragraphs[@paragraphs.size - 1].text }

fn Writer.has_open_words(self) -> Bool { @flow is :open and not @last_text().is_empty() }

// Adds to the last paragraph.
fn Writer.append(edit self, text: Str, voice: Voice) {
  claim adds(old @paragraphs, @paragraphs, text.bytes)
  claim if voice is :client or not text.starts_with(".") {
    written(@paragraphs) == written(old @paragraphs) + text.bytes
  }

  if text.is_empty() { return }

  is_doubled = joins.doubles_full_stop(@last_text(), text, voice)
  @last_text().add(if is_doubled { text[1..] } else { text })
  @end = joins.side_after(text, voice)
}

// Closes a numbered item with punctuation that comes from its list, and not from the template.
fn Writer.close_item(edit self, ending: Str) {
  claim adds(old @paragraphs, @paragraphs, ending.bytes)
  claim @flow is :closed
  claim if ending == "," and not wording.is_punctuated(old @paragraphs) {
    written(@paragraphs) == written(old @paragraphs) + ",".bytes
  }

  // After a question or an exclamation, the last item gets no comma or full stop.
  claim if wording.is_punctuated(old @paragraphs) and (ending == "," or ending == ".") {
    written(@paragraphs) == written(old @paragraphs)
  }

  @append(punctuation.fit_ending(@last_text(), ending), :template)
  @flow = :closed
}

fn Writer.close_list(edit self, sequel: Sequel) { @close_item(sequel.list_mark) }

fn Writer.end_paragraph(edit self) {
  claim adds(old @paragraphs, @paragraphs, [])
  claim if wording.is_punctuated(old @paragraphs) {
    written(@paragraphs) == written(old @paragraphs)
  }

  match @flow {
    // A number that has no words yet stays open, so that they go beside it.
    :open => if @has_open_words() { @flow = :closed }
    :closed => {}
    :after_list => @close_list(:paragraph_end)
  }
}

fn Writer.begin(edit self, take paragraph: Paragraph, voice: Voice) {
  claim adds(
    old @paragraphs,
    @paragraphs,
    (old paragraph).marker.bytes + (old paragraph).text.bytes,
  )

  claim if old @flow is :closed {
    written(@paragraphs)
      == written(old @paragraphs) + (old paragraph).marker.bytes + (old paragraph).text.bytes
  }

  @end_paragraph()
  @end = joins.side_after(paragraph.text, voice)
  @paragraphs.push(paragraph)
  @flow = :open
}

// Returns the part of these words that moves up to a numbered list's last item, and the rest.
fn split_after_list(words: Str, voice: Voice) -> (Str, Str) {
  claim wording.is_split_of(words.bytes, result.0.bytes, result.1.bytes)

  start = joins.attached_start(words, voice)
  proof wording.splits_at(words, start)
  (start, words[start.size..].trim_start())
}

fn Writer.add_words(edit self, words: Str, depth: Size, voice: Voice) {
  claim adds(old @paragraphs, @paragraphs, words.bytes)
  claim if voice is :client {
    wording.adds_whole(old @paragraphs, @paragraphs, words.bytes)
  }

  claim if words.get(0) is none | some('0'..='9' | '-') {
    written(@paragraphs).ends_with(words.bytes)
  }

  // No comma comes between a question and the words that carry its sentence on.
  claim if wording.is_punctuated(old @paragraphs)
      and words.get(0) is some(first)
      and first.is_letter() {
    written(@paragraphs) == written(old @paragraphs) + words.bytes
  }

  match @flow {
    :open => @append(words, voice)
    :closed => @begin(Paragraph { depth, text: words }, voice)
    :after_list => {
      (start, rest) = split_after_list(words, voice)
      @close_list(if start.is_empty() { :words } else { :punctuation })
      @append(start, voice)
      if not rest.is_empty() { @begin(Paragraph { depth, text: rest }, voice) }
    }
  }
}

fn Writer.add_seam(edit self, start: Side) {
  if @has_open_words() and joins.is_spaced(@end, start) { @append(" ", :template) }
}

// A numbered list ends here, so that nothing on the new line can move up to its last item.
fn Writer.add_line_break(edit self, is_in_item: Bool) {
  claim adds(old @paragraphs, @paragraphs, [])

  match @flow {
    :open => if @has_open_words() { @append("\n", :template) }
    :closed => {}
    :after_list => @close_list(if is_in_item { :bar_in_item } else { :bar })
  }
}

// The item's first line brings the space that follows the word.
fn Writer.add_opening_word(edit self, word: Str, depth: Size) {
  claim adds(old @paragraphs, @paragraphs, word.bytes)

  if word.is_empty() { return }

  @add_seam(:free)
  @add_words(word, depth, :template)
}

fn Writer.add_answer(edit self, planned: Plan, question: Text, depth: Size) {
  claim adds(old @paragraphs, @paragraphs, wording.answer_to(planned, question))
  claim wording.adds_whole(old @paragraphs, @paragraphs, wording.answer_to(planned, question))

  @add_words(planned.printed_answer(question), depth, :client)
}

fn Writer.add_reference(edit self, planned: Plan, label: Text, depth: Size) {
  claim adds(old @paragraphs, @paragraphs, wording.cited(planned, label))

  // The number is printed exactly, with its full stops.
  claim written(@paragraphs).ends_with(wording.cited(planned, label))

  proof numbering.begins_with_its_count(planned.number(planned.template.target(label)))
  @add_words(numbering.citation(planned.number(planned.template.target(label))), depth, :template)
}

fn Writer.add_body(edit self, planned: Plan, id: ClauseId, depth: Size) {
  claim adds(old @paragraphs, @paragraphs, wording.of_body(planned, id))

  body = planned.template.clauses[id].body
  proof outline.holds_its_children(planned.template, id)
  for done, piece in body {
    invariant adds(old @paragraphs, @paragraphs, wording.of_pieces(planned, id, body[..done]))

    spec before = @paragraphs
    match piece {
      :words(words) | :closing(words) => @add_words(words, depth, :template)
      :blank(question, _) => @add_answer(planned, question, depth)
      :reference(label, _) => @add_reference(planned, label, depth)
      :seam(start) => @add_seam(start)
      :line_break => @add_line_break(planned.template.clauses[id].kind.is_item)
      :paragraph_break => @end_paragraph()
      :lead_in(_) => {}
      :list(series) => @add_list(planned, proof_only(id), series, depth)
      :passage(child) => if planned.is_kept(child) { @add_body(planned, child, depth) }
      :clause(child) => {
        if planned.is_kept(child) { @add_numbered(planned, child) }
        @end_paragraph()
      }
    }

    prove adds(before, @paragraphs, wording.of_piece(planned, id, piece))

    // This is a rule, and not a hint: however a blank is filled, its answer loses no mark.
    prove if piece is :blank(question, _) {
      wording.adds_whole(before, @paragraphs, wording.answer_to(planned, question))
    }
  }
}

fn Writer.add_numbered(edit self, planned: Plan, id: ClauseId, opening_word: Str = "") {
  claim adds(
    old @paragraphs,
    @paragraphs,
    wording.number_and_heading(planned, id) + opening_word.bytes + wording.of_body(planned, id),
  )

  number = planned.number(id)
  heading = planned.template.clauses[id].heading
  marker = numbering.marker(number)
  @begin(Paragraph { depth: number.size, marker, text: heading }, :template)
  @end_paragraph()
  @add_opening_word(opening_word, number.size)
  @add_body(planned, id, number.size)
}

fn Writer.add_separator(edit self, series: Series, position: Size, count: Size) {
  claim adds(
    old @paragraphs,
    @paragraphs,
    if position == count - 2 { series.conjunction.word.bytes } else { [] },
  )

  claim written(@paragraphs)
    == written(old @paragraphs)
      + wording.ending_after(old @paragraphs, series, count - 1 - position)

  separator = punctuation.separator(position, count, series.style, series.conjunction)
  prove wording.bare(separator.bytes)
    == if position == count - 2 { wording.bare(series.conjunction.word.bytes) } else { [] }
  match series.style {
    :run_in => @append(separator, :template)
    :numbered => @close_item(separator)
  }
}

fn Writer.add_list(
  edit self,
  planned: Plan,
  owner: ProofOnly<ClauseId>,
  series: Series,
  depth: Size,
) {
  proved require every item in series.items {
    owner < item < planned.fates.size
      and planned.template.clauses[item].kind.is_numbered == (series.style is :numbered)
  }

  claim adds(
    old @paragraphs,
    @paragraphs,
    wording.of_items(planned, owner, series, wording.kept_items(planned, series).size),
  )

  items = series.items.filter(item => planned.is_kept(item))
  prove items == wording.kept_items(planned, series)
  for position, item in items {
    invariant adds(old @paragraphs, @paragraphs, wording.of_items(planned, owner, series, position))

    opening_word = punctuation.opening_word(position, items.size, series.conjunction)
    prove opening_word.bytes
      == if position == 0 { wording.opening_word(planned, series) } else { [] }
    spec start = @paragraphs
    match series.style {
      :run_in => {
        @add_opening_word(opening_word, depth)
        @add_body(planned, item, depth)
      }
      :numbered => @add_numbered(planned, item, opening_word)
    }

    prove adds(start, @paragraphs, wording.of_child(planned, owner, item, opening_word.bytes))
    spec before = @paragraphs
    @add_separator(series, position, items.size)

    // This is a rule, and not a hint: each item is followed by exactly the right punctuation.
    prove written(@paragraphs)
      == written(before) + wording.ending_after(
        before,
        series,
        wording.kept_items(planned, series).size - 1 - position,
      )
  }

  if series.style is :numbered { @flow = :after_list }
}

pub fn paragraphs(planned: Plan) -> List<Paragraph> {
  claim adds([], result, wording.of_body(planned, template.root))

  var writer = Writer {}
  writer.add_body(planned, template.root, 0)
  writer.end_paragraph()
  writer.paragraphs
}

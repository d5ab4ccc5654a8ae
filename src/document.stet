// Writes out the words of the document.
import ./layout { Paragraph }
import ./numbering
import ./plan { Plan }
import ./punctuation
import ./template { ClauseId, Series }

// Whether the next words go in the last paragraph.
type Flow = open | closed

type Writer { paragraphs: List<Paragraph> = [], flow: Flow = :closed }

fn Writer.last_text(self) -> edit Text { @paragraphs[@paragraphs.size - 1].text }

fn Writer.has_open_words(self) -> Bool { @flow is :open and not @last_text().is_empty() }

fn Writer.begin(edit self, take paragraph: Paragraph) {
  @paragraphs.push(paragraph)
  @flow = :open
}

fn Writer.add_words(edit self, words: Str, depth: Size) {
  if @flow is :closed { @begin(Paragraph { depth }) }

  // The full stop of "Acme Ltd." can end the sentence too.
  is_second_stop =
    @last_text().ends_with(".") and words.starts_with(".") and not words.starts_with("..")
  @last_text().add(if is_second_stop { words[1..] } else { words })
}

// A number that has no words yet stays open, so that they go beside it.
fn Writer.end_paragraph(edit self) {
  if @has_open_words() { @flow = :closed }
}

fn Writer.add_body(edit self, planned: Plan, id: ClauseId, depth: Size) {
  for piece in planned.template.clauses[id].body {
    match piece {
      :words(words) => @add_words(words, depth)
      :blank(question, _) => @add_words(planned.answer(question), depth)
      :reference(label, _) =>
        @add_words(numbering.citation(planned.number(planned.template.target(label))), depth)
      :space => if @has_open_words() and not @last_text().ends_with("(") { @add_words(" ", depth) }
      :line_break => if @has_open_words() { @add_words("\n", depth) }
      :paragraph_break => @end_paragraph()
      :list(series) => @add_list(planned, series, depth)
      :passage(child) => if planned.is_kept(child) { @add_body(planned, child, depth) }
      :clause(child) => if planned.is_kept(child) {
        @add_clause(planned, child)
      } else {
        @end_paragraph()
      }
    }
  }
}

fn Writer.add_clause(edit self, planned: Plan, id: ClauseId) {
  number = planned.number(id)
  heading = planned.template.clauses[id].heading
  @begin(Paragraph { depth: number.size, marker: numbering.marker(number), text: heading })
  @end_paragraph()
  @add_body(planned, id, number.size)
  @flow = :closed
}

fn Writer.add_list(edit self, planned: Plan, series: Series, depth: Size) {
  items = series.items.filter(item => planned.is_kept(item))
  for position, item in items {
    @add_body(planned, item, depth)
    @last_text().add(punctuation.separator(position, items.size, series.style, series.conjunction))
  }
}

pub fn paragraphs(planned: Plan) -> List<Paragraph> {
  var writer = Writer {}
  writer.add_body(planned, template.root, 0)
  writer.paragraphs
}

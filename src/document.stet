// Writes out the words of the document.
import ./layout { Paragraph }
import ./numbering
import ./plan { Plan }
import ./prose
import ./punctuation
import ./template { ClauseId, Series }

// Where the next words go.
type Flow =
  | open        // In the last paragraph.
  | closed      // In a new paragraph.
  | after_list  // In a new one too, but the last is a list's last item, and has no punctuation yet.

type Writer { paragraphs: List<Paragraph> = [], flow: Flow = :closed }

fn Writer.last_text(self) -> edit Text { @paragraphs[@paragraphs.size - 1].text }

fn Writer.has_open_words(self) -> Bool { @flow is :open and not @last_text().is_empty() }

// Adds to the last paragraph. The full stop of "Acme Ltd." can end the sentence too.
fn Writer.append(edit self, text: Str) {
  is_second_stop =
    @last_text().ends_with(".") and text.starts_with(".") and not text.starts_with("..")
  @last_text().add(if is_second_stop { text[1..] } else { text })
}

fn Writer.close_with(edit self, mark: Str) {
  @append(mark)
  @flow = :closed
}

// Closes a numbered item with punctuation that comes from its list, and not from the template.
fn Writer.close_item(edit self, ending: Str) {
  @close_with(punctuation.fit_ending(@last_text(), ending))
}

fn Writer.end_paragraph(edit self) {
  match @flow {
    // A number that has no words yet stays open, so that they go beside it.
    :open => if @has_open_words() { @flow = :closed }
    :closed => {}
    :after_list => @close_item(".")
  }
}

fn Writer.begin(edit self, take paragraph: Paragraph) {
  @end_paragraph()
  @paragraphs.push(paragraph)
  @flow = :open
}

fn Writer.add_words(edit self, words: Str, depth: Size) {
  match @flow {
    :open => @append(words)
    :closed => @begin(Paragraph { depth, text: words })
    :after_list => {
      mark = prose.leading_punctuation(words)
      if mark.is_empty() { @close_item(",") } else { @close_with(mark) }
      rest = words[mark.size..].trim_start()
      if not rest.is_empty() { @begin(Paragraph { depth, text: rest }) }
    }
  }
}

fn Writer.add_body(edit self, planned: Plan, id: ClauseId, depth: Size) {
  for piece in planned.template.clauses[id].body {
    match piece {
      :words(words) => @add_words(words, depth)
      :blank(question, _) => @add_words(planned.printed_answer(question), depth)
      :reference(label, _) =>
        @add_words(numbering.citation(planned.number(planned.template.target(label))), depth)
      :space => if @has_open_words() and not @last_text().ends_with("(") { @append(" ") }
      :line_break => if @has_open_words() { @append("\n") }
      :paragraph_break => @end_paragraph()
      :lead_in(_) => {}
      :list(series) => @add_list(planned, series, depth)
      :passage(child) => if planned.is_kept(child) { @add_body(planned, child, depth) }
      :clause(child) => {
        if planned.is_kept(child) { @add_numbered(planned, child) }
        @end_paragraph()
      }
    }
  }
}

fn Writer.add_numbered(edit self, planned: Plan, id: ClauseId) {
  number = planned.number(id)
  heading = planned.template.clauses[id].heading
  @begin(Paragraph { depth: number.size, marker: numbering.marker(number), text: heading })
  @end_paragraph()
  @add_body(planned, id, number.size)
}

fn Writer.add_list(edit self, planned: Plan, series: Series, depth: Size) {
  items = series.items.filter(item => planned.is_kept(item))
  for position, item in items {
    separator = punctuation.separator(position, items.size, series.style, series.conjunction)
    match series.style {
      :run_in => {
        @add_body(planned, item, depth)
        @append(separator)
      }
      :numbered => {
        @add_numbered(planned, item)
        @close_item(separator)
      }
    }
  }

  if series.style is :numbered { @flow = :after_list }
}

pub fn paragraphs(planned: Plan) -> List<Paragraph> {
  var writer = Writer {}
  writer.add_body(planned, template.root, 0)
  writer.end_paragraph()
  writer.paragraphs
}

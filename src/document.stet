// Writes out the words of the document.
import ./layout { Paragraph }
import ./numbering { Number }
import ./template { ClauseId, Template }

// Whether the next words go in the last paragraph.
type Flow = open | closed

type Writer { paragraphs: List<Paragraph> = [], flow: Flow = :closed }

fn Writer.last_text(self) -> edit Text { @paragraphs[@paragraphs.size - 1].text }

fn Writer.has_open_words(self) -> Bool { @flow is :open and not @last_text().is_empty() }

fn Writer.begin(edit self, take paragraph: Paragraph) {
  @paragraphs.push(paragraph)
  @flow = :open
}

fn Writer.add_words(edit self, words: Str, depth: Size) {
  if @flow is :closed { @begin(Paragraph { depth }) }
  @last_text().add(words)
}

// A number that has no words yet stays open, so that they go beside it.
fn Writer.end_paragraph(edit self) {
  if @has_open_words() { @flow = :closed }
}

fn Writer.add_body(edit self, source: Template, numbers: [Number?], id: ClauseId, depth: Size) {
  for piece in source.clauses[id].body {
    match piece {
      :words(words) => @add_words(words, depth)
      :space => if @has_open_words() and not @last_text().ends_with("(") { @add_words(" ", depth) }
      :line_break => if @has_open_words() { @add_words("\n", depth) }
      :paragraph_break => @end_paragraph()
      :clause(child) => @add_clause(source, numbers, child)
    }
  }
}

fn Writer.add_clause(edit self, source: Template, numbers: [Number?], id: ClauseId) {
  number = numbers[id] else panic("a clause has a number")
  @begin(Paragraph {
    depth: number.size,
    marker: numbering.marker(number),
    text: source.clauses[id].heading,
  })

  @end_paragraph()
  @add_body(source, numbers, id, number.size)
  @flow = :closed
}

pub fn paragraphs(source: Template) -> List<Paragraph> {
  var writer = Writer {}
  writer.add_body(
    source,
    numbering.assign(source.clauses.map(clause => clause.depth)),
    template.root,
    0,
  )
  writer.paragraphs
}

// Checks which lead-ins stop a document, on generated templates. The rule is taken from README.md,
// and is applied to the lines as they're written, with none of the program's code.
import ./helpers

// Each is the name of a question, which is answered as its name says.
type Fate = kept | omitted | undecided

const questions = """
  @question kept (yes/no): ?
  @question omitted (yes/no): ?
  @question undecided (yes/no): ?
  @question label: ?

  """

const replies = "kept: yes\nomitted: no\nlabel: Enclosed:"

// Any of these ends a run. One that begins by closing the sentence doesn't carry it on.
table Wording      | text: Str         | is_lead_in: Bool | has_words: Bool | carries_on: Bool {
  colon            | "We enclose:"     | true             | true            | true
  colon_on_new_row | "| We enclose:"   | true             | true            | true
  colon_past_blank | "\{label} here:"  | true             | true            | true
  colon_inside     | "Note: a copy"    | false            | true            | true
  colon_in_answer  | "\{label}"        | false            | true            | true
  lone_colon       | ":"               | true             | false           | false
  full_stop        | "."               | false            | false           | false
  semicolon        | ";"               | false            | false           | false
  barred_marks     | "| )?"            | false            | false           | false
  next_sentence    | ". Please reply." | false            | true            | false
  quoted_end       | ".”Then"          | false            | true            | false
  closing_quote    | "”"               | false            | false           | false
  apostrophe       | "’s."             | false            | true            | true
  after_comma      | ", and a report"  | false            | true            | true
  decimal          | ".5 acres"        | false            | true            | true
  dotted_line      | "........"        | false            | true            | true
}

table Gap           | text: Str   | is_blank: Bool {
  no_gap            | ""          | false
  comment           | "// So:\n"  | false
  blank             | "\n"        | true
  blank_and_comment | "\n// So\n" | true
}

type Content =
  | phrase(Fate)  // A passage of one line.
  | passage(Fate, List<Row>)
  | clause(Fate, List<Row>)
  | words(Wording)
  | list
  | question
  | requirement
  | why
  | bar

data Row { above: Gap, content: Content }

fn Row.ends_run(self) -> Bool { @content is :words(_) | :list }

fn Row.is_part(self) -> Bool { @content is :phrase(_) | :passage(_, _) | :clause(_, _) }

// A clause or a passage has to hold something, so one that was drawn without is given words.
fn filled(rows: [Row]) -> List<Row> {
  var all = copy rows
  if not rows.any(row => row.ends_run() or row.is_part()) {
    all.push(Row { above: :no_gap, content: :words(:colon_inside) })
  }

  all
}

fn Row.may_be_left(self) -> Bool {
  match @content {
    :words(wording) => wording.has_words
    :list => true
    :question | :requirement | :why | :bar => false
    :phrase(fate) | :clause(fate, _) => fate is not :omitted
    :passage(fate, inner) =>
      fate is :undecided or (fate is :kept and filled(inner).any(row => row.may_be_left()))
  }
}

fn stops_lead_in(below: [Row]) -> Bool {
  end = below.find_where(row => row.ends_run()) else below.size
  last = below[..end].find_last_where(row => row.is_part()) else return false
  carries_on = below[last].content is not :clause(_, _)
    and end < below.size
    and (if below[end].content is :words(wording) { wording.carries_on } else { true })
    and not below[last + 1..end + 1].any(row => row.above.is_blank)

  not carries_on and not below[..end].any(row => row.may_be_left())
}

// Writes a template, and notes the line of each lead-in that should stop it.
type Author { text: Text = questions, stopping: List<Int> = [] }

fn Author.rows(edit self, rows: [Row], indent: Str, is_in_document: Bool) {
  for index, row in rows {
    @text.add(row.above.text + indent)
    line = @text.count("\n") + 1
    label = "n{@text.size}"
    match row.content {
      :words(wording) => {
        @text.add("{wording.text}\n")
        if wording.is_lead_in and is_in_document and stops_lead_in(rows[index + 1..]) {
          @stopping.push(line)
        }
      }
      :list => @text.add("@list and\n{indent} @item {label}: item\n")
      :why if not indent.is_empty() => @text.add("@why As follows:\n")
      :question | :why => @text.add("@question {label}: Which of these:\n")
      :requirement => @text.add("@require kept: As follows:\n")
      :bar => @text.add("|\n")
      :phrase(fate) => @text.add("@passage {label} if {fate.name}: a copy\n")
      :passage(fate, inner) | :clause(fate, inner) => {
        @text.add(
          if row.content is :clause(_, _) {
            "@clause {label} if {fate.name}: Heading:\n"
          } else {
            "@passage {label} if {fate.name}\n"
          }
        )

        @rows(filled(inner), "{indent} ", is_in_document and fate is :kept)
      }
    }
  }
}

fn compare(rows: [Row]) {
  var author = Author {}
  author.rows(rows, "", true)

  reported = helpers.stops(author.text, replies).lines().filter_map(line => {
    place = try line.strip_suffix(": nothing is left of what this line introduces for this client")
    place.trim_prefix("t:").to_int()
  })

  expect (author.text, reported.sorted()) == (author.text, author.stopping.sorted())
}

const lead_in = Row { above: :no_gap, content: :words(:colon) }
const omitted = Row { above: :no_gap, content: :phrase(:omitted) }

type Rows = List<Row> where it.size <= 8

// The lead-in and the omitted passage make it likely that the drawn rows decide something.
test "a lead-in stops the document just when nothing that it introduces is left" (rows: Rows) {
  for at in 0..=rows.size {
    compare(rows[..at] + [lead_in] + rows[at..])
    compare(rows[..at] + [omitted] + rows[at..])
    for above in Gap.all {
      both = rows[..at] + [lead_in, Row { ..omitted, above }] + rows[at..]
      compare(both)
      compare([lead_in, Row { above, content: :passage(:kept, both[at + 1..]) }])
      compare([Row { above, content: :clause(:kept, both) }])
    }
  }
}

test "before any two short rows, a lead-in stops the document just when the rule says so" {
  var contents: List<Content> = [:list, :question, :requirement, :bar]
  contents.extend(Wording.all.map(wording => Content.words(wording)))
  for fate in Fate.all {
    for inner in [lead_in, omitted, Row { above: :no_gap, content: :words(:full_stop) }] {
      contents.extend([Content.passage(fate, [inner]), :clause(fate, [inner])])
    }
  }

  rows =
    contents.flat_map(content => [Row { above: :no_gap, content }, Row { above: :blank, content }])
  for first in rows {
    for second in rows {
      compare([lead_in, first, second])
      compare([lead_in, omitted, first, second])
    }
  }
}

// Turns a template's lines into its clauses. It finds the mistakes that don't depend on a client.
import scan
import ./answers { Question }
import ./comments
import ./condition { Condition }
import ./condition_syntax
import ./dangling
import ./directives { Directive }
import ./names
import ./outline { has_grown, held, is_open, is_well_formed, kinds_agree }
import ./prose
import ./punctuation { Conjunction, Style }
import ./source { Line, Place }
import ./template { Clause, ClauseId, Kind, Piece, Requirement, Series, Template }

const blanks = ascii_set(" \t")

// The nested lines of one of a template's files.
pub fn lines_of(file: Str, contents: Str) -> List<Line> {
  var lines = source.flat_lines(file, contents)
  at = lines.find_where(comments.is_left_behind) else return source.nested(lines)
  mistake = lines[at].place.mistake(
    "this line is indented under a clause, passage or item that's commented out. Comment this line out too, or move the comment"
  )

  // A mistake in the indentation above that line comes first.
  lines.truncate(at)
  _ = source.nested(lines)
  fail mistake
}

pub fn refuse_children(line: Line) {
  if line.children.first() is some(child) {
    fail child.place.mistake("this line is indented, but the line above it can't hold others")
  }
}

// Parses the "(yes/no)" of a question, after its left bracket. Returns each choice's spelling.
fn parse_choices(text: Str, place: Place) -> Map<Text, Text> {
  listed = text.trim().strip_suffix(")") else fail place.mistake("expected ) after the choices")
  written = listed.split('/').list()
  spellings = Map.of(written, choice => (names.parse(choice, "a choice", place), "{choice.trim()}"))
  if written.size < 2 or spellings.size < written.size {
    fail place.mistake("expected two or more different choices, as in (yes/no)")
  }

  spellings
}

fn add_question(edit parsed: Template, line: Line, header: Str) {
  refuse_children(line)
  (before_colon, after_colon) = header.cut(':')
  (before_bracket, after_bracket) = before_colon.cut('(')
  name = names.parse(before_bracket, "a question's name", line.place)
  spellings = if after_bracket is some(text) { parse_choices(text, line.place) } else { Map() }
  choices = spellings.keys()
  if condition_syntax.keywords.has(name)
      or choices.any(choice => condition_syntax.keywords.has(choice)) {
    fail line.place.mistake("and, or, not and is can't be the names of questions or choices")
  }

  wording = (after_colon else "").trim()
  if wording.is_empty() {
    fail line.place.mistake("expected a colon, and then the question")
  }

  // Two files may each declare a question that they share, as long as they agree in all but the
  // choices' capitals.
  question = Question { wording, choices, spellings, place: line.place }
  first = parsed.questions.get_or_insert(name, question)
  if first.wording != wording or first.choices != choices {
    fail line.place.mistake("{name} is a different question at {first.place}")
  }
}

fn parse_words(parsed: Template, text: Str, place: Place) -> List<Piece> {
  claim if succeeds { prose.is_prose(result) }
  claim if succeeds { held(result).size == 0 }

  pieces = prose.parse_line(text, place)
  for piece in pieces {
    if piece is :blank(name, _) { _ = answers.declared(parsed.questions, name, place) }
  }

  pieces
}

// What follows a directive, as in "garden if has_garden: The garden".
data Header { label: Text, condition: Condition?, words: Text }

fn parse_header(parsed: Template, text: Str, place: Place) -> Header {
  (before_colon, after_colon) = text.cut(':')
  end = before_colon.bytes.find_in(blanks) else before_colon.size
  label = names.parse(before_colon[..end], "a label", place)
  if parsed.labels.get(label) is some(first) {
    fail place.mistake("the label {label} is already used at {parsed.clauses[first].place}")
  }

  words = source.trim(after_colon else "")
  var input = scan.new(before_colon[end..])
  if input.skip_to_token() is none { return Header { label, condition: none, words } }
  if not input.eat_keyword("if", names.characters) {
    fail place.mistake("expected \"if\" or a colon after the label {label}")
  }

  after_if = before_colon[end + input.offset()..]
  Header { label, condition: condition_syntax.parse(after_if, parsed.questions, place), words }
}

fn check_item_edges(item: Line, first_words: Str, body: [Piece]) {
  var lines = item.children
    .filter(line => directives.split(line) is not some((:why, _)))
    .map(line => (line.text[..], line.place))
  if not first_words.is_empty() { lines.insert(0, (first_words, item.place)) }

  advice = "punctuation, \"and\" or \"or\", which the list supplies"
  if lines.first_where(((text, _)) => text != "|") is some((text, place))
      and dangling.is_at_line_start(text) {
    fail place.mistake("an item can't begin with {advice}")
  }

  if lines.last() is some((text, place))
      and body.last() is not some(:list(_))
      and dangling.is_at_line_end(text) {
    fail place.mistake(
      "an item can't end with {advice}. For an abbreviation's full stop, write \\."
    )
  }
}

fn add_why(edit clause: Clause, line: Line, text: Str) {
  refuse_children(line)
  if clause.condition is none {
    fail line.place.mistake("@why has to be indented under something that has an \"if\"")
  }

  if text.is_empty() { fail line.place.mistake("expected a reason after @why") }
  clause.why.push(text)
}

fn parse_requirement(parsed: Template, line: Line, text: Str) -> Requirement {
  refuse_children(line)
  (before_colon, after_colon) = text.cut(':')
  if before_colon.is_blank() {
    fail line.place.mistake("expected a condition after @require")
  }

  condition = condition_syntax.parse(before_colon, parsed.questions, line.place)
  words = source.trim(after_colon else "")
  if words.is_empty() {
    fail line.place.mistake("expected a colon, and then what to say if this isn't met")
  }

  Requirement { condition, words, place: line.place }
}

fn add_clause(
  edit parsed: Template,
  line: Line,
  kind: Kind,
  text: Str,
  owner: ClauseId,
) -> ClauseId {
  proved require is_open(parsed, owner)
  claim if succeeds {
    is_open(parsed, owner)
      and has_grown(old parsed.clauses, parsed.clauses, owner, [result])
      and parsed.clauses[result].kind == kind
  }

  header = parse_header(parsed, text, line.place)
  id = parsed.clauses.size
  depth = parsed.clauses[owner].depth + if kind.is_numbered { 1 } else { 0 }
  parsed.labels[header.label] = id
  parsed.clauses.push(Clause {
    label: header.label,
    kind,
    place: line.place,
    parent: owner,
    depth,
    condition: header.condition,
  })

  spec opened = parsed.clauses

  var body = List<Piece>()
  if kind is :clause {
    parsed.clauses[id].heading = prose.parse_heading(header.words, line.place)
  } else if not header.words.is_empty() {
    body = parse_words(parsed, header.words, line.place)
  }

  body.append(parse_body(edit parsed, line.children, id))
  prove has_grown(opened, parsed.clauses, id, held(body)) and kinds_agree(parsed.clauses, body)
  if body.all(piece => piece is :paragraph_break) {
    fail line.place.mistake("{header.label} has no words. Indent them under this line")
  }

  if kind.is_item {
    proof filter_flat_map(
      body,
      piece => piece is not :paragraph_break,
      piece => outline.held_by(piece),
    )
    body.retain(piece => piece is not :paragraph_break)
    check_item_edges(line, header.words, body)
  }

  spec unfinished = parsed.clauses
  parsed.clauses[id].body = body
  proof outline.finishes(old parsed.clauses, opened, unfinished, parsed.clauses, owner)
  id
}

fn parse_list(
  edit parsed: Template,
  line: Line,
  style: Style,
  word: Str,
  owner: ClauseId,
) -> Series {
  proved require is_open(parsed, owner)
  claim if succeeds {
    is_open(parsed, owner)
      and has_grown(old parsed.clauses, parsed.clauses, owner, result.items)
      and kinds_agree(parsed.clauses, [:list(result)])
  }

  conjunction = Conjunction.from_keyword(word)
    else fail line.place.mistake("expected just \"and\", \"or\", \"either\" or \"both\"")

  if line.children.is_empty() {
    fail line.place.mistake("expected an @item indented under this line")
  }

  kind: Kind = if style is :numbered { :numbered_item } else { :run_in_item }
  var items = List<ClauseId>()
  for child in line.children {
    invariant is_open(parsed, owner) and has_grown(old parsed.clauses, parsed.clauses, owner, items)

    some((:item, rest)) = directives.split(child) else fail child.place.mistake("expected an @item")
    items.push(add_clause(edit parsed, child, kind, rest, owner))
  }

  Series { style, conjunction, items, place: line.place }
}

// An item is a part of one sentence, so it holds only words and lists.
table can_hold(kind: Kind, directive: Directive) -> Bool {
  :document or :clause or :passage | _             => true
  _                                | :list or :why => true
  :numbered_item                   | :numbered     => true
  _                                | _             => false
}

fn parse_body(edit parsed: Template, lines: [Line], owner: ClauseId) -> List<Piece> {
  proved require is_open(parsed, owner)
  claim if succeeds {
    is_open(parsed, owner)
      and has_grown(old parsed.clauses, parsed.clauses, owner, held(result))
      and kinds_agree(parsed.clauses, result)
  }

  var body = List<Piece>()
  for line in lines {
    invariant is_open(parsed, owner) and kinds_agree(parsed.clauses, body)
    invariant has_grown(old parsed.clauses, parsed.clauses, owner, held(body))

    if line.follows_blank { body.push(:paragraph_break) }
    (directive, rest) = directives.split(line) else {
      refuse_children(line)
      body.append(parse_words(parsed, line.text, line.place))
      continue
    }

    if not can_hold(parsed.clauses[owner].kind, directive) {
      fail line.place.mistake("@{directive.name} can't go inside this item")
    }

    match directive {
      :list => body.push(:list(parse_list(edit parsed, line, :run_in, rest, owner)))
      :numbered => body.push(:list(parse_list(edit parsed, line, :numbered, rest, owner)))
      :include => panic("included files are put in place before parsing")
      :why => add_why(edit parsed.clauses[owner], line, rest)
      :item => fail line.place.mistake("an @item has to be indented under a list")
      :question => add_question(edit parsed, line, rest)
      :require => {
        requirement = parse_requirement(parsed, line, rest)
        parsed.clauses[owner].requirements.push(requirement)
      }
      :passage => body.push(:passage(add_clause(edit parsed, line, :passage, rest, owner)))
      :clause => body.push(:clause(add_clause(edit parsed, line, :clause, rest, owner)))
    }
  }

  body
}

// This covers clauses that apply to few clients too, so that a mistake shows on the first run.
fn check_references(parsed: Template) {
  for clause in parsed.clauses {
    for piece in clause.body {
      :reference(label, place) = piece else continue
      target = parsed.labels.get(label) else fail place.mistake("no clause has the label {label}")
      if not parsed.clauses[target].kind.is_numbered {
        fail place.mistake("{label} has no number, so nothing can refer to it")
      }
    }
  }
}

pub fn parse(file: Str, lines: [Line]) -> Template {
  claim if succeeds { is_well_formed(result) }

  place = Place { file, line: 1 }
  var parsed = Template {
    clauses: [Clause { label: "the document", kind: :document, place, parent: none, depth: 0 }],
  }

  body = parse_body(edit parsed, lines, template.root)
  parsed.clauses[template.root].body = body
  check_references(parsed)
  parsed
}

// Turns a template's lines into its clauses. It finds the mistakes that don't depend on a client.
import ./answers { Question }
import ./condition_syntax
import ./names
import ./prose
import ./source { Line, Place }
import ./template { Clause, ClauseId, Kind, Piece, Template }

// The clause that some lines are in, and how many numbered clauses are around them.
data Scope { owner: ClauseId, depth: Size }

type Directive = question | clause

// Splits "@clause rent: Rent" into the directive and what follows it. Words have no directive.
fn directive_of(line: Line) -> (Directive, Str)? {
  text = try line.text.strip_prefix("@")
  end = text.bytes.skip(0, names.characters)
  directive = Directive.from_name(text[..end]) else {
    known = Directive.all.map(each => "@{each.name}").join(", ")
    fail line.place.mistake("@{text[..end]} isn't one of {known}. To print an @ here, write \\@")
  }

  (directive, text[end..].trim())
}

fn refuse_children(line: Line) {
  if line.children.first() is some(child) {
    fail child.place.mistake("this line is indented, but the line above it can't hold others")
  }
}

// Parses the "(yes/no)" of a question, after its opening bracket.
fn parse_choices(text: Str, place: Place) -> List<Text> {
  listed = text.trim().strip_suffix(")") else fail place.mistake("expected ) after the choices")
  choices = listed.split('/').map(choice => names.parse(choice, "a choice", place))
  if choices.size < 2 or Set.of(choices).size < choices.size {
    fail place.mistake("expected two or more different choices, as in (yes/no)")
  }

  choices
}

fn add_question(edit parsed: Template, line: Line, header: Str) {
  refuse_children(line)
  (before_colon, after_colon) = header.cut(':')
  (before_bracket, after_bracket) = before_colon.cut('(')
  name = names.parse(before_bracket, "a question's name", line.place)
  choices = if after_bracket is some(text) { parse_choices(text, line.place) } else { [] }
  if condition_syntax.keywords.has(name)
      or choices.any(choice => condition_syntax.keywords.has(choice)) {
    fail line.place.mistake("and, or, not and is can't be the names of questions or choices")
  }

  wording = (after_colon else "").trim()
  if wording.is_empty() {
    fail line.place.mistake("expected a colon, and then the question")
  }

  // Two files may each declare a question that they share, as long as they agree.
  first = parsed.questions.get_or_insert(name, Question { wording, choices, place: line.place })
  if first.wording != wording or first.choices != choices {
    fail line.place.mistake("{name} is a different question at {first.place}")
  }
}

fn parse_words(parsed: Template, text: Str, place: Place) -> List<Piece> {
  pieces = prose.parse_line(text, place)
  for piece in pieces {
    if piece is :blank(name, _) { _ = answers.declared(parsed.questions, name, place) }
  }

  pieces
}

fn add_clause(
  edit parsed: Template,
  line: Line,
  kind: Kind,
  header: Str,
  scope: Scope,
) -> ClauseId {
  (name, after_colon) = header.cut(':')
  label = names.parse(name, "a label", line.place)
  if parsed.labels.get(label) is some(first) {
    fail line.place.mistake("the label {label} is already used at {parsed.clauses[first].place}")
  }

  id = parsed.clauses.size
  depth = scope.depth + 1
  heading = prose.parse_heading(after_colon else "", line.place)
  parsed.labels[label] = id
  parsed.clauses.push(Clause {
    label,
    kind,
    place: line.place,
    parent: scope.owner,
    depth,
    heading,
  })

  body = parse_body(edit parsed, line.children, Scope { owner: id, depth })
  if body.all(piece => piece is :paragraph_break) {
    fail line.place.mistake("{label} has no words. Indent them under this line")
  }

  parsed.clauses[id].body = body
  id
}

fn parse_body(edit parsed: Template, lines: [Line], scope: Scope) -> List<Piece> {
  var body = List<Piece>()
  for line in lines {
    if line.follows_blank { body.push(:paragraph_break) }
    (directive, rest) = directive_of(line) else {
      refuse_children(line)
      body.append(parse_words(parsed, line.text, line.place))
      continue
    }

    match directive {
      :question => add_question(edit parsed, line, rest)
      :clause => body.push(:clause(add_clause(edit parsed, line, :clause, rest, scope)))
    }
  }

  body
}

pub fn parse(file: Str, lines: [Line]) -> Template {
  place = Place { file, line: 1 }
  var parsed = Template {
    clauses: [Clause { label: "the document", kind: :document, place, parent: none, depth: none }],
  }

  body = parse_body(edit parsed, lines, Scope { owner: template.root, depth: 0 })
  parsed.clauses[template.root].body = body
  parsed
}

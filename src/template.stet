// A template as it is after parsing, and before any client's answers are applied.
import ./answers { Question }
import ./condition { Condition }
import ./dangling { Edge }
import ./joins { Side }
import ./punctuation { Conjunction, Style }
import ./source { Place }

// A position in `Template.clauses`.
pub type ClauseId = Size

pub const root: ClauseId = 0

pub table Kind  | is_numbered: Bool | is_item: Bool {
  document      | false             | false
  clause        | true              | false
  passage       | false             | false
  numbered_item | true              | true
  run_in_item   | false             | true
}

pub data Series { style: Style, conjunction: Conjunction, items: List<ClauseId>, place: Place }

pub type Piece =
  | words(Text)
  | closing(Text)  // Punctuation that closes what came before its line, and says nothing itself.
  | blank(question: Text, place: Place)
  | reference(label: Text, place: Place)
  | seam(Side)  // The start of a line that runs on from the one before.
  | line_break  // The start of a line that has a bar.
  | paragraph_break
  | lead_in(Place)  // This prints nothing. It marks the end of a line that ends with a colon.
  | clause(ClauseId)
  | list(Series)
  | passage(ClauseId)  // This has no number, and reads as if its body were written here.

// What has to be true of a client, and what the author tells a caseworker if it isn't.
pub data Requirement { condition: Condition, words: Text, place: Place }

// Anything with a label: a numbered clause, a passage or an item. The whole document is one too.
pub data Clause {
  label: Text,
  kind: Kind,
  place: Place,
  parent: ClauseId?,
  depth: Size,  // How many numbered clauses it's in, counting itself.
  condition: Condition? = none,
  why: List<Text> = [],  // What the author tells a caseworker if the condition omits it.
  requirements: List<Requirement> = [],
  heading: Text = "",
  body: List<Piece> = [],
}

// How many parts its number has, or none if it takes no number.
pub fn Clause.number_depth(self) -> Size? {
  if @kind.is_numbered { @depth } else { none }
}

// Words can be invisible, as a no-break space after a bar is.
fn is_spacing(piece: Piece) -> Bool {
  piece is :seam(_) | :line_break or (piece is :words(words) and source.trim(words).is_empty())
}

// The piece at `at` is the first or the last of an item, apart from spacing.
pub spec fn Clause.has_at_edge(self, at: Int, edge: Edge) -> Bool {
  @kind.is_item and 0 <= at < @body.size and match edge {
    :start => every before in 0..at { is_spacing(@body[before]) }
    :end => every after in at + 1..@body.size { is_spacing(@body[after]) }
  }
}

// If this is an item that begins or ends with a blank, returns the blank's question and place.
pub fn Clause.blank_at(self, edge: Edge) -> (Text, Place)? {
  claim every at, piece in @body {
    if piece is :blank(question, place) and @has_at_edge(at, edge) { result == (question, place) }
  }

  claim if result is some((question, place)) {
    any at in 0..@body.size {
      @body[at] == :blank(question, place) and @has_at_edge(at, edge)
    }
  }

  if not @kind.is_item { return none }

  outermost = match edge {
    :start => try @body.find_where(piece => not is_spacing(piece))
    :end => try @body.find_last_where(piece => not is_spacing(piece))
  }

  :blank(question, place) = @body[outermost] else return none
  (question, place)
}

pub data Template {
  // These are in the order they're written, so the root is first and a parent precedes its
  // children.
  clauses: List<Clause>,
  labels: Map<Text, ClauseId> = Map(),
  questions: Map<Text, Question> = Map(),
}

pub fn Template.target(self, label: Str) -> ClauseId {
  @labels.get(label) else panic("the parser refuses a reference to a label that isn't there")
}

pub fn Template.question(self, name: Str) -> read Question {
  from self

  @questions.get(name) else panic("the parser refuses a question that isn't declared")
}

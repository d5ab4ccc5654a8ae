// A template as it is after parsing, and before any client's answers are applied.
import ./answers { Question }
import ./source { Place }

// A position in `Template.clauses`.
pub type ClauseId = Size

pub const root: ClauseId = 0

pub type Kind = document | clause

pub type Piece =
  | words(Text)
  | blank(question: Text, place: Place)
  | space
  | line_break
  | paragraph_break
  | clause(ClauseId)

pub data Clause {
  label: Text,
  kind: Kind,
  place: Place,
  parent: ClauseId?,
  depth: Size?,  // This is none if the clause takes no number.
  heading: Text = "",
  body: List<Piece> = [],
}

pub data Template {
  // These are in the order they're written, so the root is first and a parent precedes its
  // children.
  clauses: List<Clause>,
  labels: Map<Text, ClauseId> = Map(),
  questions: Map<Text, Question> = Map(),
}

import ./condition_syntax
import ./helpers

const declared = """
  @question home (rented/owned/shared/none): ?
  @question name: ?
  @question pets (no/yes): ?
  @question damp (yes/no): ?
  """

fn met(text: Str) -> Formula {
  parsed = helpers.parsed(declared)
  :met(condition_syntax.parse(text, parsed.questions, parsed.clauses[0].place))
}

fn shown(client: Map<Text, Text>) -> Text {
  client.map((name, choice) => "{name} {choice}").join(", ")
}

fn first_of(required: Str, wanted: Str) -> Text {
  parsed = helpers.parsed(declared)
  everyone = meeting(met(required), parsed.questions) else return "no client"
  client = everyone.first(met(wanted))
  expect everyone.has_any(met(wanted)) == (client is not none)
  shown(client else return "none of them")
}

test first_of {
  "damp or pets", "home is not rented"                       => "home owned, pets no, damp yes"
  "not damp", "damp or pets"                                 => "pets yes, damp no"
  "home is none or home is shared", "home is not owned"      => "home shared"
  "home is none or pets", "not pets"                         => "home none, pets no"
  "home is owned", "home is shared"                          => "none of them"
  "home is not rented and home is not owned", "home is none" => "home none"
  "home is rented and home is none", "damp"                  => "no client"
}

fn needed_of(wanted: Str) -> Text {
  shown(met(wanted)
    .needed_answers(Map.of_pairs([("home", "owned"), ("pets", "yes"), ("damp", "yes")])))
}

test needed_of {
  "damp or pets"                     => "pets yes"
  "damp and home is owned"           => "home owned, damp yes"
  "damp or (pets and home is owned)" => "home owned, pets yes"
  "damp or not damp"                 => "damp yes"
}

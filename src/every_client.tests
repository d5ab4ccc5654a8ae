// Compares the check with assembling a generated template for each client in turn. This follows the
// words of README.md, and calls none of the check's own code.
import random
import ./answers
import ./check
import ./helpers
import ./plan { Obstacle }
import ./selection
import ./template { Template }

// They're declared in this order, which isn't alphabetical. "nor" dangles from an item.
table Name | choices: Str {
  q        | "yes/no"
  home     | "Flat/nor/boat"
  p        | "no/yes"
  r        | "yes/no"
}

const comparisons: List<Text> = [
  "q", "p", "r", "r is no", "home is flat", "home is not nor", "home is boat",
]

const wordings: List<Text> = [
  "Words",
  "Lead:",
  "Lead:",
  "Lead:",
  ".",
  ":",
  "|",
  "",
  "\{name}",
  "<> <>",
]

const item_wordings: List<Text> = [
  "x",
  "x",
  ")",
  "\{home}",
  "\{name} \{home}",
  "\{home} x",
  "x \{home} x",
  "<>",
]

// Writes a template from a seed, as drawn values would seldom be this crowded. A reference is first
// written as "<>".
type Author { rng: random.Rng, text: Text = "", labels: Int = 0, numbered: List<Text> = [] }

fn Author.pick(edit self, among: [Text]) -> Text { among[@rng.below(among.size)] }

fn Author.condition(edit self) -> Text {
  match @rng.below(8) {
    0 => "({@condition()} and {@condition()})"
    1 => "({@condition()} or {@condition()})"
    2 | 3 => "not {@condition()}"
    else => @pick(comparisons)
  }
}

fn Author.header(edit self, indent: Str, directive: Str, is_numbered: Bool, words: Str) {
  @labels += 1
  label = "{@pick(["a", "b"])}{@labels}"
  if is_numbered { @numbered.push(label) }
  condition = if @rng.below(5) == 0 { "" } else { " if {@condition()}" }
  @text.add("{indent}@{directive} {label}{condition}: {words}\n")
}

fn Author.list(edit self, indent: Str, is_numbered: Bool) {
  @text.add("{indent}@{if is_numbered { "numbered" } else { "list" }} and\n")
  for _ in 0..=@rng.below(3) {
    words = @pick(item_wordings)
    @header("{indent} ", "item", is_numbered, words)
    match @rng.below(8) {
      0 => @list("{indent}  ", is_numbered)
      1 => @text.add("{indent}  \{home}\n")
      else => {}
    }
  }
}

fn Author.body(edit self, indent: Str) {
  for _ in 0..=@rng.below(4) {
    match @rng.below(if indent.size < 3 { 10 } else { 5 }) {
      0 => {
        condition = @condition()
        @text.add("{indent}@require {condition}: Not for them.\n")
      }
      1..=4 => {
        words = @pick(wordings)
        @text.add("{indent}{words}\n")
      }
      5 => @list(indent, @rng.below(2) == 0)
      else => {
        is_clause = @rng.below(2) == 0
        words = if is_clause or @rng.below(3) > 0 { "" } else { @pick(wordings) }
        @header(indent, if is_clause { "clause" } else { "passage" }, is_clause, words)
        @text.add("{indent} |\n")  // This counts as nothing, and the body can't be empty.
        @body("{indent} ")
      }
    }
  }
}

fn template_from(seed: u32) -> Text {
  var author = Author { rng: random.new(seed) }
  author.body("")

  var text = author.text
  while text.cut_text("<>") is (before, some(after)) {
    target = if author.numbered.is_empty() {
      "x"
    } else {
      "\{#{author.pick(copy author.numbered)}}"
    }

    text = before + target + after
  }

  Name.all.map(name => "@question {name.name} ({name.choices}): ?\n").join("")
    + "@question name: ?\n"
    + text
}

// A choice for each question, or for some of them.
type Client = List<(Text, Text)>

fn all_clients() -> List<Client> {
  var clients: List<Client> = [[]]
  for name in Name.all {
    choices = name.choices.lower_ascii().split('/').map(choice => "{choice}")
    clients = clients.flat_map(client => choices.map(choice => client + [("{name.name}", choice)]))
  }

  clients
}

fn written(client: Client) -> Text {
  client.map(((name, choice)) => "  {name}: {choice}\n").join("")
}

fn obstacles(parsed: Template, replies: Str) -> List<Obstacle> {
  given = answers.parse("a", replies, parsed.questions)
  _ = plan.make(parsed, given) catch e { return e.obstacles }
  []
}

// A line of the template, and what's said of it.
type Finding = (Int, Text)

fn stops(parsed: Template, client: Client) -> List<Finding> {
  obstacles(parsed, written(client)).filter_map(obstacle => match obstacle {
    :omitted_target(target, _, place) =>
      (place.line, "reference to omitted {parsed.clauses[target].label}")
    :emptied_list(place) => (place.line, "nothing left of this list")
    :emptied_clause(id) =>
      (parsed.clauses[id].place.line, "nothing left of {parsed.clauses[id].label}")
    :stranded_lead_in(place) => (place.line, "nothing left after this lead-in")
    :dangling_answer(name, _, place) => (place.line, "dangling answer to {name}")
    :unanswered(_, _) | :unmet_requirement(_, _) => none
  })
}

fn shortened(parsed: Template, first: Client, stop: Finding) -> Client {
  var client = copy first
  for at in reverse 0..first.size {
    without = client[..at] + client[at + 1..]
    if stops(parsed, without).has(stop) { client = without }
  }

  client
}

fn unused(parsed: Template, clients: [Client]) -> List<Finding> {
  fates = clients.map(client => selection.select(parsed.clauses, Map.of_pairs(client)))
  var findings = List<Finding>()
  for id, clause in parsed.clauses {
    parent = clause.parent else continue
    if fates.any(each => each[parent] is :kept) and not fates.any(each => each[id] is :kept) {
      findings.push((clause.place.line, "no client gets {clause.label}"))
    }
  }

  findings
}

fn qualified(parsed: Template) -> List<Client> {
  all_clients().filter(client => {
    not obstacles(parsed, written(client)).any(obstacle => obstacle is :unmet_requirement(_, _))
  })
}

fn expected_report(parsed: Template) -> Text {
  clients = qualified(parsed)
  if clients.is_empty() { return "No client meets the requirements.\n" }

  var examples = Map<Finding, Text>()
  for client in clients {
    for stop in stops(parsed, client) {
      if not examples.has(stop) { examples[stop] = written(shortened(parsed, client, stop)) }
    }
  }

  never_kept = unused(parsed, clients)
  (examples.keys() + never_kept).sorted()
      .map(finding => "t:{finding.0}: {finding.1}\n{examples.get(finding) else ""}")
      .join("")
    + "Stops: {examples.size}. Unused: {never_kept.size}.\n"
}

test "the check reports just what assembling for each client would show" (seed: u32) {
  text = template_from(seed)
  parsed = helpers.parsed(text)
  expect (text, check.report(parsed).text) == (text, expected_report(parsed))
}

test "the check passes just when there are clients, and each gets their document" (seed: u32) {
  parsed = helpers.parsed(template_from(seed))
  clients = qualified(parsed)
  all_go_ahead = clients.all(client => obstacles(parsed, written(client) + "name: Ann").is_empty())
  expect check.report(parsed).has_passed == (all_go_ahead and not clients.is_empty())
}

test "an opening word changes no finding" (seed: u32) {
  text = template_from(seed)
  opened = text.replace(" and\n", each(" either\n", " both\n"))
  expect check.report(helpers.parsed(opened)).text == expected_report(helpers.parsed(text))
}

test "the check agrees with assembling on the first 2,000 seeds, which have every kind of outcome" {
  set_time_limit(120s)
  var reports = ""
  for seed in 0..2000 {
    parsed = helpers.parsed(template_from(u32(seed)))
    expected = expected_report(parsed)
    expect (seed, check.report(parsed).text) == (seed, expected)
    reports.add(expected)
  }

  stopped = ["reference to", "this list", "left of a", "the document", "lead-in", "dangling"]
  outcomes = stopped[..] + ["no client gets", "No client meets", "Stops: 0."]
  expect outcomes.filter(outcome => reports.count(outcome) < 5) == []
}

// Compares the program with a plain model, on generated templates and every set of answers. The
// model is written from SPEC.md and README.md, and calls none of the program's code.
import ./answers
import ./document
import ./explain
import ./helpers
import ./layout
import ./note
import ./plan
import ./template { Template }

table Name | choices: Str {
  p        | "yes/no"
  q        | "yes/no"
  r        | "yes/no"
  home     | "Flat/HOUSE/boat"
  query    | ""
}

fn Name.listed(self) -> Text {
  if @choices.is_empty() { "" } else { " ({@choices})" }
}

// One comparison in a condition. It passes if the answer is `choice`, unless it's negated.
table Test | written: Str       | question: Name | choice: Str | is_negated: Bool {
  p        | "p"                | :p             | "yes"       | false
  q        | "q"                | :q             | "yes"       | false
  r        | "r"                | :r             | "yes"       | false
  p_is_no  | "p is no"          | :p             | "no"        | false
  q_is_no  | "Q IS NO"          | :q             | "no"        | false
  not_r    | "not r"            | :r             | "yes"       | true
  flat     | "home is flat"     | :home          | "flat"      | false
  house    | "home is House"    | :home          | "house"     | false
  not_boat | "home is not boat" | :home          | "boat"      | true
}

type Rule = always | when(Test) | both(Test, Test) | either(Test, Test) | neither(Test, Test)

// What follows the label in a numbered item's words.
table Tail    | written: Str | takes_marks: Bool {
  plain       | ""           | true
  question    | "?"          | false
  exclamation | "!"          | false
  quoted      | "?'"         | true
  answer      | " \{query}"  | false
}

table Joint | word: Str {
  all_of    | "and"
  any_of    | "or"
}

// An item of a list in a sentence, which may have a list of its own and then more words.
data Phrase { rule: Rule, inner: RunIn?, has_more_words: Bool }
data RunIn { joint: Joint, first: Box<Phrase>, rest: List<Phrase> }

fn RunIn.phrases(self) -> List<Phrase> { [@first.value] + @rest }

// A numbered item. After its own words, it may have a list of each kind.
data Item { rule: Rule, tail: Tail, run_in: RunIn?, joint: Joint, inner: List<Item> }

// What the template has straight after a numbered list.
table Sequel | written: Str {
  nothing    | ""
  words      | "then"
  full_stop  | "."
  semicolon  | "; then"
}

// What follows an item: a mark of the list's own, and then what's printed whatever the item is.
data Ending { mark: Text = "", rest: Text = "" }

table ending_before(sequel: Sequel) -> Ending {
  :nothing   => Ending { mark: "." }
  :words     => Ending { mark: ",", rest: " / then" }
  :full_stop => Ending { rest: "." }
  :semicolon => Ending { rest: "; / then" }
}

type Node =
  | see(u8)  // A reference, to one of the numbered clauses and items.
  | blank(Name)
  | clause(Rule, List<Node>)
  | heading(Rule, Node, List<Node>)  // A clause with a heading, and no words of its own.
  | passage(Rule, List<Node>)
  | run_in(RunIn)
  | numbered(Joint, Item, List<Item>, Sequel)

// Only this many of a node's children are used, so that a table can spell their numbers.
const breadth = 3

fn Rule.worded(self, spell: fn(Test) -> Text) -> Text {
  match self {
    :always => ""
    :when(a) => spell(a)
    :both(a, b) => "{spell(a)} and {spell(b)}"
    :either(a, b) => "{spell(a)} or {spell(b)}"
    :neither(a, b) => "not ({spell(a)} or {spell(b)})"
  }
}

fn Rule.written(self) -> Text {
  if self is :always { "" } else { " if {@worded(each => each.written)}" }
}

// The condition as the note spells it out.
fn Rule.spelled_out(self) -> Text {
  @worded(
    each => "{each.question.name} is {if each.is_negated { "not " } else { "" }}{each.choice}"
  )
}

// Its tests, each with the outcome that counts in its favour.
fn Rule.wants(self) -> List<(Test, Bool)> {
  match self {
    :always => []
    :when(a) => [(a, true)]
    :both(a, b) | :either(a, b) => [(a, true), (b, true)]
    :neither(a, b) => [(a, false), (b, false)]
  }
}

// Writes a template. A label is the node's path, and a reference is first written as "<n>".
type Author {
  text: Text,
  places: Map<Text, Text> = Map(),  // The file and line of each node and item, by its path.
  labels: List<Text> = [],
  numbered: List<Text> = [],
}

fn Author.line(edit self, path: Str, text: Str) {
  @places[path] = "t:{@text.count("\n") + 1}"
  @text.add("{text}\n")
}

fn Author.header(edit self, directive: Str, label: Str, rule: Rule, words: Str, indent: Str) {
  @labels.push(label)
  @line(label, "{indent}@{directive} {label}{rule.written()}: {words}")
  if rule is not :always { @text.add("{indent} @why Reason for {label}.\n") }
}

fn Author.run_in(edit self, list: RunIn, path: Str, indent: Str) {
  @line("{path} list", "{indent}@list {list.joint.word}")
  for index, phrase in list.phrases() {
    label = "{path}-{index}"
    @header("item", label, phrase.rule, label, "{indent} ")
    if phrase.inner is some(inner) { @run_in(inner, label, "{indent}  ") }
    if phrase.has_more_words { @text.add("{indent}  too\n") }
  }
}

fn Author.items(edit self, joint: Joint, items: [Item], path: Str, indent: Str) {
  @line("{path} list", "{indent}@numbered {joint.word}")
  for index, item in items.first_items(breadth) {
    label = "{path}-{index}"
    @numbered.push(label)
    @header("item", label, item.rule, label + item.tail.written, "{indent} ")
    if item.run_in is some(list) { @run_in(list, "{label}-in", "{indent}  ") }
    if not item.inner.is_empty() { @items(item.joint, item.inner, label, "{indent}  ") }
  }
}

fn Author.nodes(edit self, nodes: [Node], path: Str, indent: Str) {
  for index, node in nodes.first_items(breadth) {
    label = "{path}-{index}"
    @text.add("\n")
    match node {
      :see(n) => @line(label, "{indent}See <{n}>")
      :blank(name) => @line(label, "{indent}It's \{{name.name}}")
      :heading(rule, first, rest) => {
        @numbered.push(label)
        @header("clause", label, rule, "About {label}", indent)
        @nodes([first] + rest, label, "{indent} ")
      }
      :clause(rule, inner) | :passage(rule, inner) => {
        if node is :clause(_, _) { @numbered.push(label) }
        @header(if node is :clause(_, _) { "clause" } else { "passage" }, label, rule, "", indent)
        @text.add("{indent} {label}\n")
        @nodes(inner, label, "{indent} ")
      }
      :run_in(list) => @run_in(list, label, indent)
      :numbered(joint, first, rest, sequel) => {
        @items(joint, [first] + rest, label, indent)
        @text.add("{indent}{sequel.written}\n")
      }
    }
  }
}

fn Author.place(self, path: Str) -> Text { @places.get(path) else panic("it was written") }

fn Author.target(self, n: Int) -> Text? {
  if @numbered.is_empty() { none } else { @numbered[n % @numbered.size] }
}

fn is_inside(label: Str, outer: Str) -> Bool { label.starts_with("{outer}-") }

// `because` has each question that rules it out, and its answer.
data Omission { label: Text, rule: Rule, because: List<(Name, Text)> }

type Model {
  author: read Author,
  answers: Map<Name, Text>,
  paragraphs: List<Text> = ["Title"],
  citations: Map<Text, Text> = Map(),
  counts: Map<Text, Int> = Map(),  // How many numbers have been given out under each citation.
  omissions: List<Omission> = [],
  references: List<(Text, Int)> = [],     // The place and the n of each that's in the document.
  needed: Map<Name, List<Text>> = Map(),  // The places that need each unanswered question.
  emptied: List<Text> = [],
}

type Fate = kept | omitted | undecided

fn Model.decide(edit self, rule: Rule, label: Str) -> Fate {
  var passed = 0, because = List<(Name, Text)>(), missing = List<Name>()
  for (each, wanted) in rule.wants() {
    if @answers.get(each.question) is some(answer) {
      passes = (answer == each.choice) != each.is_negated
      if passes == wanted { passed += 1 } else { because.push_unique((each.question, answer)) }
    } else {
      missing.push(each.question)
    }
  }

  enough = if rule is :either(_, _) { 1 } else { rule.wants().size }
  if passed >= enough { return :kept }
  if passed + missing.size < enough {
    @omissions.push(Omission { label, rule, because })
    return :omitted
  }

  for name in missing { @needed.get_or_insert(name, []).push(@author.place(label)) }
  :undecided
}

// What a blank prints.
fn Model.fill(edit self, name: Name, label: Str) -> Text {
  answer = @answers.get(name) else {
    @needed.get_or_insert(name, []).push(@author.place(label))
    return ""
  }

  name.choices.split('/').first_where(choice => choice.lower_ascii() == answer) else answer
}

// Returns the positions of the items that are kept.
fn Model.kept_items(edit self, rules: [Rule], path: Str) -> List<Int> {
  var fates = List<Fate>()
  for index, rule in rules { fates.push(@decide(rule, "{path}-{index}")) }
  if fates.all(fate => fate is :omitted) {
    @emptied.push("{@author.place("{path} list")}: no item of this list is left for this client")
  }

  List.filled_by(fates.size, index => index).filter(index => fates[index] is :kept)
}

// Adds a numbered paragraph, and returns its citation.
fn Model.number(edit self, label: Str, words: Str, under: Str, depth: Int) -> Text {
  @counts.increment(under)
  count = @counts.get(under) else panic("it was just counted")
  letter = "abcdefghijklmnopqrstuvwxyz"[count - 1..count]
  numeral = ["", "x", "xx"][count / 10]
    + ["", "i", "ii", "iii", "iv", "v", "vi", "vii", "viii", "ix"][count % 10]
  bracketed = "({[letter.upper_ascii(), numeral.upper_ascii(), letter, numeral][(depth + 3) % 4]})"
  (citation, marker) = match depth {
    1 => ("{count}", "{count}.")
    2 => ("{under}.{count}", "{under}.{count}")
    else => ("{under}{bracketed}", bracketed)
  }

  @citations[label] = citation
  @paragraphs.push("{marker} {words}")
  citation
}

fn Model.run_in(edit self, list: RunIn, path: Str) -> Text {
  phrases = list.phrases()
  var kept = List<Text>()
  for index in @kept_items(phrases.map(phrase => phrase.rule), path) {
    label = "{path}-{index}"
    inner = if phrases[index].inner is some(own) { " {@run_in(own, label)}" } else { "" }
    kept.push(label + inner + if phrases[index].has_more_words { " too" } else { "" })
  }

  last = kept.pop() else return ""
  if kept.is_empty() { last } else { "{kept.join(", ")} {list.joint.word} {last}" }
}

fn Model.items(
  edit self,
  joint: Joint,
  items: [Item],
  path: Str,
  under: Str,
  depth: Int,
  ending: Ending,
) {
  kept = @kept_items(items.first_items(breadth).map(item => item.rule), path)
  for index in kept {
    (item, label) = (items[index], "{path}-{index}")
    to_come = kept.count(other => other > index)
    own_ending =
      [ending, Ending { mark: ";", rest: " {joint.word}" }, Ending { mark: ";" }][to_come]
    tail = if item.tail is :answer { " {@fill(:query, label)}" } else { item.tail.written }
    phrases = if item.run_in is some(list) { " {@run_in(list, "{label}-in")}" } else { "" }
    citation = @number(label, label + tail + phrases, under, depth)
    if item.inner.is_empty() {
      mark = if item.tail.takes_marks or item.run_in is not none { own_ending.mark } else { "" }
      @paragraphs[@paragraphs.size - 1].add(mark + own_ending.rest)
    } else {
      @items(item.joint, item.inner, label, citation, depth + 1, own_ending)
    }
  }
}

// Returns whether anything is left of them, or may be.
fn Model.nodes(edit self, nodes: [Node], path: Str, under: Str, depth: Int) -> Bool {
  for index, node in nodes.first_items(breadth) {
    label = "{path}-{index}"
    match node {
      :see(n) => {
        @paragraphs.push("See <{n}>")
        @references.push((@author.place(label), Int(n)))
      }
      :blank(name) => {
        answer = @fill(name, label)
        @paragraphs.push("It's {answer}")
      }
      :clause(rule, inner) => if @decide(rule, label) is :kept {
        _ = @nodes(inner, label, @number(label, label, under, depth), depth + 1)
      }
      :heading(rule, first, rest) => if @decide(rule, label) is :kept {
        citation = @number(label, "About {label}", under, depth)
        if not @nodes([first] + rest, label, citation, depth + 1) {
          @emptied.push("{@author.place(label)}: nothing is left of {label} for this client")
        }
      }
      :passage(rule, inner) => if @decide(rule, label) is :kept {
        @paragraphs.push(label)
        _ = @nodes(inner, label, under, depth)
      }
      :run_in(list) => {
        words = @run_in(list, label)
        @paragraphs.push(words)
      }
      :numbered(joint, first, rest, sequel) =>
        @items(joint, [first] + rest, label, under, depth, ending_before(sequel))
    }
  }

  any index in 0..min(nodes.size, breadth) {
    not @omissions.any(omission => omission.label == "{path}-{index}")
  }
}

// Replaces each "<n>" with what `spell` makes of n.
fn with_references(text: Str, spell: fn(Int) -> Text) -> Text {
  text.split('<')
    .map(part => {
      (digits, some(rest)) = part.cut('>') else return "{part}"
      spell(digits.to_int() else panic("a reference is a number")) + rest
    })
    .join("")
}

// All the reasons to stop but the unanswered questions.
fn Model.faults(self) -> List<Text> {
  @emptied + @references.filter_map(((place, n)) => {
    target = try @author.target(n)
    cause =
      try @omissions.first_where(each => each.label == target or is_inside(target, each.label))
    along = if cause.label == target { "" } else { " along with {cause.label}" }
    because = cause.because.map(((name, answer)) => "{name.name} is {answer}").join(" and ")
    "{place}: this refers to {target}, which is omitted{along} because {because}"
  })
}

fn Model.document(self) -> Text {
  with_references(@paragraphs.join(" / "), n => {
    target = @author.target(n) else return "-"
    @citations.get(target) else panic("a reference to an omitted clause stops the document")
  })
}

// The note's lines from its count on.
fn Model.note(self) -> List<Text> {
  var lines: List<Text> = ["Omissions: {@omissions.size}"]
  for label in @author.labels {
    omission = @omissions.first_where(each => each.label == label) else continue
    lines.push("Omitted: {label} ({@author.place(label)})")
    lines.push("It applies only if {omission.rule.spelled_out()}.")
    for (name, answer) in omission.because {
      lines.push("Asked \"Is it {name.name}?\", the answer was {answer}.")
    }

    lines.push("Why: Reason for {label}.")
    for inner in @author.labels.filter(each => is_inside(each, label)) {
      lines.push("Omitted with it: {inner} ({@author.place(inner)})")
    }
  }

  lines
}

// A question is asked once, and the message may give any of the places that need it.
fn Model.expect_stop(self, reasons: [Text]) {
  var expected = @faults()
  for name, places in @needed {
    asked = "{name.name} is unanswered: Is it {name.name}?{name.listed().lower_ascii()}"
    allowed = places.map(place => "{place}: {asked}")
    expected.push(allowed.first_where(line => reasons.has(line)) else allowed[0])
  }

  expect reasons.sorted() == expected.sorted()
}

// This leaves out the words that the note quotes from each clause, which note.tests checks.
fn Model.expect_note(self, note: Str) {
  lines = note.lines().filter(line => not line.is_empty()).map(line => {
    (before, some(quoted)) = line.cut_text(", \"") else return "{line.trim()}"
    before.trim() + (quoted.cut('"').1 else "")
  })

  expect lines[3..] == @note()
}

fn compare(nodes: [Node], author: Author, parsed: Template, given: Map<Name, Text>) {
  var model = Model { author, answers: given }
  _ = model.nodes(nodes, "n", "", 1)

  replies = given.map((name, answer) => "{name.name}: {answer}\n").join("")
  client = answers.parse("a", replies, parsed.questions)
  planned = plan.make(parsed, client) catch e {
    model.expect_stop(explain.obstacles(e, parsed, client))
    expect not e.obstacles.is_empty()
    return
  }

  model.expect_stop([])
  expect helpers.shortened(layout.page(document.paragraphs(planned), 0)) == model.document()
  model.expect_note(layout.page(note.paragraphs(planned, "a"), 0))
}

// Each question is left unanswered, and is given each of its choices.
fn every_set_of_answers() -> List<Map<Name, Text>> {
  var sets: List<Map<Name, Text>> = [Map()]
  for name in Name.all {
    choices = if name is :query { "why?" } else { name.choices.lower_ascii() }
    for without in copy sets {
      for choice in choices.split('/') {
        var answered = copy without
        answered[name] = choice
        sets.push(answered)
      }
    }
  }

  sets
}

test "the document, the note and a stop's reasons match a plain model's, for all answers" (
  nodes: List<Node>,
) {
  var author = Author {
    text: Name.all
        .map(name => "@question {name.name}{name.listed()}: Is it {name.name}?\n")
        .join("")
      + "Title\n",
  }

  author.nodes(nodes, "n", "")
  parsed = helpers.parsed(with_references(author.text, n => {
    if author.target(n) is some(label) { "\{#{label}}" } else { "-" }
  }))

  for given in every_set_of_answers() { compare(nodes, author, parsed, given) }
}

// Compares the program with a plain model, on generated templates and every set of answers. The
// model is written from SPEC.md and README.md, and calls none of the program's code.
import server/scenarios { run_command, write_file }
import ./answers
import ./document
import ./explain
import ./helpers
import ./layout
import ./main
import ./note
import ./plan
import ./template { Template }

table Name | choices: Str {
  p        | "yes/no"
  q        | "yes/no"
  r        | "yes/no"
  home     | "Flat/HOUSE/boat"
  query    | ""
}

fn Name.listed(self) -> Text {
  if @choices.is_empty() { "" } else { " ({@choices})" }
}

// The answers to the question that has no choices, and the ends of an item that each can't be at.
table Reply    | text: Str          | spoils_start: Bool | spoils_end: Bool {
  question     | "why?"             | false              | false
  capitals     | "Nor Portland, OR" | false              | false
  full_stop    | "Acme Ltd."        | false              | false
  joined_start | "and damp"         | true               | false
  joined_end   | "bills or."        | false              | true
  commas       | "; rent,"          | true               | true
}

// One comparison in a condition. It passes if the answer is `choice`, unless it's negated.
table Test | written: Str       | question: Name | choice: Str | is_negated: Bool {
  p        | "p"                | :p             | "yes"       | false
  q        | "q"                | :q             | "yes"       | false
  r        | "r"                | :r             | "yes"       | false
  p_is_no  | "p is no"          | :p             | "no"        | false
  q_is_no  | "Q IS NO"          | :q             | "no"        | false
  not_r    | "not r"            | :r             | "yes"       | true
  flat     | "home is flat"     | :home          | "flat"      | false
  house    | "home is House"    | :home          | "house"     | false
  not_boat | "home is not boat" | :home          | "boat"      | true
}

type Rule = always | when(Test) | both(Test, Test) | either(Test, Test) | neither(Test, Test)

// What follows the label in a numbered item's words.
table Tail    | written: Str {
  plain       | ""
  question    | "?"
  exclamation | "!"
  quoted      | "?'"
  answer      | " \{query}"
}

// What an item has before its label.
table Head | written: Str {
  plain    | ""
  answer   | "\{query} "
}

// The line that ends an item of a list in a sentence, if it has more than its own.
table LastLine | written: Str {
  nothing      | ""
  words        | "too"
  answer       | "\{query}"
}

table Keyword | written: Str | word: Str {
  all_of      | "and"        | "and"
  any_of      | "or"         | "or"
  either      | "Either"     | "or"
  both        | "BOTH"       | "and"
}

// What the first item begins with, when `count` are left.
table opening(keyword: Keyword, count: Size) -> Str {
  _       | 1 => ""
  :either | _ => "either "
  :both   | 2 => "both "
  _       | _ => ""
}

// An item of a list in a sentence, which may have a list of its own and then more words.
data Phrase { rule: Rule, head: Head, inner: RunIn?, last_line: LastLine }
data RunIn { keyword: Keyword, first: Box<Phrase>, rest: List<Phrase> }

fn RunIn.phrases(self) -> List<Phrase> { [@first.value] + @rest }

// A numbered item. After its own words, it may have a list of each kind, and then a dotted line.
data Item {
  rule: Rule,
  head: Head,
  tail: Tail,
  run_in: RunIn?,
  keyword: Keyword,
  inner: List<Item>,
  has_dotted_line: Bool,
}

// What the template has straight after a numbered list.
table Sequel | written: Str {
  nothing    | ""
  words      | "then"
  full_stop  | "."
  semicolon  | "; then"
  bar        | "| then"
  empty_bar  | "|\nthen"
  dotted     | "| ... here"
}

// What follows an item: a mark of the list's own, and then what's printed whatever the item is.
data Ending { mark: Text = "", rest: Text = "" }

table ending_before(sequel: Sequel) -> Ending {
  :nothing           => Ending { mark: "." }
  :words             => Ending { mark: ",", rest: " / then" }
  :full_stop         => Ending { rest: "." }
  :semicolon         => Ending { rest: "; / then" }
  :bar or :empty_bar => Ending { mark: ".", rest: " / then" }
  :dotted            => Ending { mark: ".", rest: " / ... here" }
}

// A line that says nothing by itself.
table Mark  | written: Str {
  full_stop | "."
  comma     | ","
  bracket   | ")?"
}

type Node =
  | see(u8)  // A reference, to one of the numbered clauses and items.
  | blank(Name)
  | mark(Mark)
  | requirement(Rule)
  | clause(Rule, List<Node>)
  | heading(Rule, Node, List<Node>)  // A clause with a heading, and no words of its own.
  | passage(Rule, List<Node>)
  | run_in(RunIn)
  | numbered(Keyword, Item, List<Item>, Sequel)

// Only this many of a node's children are used, so that a table can spell their numbers.
const breadth = 3

fn Rule.worded(self, spell: fn(Test) -> Text) -> Text {
  match self {
    :always => ""
    :when(a) => spell(a)
    :both(a, b) => "{spell(a)} and {spell(b)}"
    :either(a, b) => "{spell(a)} or {spell(b)}"
    :neither(a, b) => "not ({spell(a)} or {spell(b)})"
  }
}

fn Rule.written(self) -> Text {
  if self is :always { "" } else { " if {@worded(each => each.written)}" }
}

// The condition as the note spells it out.
fn Rule.spelled_out(self) -> Text {
  @worded(
    each => "{each.question.name} is {if each.is_negated { "not " } else { "" }}{each.choice}"
  )
}

// Its tests, each with the outcome that counts in its favour.
fn Rule.wants(self) -> List<(Test, Bool)> {
  match self {
    :always => []
    :when(a) => [(a, true)]
    :both(a, b) | :either(a, b) => [(a, true), (b, true)]
    :neither(a, b) => [(a, false), (b, false)]
  }
}

// A line of a template, which may be blank. `path` names it, if a message could give its place.
data Line { indent: Size, text: Text, path: Text? = none }

// A run of lines that goes in an included file: up to `count` at one indentation, with their own.
data Cut { start: u8, count: Count }
type Count = Int where 1 <= it <= 3

// Writes a template. A label is the node's path, and a reference is first written as "<n>".
type Author {
  lines: List<Line> = [],
  labels: List<Text> = [],
  numbered: List<Text> = [],
  files: Map<Text, Text> = Map(),
  places: Map<Text, Text> = Map(),  // The file and line of each path.
}

fn Author.line(edit self, indent: Size, text: Str, path: Str? = none) {
  @lines.push(Line { indent, text, path })
}

fn Author.header(edit self, directive: Str, label: Str, rule: Rule, words: Str, indent: Size) {
  @labels.push(label)
  @line(indent, "@{directive} {label}{rule.written()}: {words}", label)
  if rule is not :always { @line(indent + 1, "@why Reason for {label}.") }
}

fn Author.run_in(edit self, list: RunIn, path: Str, indent: Size) {
  @line(indent, "@list {list.keyword.written}", "{path} list")
  for index, phrase in list.phrases() {
    label = "{path}-{index}"
    @header("item", label, phrase.rule, phrase.head.written + label, indent + 1)
    if phrase.inner is some(inner) { @run_in(inner, label, indent + 2) }
    if phrase.last_line is not :nothing {
      @line(indent + 2, phrase.last_line.written, "{label} last")
    }
  }
}

fn Author.items(edit self, keyword: Keyword, items: [Item], path: Str, indent: Size) {
  @line(indent, "@numbered {keyword.written}", "{path} list")
  for index, item in items.first_items(breadth) {
    label = "{path}-{index}"
    @numbered.push(label)
    @header("item", label, item.rule, item.head.written + label + item.tail.written, indent + 1)
    if item.run_in is some(list) { @run_in(list, "{label}-in", indent + 2) }
    if not item.inner.is_empty() { @items(item.keyword, item.inner, label, indent + 2) }
    if item.has_dotted_line { @line(indent + 2, "| ... pounds") }
  }
}

fn Author.nodes(edit self, nodes: [Node], path: Str, indent: Size) {
  for index, node in nodes.first_items(breadth) {
    label = "{path}-{index}"
    @line(indent, "")
    match node {
      :see(n) => @line(indent, "See <{n}>", label)
      :blank(name) => @line(indent, "It's \{{name.name}}", label)
      :mark(mark) => @line(indent, mark.written)
      :requirement(rule) => {
        // A clause can't hold only a requirement, so a line that says nothing goes with it.
        @line(indent, Mark.full_stop.written)
        if rule is not :always {
          @line(indent, "@require {rule.worded(each => each.written)}: Not for {label}.", label)
        }
      }
      :heading(rule, first, rest) => {
        @numbered.push(label)
        @header("clause", label, rule, "About {label}", indent)
        @nodes([first] + rest, label, indent + 1)
      }
      :clause(rule, inner) | :passage(rule, inner) => {
        if node is :clause(_, _) { @numbered.push(label) }
        @header(if node is :clause(_, _) { "clause" } else { "passage" }, label, rule, "", indent)
        @line(indent + 1, label)
        @nodes(inner, label, indent + 1)
      }
      :run_in(list) => @run_in(list, label, indent)
      :numbered(keyword, first, rest, sequel) => {
        @items(keyword, [first] + rest, label, indent)
        for line in sequel.written.lines() { @line(indent, line) }
      }
    }
  }
}

// Where a cut ends, if it may go as far as `limit`. It doesn't end with a blank line, which an
// included file would ignore.
fn Author.end_of_cut(self, start: Size, count: Count, limit: Size) -> Size {
  indent = @lines[start].indent
  var end = start, taken = 0
  for at in start..limit {
    line = @lines[at]
    if line.text.is_empty() { continue }
    if line.indent == indent { taken += 1 }
    if line.indent < indent or taken > count { break }
    end = at + 1
  }

  end
}

fn Author.write(edit self, name: Str, start: Size, end: Size, edit cuts: List<Cut>) {
  var text = "", at = start
  while at < end {
    line = @lines[at]
    text.add(" ".repeat(line.indent - @lines[start].indent))
    found = cuts.find_where(cut => Int(cut.start) % @lines.size == at)
    if found is some(index) and not line.text.is_empty() {
      cut_end = @end_of_cut(at, cuts.remove(index).count, end)
      part = "parts/{cuts.size}"
      text.add("@include {part}\n")
      @write(part, at, cut_end, edit cuts)
      at = cut_end
      continue
    }

    if line.path is some(path) { @places[path] = "{name}:{text.count("\n") + 1}" }
    text.add(with_references(line.text, n => {
      if @target(n) is some(label) { "\{#{label}}" } else { "-" }
    }))

    text.add("\n")
    at += 1
  }

  @files[name] = text
}

// The main file is named t.
fn Author.new(nodes: [Node], take cuts: List<Cut>) -> Author {
  var author = Author {}
  for name in Name.all {
    author.line(0, "@question {name.name}{name.listed()}: Is it {name.name}?")
  }

  author.line(0, "Title")
  author.nodes(nodes, "n", 0)
  author.write("t", 0, author.lines.size, edit cuts)
  author
}

fn Author.place(self, path: Str) -> Text { @places.get(path) else panic("it was written") }

fn Author.target(self, n: Int) -> Text? {
  if @numbered.is_empty() { none } else { @numbered[n % @numbered.size] }
}

fn is_inside(label: Str, outer: Str) -> Bool { label.starts_with("{outer}-") }

// `because` has each question that rules it out, and its answer.
data Omission { label: Text, rule: Rule, because: List<(Name, Text)> }

type Model {
  author: read Author,
  answers: Map<Name, Text>,
  paragraphs: List<Text> = ["Title"],
  citations: Map<Text, Text> = Map(),
  counts: Map<Text, Int> = Map(),  // How many numbers have been given out under each citation.
  omissions: List<Omission> = [],
  references: List<(Text, Int)> = [],     // The place and the n of each that's in the document.
  needed: Map<Name, List<Text>> = Map(),  // The places that need each unanswered question.
  emptied: List<Text> = [],
  dangling: List<Text> = [],
  unmet: List<Text> = [],
  has_full_stop_to_check: Bool = false,
}

type Fate = kept | omitted | undecided

// Returns the answers that count against the rule too.
fn Model.judge(edit self, rule: Rule, label: Str) -> (Fate, List<(Name, Text)>) {
  var passed = 0, because = List<(Name, Text)>(), missing = List<Name>()
  for (each, wanted) in rule.wants() {
    if @answers.get(each.question) is some(answer) {
      passes = (answer == each.choice) != each.is_negated
      if passes == wanted { passed += 1 } else { because.push_unique((each.question, answer)) }
    } else {
      missing.push(each.question)
    }
  }

  enough = if rule is :either(_, _) { 1 } else { rule.wants().size }
  if passed >= enough { return (:kept, because) }
  if passed + missing.size < enough { return (:omitted, because) }

  for name in missing { @needed.get_or_insert(name, []).push(@author.place(label)) }
  (:undecided, because)
}

fn Model.decide(edit self, rule: Rule, label: Str) -> Fate {
  (fate, because) = @judge(rule, label)
  if fate is :omitted { @omissions.push(Omission { label, rule, because }) }
  fate
}

// What a blank prints.
fn Model.fill(edit self, name: Name, label: Str) -> Text {
  answer = @answers.get(name) else {
    @needed.get_or_insert(name, []).push(@author.place(label))
    return ""
  }

  name.choices.split('/').first_where(choice => choice.lower_ascii() == answer) else answer
}

fn Model.reply(self) -> Reply? {
  answer = try @answers.get(:query)
  Reply.all.first_where(reply => reply.text == answer)
}

// What an item prints before its label.
fn Model.fill_head(edit self, head: Head, label: Str) -> Text {
  if head is :plain { return "" }
  if @reply()?.spoils_start == true {
    @dangling.push(
      "{@author.place(label)}: the answer to query begins an item, so it can't begin with a comma, a semicolon or a word such as \"and\""
    )
  }

  "{@fill(:query, label)} "
}

// What a blank prints at the very end of an item.
fn Model.fill_end(edit self, label: Str) -> Text {
  if @reply()?.spoils_end == true {
    @dangling.push(
      "{@author.place(label)}: the answer to query ends an item, so it can't end with a comma, a semicolon, a colon or a word such as \"and\""
    )
  }

  answer = @fill(:query, label)
  if answer.ends_with(".") { @has_full_stop_to_check = true }
  " {answer}"
}

// Returns the positions of the items that are kept.
fn Model.kept_items(edit self, rules: [Rule], path: Str) -> List<Int> {
  var fates = List<Fate>()
  for index, rule in rules { fates.push(@decide(rule, "{path}-{index}")) }
  if fates.all(fate => fate is :omitted) {
    @emptied.push("{@author.place("{path} list")}: no item of this list is left for this client")
  }

  List.filled_by(fates.size, index => index).filter(index => fates[index] is :kept)
}

// Adds a numbered paragraph, and returns its citation.
fn Model.number(edit self, label: Str, words: Str, under: Str, depth: Int) -> Text {
  @counts.increment(under)
  count = @counts.get(under) else panic("it was just counted")
  letter = "abcdefghijklmnopqrstuvwxyz"[count - 1..count]
  numeral = ["", "x", "xx"][count / 10]
    + ["", "i", "ii", "iii", "iv", "v", "vi", "vii", "viii", "ix"][count % 10]
  bracketed = "({[letter.upper_ascii(), numeral.upper_ascii(), letter, numeral][(depth + 3) % 4]})"
  (citation, marker) = match depth {
    1 => ("{count}", "{count}.")
    2 => ("{under}.{count}", "{under}.{count}")
    else => ("{under}{bracketed}", bracketed)
  }

  @citations[label] = citation
  @paragraphs.push("{marker} {words}")
  citation
}

fn Model.run_in(edit self, list: RunIn, path: Str) -> Text {
  phrases = list.phrases()
  var kept = List<Text>()
  for index in @kept_items(phrases.map(phrase => phrase.rule), path) {
    (phrase, label) = (phrases[index], "{path}-{index}")
    head = @fill_head(phrase.head, label)
    inner = if phrase.inner is some(own) { " {@run_in(own, label)}" } else { "" }
    last_line = match phrase.last_line {
      :nothing => ""
      :words => " too"
      :answer => @fill_end("{label} last")
    }

    kept.push(head + label + inner + last_line)
  }

  start = opening(list.keyword, kept.size)
  last = kept.pop() else return ""
  start + if kept.is_empty() { last } else { "{kept.join(", ")} {list.keyword.word} {last}" }
}

fn Model.items(
  edit self,
  keyword: Keyword,
  items: [Item],
  path: Str,
  under: Str,
  depth: Int,
  ending: Ending,
) {
  kept = @kept_items(items.first_items(breadth).map(item => item.rule), path)
  for index in kept {
    (item, label) = (items[index], "{path}-{index}")
    to_come = kept.count(other => other > index)
    own_ending =
      [ending, Ending { mark: ";", rest: " {keyword.word}" }, Ending { mark: ";" }][to_come]
    head = @fill_head(item.head, label)
    tail = match item.tail {
      :answer if item.run_in is none and item.inner.is_empty() and not item.has_dotted_line =>
        @fill_end(label)
      :answer => " {@fill(:query, label)}"
      else => item.tail.written
    }

    phrases = if item.run_in is some(list) { " {@run_in(list, "{label}-in")}" } else { "" }
    start = if index == kept[0] { opening(keyword, kept.size) } else { "" }
    dots = if item.has_dotted_line and item.inner.is_empty() { " ... pounds" } else { "" }
    words = start + head + label + tail + phrases + dots
    citation = @number(label, words, under, depth)
    if item.inner.is_empty() {
      mark = if words.ends_with("?") or words.ends_with("!") { "" } else { own_ending.mark }
      added = mark + own_ending.rest
      @paragraphs[@paragraphs.size - 1].add(
        if words.ends_with(".") { added.trim_prefix(".") } else { added }
      )
    } else if item.has_dotted_line {
      rest = " / ... pounds" + own_ending.mark + own_ending.rest
      @items(item.keyword, item.inner, label, citation, depth + 1, Ending { mark: ",", rest })
    } else {
      @items(item.keyword, item.inner, label, citation, depth + 1, own_ending)
    }
  }
}

// Returns whether anything is left of them, or may be.
fn Model.nodes(edit self, nodes: [Node], path: Str, under: Str, depth: Int) -> Bool {
  for index, node in nodes.first_items(breadth) {
    label = "{path}-{index}"
    match node {
      :see(n) => {
        @paragraphs.push("See <{n}>")
        @references.push((@author.place(label), Int(n)))
      }
      :blank(name) => {
        answer = @fill(name, label)
        @paragraphs.push("It's {answer}")
      }
      :mark(mark) => @paragraphs.push(mark.written)
      :requirement(rule) => {
        @paragraphs.push(Mark.full_stop.written)
        if @judge(rule, label).0 is :omitted {
          @unmet.push("{@author.place(label)}: Not for {label}.")
        }
      }
      :clause(rule, inner) => if @decide(rule, label) is :kept {
        _ = @nodes(inner, label, @number(label, label, under, depth), depth + 1)
      }
      :heading(rule, first, rest) => if @decide(rule, label) is :kept {
        citation = @number(label, "About {label}", under, depth)
        if not @nodes([first] + rest, label, citation, depth + 1) {
          @emptied.push("{@author.place(label)}: nothing is left of {label} for this client")
        }
      }
      :passage(rule, inner) => if @decide(rule, label) is :kept {
        @paragraphs.push(label)
        _ = @nodes(inner, label, under, depth)
      }
      :run_in(list) => {
        words = @run_in(list, label)
        @paragraphs.push(words)
      }
      :numbered(keyword, first, rest, sequel) =>
        @items(keyword, [first] + rest, label, under, depth, ending_before(sequel))
    }
  }

  any index in 0..min(nodes.size, breadth) {
    nodes[index] is not :mark(_) | :requirement(_)
      and not @omissions.any(omission => omission.label == "{path}-{index}")
  }
}

// Replaces each "<n>" with what `spell` makes of n.
fn with_references(text: Str, spell: fn(Int) -> Text) -> Text {
  text.split('<')
    .map(part => {
      (digits, some(rest)) = part.cut('>') else return "{part}"
      spell(digits.to_int() else panic("a reference is a number")) + rest
    })
    .join("")
}

// All the reasons to stop but the unanswered questions.
fn Model.faults(self) -> List<Text> {
  @emptied + @dangling + @unmet + @references.filter_map(((place, n)) => {
    target = try @author.target(n)
    cause =
      try @omissions.first_where(each => each.label == target or is_inside(target, each.label))
    along = if cause.label == target { "" } else { " along with {cause.label}" }
    because = cause.because.map(((name, answer)) => "{name.name} is {answer}").join(" and ")
    "{place}: this refers to {target}, which is omitted{along} because {because}"
  })
}

fn Model.document(self) -> Text {
  with_references(@paragraphs.join(" / "), n => {
    target = @author.target(n) else return "-"
    @citations.get(target) else panic("a reference to an omitted clause stops the document")
  })
}

// The note's lines from its count on.
fn Model.note(self) -> List<Text> {
  var lines: List<Text> = ["Omissions: {@omissions.size}"]
  for label in @author.labels {
    omission = @omissions.first_where(each => each.label == label) else continue
    lines.push("Omitted: {label} ({@author.place(label)})")
    lines.push("It applies only if {omission.rule.spelled_out()}.")
    for (name, answer) in omission.because {
      lines.push("Asked \"Is it {name.name}?\", the answer was {answer}.")
    }

    lines.push("Why: Reason for {label}.")
    for inner in @author.labels.filter(each => is_inside(each, label)) {
      lines.push("Omitted with it: {inner} ({@author.place(inner)})")
    }
  }

  if @has_full_stop_to_check {
    lines.push("Check the full stop that ends these answers in a list: query")
  }

  lines
}

// A question is asked once, and the message may give any of the places that need it.
fn Model.expect_stop(self, reasons: [Text]) {
  var expected = @faults()
  for name, places in @needed {
    asked = "{name.name} is unanswered: Is it {name.name}?{name.listed().lower_ascii()}"
    allowed = places.map(place => "{place}: {asked}")
    expected.push(allowed.first_where(line => reasons.has(line)) else allowed[0])
  }

  expect reasons.sorted() == expected.sorted()
}

// This leaves out the words that the note quotes from each clause, which note.tests checks.
fn Model.expect_note(self, note: Str) {
  lines = note.lines().filter(line => not line.is_empty()).map(line => {
    (before, some(quoted)) = line.cut_text(", \"") else return "{line.trim()}"
    before.trim() + (quoted.cut('"').1 else "")
  })

  expect lines[3..] == @note()
}

fn Model.new(nodes: [Node], author: Author, answers: Map<Name, Text>) -> Model {
  var model = Model { author, answers }
  _ = model.nodes(nodes, "n", "", 1)
  model
}

// How the file leaves a question unanswered.
table Silence | written: Str {
  left_out    | ""
  blank       | "NAME:\n"
  marks       | "NAME: ? ??\n"
  after_no    | "NAME: no\n| ?\n"
}

fn Model.replies(self, silence: Silence) -> Text {
  Name.all
    .map(name => if @answers.get(name) is some(answer) {
      "{name.name}: {answer}\n"
    } else {
      silence.written.replace("NAME", name.name)
    })
    .join("")
}

fn Model.expect_document(self, document: Str, note: Str) {
  @expect_stop([])
  expect helpers.shortened(document) == @document()
  @expect_note(note)
}

fn compare(model: Model, parsed: Template, silence: Silence) {
  client = answers.parse("a", model.replies(silence), parsed.questions)
  planned = plan.make(parsed, client) catch e {
    model.expect_stop(explain.obstacles(e, parsed, client))
    expect not e.obstacles.is_empty()
    return
  }

  model.expect_document(
    layout.page(document.paragraphs(planned), 0),
    layout.page(note.paragraphs(planned, "a"), 0),
  )
}

fn compare_command(model: Model, width: u8) {
  write_file("a", model.replies(:left_out))
  result = run_command("t a --width 0")
  if result.exit_code != 0 {
    reasons = result.stderr.lines()[1..].map(line => "{line.trim()}")
    expect result.exit_code == 1 and result.stdout == "" and not reasons.is_empty()
    model.expect_stop(reasons)
    return
  }

  model.expect_document(result.stdout, result.stderr)

  wrapped = run_command("t a --width {width}")
  expect helpers.shortened(wrapped.stdout) == model.document()
  expect helpers.shortened(wrapped.stderr) == helpers.shortened(result.stderr)
}

// Each question is left unanswered, and is given each of its choices. The other replies to the
// query are only tried with complete sets, to save time.
fn every_set_of_answers() -> List<Map<Name, Text>> {
  var sets: List<Map<Name, Text>> = [Map()]
  for name in Name.all {
    choices = if name is :query { Reply.question.text } else { name.choices.lower_ascii() }
    for without in copy sets {
      for choice in choices.split('/') {
        var answered = copy without
        answered[name] = choice
        sets.push(answered)
      }
    }
  }

  for complete in sets.filter(given => given.size == Name.all.size) {
    for reply in Reply.all.filter(reply => reply is not :question) {
      var answered = copy complete
      answered[:query] = reply.text
      sets.push(answered)
    }
  }

  sets
}

test "the document, the note and a stop's reasons match a plain model's, for all answers" (
  nodes: List<Node>,
  silence: Silence,
) {
  author = Author(nodes, [])
  parsed = helpers.parsed(author.files.get("t") else panic("it was written"))
  for given in every_set_of_answers() { compare(Model(nodes, author, given), parsed, silence) }
}

// Most sets of answers stop the document, so this also tries one that's complete.
test "the command matches a plain model, at any width and with any lines in included files" (
  nodes: List<Node>,
  cuts: List<Cut>,
  pick: u16,
  width: u8,
) with scenarios {
  author = Author(nodes, cuts)
  sets = every_set_of_answers()
  complete = sets.filter(given => given.size == Name.all.size)
  scenarios.run(main.main, autostart: false, () => {
    for name, text in author.files { write_file(name, text) }
    for among in [sets, complete] {
      compare_command(Model(nodes, author, among[Int(pick) % among.size]), width)
    }
  })
}

// Compares the program with a plain model, on generated templates and every set of answers. The
// model is written from SPEC.md and README.md, and calls none of the program's code.
import ./helpers
import ./layout
import ./note

type Name = p | q | r
type Rule = always | when(Name) | unless(Name) | both(Name, Name) | neither(Name, Name)

// What follows the label in a numbered item's words.
table Tail    | written: Str | printed: Str | takes_marks: Bool {
  plain       | ""           | ""           | true
  question    | "?"          | "?"          | false
  exclamation | "!"          | "!"          | false
  quoted      | "?'"         | "?'"         | true
  answer      | " \{query}"  | " why?"      | false
}

data Item { rule: Rule, tail: Tail, inner: List<Item> }

// What the template has straight after a numbered list.
table Sequel | written: Str {
  nothing    | ""
  words      | "then"
  full_stop  | "."
  semicolon  | "; then"
}

// What follows an item: a mark of the list's own, and then what's printed whatever the item is.
data Ending { mark: Text = "", rest: Text = "" }

table ending_before(sequel: Sequel) -> Ending {
  :nothing   => Ending { mark: "." }
  :words     => Ending { mark: ",", rest: " / then" }
  :full_stop => Ending { rest: "." }
  :semicolon => Ending { rest: "; / then" }
}

type Node =
  | see(u8)  // A reference, to one of the numbered clauses and items.
  | clause(Rule, List<Node>)
  | passage(Rule, List<Node>)
  | run_in(Rule, List<Rule>)
  | numbered(Item, List<Item>, Sequel)

// Only this many of a node's children are used, so that a table can spell their numbers.
const breadth = 3

fn Rule.written(self) -> Text {
  match self {
    :always => ""
    :when(a) => " if {a.name}"
    :unless(a) => " if {a.name} is no"
    :both(a, b) => " if {a.name} and {b.name}"
    :neither(a, b) => " if not ({a.name} or {b.name})"
  }
}

// Writes a template. A label is the node's path, and a reference is first written as "<n>".
type Author { text: Text, numbered: List<Text> = [] }

fn Author.items(edit self, items: [Item], path: Str, indent: Str) {
  @text.add("{indent}@numbered or\n")
  for index, item in items.first_items(breadth) {
    label = "{path}-{index}"
    @numbered.push(label)
    @text.add("{indent} @item {label}{item.rule.written()}: {label}{item.tail.written}\n")
    if not item.inner.is_empty() { @items(item.inner, label, "{indent}  ") }
  }
}

fn Author.nodes(edit self, nodes: [Node], path: Str, indent: Str) {
  for index, node in nodes.first_items(breadth) {
    label = "{path}-{index}"
    @text.add("\n")
    match node {
      :see(n) => @text.add("{indent}See <{n}>\n")
      :clause(rule, inner) | :passage(rule, inner) => {
        if node is :clause(_, _) { @numbered.push(label) }
        directive = if node is :clause(_, _) { "@clause" } else { "@passage" }
        @text.add("{indent}{directive} {label}{rule.written()}\n{indent} {label}\n")
        @nodes(inner, label, "{indent} ")
      }
      :run_in(first, rest) => {
        @text.add("{indent}@list and\n")
        for at, rule in [first] + rest {
          @text.add("{indent} @item {label}-{at}{rule.written()}: {label}-{at}\n")
        }
      }
      :numbered(first, rest, sequel) => {
        @items([first] + rest, label, indent)
        @text.add("{indent}{sequel.written}\n")
      }
    }
  }
}

type Model {
  answers: List<Bool?>,
  paragraphs: List<Text> = ["Title"],
  citations: Map<Text, Text> = Map(),
  counts: Map<Text, Int> = Map(),  // How many numbers have been given out under each citation.
  omitted: List<Text> = [],
  is_stopped: Bool = false,
}

// Tries every way of filling in the missing answers.
fn Model.keeps(edit self, rule: Rule, label: Str) -> Bool {
  var outcomes = Set<Bool>()
  for bits in 0..8 {
    facts = List.filled_by(3, at => @answers[at] else ((bits >> at) % 2 == 1))
    outcomes.add(match rule {
      :always => true
      :when(a) => facts[Int(a)]
      :unless(a) => not facts[Int(a)]
      :both(a, b) => facts[Int(a)] and facts[Int(b)]
      :neither(a, b) => not facts[Int(a)] and not facts[Int(b)]
    })
  }

  if outcomes.size == 2 { @is_stopped = true }
  if not outcomes.has(true) { @omitted.push(label) }
  outcomes.has(true)
}

// Adds a numbered paragraph, and returns its citation.
fn Model.number(edit self, label: Str, under: Str, depth: Int) -> Text {
  @counts.increment(under)
  count = @counts.get(under) else panic("it was just counted")
  letter = "abcdefghijklmnopqrstuvwxyz"[count - 1..count]
  numeral = ["", "x", "xx"][count / 10]
    + ["", "i", "ii", "iii", "iv", "v", "vi", "vii", "viii", "ix"][count % 10]
  bracketed = "({[letter.upper_ascii(), numeral.upper_ascii(), letter, numeral][(depth + 3) % 4]})"
  (citation, marker) = match depth {
    1 => ("{count}", "{count}.")
    2 => ("{under}.{count}", "{under}.{count}")
    else => ("{under}{bracketed}", bracketed)
  }

  @citations[label] = citation
  @paragraphs.push("{marker} {label}")
  citation
}

fn Model.items(edit self, items: [Item], path: Str, under: Str, depth: Int, ending: Ending) {
  var kept = List<Int>()
  for index, item in items.first_items(breadth) {
    if @keeps(item.rule, "{path}-{index}") { kept.push(index) }
  }

  if kept.is_empty() { @is_stopped = true }
  for index in kept {
    to_come = kept.count(other => other > index)
    own_ending = [ending, Ending { mark: ";", rest: " or" }, Ending { mark: ";" }][to_come]
    citation = @number("{path}-{index}", under, depth)
    @paragraphs[@paragraphs.size - 1].add(items[index].tail.printed)
    if items[index].inner.is_empty() {
      mark = if items[index].tail.takes_marks { own_ending.mark } else { "" }
      @paragraphs[@paragraphs.size - 1].add(mark + own_ending.rest)
    } else {
      @items(items[index].inner, "{path}-{index}", citation, depth + 1, own_ending)
    }
  }
}

fn Model.nodes(edit self, nodes: [Node], path: Str, under: Str, depth: Int) {
  for index, node in nodes.first_items(breadth) {
    label = "{path}-{index}"
    match node {
      :see(n) => @paragraphs.push("See <{n}>")
      :clause(rule, inner) => if @keeps(rule, label) {
        @nodes(inner, label, @number(label, under, depth), depth + 1)
      }
      :passage(rule, inner) => if @keeps(rule, label) {
        @paragraphs.push(label)
        @nodes(inner, label, under, depth)
      }
      :run_in(first, rest) => {
        var kept = List<Text>()
        for at, rule in [first] + rest {
          if @keeps(rule, "{label}-{at}") { kept.push("{label}-{at}") }
        }

        last = kept.pop() else {
          @is_stopped = true
          continue
        }

        @paragraphs.push(if kept.is_empty() { last } else { "{kept.join(", ")} and {last}" })
      }
      :numbered(first, rest, sequel) =>
        @items([first] + rest, label, under, depth, ending_before(sequel))
    }
  }
}

// Replaces each "<n>" with what `spell` makes of n.
fn with_references(text: Str, spell: fn(Int) -> Text) -> Text {
  text.split('<')
    .map(part => {
      (digits, some(rest)) = part.cut('>') else return "{part}"
      spell(digits.to_int() else panic("a reference is a number")) + rest
    })
    .join("")
}

fn compare(nodes: [Node], answers: [Bool?]) {
  var author = Author {
    text: Name.all.map(name => "@question {name.name} (yes/no): ?\n").join("")
      + "@question query: ?\nTitle\n",
  }

  author.nodes(nodes, "n", "")
  targets = author.numbered
  text = with_references(author.text, n => if targets.is_empty() {
    "-"
  } else {
    "\{#{targets[n % targets.size]}}"
  })

  var model = Model { answers }, replies = "query: why?\n"
  for at, answer in answers {
    if answer is some(is_yes) {
      replies.add("{Name.all[at].name}: {if is_yes { "yes" } else { "no" }}\n")
    }
  }

  model.nodes(nodes, "n", "", 1)
  expected = with_references(model.paragraphs.join(" / "), n => {
    if targets.is_empty() {
      "-"
    } else {
      model.citations.get(targets[n % targets.size]) else "OMITTED"
    }
  })

  if model.is_stopped or expected.contains("OMITTED") {
    expect helpers.stops(text, replies) != "it goes ahead"
    return
  }

  expect helpers.brief(text, replies) == expected

  explained = layout.page(note.paragraphs(helpers.planned(text, replies), "a"), 0)
    .lines()
    .filter_map(line => (try line.strip_prefix("Omitted: ")).cut(' ').0.trim_suffix(","))
  expect explained.map(label => "{label}").sorted() == model.omitted.sorted()
}

test "the document and the note match a plain model's, for every set of answers" (
  nodes: List<Node>,
) {
  choices: List<Bool?> = [none, false, true]
  for p in choices {
    for q in choices {
      for r in choices { compare(nodes, [p, q, r]) }
    }
  }
}

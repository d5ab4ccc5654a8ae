import server/scenarios { run_command, write_file }
import ./command { document_from, stop_for, with_tool }
import ./helpers { mistake_in, stops }

test "an item can't end with a joining word or punctuation that might dangle" {
  ending = each(
    "x and",
    "x; OR",
    "x;and",
    "x and/or",
    "x,",
    "x;",
    "x.",
    "x:",
    "x\n    y and",
    "x and\n    |",
  )
  expect mistake_in("@list and\n  @item a: {ending}").contains("an item can't end with")
}

test "an item can't begin with a joining word or a comma" {
  beginning = each("and x", "Or, x", ", x", "| and x", "\n    or x")
  expect mistake_in("@list and\n  @item a: {beginning}").contains("an item can't begin with")
}

test "an item can't hide a joining word behind a special space, a mark or a bar on its own" {
  conjunction = each("and", "OR", "and/or")
  for gap in ["\u{a0}", "\u{2009}", " \u{200b}", ",\u{a0}", "?", "!", ","] {
    expect mistake_in("@list and\n  @item a: x{gap}{conjunction}").contains("can't end with")
  }

  expect mistake_in("@list and\n  @item a: x {conjunction}\\.").contains("can't end with")
  for above in ["", "|", "|\u{a0}", "|\n    ", "\n    |\n    |\n    | "] {
    for gap in [" ", "\u{a0}", "\u{200b} ", ",", ";"] {
      expect mistake_in("@list and\n  @item a: {above}{conjunction}{gap}x")
        .contains("can't begin with")
    }
  }
}

test "an item can't end with & or nor, or with a joining word in square brackets or after a dash" {
  ending = each("damp &", "damp nor", "damp [and]", "damp; [OR]", "damp—and")
  expect mistake_in("@list and\n  @item a: {ending}").contains("an item can't end with")
}

test "an item that ends with a joining word is refused at its own line" {
  text = "The home has\n@list and\n  @item damp: damp [and]\n  @item leak: a leak\n."
  expect mistake_in(text).starts_with("t:3: an item can't end with")
}

test "an item can begin or end with a word that only looks like a joining word" {
  expect mistake_in(
    "@list and\n  @item a: {each("order the land", "his/her door", ".5 or 1", "Ltd\\.", "a less\u{ad}or", "or.example", "|\n    x")}"
  ) == "no mistake"
}

test "an answer can't leave a joining word dangling from a list of one" with scenarios {
  letter = """
    @question papers: Which papers do they hold?
    @question employed (yes/no): Is the client in work?
    Bring
    @list and
      @item held: \{papers}
      @item pay if employed: payslips
    .
    """
  with_tool(() => {
    write_file("t", letter)
    write_file("a", "papers: bills and\nemployed: no")
    expect run_command("t a") == stop_for(
      "t:5: the answer to papers ends an item, so it can't end with a comma, a semicolon, a colon or a word such as \"and\""
    )
  })
}

test "an answer can't bring a joining word to the start of an item" with scenarios {
  letter = """
    @question first: What is the first defect?
    @question second: What is the second defect?
    @clause defects
      The home has:
      @numbered and
        @item one: \{first}
        @item two: \{second} in the kitchen
    """
  with_tool(() => {
    write_file("t", letter)
    write_file("a", "first: a leaking roof\nsecond: and damp")
    expect run_command("t a") == stop_for(
      "t:7: the answer to second begins an item, so it can't begin with a comma, a semicolon or a word such as \"and\""
    )
  })
}

test "an answer's joining word is harmless in capitals, in mid-item or if its item is omitted"
    with scenarios {
  letter = """
    @question witness: Who saw it?
    @question town: Where do they live?
    @question papers: Which papers do they hold?
    @question owner (yes/no): Do they own the home?
    We rely on
    @list and
      @item seen: \{witness} of \{town}
      @item held: the \{papers} receipts
      @item deeds if owner: \{papers}
    .
    """
  with_tool(() => {
    write_file("t", letter)
    write_file("a", "witness: Nor Azman\ntown: Portland, OR\npapers: bills and\nowner: no")
    expect document_from(run_command("t a"))
      == "We rely on Nor Azman of Portland, OR and the bills and receipts.\n"
  })
}

test "a choice at an item's edge is judged as it's printed" {
  text = "@question land (NOR/SWE): ?\n@question word (nor/neither): ?\n@list or\n  @item a: "
  expect stops(text + "\{land}", "land: nor") == "it goes ahead"
  expect stops(text + "\{word} this", "word: NOR").starts_with("t:4: the answer to word begins")
}

test "full stops don't hide what an answer ends with" {
  answer = each("bills and...", "bills and .", "bills,.")
  expect stops("@question x: X?\n@list or\n  @item a: \{x}", "x: {answer}")
    .starts_with("t:3: the answer to x ends")
}

test "a blank isn't at an item's edge if the item has punctuation or a list beyond it" {
  item = each("\{x}?", "\{x}\\.", "\{x}\n    @list or\n      @item b: rent")
  expect stops("@question x: X?\n@list or\n  @item a: {item}", "x: bills and") == "it goes ahead"
}

table Word   | text: Str   | is_joining: Bool {
  all_of     | "and"       | true
  any_of     | "OR"        | true
  none_of    | "nor"       | true
  both       | "and/or"    | true
  ampersand  | "&"         | true
  land       | "land"      | false
  order      | "order"     | false
  manor      | "manor"     | false
  north      | "north"     | false
  shop       | "B&Q"       | false
  either_way | "either/or" | false
  initials   | "(OR)"      | false
}

table Gap    | text: Str {
  space      | " "
  no_break   | "\u{a0}"
  comma      | ","
  semicolon  | "; "
  dash       | "—"
  short_dash | "–"
  new_line   | "\n    "
  new_row    | "\n    | "
}

data Token { word: Word, is_bracketed: Bool }

fn Token.written(self) -> Text {
  if @is_bracketed { "[{@word.text}]" } else { @word.text }
}

test "an item is refused just when its first or its last word is a joining word" (
  first: Token,
  rest: List<(Gap, Token)>,
) {
  words = first.written() + rest.map(((gap, token)) => gap.text + token.written()).join("")
  last = rest.last()?.1 else first
  is_refused = mistake_in("@list and\n  @item a: {words}").contains("an item can't")
  expect is_refused == (first.word.is_joining or last.word.is_joining)
}

fn Token.joins_in_an_answer(self) -> Bool {
  @word.is_joining and @word.text == @word.text.lower_ascii()
}

// What an answer has before its first word, or after its last.
table Trimming | text: Str | spoils_start: Bool | spoils_end: Bool {
  comma        | ","       | true               | true
  semicolon    | " ; "     | true               | true
  colon        | ":"       | false              | true
  full_stop    | "."       | false              | false
}

test "an answer dangles just when it puts a mark or a lower-case joining word at an item's edge" (
  before: Trimming?,
  first: Token,
  rest: List<(Gap, Token)>,
  after: Trimming?,
) {
  words = first.written() + rest.map(((gap, token)) => gap.text + token.written()).join("")
  answer = (before?.text else "") + words + (after?.text else "")
  replies = "x: {answer.replace("\n    | ", "\n").replace("\n", "\n| ")}"
  spoils_start = first.joins_in_an_answer() or before?.spoils_start == true
  spoils_end = (rest.last()?.1 else first).joins_in_an_answer() or after?.spoils_end == true

  for list in ["@list and", "@numbered or"] {
    for (item, is_stopped) in [
      ("\{x}", spoils_start or spoils_end),
      ("\{x} too", spoils_start),
      ("\n    |\n    |\u{a0}\{x} too", spoils_start),
      ("the \{x}", spoils_end),
      ("the\n    | \{x}\u{200b}\n\n    @why Because.", spoils_end),
      ("the \{x} too", false),
    ] {
      text = "@question x: X?\n@question q (yes/no): Q?\n\{x}\n{list}\n  @item a if q: {item}"
      expect (stops(text, "q: yes\n{replies}") != "it goes ahead") == is_stopped
    }
  }
}

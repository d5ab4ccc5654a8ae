// Checks that no comment goes out, nor what's under a commented-out clause.
import server/scenarios { CommandResult, run_command, write_file }
import ./command { document_from, refusal, with_tool }
import ./helpers { mistake_in, page }
import ./parse

test "the rest of a commented-out answer is refused, and doesn't join the one above"
    with scenarios {
  asked = each("", "@question address: What is their address?\n")
  with_tool(() => {
    write_file("t", "@question name: What is the client's name?\n{asked}We act for \{name}.")
    write_file("a", "name: Ms Reid\n// address: The Refuge\n// | Flat 2\n| 14 Mill Lane\n| Leeds")
    expect run_command("t a") == refusal(
      "a:4: a | line can't carry an answer on past a comment. Comment this line out too, or move the comment"
    )
  })
}

test "a comment at the end of an answer is refused" with scenarios {
  letter = """
    @question name: What is the client's name?
    @question rent: How much is the rent?
    The rent that \{name} pays is \{rent}.
    """
  with_tool(() => {
    write_file("t", letter)
    write_file("a", "name: Ms Reid\nrent: ? // ask Monday\n")
    expect run_command("t a") == refusal("a:2: a comment needs a line of its own")
  })
}

test "a comment after a template's words is refused, even if they're omitted" with scenarios {
  letter = """
    @question offer (yes/no): Is the client making an offer?
    Dear Sir,

    @clause offer if offer
      Our client offers £500. // would go to £800
    """
  with_tool(() => {
    write_file("t", letter)
    write_file("a", "offer: no\n")
    for arguments in ["t a", "--check t"] {
      expect run_command(arguments)
        == refusal(`t:5: a comment needs a line of its own. To print // here, write \//`)
    }
  })
}

fn refusal_under_comment(place: Str) -> CommandResult {
  refusal(
    "{place}: this line is indented under a clause, passage or item that's commented out. Comment this line out too, or move the comment"
  )
}

test "the words of a commented-out clause are refused, and don't join the one above"
    with scenarios {
  letter = """
    @question pets (yes/no): Does the tenant have a pet?
    @clause rent
      Pay the rent.
    // @clause pets if pets
    //   @why They have no pet.

      The tenant may keep a dog.
    """
  with_tool(() => {
    write_file("t", letter)
    write_file("outer", "Dear\n@passage p\n    @include t")
    write_file("a", "pets: no\n")
    for arguments in ["t a", "--check t", "outer a"] {
      expect run_command(arguments) == refusal_under_comment("t:7")
    }
  })
}

test "a commented-out clause is only measured against its own template file" with scenarios {
  with_tool(() => {
    write_file("t", "@question x: X?\n@passage p\n  @include part\n  \{x}")
    write_file("part", "Dear\n// @clause old")
    write_file("a", "// @clause old needed this.\n  x: Ann")
    expect document_from(run_command("t a")) == "Dear Ann\n"
  })
}

test "whole clauses can be commented out, and other slashes are printed" with scenarios {
  letter = """
    @question site: Which page gives the rules?
    @clause rent: Rent
      @clause due
        See \{site} for the rules.
    //  @clause late
    //    Pay interest.
      @clause mark
        Mark each cheque \\// thus.
      // @clause old
      //   Pay in cash.
    // @clause bills if bills
    @clause bills
      Pay the bills.
    """
  with_tool(() => {
    write_file("t", letter)
    write_file("a", "// Checked on Monday.\nsite: https://gov.uk/renting\n")
    expect document_from(run_command("t a")) == """
      1.    Rent

            1.1   See https://gov.uk/renting for the rules.

            1.2   Mark each cheque // thus.

      2.    Pay the bills.

      """
  })
}

test "in a template, a bar can follow any comment" {
  expect page("| Yours,\n// Sign here.\n| Ann") == "Yours,\nAnn\n"
}

// Each place for words, which go in place of WORDS.
table Spot     | template: Str                      | replies: Str          | place: Str | is_printed: Bool {
  answer       | "\{x}"                             | "x:WORDS"             | "a:1"      | true
  later_line   | "\{x}"                             | "x: one\n|WORDS\n| 3" | "a:2"      | true
  doubtful     | "Dear"                             | "x: ? WORDS"          | "a:1"      | false
  unasked      | "Dear"                             | "y:WORDS"             | "a:1"      | false
  unasked_line | "Dear"                             | "y: one\n|WORDS"      | "a:2"      | false
  line         | "Dear WORDS"                       | ""                    | "t:3"      | true
  after_mark   | ". WORDS"                          | ""                    | "t:3"      | true
  after_blank  | "\{x} WORDS"                       | "x: one"              | "t:3"      | true
  bar          | "|WORDS"                           | ""                    | "t:3"      | true
  heading      | "@clause c:WORDS\n Pay."           | ""                    | "t:3"      | true
  passage      | "@passage p:WORDS"                 | ""                    | "t:3"      | true
  item         | "@list or\n @item i:WORDS"         | ""                    | "t:4"      | true
  omitted      | "Dear\n@clause c if q\n Pay WORDS" | "q: no"               | "t:5"      | false
}

table Keystroke | text: Str  | is_space: Bool {
  two_slashes   | "//"       | false
  slash         | "/"        | false
  escaped_slash | "\\/"      | false
  scheme        | "https:"   | false
  letter        | "é"        | false
  space         | " "        | true
  tab           | "\t"       | true
  no_break      | "\u{a0}"   | true
  zero_width    | "\u{200b}" | true
}

type Keystrokes = List<Keystroke> where it.size <= 8

fn typed(keys: [Keystroke]) -> Text { keys.map(key => key.text).join("") + "end" }

fn has_remark(keys: [Keystroke]) -> Bool {
  any at in 0..keys.size {
    typed(keys[at..]).starts_with("//") and (at == 0 or keys[at - 1].is_space)
  }
}

const questions = "@question x: X?\n@question q (yes/no): Q?\n"

test "wherever words go, a comment among them is refused, and any other slash is printed" (
  keys: Keystrokes,
) {
  words = typed(keys)
  for spot in Spot.all {
    text = questions + spot.template.replace("WORDS", words)
    replies = spot.replies.replace("WORDS", words)
    if has_remark(keys) {
      expect mistake_in(text, replies)
        .starts_with("{spot.place}: a comment needs a line of its own")
    } else {
      expect page(text, replies).count("/") == if spot.is_printed { words.count("/") } else { 0 }
    }
  }
}

test "words that are only for the caseworker can have any slashes" (keys: Keystrokes) {
  words = typed(keys)
  text = """
    @question q (yes/no): {words}
    @require not q: {words}
    Dear
    @passage p if q: Ann
      @why {words}
    """
  expect page(text, "q: no") == "Dear\n"
}

table Content | text: Str          | can_hold: Bool {
  clause      | "@clause c if q"   | true
  passage     | "@passage p: more" | true
  item        | "@item i"          | true
  words       | "Pay."             | false
}

// How a line is commented out, by what goes before and after its indentation.
table Style       | before: Str | after: Str {
  margin          | "//"        | ""
  margin_spaced   | "// "       | ""
  indented        | ""          | "//"
  indented_spaced | ""          | "// "
  no_break        | ""          | "//\u{a0}"
}

// It goes inside the row above if it can, and then `outdent` levels back out.
data Row { content: Content, outdent: Outdent, comment: Style?, follows_blank: Bool }
type Outdent = Size where it <= 2

// Each line's number and its parent's, which is 0 at the top.
fn parents_in(lines: [Line], parent: Int) -> List<(Int, Int)> {
  lines.flat_map(line => [(line.place.line, parent)] + parents_in(line.children, line.place.line))
}

fn refused_line(text: Str) -> Int? {
  _ = parse.lines_of("t", text) catch e { return e.place.line }
  none
}

test "a line stays under its own parent, or is refused if that's commented out" (rows: List<Row>) {
  var text = "", open = List<(Int, Row)>(), parents = List<(Int, Int)>()
  for row in rows {
    open.truncate(max(open.size - row.outdent, 0))
    if row.follows_blank { text.add("\n") }
    line = text.count("\n") + 1
    indent = "  ".repeat(open.size)
    text.add(
      "{row.comment?.before else ""}{indent}{row.comment?.after else ""}{row.content.text}\n"
    )
    if row.comment is none {
      if open.any(((_, outer)) => outer.comment is not none) {
        expect refused_line(text) == line
        return
      }

      parents.push((line, open.last()?.0 else 0))
    }

    expect parents_in(parse.lines_of("t", text), 0) == parents
    if row.content.can_hold { open.push((line, row)) }
  }
}

table Remark      | words: Str      | is_measured: Bool {
  clause          | "@clause"       | true
  passage         | "@passage\tp"   | true
  item            | "@item: x"      | true
  other_directive | "@list and"     | false
  longer_word     | "@items follow" | false
  mention         | "See @clause c" | false
}

test "a line is refused just when it's indented further than the comment would be without its //" {
  (before, after, indent) = (each(0..3), each(0..3), each(0..6))
  for remark in Remark.all {
    comment = "{" ".repeat(before)}//{" ".repeat(after)}{remark.words}"
    expect refused_line("first\n{comment}\n\n//       @item\n// x\n{" ".repeat(indent)}next")
      == if remark.is_measured and indent > before + after { 6 } else { none }
  }
}

test "of a line left under a comment and one that's badly indented, the first is reported" {
  (left_behind, misplaced) = ("a\n// @clause c\n  b\n", "c\n    d\n  e\n")
  expect mistake_in(left_behind + misplaced).starts_with("t:3: this line is indented under")
  expect mistake_in(misplaced + left_behind).starts_with("t:3: this line's indentation")
  expect mistake_in("a\n    b\n// @clause c\n  d").starts_with("t:4: this line is indented under")
}

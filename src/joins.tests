// Checks what happens where one piece of a document meets the next.
import ./helpers { Outcome, brief, outcome, page, yes_or_no }

test "a bar begins a new line" {
  expect page("| Yours,\n|\n| Ann\nLee") == "Yours,\n\nAnn Lee\n"
}

test "punctuation at the start of a line joins the line before" {
  expect brief("one (\ntwo\n), and\n.5 more\n.") == "one (two), and .5 more."
}

test "an answer's bracket opens nothing" {
  expect page("@question said: What?\nShe wrote \{said}\nand left.", "said: so cold :(")
    == "She wrote so cold :( and left.\n"
}

test "a template's curly quotation marks join as its brackets do" {
  text = """
    @question agent (yes/no): Is there an agent?
    Say “
    @list either
      @item post: by post
      @item hand: by hand
    ”.

    These are the
    @list and
      @item landlord: landlord
      @item agent if agent: agent
    ’s duties.
    """
  expect page(text, "agent: no")
    == "Say “either by post or by hand”.\n\nThese are the landlord’s duties.\n"
}

test "an apostrophe takes its letters up to a numbered list's last item" {
  list = "@numbered or\n  @item x: the agent\n"
  expect brief(list + "’s duties.") == "1. the agent’s / duties."
  expect brief(list + "’s.") == "1. the agent’s."
  expect brief(list + ".” Then pay.") == "1. the agent.” / Then pay."
}

test "straight quotation marks keep their spaces, and so do a year and a bracketed letter" {
  expect brief("Say \"\nyes\n\" or '\nno\n's") == "Say \" yes \" or ' no 's"
  expect brief("the\n’90s\n)s") == "the ’90s )s"
}

test "an abbreviation's full stop isn't doubled" {
  text = "@question who: Who?\nPay \{who}. Ask \{who}..."
  expect brief(text, "who: Acme Ltd.") == "Pay Acme Ltd. Ask Acme Ltd...."
}

test "an answer keeps its decimal point after a full stop" {
  text = "@question amount: How much?\n@question firm: Who?\nPay Rs.\{amount} to \{firm}."
  expect page(text, "amount: .50\nfirm: Acme Ltd.") == "Pay Rs..50 to Acme Ltd.\n"
}

test "a template keeps its decimal point after an answer's full stop" {
  expect page("@question currency: Which?\nPay \{currency}.50 now.", "currency: Rs.")
    == "Pay Rs..50 now.\n"
}

test "punctuation outside an omitted passage is still printed" {
  text = yes_or_no + "We let\n@passage p if a: the house\n, the garden.\n\n@passage q if a: Sign\n."
  expect brief(text, "a: no") == "We let, the garden. / ."
}

test "words straight after a numbered list carry its sentence on" {
  list = yes_or_no + "If\n@numbered or\n  @item x: you sell\n  @item y: you leave Acme Ltd\\.\n"
  start = "If / 1. you sell; or / 2. you leave Acme Ltd."
  expect brief(list) == start
  expect brief(list + "then pay.") == "{start}, / then pay."
  expect brief(list + "\nThen pay.") == "{start} / Then pay."
  expect brief(list + "@passage p if a: then pay.", "a: no") == start
  expect brief(list + "?") == "{start}?"
  expect brief(list + "; then pay.") == "{start}; / then pay."
  expect brief(list + ".\nThen pay.") == "{start} / Then pay."
}

test "a bar after a numbered list keeps its dots, and the list ends with a full stop" {
  text = """
    I agree to:
    @numbered and
      @item pay: pay the rent
      @item leave: leave by 1 May
    | ............ (tenant)
    | ............ (landlord)
    """
  expect page(text) == """
    I agree to:

    1.    pay the rent; and

    2.    leave by 1 May.

    ............ (tenant)
    ............ (landlord)

    """
}

test "inside an item, the list above a bar ends with a comma" {
  text = """
    I agree to:
    @numbered and
      @item leave: leave by 1 May
      @item pay: pay by:
        @numbered or
          @item cash: cash
          @item cheque: cheque
        | ...... pounds
    | Signed
    """
  expect page(text) == """
    I agree to:

    1.    leave by 1 May; and

    2.    pay by:

          2.1   cash; or

          2.2   cheque,

          ...... pounds.

    Signed

    """
}

test "an answer's quotation mark doesn't close a numbered list" {
  said = each("’tis", "” and")
  expect page_saying("@numbered or\n @item i: go\n\{said}", said) == "1.    go,\n\n{said}\n"
}

test "an answer's punctuation moves up to a numbered list's last item, unless it follows a bar" {
  text = """
    @question unit: Which currency?
    @question said: What else must they do?
    Pay \{unit}.50 for the
    ’90s lease, marked "
    paid
    ".

    You must:
    @numbered and
      @item pay: pay
      @item leave: leave by 1 May

    """
  replies = "unit: Rs.\nsaid: ; then ring us."
  start = """
    Pay Rs..50 for the ’90s lease, marked " paid ".

    You must:

    1.    pay; and

    2.    leave by 1 May
    """
  expect page(text + "\{said}", replies) == "{start};\n\nthen ring us.\n"
  expect page(text + "| \{said}", replies) == "{start}.\n\n; then ring us.\n"
}

table Token     | text: Str {
  full_stop     | "."
  comma         | ","
  semicolon     | ";"
  exclamation   | "!"
  left_bracket  | "("
  right_bracket | ")"
  left_quote    | "“"
  right_quote   | "”"
  single_quote  | "‘"
  apostrophe    | "’"
  digits        | "50"
  letter        | "s"
  space         | " "
}

type Tokens = List<Token> where it.size <= 5

fn typed(tokens: [Token]) -> Text { tokens.map(token => token.text).join("") }

fn unspaced(text: Str) -> Text { text.words().list().join("") }

const questions = "@question firm: Who?\n@question said: What?\n@question q (yes/no): Q?\n"

fn page_saying(text: Str, said: Str = "") -> Text {
  page(questions + text, "firm: Acme Ltd.\nq: no\nsaid: {said}")
}

// What's before a blank, and how it's printed without its spaces.
table Before | text: Str                           | printed: Str | is_list: Bool {
  nothing    | ""                                  | ""           | false
  full_stop  | "Rs."                               | "Rs."        | false
  lone_stop  | "Rs\n."                             | "Rs."        | false
  line       | "Rs.\n"                             | "Rs."        | false
  bar        | "Rs.\n| "                           | "Rs."        | false
  answer     | "\{firm}"                           | "AcmeLtd."   | false
  both_stops | "\{firm}."                          | "AcmeLtd."   | false
  number     | "@clause c\n "                      | "1."         | false
  list       | "@numbered or\n @item i: go\n"      | "1.go"       | true
  list_stop  | "@numbered or\n @item i: \{firm}\n" | "1.AcmeLtd." | true
}

test "an answer is printed with every mark that it has, whatever is around it" (tokens: Tokens) {
  said = typed(tokens)
  if said.is_blank() { return }

  for before in Before.all {
    stop_below: Str = if before is :number { "\n ." } else { "\n." }

    // The template's own full stop is the only mark that can be left out, to avoid doubling one.
    for (rest, after) in [("", ""), ("", "-"), ("x.", "."), ("x.", stop_below), ("x", ".")] {
      shown = unspaced(page_saying("{before.text}\{said}{after}", said + rest))
        .strip_prefix(before.printed)
      whole = unspaced(said) + rest + if rest == "x." { "" } else { after }
      expect shown == whole or (before.is_list and shown == ",{whole}")
    }
  }
}

test "a sum reads the same, wherever the answer ends and the template takes over" (
  currency: Tokens,
  cents: u8,
) {
  sum = "Rs{typed(currency).replace(" ", "")}.{cents}"
  point = sum.size - ".{cents}".size
  for end in point..=sum.size {
    expect page_saying("\{said}{sum[end..]}", sum[..end]) == "{sum}\n"
  }
}

// What's above a bar, with the bar's indentation, and the lines that it's printed as.
table Above        | text: Str                                    | printed: Str {
  words            | "Pay (\n"                                    | "Pay ("
  answer           | "\{firm}\n"                                  | "Acme Ltd."
  heading          | "@clause c: Rent\n "                         | "1. Rent"
  run_in           | "@list or\n @item i: go\n"                   | "go"
  list             | "@numbered or\n @item i: go\n"               | "1. go."
  abbreviation     | "@numbered or\n @item i: \{firm}\n"          | "1. Acme Ltd."
  question         | "@numbered or\n @item i: go?\n"              | "1. go?"
  nested_list      | "@numbered or\n @item i: go\n  @numbered or\n   @item j: on\n" | "1. go\n1.1 on."
  list_in_passage  | "@passage p\n @numbered or\n  @item i: go\n" | "1. go."
  bar_in_passage   | "@numbered or\n @item i: go\n@passage p:"    | "1. go."
  omitted_passage  | "@numbered or\n @item i: go\n@passage p if q: then\n" | "1. go."
  bar_in_clause    | "@clause c\n @numbered or\n  @item i: go\n " | "1.\n1.1 go."
  bar_in_item      | "@numbered or\n @item i: go\n  @numbered or\n   @item j: on\n  " | "1. go\n1.1 on,"
  bar_in_next_list | "@numbered or\n @item i: go\n@list or\n @item j: | at\n  " | "1. go,\nat"
}

// The lines that have words, with single spaces.
fn rows(text: Str) -> List<Text> {
  text.lines().map(line => line.words().list().join(" ")).filter(line => not line.is_empty())
}

test "a bar's words have a line to themselves, and only in an item do they carry a list on" (
  tokens: Tokens,
) {
  words = "{typed(tokens)} here"
  for above in Above.all {
    closing = if above is :bar_in_item { "." } else { "" }
    for written in [words, "\{said}"] {
      expect rows(page_saying("{above.text}| {written}", words))
        == rows("{above.printed}\n{words}{closing}")
    }
  }
}

test "outside an item, a bar ends a list as a blank line does" (bar: Tokens, below: Tokens) {
  list = "@numbered or\n @item i: go\n"
  rest = "|{typed(bar)}\n{typed(below).trim()}"
  expect page_saying("{list}{rest}") == page_saying("{list}\n{rest}")
}

test "whatever an answer begins or ends with, it's spaced from the lines around it" (
  tokens: Tokens,
) {
  said = typed(tokens)
  if said.is_blank() { return }

  for text in [
    "a\n\{said}\nb",
    "a\n@passage p: \{said}\n@passage r if q: (\nb",
    "a\n@passage p\n \{said}\n@list or\n @item i: b",
  ] {
    expect rows(page_saying(text, said)) == rows("a {said} b")
  }

  expect rows(page_saying("(\{said}\n@list both\n @item i: b\n @item j: c", said))
    == rows("({said.trim()} both b and c")
}

// A place for a line of words, which go in place of WORDS.
table Setting | text: Str {
  line        | "WORDS"
  paragraph   | "\nWORDS"
  bar         | "| WORDS"
  passage     | "@passage LABEL: WORDS"
  clause      | "@clause LABEL\n WORDS"
  run_in      | "@list either\n @item LABEL: WORDS\n @item LABEL-2: WORDS"
  numbered    | "@numbered or\n @item LABEL: go\nWORDS"
  lead_in     | "See:\n@passage LABEL if q: this\nWORDS"
}

type Settings = List<(Setting, Tokens)> where it.size <= 3

fn with_brackets(text: Str) -> Text {
  text.replace("“", "(").replace("‘", "(").replace("”", ")").replace("’", ")")
}

test "between words, a template's curly quotation marks do just what brackets do" (
  settings: Settings,
) {
  var text = questions + "Dear\n"
  for index, (setting, tokens) in settings {
    words = typed(tokens).replace("s", " s").replace("50", " 50")
    text.add(setting.text.replace("LABEL", "n{index}").replace("WORDS", words.trim()) + "\n")
    expected: Outcome = match outcome(text, "q: no") {
      :printed(document) => :printed(with_brackets(document))
      other => other
    }

    expect outcome(with_brackets(text), "q: no") == expected
  }
}

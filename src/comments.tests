// Checks that no comment goes out, on generated files.
import ./answers
import ./helpers

// Each place for words, which go in place of WORDS.
table Spot     | template: Str                      | replies: Str          | place: Str | is_printed: Bool {
  answer       | "\{x}"                             | "x:WORDS"             | "a:1"      | true
  later_line   | "\{x}"                             | "x: one\n|WORDS\n| 3" | "a:2"      | true
  doubtful     | "Dear"                             | "x: ? WORDS"          | "a:1"      | false
  unasked      | "Dear"                             | "y:WORDS"             | "a:1"      | false
  unasked_line | "Dear"                             | "y: one\n|WORDS"      | "a:2"      | false
  line         | "Dear WORDS"                       | ""                    | "t:3"      | true
  after_mark   | ". WORDS"                          | ""                    | "t:3"      | true
  after_blank  | "\{x} WORDS"                       | "x: one"              | "t:3"      | true
  bar          | "|WORDS"                           | ""                    | "t:3"      | true
  heading      | "@clause c:WORDS\n Pay."           | ""                    | "t:3"      | true
  passage      | "@passage p:WORDS"                 | ""                    | "t:3"      | true
  item         | "@list or\n @item i:WORDS"         | ""                    | "t:4"      | true
  omitted      | "Dear\n@clause c if q\n Pay WORDS" | "q: no"               | "t:5"      | false
}

table Keystroke | text: Str  | is_space: Bool {
  two_slashes   | "//"       | false
  slash         | "/"        | false
  escaped_slash | "\\/"      | false
  scheme        | "https:"   | false
  letter        | "é"        | false
  space         | " "        | true
  tab           | "\t"       | true
  no_break      | "\u{a0}"   | true
  zero_width    | "\u{200b}" | true
}

type Keystrokes = List<Keystroke> where it.size <= 8

fn typed(keys: [Keystroke]) -> Text { keys.map(key => key.text).join("") + "end" }

fn has_remark(keys: [Keystroke]) -> Bool {
  any at in 0..keys.size {
    typed(keys[at..]).starts_with("//") and (at == 0 or keys[at - 1].is_space)
  }
}

const questions = "@question x: X?\n@question q (yes/no): Q?\n"

fn refusal_of(text: Str, replies: Str) -> Text? {
  _ = answers.parse("a", replies, helpers.parsed(text).questions) catch e {
    return "{e.place}: {e.message}"
  }

  none
}

test "wherever words go, a comment among them is refused, and any other slash is printed" (
  keys: Keystrokes,
) {
  words = typed(keys)
  for spot in Spot.all {
    text = questions + spot.template.replace("WORDS", words)
    replies = spot.replies.replace("WORDS", words)
    if has_remark(keys) {
      expect (refusal_of(text, replies) else "none").starts_with(
        "{spot.place}: a comment needs a line of its own"
      )
    } else {
      expect helpers.page(text, replies).count("/")
        == if spot.is_printed { words.count("/") } else { 0 }
    }
  }
}

test "words that are only for the caseworker can have any slashes" (keys: Keystrokes) {
  words = typed(keys)
  text = """
    @question q (yes/no): {words}
    @require not q: {words}
    Dear
    @passage p if q: Ann
      @why {words}
    """
  expect helpers.page(text, "q: no") == "Dear\n"
}

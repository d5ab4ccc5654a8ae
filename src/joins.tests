// Checks what happens where one piece of a document meets the next, on generated words.
import ./helpers

table Token     | text: Str {
  full_stop     | "."
  comma         | ","
  semicolon     | ";"
  exclamation   | "!"
  opening       | "("
  closing       | ")"
  opening_quote | "“"
  closing_quote | "”"
  apostrophe    | "’"
  digits        | "50"
  letter        | "s"
  space         | " "
}

type Tokens = List<Token> where it.size <= 5

fn typed(tokens: [Token]) -> Text { tokens.map(token => token.text).join("") }

fn unspaced(text: Str) -> Text { text.words().list().join("") }

const questions = "@question firm: Who?\n@question said: What?\n@question q (yes/no): Q?\n"

fn page(text: Str, said: Str = "") -> Text {
  helpers.page(questions + text, "firm: Acme Ltd.\nq: no\nsaid: {said}")
}

// What's before a blank, and how it's printed without its spaces.
table Before | text: Str                           | printed: Str | is_list: Bool {
  nothing    | ""                                  | ""           | false
  full_stop  | "Rs."                               | "Rs."        | false
  lone_stop  | "Rs\n."                             | "Rs."        | false
  line       | "Rs.\n"                             | "Rs."        | false
  bar        | "Rs.\n| "                           | "Rs."        | false
  answer     | "\{firm}"                           | "AcmeLtd."   | false
  both_stops | "\{firm}."                          | "AcmeLtd."   | false
  number     | "@clause c\n "                      | "1."         | false
  list       | "@numbered or\n @item i: go\n"      | "1.go"       | true
  list_stop  | "@numbered or\n @item i: \{firm}\n" | "1.AcmeLtd." | true
}

test "an answer is printed with every mark that it has, whatever is around it" (tokens: Tokens) {
  said = typed(tokens)
  if said.is_blank() { return }

  for before in Before.all {
    stop_below: Str = if before is :number { "\n ." } else { "\n." }

    // The template's own full stop is the only mark that can be left out, to avoid doubling one.
    for (rest, after) in [("", ""), ("", "-"), ("x.", "."), ("x.", stop_below), ("x", ".")] {
      shown =
        unspaced(page("{before.text}\{said}{after}", said + rest)).strip_prefix(before.printed)
      whole = unspaced(said) + rest + if rest == "x." { "" } else { after }
      expect shown == whole or (before.is_list and shown == ",{whole}")
    }
  }
}

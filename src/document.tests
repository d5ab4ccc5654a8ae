import ./helpers { brief, page }

test "clauses are numbered and indented by depth" {
  text = """
    Title
    @clause a: Heading
      Opening
      words.
      @clause b

        First.

        Second.
        @clause c
          Third level.
      Closing words.
    @clause d
      @clause e
        Last.
    Signed
    """
  expect page(text) == """
    Title

    1.    Heading

          Opening words.

          1.1   First.

                Second.

                (a)   Third level.

          Closing words.

    2.

          2.1   Last.

    Signed

    """
}

test "a bar begins a new line" {
  expect page("| Yours,\n|\n| Ann\nLee") == "Yours,\n\nAnn Lee\n"
}

test "punctuation at the start of a line joins the line before" {
  expect brief("one (\ntwo\n), and\n.5 more\n.") == "one (two), and .5 more."
}

test "a backslash only escapes what would mean something else" {
  expect brief(`\@home \\ and\or \`) == `@home \ and\or \`
}

test "an answer is printed as it's written, and is never read as a template" {
  text = "@question who: Who?\nTo \{ Who }, \\\{who\\}"
  expect page(text, "who: @clause \{x} \\@\n| Leeds") == "To @clause \{x} \\@\nLeeds, \{who}\n"
}

test "an abbreviation's full stop isn't doubled" {
  text = "@question who: Who?\nPay \{who}. Ask \{who}..."
  expect brief(text, "who: Acme Ltd.") == "Pay Acme Ltd. Ask Acme Ltd...."
}

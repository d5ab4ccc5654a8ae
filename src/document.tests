import ./helpers { brief, page, yes_or_no }

test "clauses are numbered and indented by depth" {
  text = """
    Title
    @clause a: Heading
      Opening
      words.
      @clause b

        First.

        Second.
        @clause c
          Third level.
      Closing words.
    @clause d
      @clause e
        Last.
    Signed
    """
  expect page(text) == """
    Title

    1.    Heading

          Opening words.

          1.1   First.

                Second.

                (a)   Third level.

          Closing words.

    2.

          2.1   Last.

    Signed

    """
}

test "a backslash only escapes what would mean something else" {
  expect brief(`\@home \\ and\or \`) == `@home \ and\or \`
}

test "an answer is printed as it's written, and is never read as a template" {
  text = "@question who: Who?\nTo \{ Who }, \\\{who\\}"
  expect page(text, "who: @clause \{x} \\@\n| Leeds") == "To @clause \{x} \\@\nLeeds, \{who}\n"
}

test "the numbers close up over an omitted clause, and all that's inside it goes too" {
  text = yes_or_no + """
    @clause one if a
      @clause inner
        Inner.
    @clause two
      @clause first if b
        First.
      @clause second
        Second.
    """
  expect brief(text, "a: yes\nb: yes") == "1. / 1.1 Inner. / 2. / 2.1 First. / 2.2 Second."
  expect brief(text, "a: no\nb: no") == "1. / 1.1 Second."
}

test "a passage takes no number, and flows with the words around it" {
  text = yes_or_no + """
    We let the house
    @passage garden if a: , with its garden,
    to you.

    @passage extra if b
      Also:
      @clause inner
        Inner.
    @clause last
      Last.
    """
  expect brief(text, "a: yes\nb: yes")
    == "We let the house, with its garden, to you. / Also: / 1. Inner. / 2. Last."
  expect brief(text, "a: no\nb: no") == "We let the house to you. / 1. Last."
}

test "an omitted clause still parts the paragraphs on either side" {
  expect brief(yes_or_no + "Before\n@clause c if a\n  x\nAfter", "a: no") == "Before / After"
}

test "a reference shows its target's final number, whether that's ahead or behind" {
  text = yes_or_no + """
    See \{#deep}.
    @clause one if a
      One.
    @clause two
      @clause first if b
        First.
      @clause second
        @clause deep
          This is \{#deep}, in \{ #Second } and \{#two}.
    """
  expect brief(text, "a: yes\nb: yes")
    == "See 2.2(a). / 1. One. / 2. / 2.1 First. / 2.2 / (a) This is 2.2(a), in 2.2 and 2."
  expect brief(text, "a: no\nb: no") == "See 1.1(a). / 1. / 1.1 / (a) This is 1.1(a), in 1.1 and 1."
}

test "a reference six levels deep has a part for each clause and item around it" {
  text = """
    @question pets (yes/no): Are there pets?
    @clause animals if pets
      Keep the dog indoors.
    @clause use: Use
      @clause home
        @clause noise
          @clause hours
            Be quiet:
            @numbered and
              @item bark if pets: with the dog
              @item night: at night
                @numbered or
                  @item week: on weekdays
                  @item holiday: on holidays

    See clause \{#holiday}.
    """
  expect page(text, "pets: no") == """
    1.    Use

          1.1

                (a)

                      (i)   Be quiet:

                            (A)   at night

                                  (I)   on weekdays; or

                                  (II)  on holidays.

    See clause 1.1(a)(i)(A)(II).

    """
}

test "items and clauses in one parent share a count" {
  text = "@numbered and\n  @item x: one\n@clause y\n  Two.\n@numbered or\n  @item z: three"
  expect brief(text) == "1. one. / 2. Two. / 3. three."
}

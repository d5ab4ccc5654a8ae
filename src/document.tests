import ./helpers { brief, page, yes_or_no }

test "clauses are numbered and indented by depth" {
  text = """
    Title
    @clause a: Heading
      Opening
      words.
      @clause b

        First.

        Second.
        @clause c
          Third level.
      Closing words.
    @clause d
      @clause e
        Last.
    Signed
    """
  expect page(text) == """
    Title

    1.    Heading

          Opening words.

          1.1   First.

                Second.

                (a)   Third level.

          Closing words.

    2.

          2.1   Last.

    Signed

    """
}

test "a backslash only escapes what would mean something else" {
  expect brief(`\@home \\ and\or \`) == `@home \ and\or \`
}

test "an answer is printed as it's written, and is never read as a template" {
  text = "@question who: Who?\nTo \{ Who }, \\\{who\\}"
  expect page(text, "who: @clause \{x} \\@\n| Leeds") == "To @clause \{x} \\@\nLeeds, \{who}\n"
}

test "the numbers close up over an omitted clause, and all that's inside it goes too" {
  text = yes_or_no + """
    @clause one if a
      @clause inner
        Inner.
    @clause two
      @clause first if b
        First.
      @clause second
        Second.
    """
  expect brief(text, "a: yes\nb: yes") == "1. / 1.1 Inner. / 2. / 2.1 First. / 2.2 Second."
  expect brief(text, "a: no\nb: no") == "1. / 1.1 Second."
}

test "a passage takes no number, and flows with the words around it" {
  text = yes_or_no + """
    We let the house
    @passage garden if a: , with its garden,
    to you.

    @passage extra if b
      Also:
      @clause inner
        Inner.
    @clause last
      Last.
    """
  expect brief(text, "a: yes\nb: yes")
    == "We let the house, with its garden, to you. / Also: / 1. Inner. / 2. Last."
  expect brief(text, "a: no\nb: no") == "We let the house to you. / 1. Last."
}

test "an omitted clause still parts the paragraphs on either side" {
  expect brief(yes_or_no + "Before\n@clause c if a\n  x\nAfter", "a: no") == "Before / After"
}

test "a reference shows its target's final number, whether that's ahead or behind" {
  text = yes_or_no + """
    See \{#deep}.
    @clause one if a
      One.
    @clause two
      @clause first if b
        First.
      @clause second
        @clause deep
          This is \{#deep}, in \{ #Second } and \{#two}.
    """
  expect brief(text, "a: yes\nb: yes")
    == "See 2.2(a). / 1. One. / 2. / 2.1 First. / 2.2 / (a) This is 2.2(a), in 2.2 and 2."
  expect brief(text, "a: no\nb: no") == "See 1.1(a). / 1. / 1.1 / (a) This is 1.1(a), in 1.1 and 1."
}

test "a reference six levels deep has a part for each clause and item around it" {
  text = """
    @question pets (yes/no): Are there pets?
    @clause animals if pets
      Keep the dog indoors.
    @clause use: Use
      @clause home
        @clause noise
          @clause hours
            Be quiet:
            @numbered and
              @item bark if pets: with the dog
              @item night: at night
                @numbered or
                  @item week: on weekdays
                  @item holiday: on holidays

    See clause \{#holiday}.
    """
  expect page(text, "pets: no") == """
    1.    Use

          1.1

                (a)

                      (i)   Be quiet:

                            (A)   at night

                                  (I)   on weekdays; or

                                  (II)  on holidays.

    See clause 1.1(a)(i)(A)(II).

    """
}

const papers = yes_or_no + """
  Please bring
  @list and
    @item passport if a: your passport

    @item payslips if b
      your last

      payslips
    @item letter: this letter
  .
  """

test "the commas and the conjunction fit the items that are left" {
  expect brief(papers, "a: yes\nb: yes")
    == "Please bring your passport, your last payslips and this letter."
  expect brief(papers, "a: yes\nb: no") == "Please bring your passport and this letter."
  expect brief(papers, "a: no\nb: no") == "Please bring this letter."
}

test "lists nest, and each has its own conjunction" {
  text = yes_or_no + """
    Bring
    @list and
      @item proof: your
        @list or
          @item passport: passport
          @item licence if a: licence
      @item bills if b: bills, etc\\.
    .
    """
  expect brief(text, "a: yes\nb: yes") == "Bring your passport or licence and bills, etc."
  expect brief(text, "a: no\nb: no") == "Bring your passport."
}

const duties = yes_or_no + """
  @clause duties
    You must:
    @numbered and
      @item rent if a: pay the rent
      @item quiet: not
        @numbered or
          @item noise: make noise
          @item smoke if b: smoke
      @item garden if b: dig
  See \{#noise}.
  """

test "numbered items share one sentence, which a nested list takes part in" {
  expect brief(duties, "a: yes\nb: yes")
    == "1. You must: / 1.1 pay the rent; / 1.2 not / (a) make noise; or / (b) smoke; and / 1.3 dig. / See 1.2(a)."
  expect brief(duties, "a: yes\nb: no")
    == "1. You must: / 1.1 pay the rent; and / 1.2 not / (a) make noise. / See 1.2(a)."
  expect brief(duties, "a: no\nb: no") == "1. You must: / 1.1 not / (a) make noise. / See 1.1(a)."
}

test "items and clauses in one parent share a count" {
  text = "@numbered and\n  @item x: one\n@clause y\n  Two.\n@numbered or\n  @item z: three"
  expect brief(text) == "1. one. / 2. Two. / 3. three."
}

test "a numbered list adds no punctuation after a question mark" {
  text = """
    @question reported (yes/no): Was it reported before?
    @clause info
      Please answer these questions:
      @numbered and
        @item cause: what caused it?
        @item inspect: when will you inspect?
        @item record if reported: do you hold a record of the report?
        @item insurer: who is your insurer?
    """
  expect page(text, "reported: no") == """
    1.    Please answer these questions:

          1.1   what caused it?

          1.2   when will you inspect? and

          1.3   who is your insurer?

    """
}

test "a numbered list adds no punctuation after a nested list's last question, or after a !" {
  text = """
    @clause visit
      If the agent calls:
      @numbered and
        @item calm: stay calm
        @item ask: ask:
          @numbered or
            @item who: who sent you?
            @item warrant: where is your warrant?
        @item door: do not open the door!
      and then ring us.
    """
  expect page(text) == """
    1.    If the agent calls:

          1.1   stay calm;

          1.2   ask:

                (a)   who sent you? or

                (b)   where is your warrant? and

          1.3   do not open the door!

          and then ring us.

    """
}

test "a list in a sentence keeps its commas after a question mark" {
  text =
    "@numbered or\n @item x: ask\n  @list and\n   @item a: who?\n   @item b: how?\n   @item c: why?"
  expect brief(text) == "1. ask who?, how? and why?"
}

const remedies = """
  @question roof (yes/no): Does the roof leak?
  Send us
  @list either
    @item date if roof: a repair date
    @item plan: a schedule of works
    @item offer: an offer
  .
  """

test "\"either\" opens whichever item is kept first, and wraps like any word" {
  expect page(remedies, "roof: yes")
    == "Send us either a repair date, a schedule of works or an offer.\n"

  unwrapped = paragraphs(helpers.planned(remedies, "roof: no"))
  expect layout.page(unwrapped, 30) == "Send us either a schedule of\nworks or an offer.\n"
  expect layout.page(unwrapped, 13) == "Send us\neither a\nschedule of\nworks or an\noffer.\n"
}

test "\"both\" opens two items, and is left off three" {
  text = """
    @question job (yes/no): Is the client in work?
    @question pets (yes/no): Are there pets?
    Please bring
    @list both
      @item lease: your lease
      @item pay if job: your payslips
      @item letter: this letter
    .

    We will ask about
    @list BOTH
      @item animals if pets: your pets
      @item rent: your rent
      @item bills: your bills
    .
    """
  expect page(text, "job: yes\npets: no") == """
    Please bring your lease, your payslips and this letter.

    We will ask about both your rent and your bills.

    """
}

test "an opening word doesn't dangle from an only item" {
  items = " {each("either", "both")}\n  @item x if a: stay\n  @item y if b: go\n."
  (replies, left) = each(("a: yes\nb: no", "stay"), ("a: no\nb: yes", "go"))
  expect brief("{yes_or_no}You may\n@list{items}", replies) == "You may {left}."
  expect brief("{yes_or_no}You may\n@numbered{items}", replies) == "You may / 1. {left}."
}

test "two lists in one document each lose their opening word when one item is left" {
  text = """
    @question roof (yes/no): Does the roof leak?
    Send us
    @list either
      @item date if roof: a repair date
      @item offer: an offer
    .

    You must:
    @numbered both
      @item reply: reply
      @item mend if roof: mend the roof
    """
  expect page(text, "roof: no") == "Send us an offer.\n\nYou must:\n\n1.    reply.\n"
}

test "an opening word comes after its item's number" {
  text = """
    @question damp (yes/no): Is there damp?
    @clause works: Works
      @clause choice
        You must:
        @numbered either
          @item treat if damp: treat the damp
          @item repair: repair the roof
          @item pay: pay for the work
    Tell us if you choose \{#repair}.
    """
  expect page(text, "damp: no") == """
    1.    Works

          1.1   You must:

                (a)   either repair the roof; or

                (b)   pay for the work.

    Tell us if you choose 1.1(a).

    """
}

test "a list inside an item opens for itself" {
  text = """
    @question papers: Which papers?
    You must:
    @numbered both
      @item send: send
        @list either
          @item own: \{papers}
          @item other
            @list both
              @item photos: photographs
              @item report: a report
      @item tell: tell both tenants
    """
  expect layout.page(paragraphs(helpers.planned(text, "papers: your records")), 72) == """
    You must:

    1.    both send either your records or both photographs and a report;
          and

    2.    tell both tenants.

    """
}

test "an opening word goes before a list or a line break that begins its item" {
  rest = "\n   @item x: x\n   @item y: y\n @item z: z"
  expect brief("@list either\n @item a\n  @list both" + rest) == "either both x and y or z"
  expect brief("@numbered either\n @item a\n  @numbered both" + rest)
    == "1. either / 1.1 both x; and / 1.2 y; or / 2. z."

  lines = " either\n @item x\n  | x\n @item y\n  | y"
  expect page("At\n@list" + lines) == "At either\nx or\ny\n"
  expect page("@numbered" + lines) == "1.    either\n      x; or\n\n2.    y.\n"
}

test "an opening word is in lower case, and is spaced like any other" {
  list = "@list Either\n  @item x: x\n  @item y: y\n"
  expect page("Pay.\n\n{list}") == "Pay.\n\neither x or y\n"
  expect page("Pay (\n{list})") == "Pay (either x or y)\n"
  expect page("Pay\n|\n{list}") == "Pay\neither x or y\n"
  expect page("@numbered or\n  @item z: z\n{list}") == "1.    z,\n\neither x or y\n"
}

test "an \"either\" or a \"both\" that's typed or answered is an ordinary word" {
  text = yes_or_no + """
    @question who: Who?
    @list either
      @item x: \{who}
      @item y if a: both
    """
  expect brief(text, "who: either one\na: yes") == "either either one or both"
  expect brief(text, "who: either one\na: no") == "either one"
}

import ./document
import ./helpers { brief, page, yes_or_no }
import ./layout

const papers = yes_or_no + """
  Please bring
  @list and
    @item passport if a: your passport

    @item payslips if b
      your last

      payslips
    @item letter: this letter
  .
  """

test "the commas and the conjunction fit the items that are left" {
  expect brief(papers, "a: yes\nb: yes")
    == "Please bring your passport, your last payslips and this letter."
  expect brief(papers, "a: yes\nb: no") == "Please bring your passport and this letter."
  expect brief(papers, "a: no\nb: no") == "Please bring this letter."
}

test "lists nest, and each has its own conjunction" {
  text = yes_or_no + """
    Bring
    @list and
      @item proof: your
        @list or
          @item passport: passport
          @item licence if a: licence
      @item bills if b: bills, etc\\.
    .
    """
  expect brief(text, "a: yes\nb: yes") == "Bring your passport or licence and bills, etc."
  expect brief(text, "a: no\nb: no") == "Bring your passport."
}

const duties = yes_or_no + """
  @clause duties
    You must:
    @numbered and
      @item rent if a: pay the rent
      @item quiet: not
        @numbered or
          @item noise: make noise
          @item smoke if b: smoke
      @item garden if b: dig
  See \{#noise}.
  """

test "numbered items share one sentence, which a nested list takes part in" {
  expect brief(duties, "a: yes\nb: yes")
    == "1. You must: / 1.1 pay the rent; / 1.2 not / (a) make noise; or / (b) smoke; and / 1.3 dig. / See 1.2(a)."
  expect brief(duties, "a: yes\nb: no")
    == "1. You must: / 1.1 pay the rent; and / 1.2 not / (a) make noise. / See 1.2(a)."
  expect brief(duties, "a: no\nb: no") == "1. You must: / 1.1 not / (a) make noise. / See 1.1(a)."
}

test "a numbered list adds no punctuation after a question mark" {
  text = """
    @question reported (yes/no): Was it reported before?
    @clause info
      Please answer these questions:
      @numbered and
        @item cause: what caused it?
        @item inspect: when will you inspect?
        @item record if reported: do you hold a record of the report?
        @item insurer: who is your insurer?
    """
  expect page(text, "reported: no") == """
    1.    Please answer these questions:

          1.1   what caused it?

          1.2   when will you inspect? and

          1.3   who is your insurer?

    """
}

test "a numbered list adds no punctuation after a nested list's last question, or after a !" {
  text = """
    @clause visit
      If the agent calls:
      @numbered and
        @item calm: stay calm
        @item ask: ask:
          @numbered or
            @item who: who sent you?
            @item warrant: where is your warrant?
        @item door: do not open the door!
      and then ring us.
    """
  expect page(text) == """
    1.    If the agent calls:

          1.1   stay calm;

          1.2   ask:

                (a)   who sent you? or

                (b)   where is your warrant? and

          1.3   do not open the door!

          and then ring us.

    """
}

test "a list in a sentence keeps its commas after a question mark" {
  text =
    "@numbered or\n @item x: ask\n  @list and\n   @item a: who?\n   @item b: how?\n   @item c: why?"
  expect brief(text) == "1. ask who?, how? and why?"
}

const remedies = """
  @question roof (yes/no): Does the roof leak?
  Send us
  @list either
    @item date if roof: a repair date
    @item plan: a schedule of works
    @item offer: an offer
  .
  """

test "\"either\" opens whichever item is kept first, and wraps like any word" {
  expect page(remedies, "roof: yes")
    == "Send us either a repair date, a schedule of works or an offer.\n"

  unwrapped = document.paragraphs(helpers.planned(remedies, "roof: no"))
  expect layout.page(unwrapped, 30) == "Send us either a schedule of\nworks or an offer.\n"
  expect layout.page(unwrapped, 13) == "Send us\neither a\nschedule of\nworks or an\noffer.\n"
}

test "\"both\" opens two items, and is left off three" {
  text = """
    @question job (yes/no): Is the client in work?
    @question pets (yes/no): Are there pets?
    Please bring
    @list both
      @item lease: your lease
      @item pay if job: your payslips
      @item letter: this letter
    .

    We will ask about
    @list BOTH
      @item animals if pets: your pets
      @item rent: your rent
      @item bills: your bills
    .
    """
  expect page(text, "job: yes\npets: no") == """
    Please bring your lease, your payslips and this letter.

    We will ask about both your rent and your bills.

    """
}

test "an opening word doesn't dangle from an only item" {
  items = " {each("either", "both")}\n  @item x if a: stay\n  @item y if b: go\n."
  (replies, left) = each(("a: yes\nb: no", "stay"), ("a: no\nb: yes", "go"))
  expect brief("{yes_or_no}You may\n@list{items}", replies) == "You may {left}."
  expect brief("{yes_or_no}You may\n@numbered{items}", replies) == "You may / 1. {left}."
}

test "two lists in one document each lose their opening word when one item is left" {
  text = """
    @question roof (yes/no): Does the roof leak?
    Send us
    @list either
      @item date if roof: a repair date
      @item offer: an offer
    .

    You must:
    @numbered both
      @item reply: reply
      @item mend if roof: mend the roof
    """
  expect page(text, "roof: no") == "Send us an offer.\n\nYou must:\n\n1.    reply.\n"
}

test "an opening word comes after its item's number" {
  text = """
    @question damp (yes/no): Is there damp?
    @clause works: Works
      @clause choice
        You must:
        @numbered either
          @item treat if damp: treat the damp
          @item repair: repair the roof
          @item pay: pay for the work
    Tell us if you choose \{#repair}.
    """
  expect page(text, "damp: no") == """
    1.    Works

          1.1   You must:

                (a)   either repair the roof; or

                (b)   pay for the work.

    Tell us if you choose 1.1(a).

    """
}

test "a list inside an item opens for itself" {
  text = """
    @question papers: Which papers?
    You must:
    @numbered both
      @item send: send
        @list either
          @item own: \{papers}
          @item other
            @list both
              @item photos: photographs
              @item report: a report
      @item tell: tell both tenants
    """
  expect layout.page(document.paragraphs(helpers.planned(text, "papers: your records")), 72) == """
    You must:

    1.    both send either your records or both photographs and a report;
          and

    2.    tell both tenants.

    """
}

test "an opening word goes before a list or a line break that begins its item" {
  rest = "\n   @item x: x\n   @item y: y\n @item z: z"
  expect brief("@list either\n @item a\n  @list both" + rest) == "either both x and y or z"
  expect brief("@numbered either\n @item a\n  @numbered both" + rest)
    == "1. either / 1.1 both x; and / 1.2 y; or / 2. z."

  lines = " either\n @item x\n  | x\n @item y\n  | y"
  expect page("At\n@list" + lines) == "At either\nx or\ny\n"
  expect page("@numbered" + lines) == "1.    either\n      x; or\n\n2.    y.\n"
}

test "an opening word is in lower case, and is spaced like any other" {
  list = "@list Either\n  @item x: x\n  @item y: y\n"
  expect page("Pay.\n\n{list}") == "Pay.\n\neither x or y\n"
  expect page("Pay (\n{list})") == "Pay (either x or y)\n"
  expect page("Pay\n|\n{list}") == "Pay\neither x or y\n"
  expect page("@numbered or\n  @item z: z\n{list}") == "1.    z,\n\neither x or y\n"
}

test "an \"either\" or a \"both\" that's typed or answered is an ordinary word" {
  text = yes_or_no + """
    @question who: Who?
    @list either
      @item x: \{who}
      @item y if a: both
    """
  expect brief(text, "who: either one\na: yes") == "either either one or both"
  expect brief(text, "who: either one\na: no") == "either one"
}

import server/scenarios { run_command, write_file }
import ./command { document_from, with_tool }
import ./helpers { brief }

const lease = """
  @question pets (yes/no): Any pets?
  @question term (fixed/weekly): Which term?
  @question name: Name?
  Dear Ann,
  @clause animals if pets and term is not weekly: Pets
    @why Short lets have
    @why no pet clause.
    @numbered and
      @item feed if pets: \{name} feeds them under \{#animals} every day of the week
        @why This isn't the reason.
  @passage neither if not (pets or term is weekly)
    @clause plain
      Plain.
  """

fn note_for(text: Str, replies: Str) -> Text {
  layout.page(paragraphs(helpers.planned(text, replies), "a"), 0)
}

test "each omission has its condition, the answers that settled it and all that went with it" {
  expect note_for(lease, "pets: yes\nterm: weekly\nnmae: Ann") == """
    CASEWORKER'S NOTE (not to be sent with the document)

    Template: t
    Answers: a
    Omissions: 2

    Omitted: animals, "Pets" (t:5)

          It applies only if pets is yes and term is not weekly.
          Asked "Which term?", the answer was weekly.
          Why: Short lets have no pet clause.
          Omitted with it: feed, "\{name} feeds them under \{#animals} every day of ..." (t:9)

    Omitted: neither (t:11)

          It applies only if not (pets is yes or term is weekly).
          Asked "Any pets?", the answer was yes.
          Asked "Which term?", the answer was weekly.
          Omitted with it: plain, "Plain." (t:12)

    The template has no question for these answers: nmae

    """
}

test "a note says so when nothing is omitted" {
  expect note_for("Hello", "").ends_with("Omissions: 0\n")
}

test "a reason for the caseworker stays out of the document" {
  expect brief(lease, "pets: yes\nterm: fixed\nname: Ann")
    == "Dear Ann, / 1. Pets / 1.1 Ann feeds them under 1 every day of the week."
}

test "the note warns of an answer's full stop in a list, and the document keeps it" with scenarios {
  letter = """
    @question first: What happened first?
    @question second: What happened next?
    @clause said
      You told us:
      @numbered and
        @item one: \{first}
        @item two: \{second}
    """
  with_tool(() => {
    write_file("t", letter)
    write_file("a", "first: It broke.\nsecond: It leaks.")
    result = run_command("t a")
    expect document_from(result)
      == "1.    You told us:\n\n      1.1   It broke.; and\n\n      1.2   It leaks.\n"
    expect result.stderr.ends_with(
      "\n\nCheck the full stop that ends these answers in a list: first, second\n"
    )
    expect run_command("t a --width 40").stderr
      .ends_with("\n\nCheck the full stop that ends these\nanswers in a list: first, second\n")
  })
}

// These are in alphabetical order.
table Asked | answer: Str         | ends_with_stop: Bool {
  agent     | "Acme Ltd."         | true
  damp      | "It's wet.\n| Very" | false
  fault     | "It\n| broke."      | true
  rent      | "£4.50"             | false
  wait      | "and so on..."      | true
}

// BLANK is where the drawn question's blank goes.
table Use    | lines: Str                                     | ends_item: Bool {
  run_in     | "@list or\n @item A: the BLANK"                | true
  numbered   | "@numbered or\n @item A: x\n  | BLANK\n @item B: y" | true
  nested     | "@numbered or\n @item A: x\n  @list or\n   @item B: y BLANK" | true
  middle     | "@list or\n @item A: the BLANK too"            | false
  above_list | "@list or\n @item A: x BLANK\n  @list or\n   @item B: y" | false
  omitted    | "@list or\n @item A if q: BLANK\n @item B: y"  | false
  gone_with  | "@passage A if q\n @list or\n  @item B: BLANK" | false
  clause     | "@clause A\n BLANK"                            | false
}

test "the note ends by naming each answer whose full stop ends a kept item, once and in order" (
  drawn: List<(Asked, Use)>,
) {
  var text = "@question q (yes/no): Q?\nDear Ann\n", replies = "q: no\nextra: x\n"
  for asked in Asked.all.reversed() {
    text.add("@question {asked.name}: What?\n")
    replies.add("{asked.name}: {asked.answer}\n")
  }

  for index, (asked, use) in drawn {
    labeled = use.lines.replace(" A", " a{index}").replace(" B:", " b{index}:")
    text.add(labeled.replace("BLANK", "\{{asked.name}}") + "\n")
  }

  named = Asked.all
    .filter(
      asked => asked.ends_with_stop and drawn.any(((used, use)) => used == asked and use.ends_item)
    )
    .map(asked => asked.name)
  warning = "\nCheck the full stop that ends these answers in a list: {named.join(", ")}\n"
  expect note_for(text, replies)
    .ends_with("for these answers: extra\n{if named.is_empty() { "" } else { warning }}")
}

import ./helpers

const lease = """
  @question pets (yes/no): Any pets?
  @question term (fixed/weekly): Which term?
  @question name: Name?
  Dear Ann,
  @clause animals if pets and term is not weekly: Pets
    @why Short lets have
    @why no pet clause.
    @numbered and
      @item feed if pets: \{name} feeds them under \{#animals} every day of the week
        @why This isn't the reason.
  @passage neither if not (pets or term is weekly)
    @clause plain
      Plain.
  """

fn note_for(text: Str, replies: Str) -> Text {
  layout.page(paragraphs(helpers.planned(text, replies), "a"), 0)
}

test "each omission has its condition, the answers that settled it and all that went with it" {
  expect note_for(lease, "pets: yes\nterm: weekly\nnmae: Ann") == """
    CASEWORKER'S NOTE (not to be sent with the document)

    Template: t
    Answers: a
    Omissions: 2

    Omitted: animals, "Pets" (t:5)

          It applies only if pets is yes and term is not weekly.
          Asked "Which term?", the answer was weekly.
          Why: Short lets have no pet clause.
          Omitted with it: feed, "\{name} feeds them under \{#animals} every day of ..." (t:9)

    Omitted: neither (t:11)

          It applies only if not (pets is yes or term is weekly).
          Asked "Any pets?", the answer was yes.
          Asked "Which term?", the answer was weekly.
          Omitted with it: plain, "Plain." (t:12)

    The template has no question for these answers: nmae

    """
}

test "a note says so when nothing is omitted" {
  expect note_for("Hello", "").ends_with("Omissions: 0\n")
}

test "a reason for the caseworker stays out of the document" {
  expect helpers.brief(lease, "pets: yes\nterm: fixed\nname: Ann")
    == "Dear Ann, / 1. Pets / 1.1 Ann feeds them under 1 every day of the week."
}

import server/scenarios { run_command, write_file }
import ./command { document_from, stop_for, with_tool }
import ./helpers { stops, yes_or_no }

test "an unanswered blank stops the document, and each question is asked once" {
  text = "@question a: A?\n@question b (x/y): B?\n\{a} \{b}\n\{a}"
  expect stops(text) == "t:3: a is unanswered: A?\nt:3: b is unanswered: B? (x/y)"
  expect stops(text, "a: 1\nb: x") == "it goes ahead"
}

const nested = yes_or_no + """
  @question c: C?
  Dear Ann,
  @clause outer if a: Heading
    @passage group
      @clause inner if not b
        \{c}
  """

test "an unanswered condition stops the document, and what's inside it waits" {
  expect stops(nested) == "t:5: a is unanswered: A? (yes/no)"
  expect stops(nested, "a: yes\nb: ?") == "t:7: b is unanswered: B? (yes/no)"
  expect stops(nested, "a: yes\nb: no") == "t:8: c is unanswered: C?"
}

test "an omitted clause needs no answers" { expect stops(nested, "a: no") == "it goes ahead" }

test "a heading is never left with nothing under it, and a document is never empty" {
  expect stops(nested, "a: yes\nb: yes") == "t:5: nothing is left of outer for this client"
  expect stops("") == "t:1: nothing is left of the document for this client"
}

const referring = yes_or_no + """
  Dear Ann,
  @passage pointer if b: see \{#outer} and \{#inner}.
  @clause outer if a and a
    @clause inner
      Words.
  """

test "a reference to an omitted clause stops the document, and says why it's omitted" {
  expect stops(referring, "a: no\nb: yes") == """
    t:4: this refers to outer, which is omitted because a is no
    t:4: this refers to inner, which is omitted along with outer because a is no
    """
}

test "a reference from another clause stops the document if its target's parent is omitted" {
  text = """
    @question deposit (yes/no): Was a deposit paid?
    @clause money if deposit: Deposit
      @clause scheme
        It is held in a scheme.
    @clause ending
      We will return what is held under clause \{#scheme}.
    """
  expect stops(text, "deposit: no")
    == "t:6: this refers to scheme, which is omitted along with money because deposit is no"
}

test "a reference that's omitted itself does no harm" {
  expect stops(referring, "a: no\nb: no") == "it goes ahead"
}

test "a reference to an undecided clause only asks the question" {
  expect stops(referring, "b: yes") == "t:5: a is unanswered: A? (yes/no)"
}

test "a list with no item left stops the document" {
  text = "@question a (yes/no): A?\nBring\n@list and\n  @item x if a: it"
  expect stops(text, "a: no") == "t:3: no item of this list is left for this client"
  expect stops(text) == "t:4: a is unanswered: A? (yes/no)"
}

test "nothing is left of a clause that has only its full stop" {
  text = """
    @question period (week/month/year): How often is rent due?
    @clause rent
      @passage weekly if period is week: Rent is due each Monday
      @passage monthly if period is month: Rent is due on the first of each month
      .
    """
  expect stops(text, "period: week") == "it goes ahead"
  expect stops(text, "period: year") == "t:2: nothing is left of rent for this client"
}

const for_tenants = """
  @question home (rented/owned): Home?
  @question deposit (yes/no): Deposit?
  @question protected (yes/no): Protected?
  @require home is rented: Homeowners need \{another}  letter: see Jo.
  Dear Sir,
  @clause penalty if deposit
    @require not protected: There is no penalty.
    A penalty.
  """

test "an unmet requirement stops the document with its words, along with any other reasons" {
  expect stops(for_tenants, "home: owned\ndeposit: yes\nprotected: yes")
    == "t:4: Homeowners need \{another}  letter: see Jo.\nt:7: There is no penalty."
  expect stops("@question a (yes/no): A?\n@require a: No.\n@passage p if a: x", "a: no")
    == "t:2: No.\nt:1: nothing is left of the document for this client"
}

test "an undecided requirement asks its questions" {
  expect stops(for_tenants, "home: ?\ndeposit: yes")
    == "t:4: home is unanswered: Home? (rented/owned)\nt:7: protected is unanswered: Protected? (yes/no)"
}

test "a requirement only applies when what it's inside is kept" {
  expect stops(for_tenants, "home: rented\ndeposit: no\nprotected: yes") == "it goes ahead"
  expect stops(for_tenants, "home: rented\nprotected: yes")
    == "t:6: deposit is unanswered: Deposit? (yes/no)"
}

test "a requirement applies in a kept passage that has nothing left in it" {
  text = "@question a (yes/no): A?\nDear\n@passage p\n  @require a: No.\n  @passage q if a: x"
  expect stops(text, "a: no") == "t:4: No."
}

test "a client whom the template isn't for is stopped, and so is one who may not be"
    with scenarios {
  letter = """
    @question home (rented/owned): Is the home rented or owned?
    @require home is rented: Homeowners need the mortgage letter.
    We act for your tenant.
    """
  with_tool(() => {
    write_file("t", letter)
    write_file("a", "home: owned")
    expect run_command("t a") == stop_for("t:2: Homeowners need the mortgage letter.")

    write_file("a", "home: ?")
    expect run_command("t a")
      == stop_for("t:2: home is unanswered: Is the home rented or owned? (rented/owned)")
  })
}

test "a requirement prints nothing, and only asks what it needs to" with scenarios {
  letter = """
    @question deposit (yes/no): Was a deposit paid?
    @question protected (yes/no): Was it protected?
    @question home (rented/owned): Is the home rented or owned?
    @question lodger (yes/no): Is the client a lodger?
    We ask for the following:
    @require home is rented or lodger: Homeowners need the mortgage letter.
    @clause penalty if deposit
      @require not protected: There is no penalty for a protected deposit.
      A penalty.
    @clause repairs
      Repairs.
    """
  with_tool(() => {
    write_file("t", letter)
    write_file("a", "deposit: no\nhome: rented")
    expect document_from(run_command("t a")) == "We ask for the following:\n\n1.    Repairs.\n"
  })
}

// These are examples. lead_in_model.tests tries the rule on generated templates.
import server/scenarios { CommandResult, run_command, write_file }
import ./command { document_from, stop_for, with_tool }
import ./helpers { brief, page, stops, yes_or_no }

const nothing_left = "nothing is left of what this line introduces for this client"

const losses = """
  @question ill (yes/no): Has anyone been made ill?
  @question goods (yes/no): Have belongings been damaged?
  @clause losses: Losses
    Our client has suffered the following losses:
    @clause health if ill
      Ill health.
    @clause belongings if goods
      Damage to belongings.
  @clause reply
    Please reply within 20 working days.
  """

fn stop_at_lead_in(place: Str) -> CommandResult { stop_for("{place}: {nothing_left}") }

test "a lead-in with nothing left after it stops the document" with scenarios {
  with_tool(() => {
    write_file("t", losses)
    write_file("a", "ill: no\ngoods: no")
    expect run_command("t a") == stop_at_lead_in("t:4")

    write_file("a", "ill: no\ngoods: yes")
    expect document_from(run_command("t a")) == """
      1.    Losses

            Our client has suffered the following losses:

            1.1   Damage to belongings.

      2.    Please reply within 20 working days.

      """
  })
}

test "a lead-in introduces what an included file brings" with scenarios {
  with_tool(() => {
    write_file(
      "t",
      """
        @question photos (yes/no): Are there photographs?
        Dear Sir,

        We enclose:

        // These are shared with other letters.
        @include parts/enclosed.txt

        Yours faithfully
        """,
    )
    write_file(
      "parts/enclosed.txt",
      """
        @passage pictures if photos: Photographs of the home.

        @question report (yes/no): Is there a surveyor's report?
        @passage papers
          @passage survey if report: The surveyor's report.
        """,
    )
    write_file("a", "photos: no\nreport: no")
    expect run_command("t a") == stop_at_lead_in("t:4")
  })
}

test "a lead-in in an included file is reported there" with scenarios {
  with_tool(() => {
    write_file("t", "@question q (yes/no): Q?\n@include part\n@passage p if q: photographs")
    write_file("part", "We enclose:")
    write_file("a", "q: no")
    expect run_command("t a") == stop_at_lead_in("part:1")
  })
}

test "a blank line counts above an include that has only comments" with scenarios {
  with_tool(() => {
    write_file(
      "t",
      "@question q (yes/no): Q?\nWe enclose:\n@passage p if q: photographs\n\n@include part\nYours",
    )
    write_file("part", "// Nothing yet.")
    write_file("a", "q: no")
    expect run_command("t a") == stop_at_lead_in("t:2")
  })
}

test "a lead-in is reported along with any other reasons, but waits for an undecided clause" {
  text = "@question a (yes/no): A?\n@question who: Who?\n\{who} lost:\n@clause c if a\n  x"
  expect stops(text, "a: no") == "t:3: who is unanswered: Who?\nt:3: {nothing_left}"
  expect stops(text, "who: Ann") == "t:4: a is unanswered: A? (yes/no)"
}

test "the words on a passage's own line can be a lead-in" {
  text = "@question a (yes/no): A?\n@passage p: We enclose:\n  @passage q if a: photographs"
  expect stops(text, "a: no") == "t:2: {nothing_left}"
  expect stops(text + "\n  and a report", "a: no") == "it goes ahead"
  expect stops(text + "\nand a report", "a: no") == "t:2: {nothing_left}"
}

test "a lead-in doesn't reach out of its passage, or past other words" {
  lead_in = each(
    "@passage p: We enclose:",
    "We enclose:\n(copies only)",
    "We enclose these.",
    "We enclose:-",
  )
  text = "@question a (yes/no): A?\n{lead_in}\n@clause c if a\n  x"
  expect stops(text, "a: no") == "it goes ahead"
}

test "a full stop doesn't carry a lead-in's sentence on" {
  ending = each(".", ". Please reply.", ".\nPlease reply.", ".\n\n@clause c\n  x")
  text = "@question a (yes/no): A?\nWe enclose:\n@passage p if a: photographs\n{ending}"
  expect stops(text, "a: yes") == "it goes ahead"
  expect stops(text, "a: no") == "t:2: {nothing_left}"
}

test "a colon on its own is a lead-in, even where it's all that's left of a clause" {
  text = "@question a (yes/no): A?\n@clause c\n  :\n  @passage p if a: x"
  expect stops(text, "a: no") == "t:2: nothing is left of c for this client\nt:3: {nothing_left}"
}

test "words straight after an omitted passage carry a lead-in's sentence on" {
  text = """
    @question flat (yes/no): Is the home a flat?
    @question street: What is the street address?
    The home is at:

    @passage upstairs if flat: The upstairs flat,
    \{street}

    Signed:
    """
  expect page(text, "flat: no\nstreet: 14 Mill Lane")
    == "The home is at:\n\n14 Mill Lane\n\nSigned:\n"
}

test "words straight after an omitted passage of whole clauses carry a lead-in's sentence on" {
  text = yes_or_no + "Losses:\n@passage p if a\n  @clause c\n    Ill health.\nYours faithfully"
  expect brief(text, "a: no") == "Losses: Yours faithfully"
}

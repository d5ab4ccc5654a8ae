import server/scenarios { run_command, write_file }
import ./command { document_from, refusal, with_tool }

test "an included file reads as if it were written there" with scenarios {
  with_tool(() => {
    write_file(
      "forms/t",
      "@include asks\n@clause first\n  See \{#pets}\n  @include parts/pets\nEnd",
    )
    write_file("forms/asks", "@question pet: Pet?")
    write_file("forms/parts/pets", "@include asks\nabout\n@clause pets\n  Your \{pet}.")
    write_file("a", "pet: cat")
    expect run_command("forms/t a").stdout
      == "1.    See 1.1 about\n\n      1.1   Your cat.\n\nEnd\n"

    write_file("a", "")
    expect run_command("forms/t a").stderr.contains("forms/parts/pets:4: pet is unanswered")
  })
}

test "an included file can supply a list's items" with scenarios {
  with_tool(() => {
    write_file("t", "@list or\n  @item x: one\n  @include more")
    write_file("more", "@item y: two")
    expect document_from(run_command("t a")) == "one or two\n"
  })
}

test "an include that's missing or circular is refused, even in an omitted clause" with scenarios {
  with_tool(() => {
    write_file("t", "@question q (yes/no): Q?\nDear\n@clause c if q\n  @include one")
    write_file("a", "q: no")
    expect run_command("t a") == refusal("t:4: can't include ./one: no such file or folder")

    write_file("one", "@include two")
    write_file("two", "@include one")
    expect run_command("t a") == refusal("two:1: these files include each other: one > two > one")
  })
}

test "an include can't leave the template's folder" with scenarios {
  name = each("../secret", "/secret", "x/../../secret", "")
  with_tool(() => {
    write_file("secret", "Another client's answers")
    write_file("forms/t", "@include {name}")
    expect run_command("forms/t a") == refusal(
      "forms/t:1: expected a file in the template's folder, such as pets.txt or parts/pets.txt"
    )
  })
}

test "blank lines at the top and the bottom of an included file don't count" with scenarios {
  with_tool(() => {
    write_file("t", "one\n@include part\nthree")
    write_file("part", "\n\ntwo\n\n")
    expect document_from(run_command("t a")) == "one two three\n"
  })
}

// Blank lines at the top and the bottom of an included file don't count, so these have none.
table Part | text: Str {
  empty    | ""
  comment  | "// Nothing yet."
  words    | "more"
  nested   | "more\n\n@include comment"
}

data Inclusion { follows_blank: Bool, part: Part, is_in_passage: Bool }
type Inclusions = List<Inclusion> where it.size <= 4

test "including a file gives the same document as pasting it in" (inclusions: Inclusions)
    with scenarios {
  var including = "Dear\n", pasted = "Dear\n"
  for index, inclusion in inclusions {
    (header, indent) = if inclusion.is_in_passage {
      ("@passage p{index}\n Ann\n", " ")
    } else {
      ("", "")
    }

    above = header + if inclusion.follows_blank { "\n" } else { "" }
    including.add("{above}{indent}@include {inclusion.part.name}\n")
    pasted.add(above)
    for line in inclusion.part.text.lines() {
      if not line.starts_with("@include") { pasted.add("{indent}{line}\n") }
    }
  }

  with_tool(() => {
    for part in Part.all { write_file(part.name, part.text) }
    write_file("including", including + "Yours")
    write_file("pasted", pasted + "Yours")
    expect document_from(run_command("including a")) == document_from(run_command("pasted a"))
  })
}

import server/scenarios { CommandResult, run_command, write_file }
import ./command { with_tool }
import ./helpers { yes_or_no }

fn checked(text: Str) -> Text { report(helpers.parsed(text)).text.trim_end() }

test "each stop is listed with the answers that cause it" {
  letter = """
    @question damp (yes/no): Is there damp?
    @question roof (yes/no): Does the roof leak?
    @question told (yes/no): Was the landlord told?
    @question ill (yes/no): Was anyone ill?
    @question landlord: Who is the landlord?
    Dear \{landlord},
    @clause defects
      The home has
      @list and
        @item d1 if damp: damp
        @item d2 if roof: a leak
      .
    @clause notice if told
      You were told.
    @clause losses
      The losses are:
      @clause health if ill
        Ill health since the notice in paragraph \{#notice}.
    """
  expect checked(letter) == """
    t:9: nothing left of this list
      damp: no
      roof: no
    t:16: nothing left after this lead-in
      ill: no
    t:18: reference to omitted notice
      told: no
      ill: yes
    Stops: 3. Unused: 0.
    """
  expect not report(helpers.parsed(letter)).has_passed
}

test "a list with an opening word is checked like any other" {
  letter = """
    @question ill (yes/no): Was anyone ill?
    @clause health if ill
      Ill health.
    @clause reply
      Send us
      @list either
        @item plan: a schedule of works
        @item offer: an offer for paragraph \{#health}
        @item never if ill and not ill: an apology
      .
    """
  expect checked(letter) == """
    t:8: reference to omitted health
      ill: no
    t:9: no client gets never
    Stops: 1. Unused: 1.
    """
  expect not report(helpers.parsed(letter)).has_passed
}

test "requirements narrow the clients, and what's inside an unused clause isn't listed" {
  letter = """
    @question damp (yes/no): Is there damp?
    @question roof (yes/no): Does the roof leak?
    @question told (yes/no): Was the landlord told?
    @question ill (yes/no): Was anyone ill?
    @question landlord: Who is the landlord?
    @require damp or roof: This letter needs a defect.
    Dear \{landlord},
    @clause defects
      The home has
      @list and
        @item d1 if damp: damp
        @item d2 if roof: a leak
      .
    @clause notice if told
      You were told.
    @clause losses if ill
      The losses are:
      @require told: Give notice before claiming for illness.
      @clause health
        Ill health since the notice in paragraph \{#notice}.
    @clause sound if not damp and not roof
      @clause thanks
        Thank you, as in paragraph \{#notice}.
    """
  expect checked(letter) == """
    t:21: no client gets sound
    Stops: 0. Unused: 1.
    """
  expect report(helpers.parsed(letter)).has_passed
}

test "requirements that nobody meets are all that's reported" {
  letter = """
    @question home (rented/owned): Is the home rented or owned?
    @question arrears (yes/no): Are there arrears?
    @require arrears: This letter is about arrears.
    @require home is rented: This letter is for tenants.
    @clause plan if arrears
      @require home is owned: A plan needs a mortgage.
      We offer a plan.
    """
  expect checked(letter) == "No client meets the requirements."
  expect not report(helpers.parsed(letter)).has_passed
}

test "one client in 2^60 is found" {
  var text = "", expected = "t:62: nothing left of this list\n"
  for n in 1..=60 {
    text.add("@question q{n} (yes/no): Question {n}?\n")
    expected.add("  q{n}: {if n % 2 == 1 { "no" } else { "yes" }}\n")
  }

  text.add("Bring\n@list and\n")
  for n in 1..=60 {
    text.add("  @item a{n} if {if n % 2 == 1 { "" } else { "not " }}q{n}: paper {n}\n")
  }

  text.add(".\n\nSend\n@list and\n")
  for n in 1..=57 by 2 { text.add("  @item b{n} if q{n} and q{n + 1}: form {n}\n") }
  text.add("  @item one if q60: your name\n  @item both if not q60: both names\n.\n")
  expect checked(text) == expected + "Stops: 1. Unused: 0."
}

test "a stop that every client meets needs no answers" {
  expect checked("") == "t:1: nothing left of the document\nStops: 1. Unused: 0."
}

test "nothing is left of a document whose passages leave only a full stop" {
  letter = """
    @question damp (yes/no): Is there damp?
    @passage defects
      @passage wet if damp: The home is damp
      .
    @passage never if damp and not damp: It is dry.
    """
  expect checked(letter) == """
    t:1: nothing left of the document
      damp: no
    t:5: no client gets never
    Stops: 1. Unused: 1.
    """
}

test "an answer stays if assembling would ask for it, even though either choice would do" {
  expect checked(yes_or_no + "See \{#inner}\n@passage p if a\n  @clause inner if b\n    x")
    == "t:3: reference to omitted inner\n  a: yes\n  b: no\nStops: 1. Unused: 0."
}

test "findings on one line are in alphabetical order, whichever kind they are" {
  text = "@passage p: \{#z} \{#y}:\n  @clause y if a and not a\n    @clause z\n      x"
  expect checked(yes_or_no + text) == """
    t:3: nothing left after this lead-in
      a: yes
    t:3: reference to omitted y
      a: yes
    t:3: reference to omitted z
      a: yes
    t:4: no client gets y
    Stops: 3. Unused: 1.
    """
}

test "an answer in words is harmless, and a choice is judged as it's printed" {
  text = "@question w: W?\n@question c (x/NOR): C?\n@list or\n  @item i: \{w}\n  @item j: \{c}"
  expect checked(text) == "Stops: 0. Unused: 0."
  expect checked(text.replace("NOR", "nor"))
    == "t:5: dangling answer to c\n  c: nor\nStops: 1. Unused: 0."
}

test "the check lists included lines where they're included, at any width" with scenarios {
  letter = """
    @question home (Rented/Owned/None): Is the home rented or owned?
    @question pets (no/yes): Is there a pet?
    @question garden (no/yes): Is there a garden?
    @require home is not rented or pets: A tenant with no pet needs another letter.
    @clause mortgage if home is owned
      Pay the mortgage.
    @include parts/yard.txt
    @clause last if not pets
      See \{#mortgage}, \{#kennel} and \{#mortgage}.
    """
  yard = """
    @question link (plus/nor): Which word?
    @clause yard
      @clause kennel if pets and garden
        Keep the kennel
        @list and
          @item k: clean \{link}
        .
    """
  findings = """
    parts/yard.txt:2: nothing left of yard
      garden: no
    parts/yard.txt:6: dangling answer to link
      pets: yes
      garden: yes
      link: nor
    t.txt:9: reference to omitted kennel
      pets: no
    t.txt:9: reference to omitted mortgage
      home: none
      pets: no
    Stops: 4. Unused: 0.

    """
  with_tool(() => {
    write_file("t.txt", letter)
    write_file("parts/yard.txt", yard)
    for arguments in ["--check t.txt", "t.txt --check --width 5"] {
      expect run_command(arguments) == CommandResult { exit_code: 1, stdout: findings }
    }

    write_file("a", "  home: none\n  pets: no\n")
    expect run_command("t.txt a").stderr.contains("t.txt:9: this refers to mortgage")
  })
}

test "the check passes unless there's a stop, or no client at all" with scenarios {
  with_tool(() => {
    write_file("t", "@question q (yes/no): Q?\n@require q: No.\nDear\n@passage p if not q: x")
    expect run_command("--check t")
      == CommandResult { stdout: "t:4: no client gets p\nStops: 0. Unused: 1.\n" }

    write_file("t", "@question q (yes/no): Q?\n@require q and not q: No.")
    expect run_command("--check t")
      == CommandResult { exit_code: 1, stdout: "No client meets the requirements.\n" }
  })
}

test "a stop in a file that's included twice is listed once, where it first happens"
    with scenarios {
  letter = """
    @question a (yes/no): A?
    @question b (yes/no): B?
    @passage safe if a
      @include part
    See \{#c}.
    @passage later if not b
      @include part
    @passage last if b
      @include part
    @clause c if a
      x
    """
  with_tool(() => {
    write_file("t", letter)
    write_file("part", "See \{#c}.")
    expect run_command("--check t").stdout == """
      t:5: reference to omitted c
        a: no
      part:1: reference to omitted c
        a: no
        b: yes
      Stops: 2. Unused: 0.

      """
  })
}

test "the whole document's stop comes before those of a file included on line 1" with scenarios {
  with_tool(() => {
    write_file("t", "@include part")
    write_file("part", "@passage p\n  :\n  @question q (yes/no): Q?\n  @passage r if q: x")
    expect run_command("--check t").stdout.lines().filter(line => not line.starts_with(" ")) == [
      "t:1: nothing left of the document",
      "part:2: nothing left after this lead-in",
      "Stops: 2. Unused: 0.",
    ]
  })
}

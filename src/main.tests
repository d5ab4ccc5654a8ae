// These tests run the real main on a simulated machine.
import server/scenarios { CommandResult, run_command, write_file }

fn with_tool(scene: fn()) {
  scenarios.run(main, autostart: false, files: [("a", "")], scene)
}

// The note is on standard error, where each test of it looks.
fn document_from(result: CommandResult) -> Text {
  expect result.exit_code == 0 and result.stderr.starts_with("CASEWORKER'S")
  result.stdout
}

test "a template's paragraphs are wrapped and printed" with scenarios {
  with_tool(() => {
    write_file("t", "one\ntwo three\n\nfour")
    expect document_from(run_command("t a --width 8")) == "one two\nthree\n\nfour\n"
  })
}

test "a file that's missing or wrong exits with 2" with scenarios {
  with_tool(() => {
    expect run_command("t a")
      == CommandResult { exit_code: 2, stderr: "assemble: t: no such file or folder\n" }
    write_file("t", "one\n\ttwo")
    expect run_command("t a").stderr.starts_with("assemble: t:2: this line begins with a tab")
  })
}

test "a stopped document prints nothing, and exits with 1" with scenarios {
  with_tool(() => {
    write_file("t", "@question who: Who is it for?\nDear \{who},")
    expect run_command("t a") == CommandResult {
      exit_code: 1,
      stderr: "assemble: the document is stopped, and nothing was written:\n  t:2: who is unanswered: Who is it for?\n",
    }

    write_file("a", "who: Ann")
    expect document_from(run_command("t a")) == "Dear Ann,\n"
  })
}

test "an included file reads as if it were written there" with scenarios {
  with_tool(() => {
    write_file(
      "forms/t",
      "@include asks\n@clause first\n  See \{#pets}\n  @include parts/pets\nEnd",
    )
    write_file("forms/asks", "@question pet: Pet?")
    write_file("forms/parts/pets", "@include asks\nabout\n@clause pets\n  Your \{pet}.")
    write_file("a", "pet: cat")
    expect run_command("forms/t a").stdout
      == "1.    See 1.1 about\n\n      1.1   Your cat.\n\nEnd\n"

    write_file("a", "")
    expect run_command("forms/t a").stderr.contains("forms/parts/pets:4: pet is unanswered")
  })
}

test "an included file can supply a list's items" with scenarios {
  with_tool(() => {
    write_file("t", "@list or\n  @item x: one\n  @include more")
    write_file("more", "@item y: two")
    expect document_from(run_command("t a")) == "one or two\n"
  })
}

fn refusal(message: Str) -> CommandResult {
  CommandResult { exit_code: 2, stderr: "assemble: {message}\n" }
}

test "an include that's missing or circular is refused, even in an omitted clause" with scenarios {
  with_tool(() => {
    write_file("t", "@question q (yes/no): Q?\nDear\n@clause c if q\n  @include one")
    write_file("a", "q: no")
    expect run_command("t a") == refusal("t:4: can't include ./one: no such file or folder")

    write_file("one", "@include two")
    write_file("two", "@include one")
    expect run_command("t a") == refusal("two:1: these files include each other: one > two > one")
  })
}

test "an include can't leave the template's folder" with scenarios {
  name = each("../secret", "/secret", "x/../../secret", "")
  with_tool(() => {
    write_file("secret", "Another client's answers")
    write_file("forms/t", "@include {name}")
    expect run_command("forms/t a") == refusal(
      "forms/t:1: expected a file in the template's folder, such as pets.txt or parts/pets.txt"
    )
  })
}

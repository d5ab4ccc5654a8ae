// These tests run the real main on a simulated machine.
import server/scenarios { CommandResult, run_command, write_file }

fn with_tool(scene: fn()) {
  scenarios.run(main, autostart: false, files: [("a", "")], scene)
}

test "a template's paragraphs are wrapped and printed" with scenarios {
  with_tool(() => {
    write_file("t", "one\ntwo three\n\nfour")
    expect run_command("t a --width 8") == CommandResult { stdout: "one two\nthree\n\nfour\n" }
  })
}

test "a file that's missing or wrong exits with 2" with scenarios {
  with_tool(() => {
    expect run_command("t a")
      == CommandResult { exit_code: 2, stderr: "assemble: t: no such file or folder\n" }
    write_file("t", "one\n\ttwo")
    expect run_command("t a").stderr.starts_with("assemble: t:2: this line begins with a tab")
  })
}

test "a stopped document prints nothing, and exits with 1" with scenarios {
  with_tool(() => {
    write_file("t", "@question who: Who is it for?\nDear \{who},")
    expect run_command("t a") == CommandResult {
      exit_code: 1,
      stderr: "assemble: the document is stopped, and nothing was written:\n  t:2: who is unanswered: Who is it for?\n",
    }

    write_file("a", "who: Ann")
    expect run_command("t a") == CommandResult { stdout: "Dear Ann,\n" }
  })
}

// These tests run the real main on a simulated machine.
import server/scenarios { CommandResult, run_command, write_file }

fn with_tool(scene: fn()) { scenarios.run(main, autostart: false, scene) }

test "a template's paragraphs are wrapped and printed" with scenarios {
  with_tool(() => {
    write_file("t", "one\ntwo three\n\nfour")
    expect run_command("t --width 8") == CommandResult { stdout: "one two\nthree\n\nfour\n" }
  })
}

test "a file that's missing or wrong exits with 2" with scenarios {
  with_tool(() => {
    expect run_command("t")
      == CommandResult { exit_code: 2, stderr: "assemble: t: no such file or folder\n" }
    write_file("t", "one\n\ttwo")
    expect run_command("t").stderr.starts_with("assemble: t:2: this line begins with a tab")
  })
}

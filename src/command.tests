// Runs the real main on a simulated machine, where the answers file "a" starts out empty.
import server/scenarios { CommandResult }
import ./main

pub fn with_tool(scene: fn()) {
  scenarios.run(main.main, autostart: false, files: [("a", "")], scene)
}

// The note is on standard error, where each test of it looks.
pub fn document_from(result: CommandResult) -> Text {
  expect result.exit_code == 0 and result.stderr.starts_with("CASEWORKER'S")
  result.stdout
}

pub fn stop_for(reason: Str) -> CommandResult {
  CommandResult {
    exit_code: 1,
    stderr: "assemble: the document is stopped, and nothing was written:\n  {reason}\n",
  }
}

pub fn refusal(message: Str) -> CommandResult {
  CommandResult { exit_code: 2, stderr: "assemble: {message}\n" }
}

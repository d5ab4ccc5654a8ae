// Checks the command line, the exit codes and saving.
import server/scenarios { CommandResult, read_file, run_command, set_disk_fault, write_file }
import ./command { document_from, refusal, with_tool }

test "a template's paragraphs are wrapped and printed" with scenarios {
  with_tool(() => {
    write_file("t", "one\ntwo three\n\nfour")
    expect document_from(run_command("t a --width 8")) == "one two\nthree\n\nfour\n"
  })
}

test "a file that's missing or wrong exits with 2" with scenarios {
  with_tool(() => {
    expect run_command("t a")
      == CommandResult { exit_code: 2, stderr: "assemble: t: no such file or folder\n" }
    write_file("t", "one\n\ttwo")
    expect run_command("t a").stderr.starts_with("assemble: t:2: this line begins with a tab")
  })
}

test "a stopped document prints nothing, and exits with 1" with scenarios {
  with_tool(() => {
    write_file("t", "@question who: Who is it for?\nDear \{who},")
    expect run_command("t a") == CommandResult {
      exit_code: 1,
      stderr: "assemble: the document is stopped, and nothing was written:\n  t:2: who is unanswered: Who is it for?\n",
    }

    write_file("a", "who: Ann")
    expect document_from(run_command("t a")) == "Dear Ann,\n"
  })
}

test "the check refuses a template that's missing or wrong" with scenarios {
  with_tool(() => {
    expect run_command("--check t") == refusal("t: no such file or folder")
    write_file("t", "@require: No.")
    expect run_command("--check t") == refusal("t:1: expected a condition after @require")
  })
}

// Starts with the outputs of an earlier run in place.
fn with_letter(scene: fn()) {
  with_tool(() => {
    write_file("t", "@question q (yes/no): Q?\nDear Ann\n@include part")
    write_file("part", "@passage p if q: and Bo")
    write_file("a", "q: no")
    write_file("letter", "old letter")
    write_file("note", "old note")
    scene()
  })
}

fn expect_old_outputs() {
  expect read_file("letter") == "old letter" and read_file("note") == "old note"
}

test "the document and the note are saved apart" with scenarios {
  with_letter(() => {
    printed = run_command("t a")
    expect printed.stdout == "Dear Ann\n" and printed.stderr.contains("Omitted: p")
    expect run_command("t a --note note") == CommandResult { stdout: printed.stdout }
    expect run_command("t a -o letter -n new") == CommandResult {}
    expect read_file("letter") == printed.stdout
    expect read_file("note") == printed.stderr and read_file("new") == printed.stderr
  })
}

test "a stopped document leaves the files as they were" with scenarios {
  with_letter(() => {
    write_file("a", "q:")
    expect run_command("t a -o letter -n note").exit_code == 1
    expect_old_outputs()
  })
}

test "an output can't replace an input" with scenarios {
  (option, input) = (each("-o", "-n"), each("t", "./a", "part"))
  with_letter(() => {
    before = read_file(input.trim_prefix("./"))
    expect run_command("t a {option} {input}")
      == refusal("{input} is one of the inputs, so it can't be written")
    expect read_file(input.trim_prefix("./")) == before
  })
}

test "the note and the document can't be one file, even a new one" with scenarios {
  name = each("letter", "new")
  with_letter(() => {
    expect run_command("t a -o {name} -n ./{name}") == refusal("--out and --note are the same file")
    expect read_file("new") is none
    expect_old_outputs()
  })
}

test "if either output can't be made, neither is replaced" with scenarios {
  outputs = each("-o missing/letter -n note", "-o letter -n missing/note", "-n missing/note")
  with_letter(() => {
    result = run_command("t a {outputs}")
    expect result.exit_code == 3 and result.stdout == ""
    expect_old_outputs()
  })
}

test "a full disk is reported" with scenarios {
  with_letter(() => {
    set_disk_fault(:full)
    expect run_command("t a -o letter -n note").exit_code == 3
    expect_old_outputs()
  })
}

test "whatever fails, each output is whole, and a new document has its new note" with scenarios {
  with_letter(() => {
    printed = run_command("t a")
    var result = CommandResult {}
    simulate(() => { result = run_command("t a -o letter -n note") })

    (letter, note) = (read_file("letter"), read_file("note"))
    expect letter == "old letter" or letter == printed.stdout
    expect note == "old note" or note == printed.stderr
    if result.exit_code == 0 { expect letter == printed.stdout }
    if letter == printed.stdout { expect note == printed.stderr }
  })
}

test "a wrong command line exits with 2, and writes nothing" with scenarios {
  arguments = each("t", "t a a", "t a --width -1", "t a --wide")
  with_letter(() => {
    result = run_command("{arguments} -o letter -n note")
    expect result.exit_code == 2 and result.stdout == ""
    expect_old_outputs()
  })
}

test "the check takes a template and no other file" with scenarios {
  arguments = each("", "t a", "t -o letter", "t --note note")
  with_letter(() => {
    result = run_command("--check {arguments}")
    expect result.exit_code == 2 and result.stdout == ""
    expect_old_outputs()
  })
}

const sample_template: [u8] = embed "../examples/tenancy.txt"
const sample_part: [u8] = embed "../examples/parts/pets.txt"
const sample_answers: [u8] = embed "../examples/amara.txt"
const sample_document: [u8] = embed "../test/amara.document"

// The sample has every part of the format, so it's also what a thorough run damages.
test "the sample tenancy agreement assembles, and passes the check" with scenarios {
  with_tool(() => {
    write_file("t", sample_template)
    write_file("parts/pets.txt", sample_part)
    write_file("a", sample_answers)
    expect document_from(run_command("t a")).bytes == sample_document
    expect run_command("--check t") == CommandResult { stdout: "Stops: 0. Unused: 0.\n" }
  })
}

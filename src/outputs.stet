// Delivers the document and the note, to the files that were named or else to the terminal.
import cli
import file_details
import io
import printf
import unix { Stderr }

pub data Outputs { document: cli.File?, note: cli.File? }

pub data Clash { message: Text }

// Writing to a pipe or a device such as /dev/null replaces nothing.
fn would_replace(output: Path, other: Path) -> Bool {
  io.stat(output)?.kind == :file and io.is_same_file(output, other)
}

// Where a save would put this output, which may be through a link to a file that isn't there yet.
fn folder_and_name(output: cli.File) -> (Path, Text?) {
  path = file_details.resolve_link(output.path())
  (path.parent() else ".", path.name().map(name => "{name}"))
}

fn is_same_new_file(first: cli.File, second: cli.File) -> Bool {
  if io.stat(first.path()) is not none { return false }

  (first_folder, first_name) = folder_and_name(first)
  (second_folder, second_name) = folder_and_name(second)
  first_name == second_name and io.is_same_file(first_folder, second_folder)
}

// An output that's printed may be going to a file too, which the shell has opened.
fn Outputs.check_apart(self) {
  match (@document, @note) {
    (some(document), some(note)) => if would_replace(document.path(), note.path())
        or is_same_new_file(document, note) {
      fail Clash { message: "--out and --note are the same file" }
    }
    (some(document), none) => if would_replace(document.path(), "/dev/stderr") {
      fail Clash { message: "--out is the file that the note is being printed to" }
    }
    (none, some(note)) => if would_replace(note.path(), "/dev/stdout") {
      fail Clash { message: "--note is the file that the document is being printed to" }
    }
    (none, none) => {}
  }
}

fn check_not_an_input(output: cli.File?, inputs: [Path]) {
  file = output else return
  if inputs.any(input => would_replace(file.path(), input)) {
    fail Clash { message: "{file.text()} is one of the inputs, so it can't be written" }
  }
}

// A file's name in the note may have control characters, which a terminal would act on.
fn print_note(note: Str) {
  safe = note.lines().map(line => printf.replace_control_chars(line) + "\n").join("")
  if Stderr.write(safe) is :failed(reason) { fail io.error("standard error", reason) }
}

pub fn Outputs.deliver(self, document: Str, note: Str, inputs: [Path]) {
  // Nothing is saved until each output has been checked against the inputs and the other one.
  claim before io.save_or_print(_, _) {
    check_not_an_input(@document, inputs) returned _
      and check_not_an_input(@note, inputs) returned _
      and Outputs.check_apart returned _
  }

  // It never succeeds after a write has failed, wherever that was going.
  claim if succeeds { io.save_or_print never failed }
  claim if succeeds and @note is none { last Stderr.write returned :done }

  check_not_an_input(@document, inputs)
  check_not_an_input(@note, inputs)
  @check_apart()

  // On a terminal, the document would read as part of the note if it came second.
  is_note_last = @document is none and @note is none

  // The note is written once the document's file has been opened, and before that's replaced. So a
  // mistyped path changes neither, and a document never appears without its note.
  io.save_or_print(@document?.path(), add => {
    if @note is some(file) {
      io.save_or_print(file.path(), add_to_note => add_to_note(note))
      @check_apart()  // On a disk that ignores case, two new names only clash once one exists.
    } else if not is_note_last {
      print_note(note)
    }

    add(document)
  })

  if is_note_last { print_note(note) }
}

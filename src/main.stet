// The command line: reads the files, and writes what the other modules make of them.
import cli
import io
import ./answers { Answers }
import ./check
import ./document
import ./explain
import ./includes
import ./layout
import ./note
import ./outputs { Outputs }
import ./parse
import ./plan
import ./source
import ./template { Template }

// Nothing is written for a document that's stopped.
claim before io.save_or_print(_, _) { plan.make returned _ }
claim never uses files except [files.read, io.save_or_print]

// cli prints --help, and all that's printed besides a document is the check's report.
claim never uses Stdout except [io.save_or_print, io.write_stdout, cli.read, cli.report]

claim before io.write_stdout(printed) {
  any check.report(_) returned found { found.text.bytes == printed }
}

// What's handed over as the document is the page that was set from its paragraphs, and never the
// note.
claim before Outputs.deliver(_, text, _, _) {
  any layout.page(set, _) returned page {
    page == text and any document.paragraphs(_) returned made { made == set }
  }
}

claim never uses io.save_or_print except [Outputs.deliver]

// Assembles a legal document from a template and a client's answers.
data Options {
  template: cli.File,
  answers: cli.File?,
  check: Bool,       // check TEMPLATE for every client, in place of assembling it for one
  out: cli.File?,    // save the document here, in place of printing it
  note: cli.File?,   // save the caseworker's note here, in place of printing it to standard error
  width: Size = 72,  // wrap lines at N columns, or not at all if N is 0
}
  where check or answers is not none, "expected TEMPLATE ANSWERS, or --check TEMPLATE",
    not check or (answers is none and out is none and note is none),
    "--check can't go with an answers file, --out or --note"

Options is cli.Cli {
  template as "TEMPLATE", answers as "ANSWERS", out as "-o --out", note as "-n --note"
}

const stopped: u8 = 1
const bad_input: u8 = 2
const output_lost: u8 = 3

fn report(exit_code: u8, message: Str) -> u8 {
  io.print_error("assemble: {message}")
  exit_code
}

data Inputs { parsed: Template, given: Answers, paths: List<Path> }

// Returns the path of each file that was read too.
fn read_template(file: cli.File) -> (Template, List<Path>) {
  folder: Path = "{file.setting().parent_folder()}"
  (lines, paths) = includes.read_template(file.path(), folder)
  (parse.parse(file.text(), lines), paths)
}

fn read_inputs(template_file: cli.File, answers_file: cli.File) -> Inputs {
  (parsed, paths) = read_template(template_file)
  given = answers.parse(answers_file.text(), io.read_text(answers_file.path()), parsed.questions)
  Inputs { parsed, given, paths: paths + [answers_file.path()] }
}

fn check_template(file: cli.File) -> u8 {
  found = check.report(read_template(file).0)
  io.write_stdout(found.text) catch e { return report(output_lost, e.unquoted()) }
  if found.has_passed { 0 } else { stopped }
}

fn assemble(options: Options, answers_file: cli.File) -> u8 {
  inputs = read_inputs(options.template, answers_file)
  planned = plan.make(inputs.parsed, inputs.given) catch e {
    reasons = explain.obstacles(e, inputs.parsed, inputs.given).join("\n  ")
    return report(stopped, "the document is stopped, and nothing was written:\n  {reasons}")
  }

  document_text = layout.page(document.paragraphs(planned), options.width)
  note_text = layout.page(note.paragraphs(planned, answers_file.text()), options.width)
  destinations = Outputs { document: options.out, note: options.note }
  destinations.deliver(document_text, note_text, inputs.paths) catch e {
    return match e {
      outputs.Clash(clash) => report(bad_input, clash.message)
      io.Error(error) => report(output_lost, error.unquoted())
    }
  }

  0
}

fn main() -> u8 {
  options = cli.read<Options>("assemble") catch e { return cli.report(e) }
  {
    if options.answers is some(file) {
      assemble(options, file)
    } else {
      check_template(options.template)
    }
  } catch e {
    match e {
      source.Mistake(mistake) => report(bad_input, "{mistake.place}: {mistake.message}")
      io.Error(error) => report(bad_input, error.unquoted())
    }
  }
}

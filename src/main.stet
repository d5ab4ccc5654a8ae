// The command line: reads the files, and writes what the other modules make of them.
import cli
import io
import ./answers { Answers }
import ./document
import ./explain
import ./includes
import ./layout
import ./note
import ./outputs { Outputs }
import ./parse
import ./plan
import ./source
import ./template { Template }

// Nothing is written for a document that's stopped.
claim before io.save_or_print(_, _) { plan.make returned _ }
claim never uses files except [files.read, io.save_or_print]
claim never uses Stdout except [io.save_or_print, cli.read, cli.report]  // cli prints --help.

// What's handed over as the document is the page that was set from its paragraphs, and never the
// note.
claim before Outputs.deliver(_, text, _, _) {
  any layout.page(set, _) returned page {
    page == text and any document.paragraphs(_) returned made { made == set }
  }
}

claim never uses io.save_or_print except [Outputs.deliver]

// Assembles a legal document from a template and a client's answers.
data Options {
  template: cli.File,
  answers: cli.File,
  out: cli.File?,    // save the document here, in place of printing it
  note: cli.File?,   // save the caseworker's note here, in place of printing it to standard error
  width: Size = 72,  // wrap lines at N columns, or not at all if N is 0
}

Options is cli.Cli {
  template as "TEMPLATE", answers as "ANSWERS", out as "-o --out", note as "-n --note"
}

const stopped: u8 = 1
const bad_input: u8 = 2
const output_lost: u8 = 3

fn report(exit_code: u8, message: Str) -> u8 {
  io.print_error("assemble: {message}")
  exit_code
}

data Inputs { parsed: Template, given: Answers, paths: List<Path> }

fn read_inputs(template_file: cli.File, answers_file: cli.File) -> Inputs {
  folder: Path = "{template_file.setting().parent_folder()}"
  (lines, paths) = includes.read_template(template_file.path(), folder)
  parsed = parse.parse(template_file.text(), lines)
  given = answers.parse(answers_file.text(), io.read_text(answers_file.path()), parsed.questions)
  Inputs { parsed, given, paths: paths + [answers_file.path()] }
}

fn main() -> u8 {
  options = cli.read<Options>("assemble") catch e { return cli.report(e) }
  inputs = read_inputs(options.template, options.answers) catch e {
    return match e {
      source.Mistake(mistake) => report(bad_input, "{mistake.place}: {mistake.message}")
      io.Error(error) => report(bad_input, error.unquoted())
    }
  }

  planned = plan.make(inputs.parsed, inputs.given) catch e {
    reasons = explain.obstacles(e, inputs.parsed, inputs.given).join("\n  ")
    return report(stopped, "the document is stopped, and nothing was written:\n  {reasons}")
  }

  document_text = layout.page(document.paragraphs(planned), options.width)
  note_text = layout.page(note.paragraphs(planned, options.answers.text()), options.width)
  destinations = Outputs { document: options.out, note: options.note }
  destinations.deliver(document_text, note_text, inputs.paths) catch e {
    return match e {
      outputs.Clash(clash) => report(bad_input, clash.message)
      io.Error(error) => report(output_lost, error.unquoted())
    }
  }

  0
}

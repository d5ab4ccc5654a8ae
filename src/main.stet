// The command line: reads the files, and writes what the other modules make of them.
import cli
import io
import ./answers { Answers }
import ./document
import ./explain
import ./includes
import ./layout
import ./note
import ./parse
import ./plan
import ./source
import ./template { Template }

// Assembles a legal document from a template and a client's answers.
data Options {
  template: cli.File,
  answers: cli.File,
  width: Size = 72,  // wrap lines at N columns, or not at all if N is 0
}

Options is cli.Cli { template as "TEMPLATE", answers as "ANSWERS" }

const stopped: u8 = 1
const bad_input: u8 = 2
const output_lost: u8 = 3

fn report(exit_code: u8, message: Str) -> u8 {
  io.print_error("assemble: {message}")
  exit_code
}

fn read_inputs(options: Options) -> (Template, Answers) {
  folder: Path = "{options.template.setting().parent_folder()}"
  parsed =
    parse.parse(options.template.text(), includes.read_template(options.template.path(), folder))
  given =
    answers.parse(options.answers.text(), io.read_text(options.answers.path()), parsed.questions)
  (parsed, given)
}

fn main() -> u8 {
  options = cli.read<Options>("assemble") catch e { return cli.report(e) }
  (parsed, given) = read_inputs(options) catch e {
    return match e {
      source.Mistake(mistake) => report(bad_input, "{mistake.place}: {mistake.message}")
      io.Error(error) => report(bad_input, error.unquoted())
    }
  }

  planned = plan.make(parsed, given) catch e {
    reasons = explain.obstacles(e, parsed, given).join("\n  ")
    return report(stopped, "the document is stopped, and nothing was written:\n  {reasons}")
  }

  io.write_stdout(layout.page(document.paragraphs(planned), options.width)) catch e {
    return report(output_lost, e.unquoted())
  }

  io.print_error(
    layout.page(note.paragraphs(planned, options.answers.text()), options.width).trim_end()
  )
  0
}

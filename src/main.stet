// The command line: reads the files, and writes what the other modules make of them.
import cli
import io
import ./document
import ./layout
import ./parse
import ./source
import ./template { Template }

// Assembles a legal document from a template.
data Options {
  template: cli.File,
  width: Size = 72,  // wrap lines at N columns, or not at all if N is 0
}

Options is cli.Cli { template as "TEMPLATE" }

const bad_input: u8 = 2
const output_lost: u8 = 3

fn report(exit_code: u8, message: Str) -> u8 {
  io.print_error("assemble: {message}")
  exit_code
}

fn read_template(file: cli.File) -> Template {
  parse.parse(file.text(), source.nested_lines(file.text(), io.read_text(file.path())))
}

fn main() -> u8 {
  options = cli.read<Options>("assemble") catch e { return cli.report(e) }
  parsed = read_template(options.template) catch e {
    return match e {
      source.Mistake(mistake) => report(bad_input, "{mistake.place}: {mistake.message}")
      io.Error(error) => report(bad_input, error.unquoted())
    }
  }

  io.write_stdout(layout.page(document.paragraphs(parsed), options.width)) catch e {
    return report(output_lost, e.unquoted())
  }

  0
}

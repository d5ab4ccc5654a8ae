// Reads a template along with the files that it includes.
import io
import ./directives
import ./parse
import ./source { Line }

// `folder` is the template's. Included files are named from there, whichever file includes them.
type Loader {
  folder: Path,
  paths: List<Path>,
  in_progress: List<Text> = [],
  // A blank line above an @include goes to the next line, which may be past the end of its file.
  has_waiting_blank: Bool = false,
}

fn Loader.included_lines(edit self, line: Line, name: Str) -> List<Line> {
  parse.refuse_children(line)
  path = @folder.inside(name) else fail line.place.mistake(
    "expected a file in the template's folder, such as pets.txt or parts/pets.txt"
  )

  if @in_progress.has(name) {
    fail line.place.mistake("these files include each other: {@in_progress.join(" > ")} > {name}")
  }

  contents = io.read_text(path) catch e { fail line.place.mistake("can't include {e.unquoted()}") }
  @paths.push(path)
  @in_progress.push(name)
  var lines = parse.lines_of(path.display().trim_prefix("./"), contents)
  if edit lines.first() is some(first) { first.follows_blank = false }
  @has_waiting_blank = line.follows_blank
  expanded = @expand(lines)
  _ = @in_progress.pop()
  expanded
}

// Replaces each @include with the lines of its file.
fn Loader.expand(edit self, take lines: List<Line>) -> List<Line> {
  var expanded = List<Line>()
  for original in take lines {
    var line = original
    if replace(edit @has_waiting_blank, false) { line.follows_blank = true }
    if directives.split(line) is some((:include, name)) {
      expanded.append(@included_lines(line, name))
    } else {
      line.children = @expand(replace(edit line.children, []))
      expanded.push(line)
    }
  }

  expanded
}

// Returns the template's lines, and the path of each file that was read.
pub fn read_template(path: Path, folder: Path) -> (List<Line>, List<Path>) {
  var loader = Loader { folder, paths: [path] }
  lines = loader.expand(parse.lines_of(path.display(), io.read_text(path)))
  (lines, loader.paths)
}

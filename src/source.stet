// Splits a template or an answers file into lines, and nests the lines by their indentation.
import unicode

pub data Place { file: Text, line: Int }

pub Place is Shown {
  fn text(self) -> Text { "{@file}:{@line}" }
}

// Something that's wrong in a file, whichever client it's for.
pub data Mistake { place: Place, message: Text }

pub fn Place.mistake(self, message: Str) -> Mistake { Mistake { place: self, message } }

// `indent` is how far its words would be indented with the "//" deleted.
pub data Comment { indent: Size, words: Text }

// A line that's neither blank nor a comment. Its children are the lines indented under it.
pub data Line {
  place: Place,
  indent: Size,
  text: Text,
  follows_blank: Bool,
  comments: List<Comment>,  // Those between this line and the one before.
  children: List<Line> = [],
}

pub fn is_invisible(c: Char) -> Bool { c.is_space() or unicode.is_default_ignorable(c) }

// Word processors leave no-break and zero-width spaces, which nobody can see to delete.
pub fn trim(text: Str) -> Str {
  rest = unicode.split_prefix_where(text, is_invisible).1
  visible = unicode.split_suffix_where(rest, is_invisible).0
  if visible.bytes.last_items(1).is_ascii() { return visible }

  // Beyond ASCII, a joiner or a variation selector decides how the letter before it is drawn.
  start = unicode.grapheme_start(rest, visible.size - 1)
  rest[..start + unicode.first_graphemes(rest[start..], 1).size]
}

// Only ordinary spaces count towards its indent, since nobody can say how wide the others are.
fn parse_comment(raw: Str) -> Comment {
  uncommented = raw.replace_first("//", "")
  margin = unicode.split_prefix_where(uncommented, is_invisible).0
  Comment { indent: margin.count(" "), words: trim(uncommented) }
}

// Returns the lines one after another, with no children.
pub fn flat_lines(file: Str, contents: Str) -> List<Line> {
  var lines = List<Line>(), follows_blank = false, comments = List<Comment>()
  for index, raw in contents.lines() {
    place = Place { file, line: index + 1 }
    text = trim(raw)
    if text.starts_with("//") {
      comments.push(parse_comment(raw))
      continue
    }

    if text.is_empty() {
      follows_blank = true
      continue
    }

    if text.char_list().any(c => c != '\t' and c.is_unsafe_to_print()) {
      fail place.mistake("this line has a control character in it")
    }

    indent = raw.bytes.skip(0, " ")
    if not raw[indent..].starts_with(text) {
      fail place.mistake("this line begins with a tab or a special space. Use ordinary spaces")
    }

    lines.push(Line { place, indent, text, follows_blank, comments: replace(edit comments, []) })
    follows_blank = false
  }

  lines
}

// Takes lines from the end of `rest` for as long as they're indented by `indent` or more.
fn nest(edit rest: List<Line>, indent: Size) -> List<Line> {
  var lines = List<Line>()
  while rest.last() is some(next) and next.indent >= indent {
    var line = rest.pop() else panic("the loop has just seen this line")
    if line.indent != indent {
      fail line.place.mistake("this line's indentation matches none of the lines above it")
    }

    below = rest.last()?.indent else 0
    if below > indent { line.children = nest(edit rest, below) }
    lines.push(line)
  }

  lines
}

pub fn nested(take lines: List<Line>) -> List<Line> {
  lines.reverse()
  nest(edit lines, 0)
}

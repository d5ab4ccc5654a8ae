// Parses the words of a template, as opposed to its directives.
import scan
import ./source { Place }
import ./template { Piece }

const escapable = ascii_set("\\\{}@|/.")
const closing = ascii_set(".,;:!?)")

// Whether the text begins with punctuation that belongs to the word before it. ".5" doesn't.
pub fn begins_with_punctuation(text: Str) -> Bool {
  end = text.bytes.skip(0, closing)
  end > 0 and not (text.get(end) is some(next) and (next.is_digit() or next.is_letter()))
}

fn parse_words(text: Str, _place: Place) -> List<Piece> {
  var words = "", input = scan.new(text)
  while input.next() is some(c) {
    if c == '\\' and input.peek_byte() is some(next) and escapable.has(next) {
      words.push_char(input.next() else panic("a character was just seen"))
    } else {
      words.push_char(c)
    }
  }

  [:words(words)]
}

// Parses one line, along with what joins it to the line before.
pub fn parse_line(text: Str, place: Place) -> List<Piece> {
  var pieces = List<Piece>()
  if text.strip_prefix("|") is some(rest) {
    pieces.push(:line_break)
    pieces.append(parse_words(rest.trim(), place))
  } else {
    if not begins_with_punctuation(text) { pieces.push(:space) }
    pieces.append(parse_words(text, place))
  }

  pieces
}

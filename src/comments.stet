// Finds the slips with comments that would send out words which the author meant to hide.
import unicode
import ./directives
import ./source { Line, Place }

fn ends_with_space(text: Str) -> Bool {
  not unicode.split_suffix_where(text, source.is_invisible).1.is_empty()
}

// Whether "//" begins these words or follows a space in them, as it doesn't in "https://gov.uk".
fn has_comment(words: Str) -> Bool {
  parts = words.split_text("//")
  words.starts_with("//") or parts[..parts.size - 1].any(part => ends_with_space(part))
}

// Only a template has an escape to suggest.
pub table File | advice: Str {
  template     | ". To print // here, write \\//"
  answers      | ""
}

pub fn refuse_among(words: Str, file: File, place: Place) {
  if has_comment(words) {
    fail place.mistake("a comment needs a line of its own{file.advice}")
  }
}

// Whether a template's line is indented under a clause, a passage or an item that's commented out.
pub fn is_left_behind(line: Line) -> Bool {
  line.comments.any(comment => {
    line.indent > comment.indent
      and directives.at_start_of(comment.words) is some(:clause | :passage | :item)
  })
}

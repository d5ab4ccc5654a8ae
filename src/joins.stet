// The rules for where one line, or one piece of a line, meets the next.
import unicode

// Whose words they are. A client's marks are part of what they said, so none is dropped, and their
// brackets and quotation marks open nothing in the template.
pub type Voice = template | client

const sentence_ends = ascii_set(".!?")

// Straight quotation marks could open or close, so they do neither.
fn is_closing_quote(c: Char) -> Bool { c is '”' | '’' }

fn is_closing(c: Char, voice: Voice) -> Bool {
  c is '.' | ',' | ';' | ':' | '!' | '?' | ')' or (voice is :template and is_closing_quote(c))
}

// The start of these words that belongs to the word before them, as the comma of ", and" does.
pub fn attached_start(words: Str, voice: Voice) -> Str {
  claim words.starts_with(result)
  claim if words.get(0) is some('0'..='9' | '-' | 'a'..='z' | 'A'..='Z') { result.is_empty() }

  (marks, rest) = unicode.split_prefix_where(words, c => is_closing(c, voice))
  if marks.is_empty() { return marks }
  (next, _) = rest.bytes.decode_char(0) else return marks
  (before_quote, from_quote) = unicode.split_prefix_where(marks, c => not is_closing_quote(c))

  // The whole of an ending such as ’s is attached.
  if before_quote.is_empty() and unicode.is_letter(next) {
    return unicode.split_prefix_where(words, c => not c.is_space()).0
  }

  // Other marks that run into a word or a number belong to that, as in .5 and ’90s, back as far as
  // their first quotation mark.
  if next is not '0'..='9' | 'a'..='z' | 'A'..='Z' { return marks }
  if from_quote.is_empty() { "" } else { before_quote }
}

// Whether a template's `line` begins by closing what came before, where `start` is its attached
// start. That's so of marks that are the whole line, or that end a sentence. A row of dots is
// something to read, or to sign on.
pub fn only_closes(start: Str, line: Str) -> Bool {
  not start.is_empty()
    and (start == line or start.find_in(sentence_ends) is not none)
    and start.char_list().all(c => is_closing(c, :template))
    and not start.contains("..")
}

// One side of the seam between two lines: the end of the first, or the start of the second.
pub type Side = attached | free

// Lines are joined with a space, unless either is attached to the other.
pub fn is_spaced(end: Side, start: Side) -> Bool { end is :free and start is :free }

// How a template's line begins, given its attached start. That's found in the line as it's written,
// so one that begins with a blank or an escape is free, whatever it prints.
pub fn side_before(start: Str) -> Side {
  if start.is_empty() { :free } else { :attached }
}

pub fn side_after(words: Str, voice: Voice) -> Side {
  has_left_mark = words.ends_with("(") or words.ends_with("“") or words.ends_with("‘")
  if has_left_mark and voice is :template { :attached } else { :free }
}

// Whether the full stop that begins `words` is left out. That of "Acme Ltd." can end the sentence
// too, but it can't stand in for a decimal point or the first of a row of dots.
pub fn doubles_full_stop(before: Str, words: Str, voice: Voice) -> Bool {
  voice is :template
    and before.ends_with(".")
    and words.starts_with(".")
    and words.get(1) is not some('.' | '0'..='9')
}

// What comes straight after a numbered list, and the mark that the list then gives its last item.
// Attached punctuation moves up to that item in place of one.
pub table Sequel | list_mark: Str {
  paragraph_end  | "."
  bar            | "."
  bar_in_item    | ","
  words          | ","
  punctuation    | ""
}

// Finds a joining word or a mark that an item brings to its own start or end. The list supplies its
// conjunction and punctuation, so the item's would dangle when the one next to it was omitted.
import unicode
import ./source

const joining_words: List<Text> = ["and", "or", "nor", "&"]
const square_brackets = ascii_set("[]")

// A list puts these between items, so an item can't begin with one. It can begin with ".5".
const separator_marks = ascii_set(",;")

// An answer can't end an item with those, or with a colon, which would introduce nothing.
const answer_end_marks = ascii_set(",;:")

// A template's line can't end one with a full stop or a bar either, since its author can escape one
// that's meant. Nor do these hide a first word, as in "and: rent".
const line_end_marks = ascii_set(",;:.|")

// An item may end with ? or !, but they too part words with no space, as in "why?and".
const word_breaks = ascii_set(",;:.|?!")

fn is_in_word(c: Char) -> Bool { not c.is_space() and c is not '—' | '–' }

// These two find the word that a reader sees, whichever space or dash parts it from the rest.
fn first_word(line: Str) -> Str {
  source.trim(unicode.split_prefix_where(source.trim(line), is_in_word).0)
}

fn last_word(line: Str) -> Str {
  source.trim(unicode.split_suffix_where(source.trim(line), is_in_word).1)
}

// This only knows lower case. Precedents write "[and]". Round brackets are left alone, for "the
// Official Receiver (OR)".
fn is_joining_word(word: Str) -> Bool {
  word.trim_chars(square_brackets).split('/').all(part => joining_words.has(part))
}

fn begins_with_separator(text: Str) -> Bool {
  word = first_word(text)
  if word.is_empty() { return false }

  before_comma = word[..word.bytes.find_in(separator_marks) else word.size]
  before_comma.is_empty() or is_joining_word(before_comma.trim_chars(line_end_marks))
}

fn ends_with_joining_word(word: Str) -> Bool {
  is_joining_word(word.split_in(word_breaks).last() else word)
}

// These two take an item's first or last line, as it's written in the template.
pub fn is_at_line_start(line: Str) -> Bool {
  begins_with_separator(line.trim_prefix("|").lower_ascii())
}

pub fn is_at_line_end(line: Str) -> Bool {
  written = last_word(line)
  if written.is_empty() or written.ends_with("\\|") { return false }
  if line_end_marks.has(written[written.size - 1]) and not written.ends_with("\\.") { return true }

  ends_with_joining_word(written.trim_suffix("\\.").lower_ascii())
}

pub type Edge = start | end

// This takes an answer that's at that edge of an item. Its capitals are left alone, for "Portland,
// OR", and so is its full stop, for "Acme Ltd.".
pub fn is_in_answer(answer: Str, edge: Edge) -> Bool {
  match edge {
    :start => begins_with_separator(answer)
    :end => {
      word = last_word(answer.trim_end_chars("."))
      (word.bytes.last() is some(last) and answer_end_marks.has(last))
        or ends_with_joining_word(word)
    }
  }
}

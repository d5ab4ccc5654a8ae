// What goes before and between the items that are left in a list.
import unicode
import ./source

// A list either runs in its sentence, or has a numbered paragraph for each item.
pub type Style = run_in | numbered

// A template asks for one by its `keyword`, and its `word` goes before the last item.
pub table Conjunction | keyword: Str | word: Str {
  all_of              | "and"        | "and"
  any_of              | "or"         | "or"
  either              | "either"     | "or"
  both                | "both"       | "and"
}

pub fn Conjunction.from_keyword(keyword: Str) -> Conjunction? {
  Conjunction.all.first_where(each => each.keyword.equals_no_case_ascii(keyword))
}

// What opens the item at `position` of the `count` that are left. An only item has no opening word,
// which would dangle with no "or" or "and" to come.
pub fn opening_word(position: Size, count: Size, conjunction: Conjunction) -> Str {
  // It never dangles: "either" has an "or" to come, and "both" has "and" and just one more item.
  claim result == ""
    or (result == "either" and conjunction.word == "or" and position < count - 1)
    or (result == "both" and conjunction.word == "and" and position == count - 2)

  match conjunction {
    :all_of | :any_of => ""
    :either => if position == 0 and count >= 2 { "either" } else { "" }
    :both => if position == 0 and count == 2 { "both" } else { "" }
  }
}

table before_last_item(style: Style, conjunction: Conjunction) -> Str {
  :run_in   | :all_of or :both   => " and"
  :run_in   | :any_of or :either => " or"
  :numbered | :all_of or :both   => "; and"
  :numbered | :any_of or :either => "; or"
}

table before_other_item(style: Style) -> Str {
  :run_in   => ","
  :numbered => ";"
}

// What follows the item at `position` of the `count` that are left. The sentence around the list
// supplies what follows the last.
pub fn separator(position: Size, count: Size, style: Style, conjunction: Conjunction) -> Str {
  require position < count

  // Nothing dangles after the last item, which may be the only one.
  claim result.is_empty() == (position == count - 1)

  // The conjunction comes once, just before the last item.
  claim result.ends_with(conjunction.word) == (position == count - 2)
  claim if position < count - 2 { result == "," or result == ";" }

  match count - position {
    1 => ""
    2 => before_last_item(style, conjunction)
    else => before_other_item(style)
  }
}

// What a numbered list adds after an item's `words`, where it would usually add `ending`. A
// question mark or an exclamation mark takes the place of the list's own mark.
pub fn fit_ending(words: Str, ending: Str) -> Str {
  from ending

  is_punctuated = words.ends_with("?") or words.ends_with("!")
  if is_punctuated and ending.get(0) is some(';' | ',' | '.') { ending[1..] } else { ending }
}

// After a question or an exclamation, all that's left of a separator is the one conjunction.
pub proof fn only_the_conjunction_follows(
  words: Str,
  position: Size,
  count: Size,
  conjunction: Conjunction,
) {
  require words.ends_with("?") or words.ends_with("!"), position < count
  claim fit_ending(words, separator(position, count, :numbered, conjunction))
    == if position == count - 2 { " {conjunction.word}" } else { "" }
  claim fit_ending(words, ".") == "" and fit_ending(words, ",") == ""
}

const marks = ascii_set(",;:.|")
const word_ends = ascii_set(",;:.|?!")
const commas = ascii_set(",;")
const pauses = ascii_set(",;:")
const square_brackets = ascii_set("[]")
const joints: List<Text> = ["and", "or", "nor", "&"]

fn is_in_word(c: Char) -> Bool { not c.is_space() and c is not '—' | '–' }

// These two find the word that a reader sees, whichever space or dash parts it from the rest.
fn first_word(line: Str) -> Str {
  source.trim(unicode.split_prefix_where(source.trim(line), is_in_word).0)
}

fn last_word(line: Str) -> Str {
  source.trim(unicode.split_suffix_where(source.trim(line), is_in_word).1)
}

// This only knows lower case. Precedents write "[and]". Round brackets are left alone, for "the
// Official Receiver (OR)".
fn is_conjunction(word: Str) -> Bool {
  word.trim_chars(square_brackets).split('/').all(part => joints.has(part))
}

fn begins_with_comma_or_conjunction(text: Str) -> Bool {
  word = first_word(text)
  if word.is_empty() { return false }

  before_comma = word[..word.bytes.find_in(commas) else word.size]
  before_comma.is_empty() or is_conjunction(before_comma.trim_chars(marks))
}

fn ends_with_conjunction(word: Str) -> Bool {
  is_conjunction(word.split_in(word_ends).last() else word)
}

// An item can't bring its own punctuation or conjunction, since it would dangle when the item next
// to it was omitted. These two take a line as it's written in the template.
pub fn begins_with_joint(line: Str) -> Bool {
  begins_with_comma_or_conjunction(line.trim_prefix("|").lower_ascii())
}

pub fn ends_with_joint(line: Str) -> Bool {
  written = last_word(line)
  if written.is_empty() or written.ends_with("\\|") { return false }
  if marks.has(written[written.size - 1]) and not written.ends_with("\\.") { return true }

  ends_with_conjunction(written.trim_suffix("\\.").lower_ascii())
}

pub type Edge = start | end

// Nor can an answer bring them to that edge of an item. Its capitals are left alone, for "Portland,
// OR", and so is its full stop, for "Acme Ltd.".
pub fn answer_dangles(answer: Str, edge: Edge) -> Bool {
  match edge {
    :start => begins_with_comma_or_conjunction(answer)
    :end => {
      word = last_word(answer.trim_end_chars("."))
      (word.bytes.last() is some(last) and pauses.has(last)) or ends_with_conjunction(word)
    }
  }
}

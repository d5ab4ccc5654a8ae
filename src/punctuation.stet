// What goes before and between the items that are left in a list.

// A list either runs in its sentence, or has a numbered paragraph for each item.
pub type Style = run_in | numbered

// A template asks for one by its `keyword`, and its `word` goes before the last item.
pub table Conjunction | keyword: Str | word: Str {
  all_of              | "and"        | "and"
  any_of              | "or"         | "or"
  either              | "either"     | "or"
  both                | "both"       | "and"
}

pub fn Conjunction.from_keyword(keyword: Str) -> Conjunction? {
  Conjunction.all.first_where(each => each.keyword.equals_no_case_ascii(keyword))
}

// What opens the item at `position` of the `count` that are left. An only item has no opening word,
// which would dangle with no "or" or "and" to come.
pub fn opening_word(position: Size, count: Size, conjunction: Conjunction) -> Str {
  // It never dangles: "either" has an "or" to come, and "both" has "and" and just one more item.
  claim result == ""
    or (result == "either" and conjunction.word == "or" and position < count - 1)
    or (result == "both" and conjunction.word == "and" and position == count - 2)

  match conjunction {
    :all_of | :any_of => ""
    :either => if position == 0 and count >= 2 { "either" } else { "" }
    :both => if position == 0 and count == 2 { "both" } else { "" }
  }
}

table before_last_item(style: Style, conjunction: Conjunction) -> Str {
  :run_in   | :all_of or :both   => " and"
  :run_in   | :any_of or :either => " or"
  :numbered | :all_of or :both   => "; and"
  :numbered | :any_of or :either => "; or"
}

table before_other_item(style: Style) -> Str {
  :run_in   => ","
  :numbered => ";"
}

// What follows the item at `position` of the `count` that are left. The sentence around the list
// supplies what follows the last.
pub fn separator(position: Size, count: Size, style: Style, conjunction: Conjunction) -> Str {
  require position < count

  // Nothing dangles after the last item, which may be the only one.
  claim result.is_empty() == (position == count - 1)

  // The conjunction comes once, just before the last item.
  claim result.ends_with(conjunction.word) == (position == count - 2)
  claim if position < count - 2 { result == "," or result == ";" }

  match count - position {
    1 => ""
    2 => before_last_item(style, conjunction)
    else => before_other_item(style)
  }
}

// What a numbered list adds after an item's `words`, where it would usually add `ending`. A
// question mark or an exclamation mark takes the place of the list's own mark.
pub fn fit_ending(words: Str, ending: Str) -> Str {
  from ending

  is_punctuated = words.ends_with("?") or words.ends_with("!")
  if is_punctuated and ending.get(0) is some(';' | ',' | '.') { ending[1..] } else { ending }
}

// After a question or an exclamation, all that's left of a separator is the one conjunction.
pub proof fn only_the_conjunction_follows(
  words: Str,
  position: Size,
  count: Size,
  conjunction: Conjunction,
) {
  require words.ends_with("?") or words.ends_with("!"), position < count
  claim fit_ending(words, separator(position, count, :numbered, conjunction))
    == if position == count - 2 { " {conjunction.word}" } else { "" }
  claim fit_ending(words, ".") == "" and fit_ending(words, ",") == ""
}

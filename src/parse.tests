import ./helpers { mistake_in, outcome }

test "a misspelled directive is never printed as words" {
  expect mistake_in("@cluase a\n  x").starts_with("t:1: @cluase isn't one of @question, @clause")
  expect mistake_in("clause a\n  x")
    == "t:2: this line is indented, but the line above it can't hold others"
}

test "a clause needs words, and a label of its own" {
  expect mistake_in("@clause a: Heading\nx") == "t:1: a has no words. Indent them under this line"
  expect mistake_in("@clause\n  x").starts_with("t:1: expected a label")
  expect mistake_in("@clause a\n  @clause A\n    x") == "t:2: the label a is already used at t:1"
}

test "a question needs a name and wording, and any choices have to differ" {
  expect mistake_in("@question a b: A?").starts_with("t:1: expected a question's name")
  expect mistake_in("@question {each("not", "a (not/is)")}: A?")
    .starts_with("t:1: and, or, not and is")
  expect mistake_in("@question a (yes/no)") == "t:1: expected a colon, and then the question"
  expect mistake_in("@question a (yes/no: A?") == "t:1: expected ) after the choices"
  expect mistake_in("@question a ({each("text", "x/X")}): A?")
    .starts_with("t:1: expected two or more")
}

test "a question may be repeated, but not changed" {
  expect mistake_in("@question a: A?\n@question a: A?") == "no mistake"
  expect mistake_in("@question a: A?\n@question a{each(": B?", " (yes/no): A?")}")
    == "t:2: a is a different question at t:1"
}

test "a blank names a question that's declared above it" {
  expect mistake_in("Dear \{name}\n@question name: Name?")
    == "t:1: no @question above this line is named name"
  expect mistake_in("Dear \{name").starts_with("t:1: a \{ isn't closed")
  expect mistake_in("Dear name}").starts_with("t:1: a } has no \{")
  expect mistake_in("@question a: A?\n@clause b: \{a}\n  x")
    .starts_with("t:2: a heading can't have braces")
}

test "only a condition can come between a label and its colon" {
  expect mistake_in("@clause late rent\n  x")
    == "t:1: expected \"if\" or a colon after the label late"
  expect mistake_in("@clause a if b\n  x") == "t:1: no @question above this line is named b"
  expect mistake_in("@clause a if: A\n  x").starts_with("t:1: expected a question's name")
}

test "a requirement needs a condition and words, and goes where a question can" {
  asked = "@question q (yes/no): Q?\n"
  expect mistake_in(asked + each("@require", "@require: No.", "@require : No."))
    == "t:2: expected a condition after @require"
  expect mistake_in(asked + "@require q{each("", ":", ": \u{200b}")}")
    == "t:2: expected a colon, and then what to say if this isn't met"
  expect mistake_in("@require q: No.\n" + asked) == "t:1: no @question above this line is named q"
  expect mistake_in(asked + "@require q: No.\n  More.").starts_with("t:3: this line is indented")
  expect mistake_in(asked + "@clause c\n  @require q: No.").starts_with("t:2: c has no words")
  expect mistake_in(asked + "@list or\n  @require q: No.") == "t:3: expected an @item"
  expect mistake_in(asked + "@list or\n  @item a: x\n    @require q: No.")
    == "t:4: @require can't go inside this item"
}

test "a reference names a numbered clause, even where it may be omitted" {
  expect mistake_in("@question a (yes/no): A?\n@passage p if a: \{#q}")
    == "t:2: no clause has the label q"
  expect mistake_in("@passage p: \{#p}") == "t:1: p has no number, so nothing can refer to it"
}

test "a list has a conjunction and items, and an item has words and lists" {
  word = each("but", "", "neither", "either or", "both and")
  expect mistake_in("@{each("list", "numbered")} {word}\n  @item a: x")
    == `t:1: expected just "and", "or", "either" or "both"`
  expect mistake_in("@list and") == "t:1: expected an @item indented under this line"
  expect mistake_in("@list and\n  words") == "t:2: expected an @item"
  expect mistake_in("@list or\n  @item a\n    @numbered or\n      @item b: x")
    == "t:3: @numbered can't go inside this item"
  expect mistake_in("@item a: x") == "t:1: an @item has to be indented under a list"
  expect mistake_in("@list or\n  @item a\n    @passage b: x")
    == "t:3: @passage can't go inside this item"
  expect mistake_in("@list or\n  @item a: \{#a}")
    == "t:2: a has no number, so nothing can refer to it"
}

test "a reason belongs to a condition, and doesn't hide an item's ending" {
  expect mistake_in("@question q (yes/no): Q?\n@clause a if q\n  @why\n  x")
    == "t:3: expected a reason after @why"
  expect mistake_in("@clause a\n  @why x\n  x").starts_with("t:2: @why has to be indented under")
  expect mistake_in("@question q (yes/no): Q?\n@list or\n  @item a if q: x or\n    @why y")
    .starts_with("t:3: an item can't end")
}

test "a blank line can come between an item's own list and its reason" {
  text = """
    @question q (yes/no): Q?
    @numbered and
      @item a if q: not
        @numbered or
          @item b: smoke

        @why Only in shared homes.
    """
  expect mistake_in(text) == "no mistake"
}

table ItemPart | lines: Str {
  words        | "  more words"
  joining_word | "  and"
  bar          | "  |"
  why          | "  @why Because."
  run_in       | "  @list or\n   @item LABEL: inner"
  numbered     | "  @numbered and\n   @item LABEL: inner"
  next_item    | " @item LABEL if q: next"
}

fn list_of(parts: [(ItemPart, Bool)], gap: Str) -> Text {
  var text = "@question q (yes/no): Q?\n@numbered and\n @item first if q: first\n"
  for index, (item_part, is_after_gap) in parts {
    if is_after_gap { text.add(gap) }
    text.add(item_part.lines.replace("LABEL", "n{index}").replace("\n", "\n{gap}") + "\n")
  }

  text
}

test "blank lines anywhere inside a list change nothing" (parts: List<(ItemPart, Bool)>) {
  for end in 0..=min(parts.size, 8) {
    spaced = outcome(list_of(parts[..end], "\n"), "q: yes")
    match outcome(list_of(parts[..end], ""), "q: yes") {
      // A mistake is the same but for its line number.
      :refused(mistake) => expect spaced is :refused(other) and other.message == mistake.message
      tight => expect tight is :printed(_) and spaced == tight
    }
  }
}

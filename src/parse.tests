import ./helpers { mistake_in }

test "a misspelled directive is never printed as words" {
  expect mistake_in("@cluase a\n  x").starts_with("1: @cluase isn't one of @clause")
  expect mistake_in("clause a\n  x")
    == "2: this line is indented, but the line above it can't hold others"
}

test "a clause needs words, and a label of its own" {
  expect mistake_in("@clause a: Heading\nx") == "1: a has no words. Indent them under this line"
  expect mistake_in("@clause\n  x").starts_with("1: expected a label")
  expect mistake_in("@clause a\n  @clause A\n    x") == "2: the label a is already used at t:1"
}

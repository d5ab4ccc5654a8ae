import ./helpers { stops }

test "an unanswered blank stops the document, and each question is asked once" {
  text = "@question a: A?\n@question b (x/y): B?\n\{a} \{b}\n\{a}"
  expect stops(text) == "t:3: a is unanswered: A?\nt:3: b is unanswered: B? (x/y)"
  expect stops(text, "a: 1\nb: x") == "it goes ahead"
}

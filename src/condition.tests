const a: Condition = :chosen("a", "yes")
const b: Condition = :chosen("b", "yes")

fn outcome(condition: Condition, given: [(Text, Text)]) -> Text {
  answers = Map.of_pairs(given)
  "{condition.verdict(answers).name}: {condition.reasons(answers).join(" ")}"
}

test "an unanswered question is neither yes nor no" {
  expect outcome(a, []) == "unknown: a"
  expect outcome(:negated(a), []) == "unknown: a"
  expect outcome(:both(a, b), [("a", "yes")]) == "unknown: b"
  expect outcome(:either(a, b), [("a", "no")]) == "unknown: b"
  expect outcome(:either(a, b), []) == "unknown: a b"
}

test "a question that can't change the verdict isn't needed" {
  expect outcome(:both(a, b), [("b", "no")]) == "no: b"
  expect outcome(:either(a, b), [("b", "yes")]) == "yes: b"
}

test "only the answers that settle the verdict are its reasons" {
  expect outcome(:both(a, b), [("a", "yes"), ("b", "no")]) == "no: b"
  expect outcome(:either(a, b), [("a", "no"), ("b", "no")]) == "no: a b"
}

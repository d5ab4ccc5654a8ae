import ./helpers
import ./source { Mistake }

const declarations = """
  @question a (yes/no): A?
  @question notice (no/yes): Notice?
  @question term (fixed/weekly/monthly): Term?
  @question name: Name?
  """

fn parsed(text: Str) -> Condition {
  parse(text, helpers.parsed(declarations).questions, Place { file: "t", line: 1 })
}

fn mistake_in(text: Str) -> Text {
  _ = parsed(text) catch e { return e.message }
  "no mistake"
}

test "not binds tightest, and brackets group" {
  a: Condition = :chosen("a", "yes")
  notice: Condition = :chosen("notice", "yes")
  expect parsed("not a and notice") == :both(:negated(a), notice)
  expect parsed("NOT(a Or notice)") == :negated(:either(a, notice))
  expect parsed("(a and notice) or term is not fixed")
    == :either(:both(a, notice), :negated(:chosen("term", "fixed")))
}

test "a condition that could be misread is refused" {
  expect mistake_in("a or notice and a") == "use brackets to mix \"and\" with \"or\""
  expect mistake_in("term")
    == "term isn't a yes/no question. Write \"term is\" and one of fixed/weekly/monthly"
  expect mistake_in("term is yearly") == "term can be fixed/weekly/monthly, but not yearly"
  expect mistake_in("term is fixed or weekly") == "no @question above this line is named weekly"
  expect mistake_in("name is ann").starts_with("name has no choices")
  expect mistake_in("a, notice") == "expected the condition to end before \", notice\""
}

test "a condition that's cut short is refused" {
  expect parsed(each("", "not", "a and", "(a", "a)", "term is", "term is not", "é")) fails Mistake {
    ..,
  }
}

test "a condition's wording reads back as the same condition" {
  condition = parsed(
    each(
      "not not a",
      "a and notice and (a or term is fixed)",
      "not (a and a) or (a and not notice)",
    )
  )
  expect parsed(condition.wording()) == condition
}

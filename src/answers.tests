import ./helpers
import ./source { Mistake }

fn answers_in(contents: Str) -> Answers {
  questions = helpers.parsed("@question pets (yes/no): Pets?\n@question address: Where?").questions
  parse("a", contents, questions)
}

test "names and choices ignore case, and other answers keep it" {
  answers = answers_in("// A comment\nPets : YES\naddress: Flat 2: The Mill")
  expect answers.given == Map.of_pairs([("pets", "yes"), ("address", "Flat 2: The Mill")])
}

test "a blank or a question mark is no answer" {
  blank = each("", " ?", " \u{a0}", " \u{200b}", "\n|")
  expect answers_in("pets:{blank}\naddress:{blank}") == Answers {}
}

test "anything else that isn't a choice is refused" {
  answer = each("n", "maybe", "none", "no.", "no?", "no\n| yes")
  expect answers_in("pets: {answer}") fails Mistake { place: Place { line: 1, .. }, .. }
}

test "a bar continues an answer on a new line" {
  first = each(" 1 Mill Lane", "\n  | 1 Mill Lane")
  expect answers_in("address:{first}\n  | Leeds").given.get("address") == "1 Mill Lane\nLeeds"
}

test "a question can't be answered twice" {
  expect answers_in("pets: yes\nPETS: {each("no", "")}") fails Mistake {
    message: "pets is already answered at a:1",
    ..,
  }
}

test "a line that isn't an answer is refused" {
  expect answers_in(each("pets yes", "| yes", ": yes", "any pets: yes")) fails Mistake { .. }
}

test "an answer to another template's question is set aside" {
  expect answers_in("pet: yes") == Answers { unasked: ["pet"] }
}

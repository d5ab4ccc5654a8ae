// Parses what follows `if`, as in "pets and (term is fixed or not deposit)".
import scan
import ./answers { Question }
import ./condition { Condition }
import ./names
import ./source { Place }

pub const keywords: List<Text> = ["and", "or", "not", "is"]

type Parser { input: scan.Scanner, questions: read Map<Text, Question>, place: Place }

fn Parser.eat_keyword(edit self, keyword: Str) -> Bool {
  @input.eat_keyword(keyword, names.characters)
}

// A question on its own is short for "question is yes".
fn Parser.comparison(edit self) -> Condition {
  name = names.parse(@input.eat_word(names.characters), "a question's name", @place)
  question = answers.declared(@questions, name, @place)
  if question.choices.is_empty() {
    fail @place.mistake("{name} has no choices, such as (yes/no), so a condition can't use it")
  }

  listed = question.choices.join("/")
  if not @eat_keyword("is") {
    if question.choices.sorted() != ["no", "yes"] {
      fail @place.mistake("{name} isn't a yes/no question. Write \"{name} is\" and one of {listed}")
    }

    return :chosen(name, "yes")
  }

  is_negated = @eat_keyword("not")
  choice = names.parse(@input.eat_word(names.characters), "a choice", @place)
  if not question.choices.has(choice) {
    fail @place.mistake("{name} can be {listed}, but not {choice}")
  }

  if is_negated { :negated(:chosen(name, choice)) } else { :chosen(name, choice) }
}

fn Parser.operand(edit self) -> Condition {
  if @eat_keyword("not") { return :negated(@operand()) }
  if not @input.eat_token("(") { return @comparison() }

  inner = @chain()
  if not @input.eat_token(")") {
    fail @place.mistake("expected and, or, or a closing bracket")
  }

  inner
}

// People disagree about what "a or b and c" means, so a mixture needs brackets.
fn Parser.chain(edit self) -> Condition {
  var whole = @operand(), has_and = false, has_or = false
  loop {
    if @eat_keyword("and") {
      has_and = true
      whole = :both(whole, @operand())
    } else if @eat_keyword("or") {
      has_or = true
      whole = :either(whole, @operand())
    } else {
      return whole
    }

    if has_and and has_or {
      fail @place.mistake("use brackets to mix \"and\" with \"or\"")
    }
  }
}

pub fn parse(text: Str, questions: Map<Text, Question>, place: Place) -> Condition {
  lowered = text.lower_ascii()
  var parser = Parser { input: scan.new(lowered), questions, place }
  whole = parser.chain()
  if parser.input.skip_to_token() is not none {
    fail place.mistake("expected the condition to end before \"{text[parser.input.offset()..]}\"")
  }

  whole
}

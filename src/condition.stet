// Decides whether a condition holds, when some of its questions may be unanswered.

pub type Condition =
  | chosen(question: Text, choice: Text)
  | negated(Condition)
  | both(Condition, Condition)
  | either(Condition, Condition)

pub type Verdict = yes | no | unknown

// What a condition means, given the whole truth about a client.
pub spec fn holds(condition: Condition, facts: Map<Text, Text>) -> Bool {
  match condition {
    :chosen(question, choice) => facts.get(question) is some(fact) and fact == choice
    :negated(inner) => not holds(inner, facts)
    :both(left, right) => holds(left, facts) and holds(right, facts)
    :either(left, right) => holds(left, facts) or holds(right, facts)
  }
}

// The facts bear out every answer that was given, and may say anything about other questions.
pub spec fn bears_out(facts: Map<Text, Text>, given: Map<Text, Text>) -> Bool {
  every question: Text {
    if given.has(question) { facts.get(question) == given.get(question) }
  }
}

spec fn mentions(condition: Condition, name: Text) -> Bool {
  match condition {
    :chosen(question, _) => question == name
    :negated(inner) => mentions(inner, name)
    :both(left, right) | :either(left, right) => mentions(left, name) or mentions(right, name)
  }
}

table opposite(verdict: Verdict) -> Verdict {
  :yes     => :no
  :no      => :yes
  :unknown => :unknown
}

table both_of(left: Verdict, right: Verdict) -> Verdict {
  :no  | _    => :no
  _    | :no  => :no
  :yes | :yes => :yes
  _    | _    => :unknown
}

table either_of(left: Verdict, right: Verdict) -> Verdict {
  :yes | _    => :yes
  _    | :yes => :yes
  :no  | :no  => :no
  _    | _    => :unknown
}

pub fn Condition.verdict(self, given: Map<Text, Text>) -> Verdict {
  // A yes or a no stands, whatever the unanswered questions turn out to be.
  claim every facts: Map<Text, Text> {
    if bears_out(facts, given) and result != :unknown { holds(self, facts) == (result == :yes) }
  }

  match self {
    :chosen(question, choice) => {
      answer = given.get(question) else return :unknown
      if answer == choice { :yes } else { :no }
    }
    :negated(inner) => opposite(inner.verdict(given))
    :both(left, right) => both_of(left.verdict(given), right.verdict(given))
    :either(left, right) => either_of(left.verdict(given), right.verdict(given))
  }
}

// The questions that the verdict rests on: the answers that settle it, or if it's unknown, the
// questions that are still needed. One may be listed more than once.
pub fn Condition.reasons(self, given: Map<Text, Text>) -> List<Text> {
  claim result.size > 0
  claim every question in result { mentions(self, question) }
  claim every question in result { given.has(question) == (@verdict(given) != :unknown) }

  // These answers are the whole reason: any client who gave them would get the same verdict.
  claim every facts: Map<Text, Text> {
    if @verdict(given) != :unknown
        and every question in result { facts.get(question) == given.get(question) } {
      holds(self, facts) == (@verdict(given) == :yes)
    }
  }

  match self {
    :chosen(question, _) => [question]
    :negated(inner) => inner.reasons(given)
    :both(left, right) | :either(left, right) => {
      verdict = @verdict(given)
      var questions = List<Text>()
      if left.verdict(given) == verdict { questions.append(left.reasons(given)) }
      if right.verdict(given) == verdict { questions.append(right.reasons(given)) }
      questions
    }
  }
}

// The condition as a template could write it, with each choice spelled out.
pub fn Condition.wording(self) -> Text {
  match self {
    :chosen(question, choice) => "{question} is {choice}"
    :negated(:chosen(question, choice)) => "{question} is not {choice}"
    :negated(inner) => "not ({inner.wording()})"
    :both(left, right) => "{left.wording_inside(self)} and {right.wording_inside(self)}"
    :either(left, right) => "{left.wording_inside(self)} or {right.wording_inside(self)}"
  }
}

fn Condition.wording_inside(self, outer: Condition) -> Text {
  is_mixed = (self, outer) is (:both(_, _), :either(_, _)) | (:either(_, _), :both(_, _))
  if is_mixed { "({@wording()})" } else { @wording() }
}

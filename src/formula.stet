// Says which clients something happens to, in terms of a template's conditions.
import ./condition { Condition, bears_out, holds }

// There's no "not", since assembling does nothing about a condition that's undecided. With no
// parts, `all_of` is always met and `any_of` never is.
pub type Formula = met(Condition) | all_of(List<Formula>) | any_of(List<Formula>)

// What a formula means, given the whole truth about a client.
pub spec fn Formula.covers(self, facts: Map<Text, Text>) -> Bool {
  match self {
    :met(own) => holds(own, facts)
    :all_of(parts) => every part in parts { part.covers(facts) }
    :any_of(parts) => any part in parts { part.covers(facts) }
  }
}

// It covers every client who gives these answers, whatever their others are.
pub spec fn Formula.follows_from(self, given: Map<Text, Text>) -> Bool {
  every facts: Map<Text, Text> {
    if bears_out(facts, given) { @covers(facts) }
  }
}

// Whether these answers are enough to make it so.
pub fn Formula.is_met(self, given: Map<Text, Text>) -> Bool {
  claim if result { @follows_from(given) }

  match self {
    :met(own) => own.verdict(given) == :yes
    :all_of(parts) => parts.all(part => part.is_met(given))
    :any_of(parts) => parts.any(part => part.is_met(given))
  }
}

// From the last answer to the first, drops each one that the formula is met without.
pub fn Formula.needed_answers(self, client: Map<Text, Text>) -> Map<Text, Text> {
  claim bears_out(client, result)
  claim if @is_met(client) { @follows_from(result) }

  var given = copy client
  for question in reverse client.keys() {
    invariant bears_out(client, given) and if @is_met(client) { @follows_from(given) }

    answer = given.swap_remove(question) else panic("only later questions have been dropped")
    if not @is_met(given) { given[question] = answer }
  }

  var needed = copy client
  needed.retain((question, _) => given.has(question))
  needed
}

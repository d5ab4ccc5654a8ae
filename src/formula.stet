// Says which clients something happens to, in terms of a template's conditions.
import ./condition { Condition }

// There's no "not", since assembling does nothing about a condition that's undecided. With no
// parts, `all_of` is always met and `any_of` never is.
pub type Formula = met(Condition) | all_of(List<Formula>) | any_of(List<Formula>)

// Whether these answers are enough to make it so.
pub fn Formula.is_met(self, given: Map<Text, Text>) -> Bool {
  match self {
    :met(own) => own.verdict(given) == :yes
    :all_of(parts) => parts.all(part => part.is_met(given))
    :any_of(parts) => parts.any(part => part.is_met(given))
  }
}

// From the last answer to the first, drops each one that the formula is met without.
pub fn Formula.needed_answers(self, client: Map<Text, Text>) -> Map<Text, Text> {
  claim if @is_met(client) { @is_met(result) }

  var given = copy client
  for question in reverse client.keys() {
    answer = given.swap_remove(question) else panic("only later questions have been dropped")
    if not @is_met(given) { given[question] = answer }
  }

  var needed = copy client
  needed.retain((question, _) => given.has(question))
  needed
}

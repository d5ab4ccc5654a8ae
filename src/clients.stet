// Searches all the clients who meet a template's requirements, by turning formulas into a circuit.
import ./answers { Question }
import ./condition { Condition }
import ./formula { Formula }
import ./solver { Literal, Solver, opposite }

// A question has an input for each choice but its last, which is true if the answer is that choice
// or an earlier one. It only gets them once a condition uses it.
type Circuit { solver: Solver, inputs: Map<Text, List<Literal>> = Map() }

fn choices_of(questions: Map<Text, Question>, name: Str) -> [Text] {
  from questions

  (questions.get(name) else panic("the parser refuses a question that isn't declared")).choices
}

fn Circuit.add_choice(edit self, name: Str, choice: Str, choices: [Text]) -> Literal {
  edit inputs = @inputs.get_or_insert(name, [])
  while inputs.size < choices.size - 1 {
    input = @solver.add_input()
    if inputs.last() is some(earlier) { @solver.insist_on_any([opposite(earlier), input]) }
    inputs.push(input)
  }

  at = choices.find(choice) else panic("the parser refuses a choice that isn't the question's")
  if at == 0 { return inputs[0] }
  if at == inputs.size { return opposite(inputs[at - 1]) }
  @solver.all_of([inputs[at], opposite(inputs[at - 1])])
}

fn Circuit.add_condition(edit self, own: Condition, questions: Map<Text, Question>) -> Literal {
  match own {
    :chosen(name, choice) => @add_choice(name, choice, choices_of(questions, name))
    :negated(inner) => opposite(@add_condition(inner, questions))
    :both(left, right) | :either(left, right) => {
      sides = [@add_condition(left, questions), @add_condition(right, questions)]
      if own is :both(_, _) { @solver.all_of(sides) } else { @solver.any_of(sides) }
    }
  }
}

fn Circuit.add(edit self, whole: Formula, questions: Map<Text, Question>) -> Literal {
  match whole {
    :met(own) => @add_condition(own, questions)
    :all_of(parts) | :any_of(parts) => {
      literals = parts.map(part => @add(part, questions))
      if whole is :all_of(_) { @solver.all_of(literals) } else { @solver.any_of(literals) }
    }
  }
}

fn Circuit.narrowed(take self, wanted: Formula, questions: Map<Text, Question>) -> Circuit {
  literal = @add(wanted, questions)
  @solver.insist_on_any([literal])
  self
}

pub type Clients {
  questions: read Map<Text, Question>,
  positions: Map<Text, Size>,  // The order in which the questions were first declared.
  requirements: Formula,
  // Each search adds to its own copy of this, so it's only as large as that search needs.
  circuit: Circuit,
}

// Returns none if no client meets the requirements.
pub fn meeting(take requirements: Formula, questions: Map<Text, Question>) -> Clients? {
  from questions

  var circuit = Circuit { solver: Solver() }.narrowed(requirements, questions)
  if not circuit.solver.has_solution() { return none }

  var positions = Map<Text, Size>()
  for name, _ in questions { positions[name] = positions.size }
  Clients { questions, positions, requirements, circuit }
}

pub fn Clients.has_any(self, wanted: Formula) -> Bool {
  var circuit = (copy @circuit).narrowed(wanted, @questions)
  circuit.solver.has_solution()
}

// The first client who meets the formula, by the first question's choices and then the second's. It
// leaves out the questions that neither the formula nor a requirement uses.
pub fn Clients.first(self, wanted: Formula) -> Map<Text, Text>? {
  claim if result is some(client) { wanted.is_met(client) and @requirements.is_met(client) }

  Circuit { solver: search, inputs } = (copy @circuit).narrowed(wanted, @questions)
  asked = inputs.entry_list()
    .sorted_by(entry => @positions.get(entry.key) else panic("every question has a position"))
  solution = try search.best_solution(asked.flat_map(entry => entry.value))
  client = Map.of(asked, entry => {
    passed_over = entry.value.count(input => not solution[input])
    (entry.key, choices_of(@questions, entry.key)[passed_over])
  })

  if not wanted.is_met(client) or not @requirements.is_met(client) {
    panic("the solver's client isn't what it was asked for")
  }

  client
}

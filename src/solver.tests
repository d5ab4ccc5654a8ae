import random

// Numbers wrap around to the literals that there are so far.
type Step = all_of(List<u8>) | any_of(List<u8>) | insist(List<u8>) | solve

const input_count = 5

// The rows of a truth table, each with the value of every literal that's been made. Only those that
// meet the constraints are left, and they're in order, with true before false.
fn truth_table(inputs: Size) -> List<List<Bool>> {
  var rows: List<List<Bool>> = [[]]
  for _ in 0..inputs {
    rows = rows.flat_map(row => [row + [true, false], row + [false, true]])
  }

  rows
}

fn with_inputs(edit solver: Solver, count: Size) -> List<Literal> {
  var literals = List<Literal>()
  for _ in 0..count {
    input = solver.add_input()
    literals.extend([input, opposite(input)])
  }

  literals
}

fn best_row(solver: Solver, literals: [Literal], inputs: Size) -> List<Bool>? {
  solution = try solver.best_solution(List.filled_by(inputs, at => literals[2 * at]))
  literals.map(literal => solution[literal])
}

test "the best solution of any circuit is the first row of its truth table" (steps: List<Step>) {
  var solver = Solver(restart_after: 0), rows = truth_table(input_count)
  var literals = with_inputs(edit solver, input_count)
  for step in steps {
    match step {
      :all_of(picks) | :any_of(picks) => {
        positions = picks.map(pick => Int(pick) % literals.size)
        parts = positions.map(at => literals[at])
        gate = if step is :all_of(_) { solver.all_of(parts) } else { solver.any_of(parts) }
        literals.extend([gate, opposite(gate)])
        for edit row in rows {
          true_parts = positions.count(at => row[at])
          value = if step is :all_of(_) { true_parts == parts.size } else { true_parts > 0 }
          row.extend([value, not value])
        }
      }
      :insist(picks) => {
        positions = picks.map(pick => Int(pick) % literals.size)
        solver.insist_on_any(positions.map(at => literals[at]))
        rows.retain(row => positions.any(at => row[at]))
      }
      :solve => expect solver.has_solution() == not rows.is_empty()
    }

    expect best_row(solver, literals, input_count) == rows.first()
  }
}

// Drawn circuits seldom have a conflict. These have many, as they come close to having no solution.
test "the best solution stays the first row as constraints pile up, with or without restarts" (
  seed: u32,
  restarts: Bool,
) {
  var rng = random.new(seed), solver = Solver(restart_after: if restarts { 0 } else { 100 })
  literals = with_inputs(edit solver, 10)
  var rows = truth_table(10)
  while not rows.is_empty() {
    positions = List.filled_by(4, _ => rng.below(literals.size))
    solver.insist_on_any(positions.map(at => literals[at]))
    rows.retain(row => positions.any(at => row[at]))
    expect best_row(solver, literals, 10) == rows.first()
  }
}

test "a solution that's hidden among many constraints is never ruled out" (seed: u32) {
  var rng = random.new(seed), solver = Solver(restart_after: 10)
  literals = with_inputs(edit solver, 60)
  hidden = List.filled_by(60, at => literals[2 * at + rng.below(2)])
  constraints = List
    .filled_by(320, _ => List.filled_by(3, _ => literals[rng.below(120)]))
    .filter(constraint => constraint.any(literal => hidden.has(literal)))
  for constraint in constraints { solver.insist_on_any(constraint) }

  expect solver.has_solution()
  solution = solver.best_solution(hidden) else panic("it has a solution")
  expect hidden.all(literal => solution[literal])
}

test "seven pigeons fit in seven holes, and not in six" {
  holes = each(6, 7)
  var solver = Solver()
  pigeons = List.filled_by(7, _ => List.filled_by(holes, _ => solver.add_input()))
  for at, pigeon in pigeons {
    solver.insist_on_any(pigeon)
    for other in pigeons[..at] {
      for hole in 0..holes {
        solver.insist_on_any([opposite(pigeon[hole]), opposite(other[hole])])
      }
    }
  }

  expect solver.has_solution() == (holes == 7)
}

// Finds values for a circuit's inputs that meet its constraints, or finds that there are none. It's
// a SAT solver that learns from its conflicts, and it knows nothing about templates.

// Twice a variable's position, and one more for its negation.
pub type Literal = Size

// The first variable is always true.
const always: Literal = 0

pub fn opposite(literal: Literal) -> Literal { literal ^ 1 }

// At least one of the literals is true. The first two are watched, and nothing can follow from the
// constraint until one of those is false.
data Constraint { literals: List<Literal>, is_learned: Bool }

data Variable {
  level: Size = 0,        // How many guesses stood when it was set.
  reason: Size? = none,   // The constraint that forced it, if it depends on a guess.
  activity: F64 = 0.0,    // How much it has had to do with recent conflicts.
  was_true: Bool = true,  // Its last value, which is what's guessed first.
  is_marked: Bool = false,
}

// No guess stands between calls, so whatever is set then follows from the constraints.
pub type Solver {
  variables: List<Variable> = [Variable {}],
  is_true: List<Bool> = [true, false],    // For each literal. Neither is true until it's set.
  watchers: List<List<Size>> = [[], []],  // For each literal, the constraints that watch it.
  constraints: List<Constraint> = [],
  inputs: List<Literal> = [],
  gates: Map<List<Literal>, Literal> = Map(),
  trail: List<Literal> = [],  // The true literals, in the order that they were set.
  propagated: Size = 0,       // How many of those have had their consequences drawn.
  guesses: List<Size> = [],   // Where each guess is in the trail.
  bump: F64 = 1.0,            // What the next conflict adds to an activity.
  restart_after: Size,        // This many conflicts. It grows, so every search ends.
  is_impossible: Bool = false,
}

pub fn Solver.new(restart_after: Size = 100) -> Solver { Solver { restart_after } }

fn Solver.is_false(self, literal: Literal) -> Bool { @is_true[opposite(literal)] }

fn Solver.is_open(self, literal: Literal) -> Bool {
  not @is_true[literal] and not @is_false(literal)
}

fn Solver.add_variable(edit self) -> Literal {
  @variables.push(Variable {})
  @is_true.grow_by(2, false)
  @watchers.grow_by(2, [])
  @is_true.size - 2
}

pub fn Solver.add_input(edit self) -> Literal {
  input = @add_variable()
  @inputs.push(input)
  input
}

fn Solver.set(edit self, literal: Literal, reason: Size?) {
  @is_true[literal] = true
  @trail.push(literal)
  edit variable = @variables[literal / 2]
  variable.level = @guesses.size
  variable.reason = reason
  variable.was_true = literal % 2 == 0
}

fn Solver.watch(edit self, take constraint: Constraint) -> Size {
  id = @constraints.size
  for literal in constraint.literals[..2] { @watchers[literal].push(id) }
  @constraints.push(constraint)
  id
}

// Leaves out what's already known.
fn Solver.add_constraint(edit self, take constraint: Constraint) {
  if constraint.literals.any(literal => @is_true[literal]) { return }

  constraint.literals.retain(literal => not @is_false(literal))
  constraint.literals.sort()
  constraint.literals.dedup()
  match constraint.literals.size {
    0 => @is_impossible = true
    1 => @set(constraint.literals[0], none)
    else => _ = @watch(constraint)
  }
}

pub fn Solver.insist_on_any(edit self, take literals: List<Literal>) {
  @add_constraint(Constraint { literals, is_learned: false })
}

// Returns a literal that's true just when all of these are.
pub fn Solver.all_of(edit self, literals: [Literal]) -> Literal {
  if literals.any(literal => @is_false(literal)) { return opposite(always) }

  var parts = literals.filter(literal => not @is_true[literal]).sorted()
  parts.dedup()
  if parts.size <= 1 { return parts.first() else always }
  if @gates.get(parts) is some(known) { return known }

  gate = @add_variable()
  for part in parts { @insist_on_any([opposite(gate), part]) }
  @insist_on_any(parts.map(opposite) + [gate])
  @gates[parts] = gate
  gate
}

pub fn Solver.any_of(edit self, literals: [Literal]) -> Literal {
  opposite(@all_of(literals.map(opposite)))
}

// Has the constraint watch another literal in place of one that's now false, if it needs to and
// can. Otherwise its first literal is its last hope.
fn Solver.move_watch(edit self, id: Size, falsified: Literal) -> Bool {
  edit literals = @constraints[id].literals
  if literals[0] == falsified { literals.swap(0, 1) }
  if @is_true[literals[0]] { return false }

  for at in 2..literals.size {
    if not @is_true[opposite(literals[at])] {
      literals.swap(1, at)
      @watchers[literals[1]].push(id)
      return true
    }
  }

  false
}

// Sets each literal that's forced. Returns a constraint that's broken, if it comes to one.
fn Solver.propagate(edit self) -> Size? {
  while @propagated < @trail.size {
    falsified = opposite(@trail[@propagated])
    @propagated += 1
    for at in reverse 0..@watchers[falsified].size {
      id = @watchers[falsified][at]
      if @move_watch(id, falsified) {
        _ = @watchers[falsified].swap_remove(at)
        continue
      }

      last_hope = @constraints[id].literals[0]
      if @is_false(last_hope) { return id }
      if not @is_true[last_hope] { @set(last_hope, id) }
    }
  }

  none
}

// Takes back all but the first `level` guesses.
fn Solver.back_to(edit self, level: Size) {
  start = @guesses.get(level) else return
  for literal in @trail[start..] { @is_true[literal] = false }
  @trail.truncate(start)
  @guesses.truncate(level)
  @propagated = start
}

// Such a literal adds nothing to a lesson that has the marked ones.
fn Solver.follows_from_marked(self, literal: Literal) -> Bool {
  reason = @variables[literal / 2].reason else return false
  @constraints[reason].literals.all(
    other => @variables[other / 2].is_marked or @variables[other / 2].level == 0
  )
}

// Follows a conflict's reasons back until just one literal is left from the latest guess. Returns a
// constraint that follows from those reasons, with that literal first.
fn Solver.lesson_from(edit self, conflict: Size) -> List<Literal> {
  var earlier = List<Literal>(), pending = 0, at = @trail.size, id = conflict
  loop {
    for literal in @constraints[id].literals {
      edit variable = @variables[literal / 2]
      if @is_true[literal] or variable.is_marked or variable.level == 0 { continue }
      variable.is_marked = true
      variable.activity += @bump
      if variable.level == @guesses.size { pending += 1 } else { earlier.push(literal) }
    }

    at = @trail[..at].find_last_where(literal => @variables[literal / 2].is_marked)
      else panic("a conflict depends on the latest guess")
    @variables[@trail[at] / 2].is_marked = false
    pending -= 1
    if pending == 0 { break }
    id = @variables[@trail[at] / 2].reason else panic("only a level's first literal is a guess")
  }

  var needed = earlier.filter(literal => not @follows_from_marked(literal))
  for literal in earlier { @variables[literal / 2].is_marked = false }
  needed.sort_by_int(literal => -@variables[literal / 2].level)
  [opposite(@trail[at])] + needed
}

// Goes back to where the conflict's lesson first forces something.
fn Solver.learn(edit self, conflict: Size) {
  literals = @lesson_from(conflict)
  forced = literals[0]
  if literals.size == 1 {
    @back_to(0)
    @set(forced, none)
  } else {
    @back_to(@variables[literals[1] / 2].level)
    @set(forced, @watch(Constraint { literals, is_learned: true }))
  }

  // Later conflicts count for more. Scaling everything down keeps that within a float's range.
  @bump *= 1.05
  if @bump > 1e100 {
    for edit variable in @variables { variable.activity /= @bump }
    @bump = 1.0
  }
}

// Long lessons seldom apply again, and they slow every step.
const longest_kept_lesson = 10

fn Solver.restart(edit self) {
  @back_to(0)
  @restart_after += @restart_after / 10 + 1
  for edit watching in @watchers { watching.clear() }
  for constraint in take replace(edit @constraints, []) {
    if not constraint.is_learned or constraint.literals.size <= longest_kept_lesson {
      @add_constraint(constraint)
    }
  }
}

// The gates follow from the inputs, so only inputs are guessed.
fn Solver.next_guess(self) -> Literal? {
  var best: Literal? = none, most = -1.0
  for input in @inputs {
    variable = @variables[input / 2]
    if variable.activity > most and @is_open(input) {
      best = if variable.was_true { input } else { opposite(input) }
      most = variable.activity
    }
  }

  best
}

// Returns each literal's value in a solution, or none if there's none where `needed` is true, or if
// it's time to restart. The wishes are guessed in order, so one is only false in the solution if
// those before it rule it out.
fn Solver.attempt(edit self, needed: Literal, wishes: [Literal]) -> List<Bool>? {
  var conflicts = 0, settled = 0
  while not @is_impossible {
    if @propagate() is some(conflict) {
      if @guesses.is_empty() { @is_impossible = true } else { @learn(conflict) }
      conflicts += 1
      settled = 0
      continue
    }

    // It's always the first guess, so it can only be false when no guess stands.
    if @is_false(needed) { return none }
    if conflicts > @restart_after {
      @restart()
      return none
    }

    while settled < wishes.size and not @is_open(wishes[settled]) { settled += 1 }
    guess = if @is_open(needed) { needed } else { wishes.get(settled) else @next_guess() }
    literal = guess else {
      solution = copy @is_true
      @back_to(0)
      return solution
    }

    @guesses.push(@trail.size)
    @set(literal, none)
  }

  none
}

fn Solver.search(edit self, needed: Literal) -> List<Bool>? {
  while not @is_impossible and not @is_false(needed) {
    if @attempt(needed, []) is some(solution) { return solution }
  }

  none
}

pub fn Solver.has_solution(edit self) -> Bool { @search(always) is not none }

// Makes each of `wishes` true in turn, unless the constraints and those before it rule that out.
// Returns each literal's value, or none if there's no solution.
pub fn Solver.best_solution(take self, wishes: [Literal]) -> List<Bool>? {
  if @attempt(always, wishes) is some(best) { return best }

  // A hard problem needs its guesses in an order of its own, so the wishes get a search each.
  var solution = try @search(always)
  for wish in wishes {
    if not solution[wish] and @search(wish) is some(better) { solution = better }
    @insist_on_any([if solution[wish] { wish } else { opposite(wish) }])
  }

  solution
}

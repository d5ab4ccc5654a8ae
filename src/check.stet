// Checks a template for every client who meets its requirements.
import printf
import ./clients { Clients }
import ./formula { Formula }
import ./risks { Candidate, Concern, Risk }
import ./template { Clause, Template }

pub data Report { text: Text, has_passed: Bool }

// Whether each clause applies to any client.
fn uses(clauses: [Clause], everyone: Clients) -> List<Bool> {
  var is_used = List<Bool>()
  for id, clause in clauses {
    is_reached = if clause.parent is some(parent) { is_used[parent] } else { true }
    is_used.push(
      is_reached and (clause.condition is none or everyone.has_any(risks.kept(clauses, id)))
    )
  }

  is_used
}

fn is_borne_out(concern: Concern, clauses: [Clause], is_used: [Bool], everyone: Clients) -> Bool {
  match concern {
    :stop(risk) =>
      is_used[risk.owner] and everyone.has_any(risks.stopped(clauses, risk.owner, risk.cause))
    // What's inside an unused clause isn't listed.
    :unused(id) => not is_used[id] and clauses[id].parent is some(parent) and is_used[parent]
  }
}

// A file's name may have control characters, which a terminal would act on.
fn line_for(candidate: Candidate) -> Text {
  printf.replace_control_chars("{candidate.place}: {candidate.words}")
}

// The report's lines, in order. Several candidates can have one line, as when a file is included
// twice, and it goes where the first of them is borne out.
fn findings(candidates: [Candidate], clauses: [Clause], everyone: Clients) -> Map<Text, Concern> {
  is_used = uses(clauses, everyone)
  var found = Map<Text, Concern>()
  for candidate in candidates {
    if is_borne_out(candidate.concern, clauses, is_used, everyone) {
      found[line_for(candidate)] = candidate.concern
    }
  }

  found
}

fn risks_by_line(candidates: [Candidate]) -> Map<Text, List<Risk>> {
  var by_line = Map<Text, List<Risk>>()
  for candidate in candidates {
    :stop(risk) = candidate.concern else continue
    by_line.get_or_insert(line_for(candidate), []).push(risk)
  }

  by_line
}

// The answers that show an author a stop, which any of these risks would cause.
fn example(clauses: [Clause], behind: [Risk], everyone: Clients) -> Text {
  stopped = Formula.any_of(behind.map(risk => risks.stopped(clauses, risk.owner, risk.cause)))
  client = everyone.first(stopped) else panic("one of these risks was found to stop a client")
  stopped.needed_answers(client).map((name, choice) => "  {name}: {choice}\n").join("")
}

pub fn report(parsed: Template) -> Report {
  clauses = parsed.clauses
  everyone = clients.meeting(risks.qualified(clauses), parsed.questions)
    else return Report { text: "No client meets the requirements.\n", has_passed: false }

  candidates = risks.candidates(parsed)
  found = findings(candidates, clauses, everyone)
  by_line = risks_by_line(candidates)

  var text = ""
  for line, concern in found {
    text.add("{line}\n")
    if concern is :stop(_) {
      behind = by_line.get(line) else panic("every stop has its risks")
      text.add(example(clauses, behind, everyone))
    }
  }

  stops = found.count((_, concern) => concern is :stop(_))
  Report { text: text + "Stops: {stops}. Unused: {found.size - stops}.\n", has_passed: stops == 0 }
}

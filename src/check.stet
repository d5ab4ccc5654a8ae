// Checks a template for every client who meets its requirements.
import printf
import ./clients { Clients }
import ./formula { Formula }
import ./risks { Candidate, Concern, Risk }
import ./template { Clause, Template }

pub data Report { text: Text, has_passed: Bool }

// Whether each clause applies to any client.
fn uses(clauses: [Clause], everyone: Clients) -> List<Bool> {
  var is_used = List<Bool>()
  for id, clause in clauses {
    is_reached = if clause.parent is some(parent) { is_used[parent] } else { true }
    is_used.push(
      is_reached and (clause.condition is none or everyone.has_any(risks.kept(clauses, id)))
    )
  }

  is_used
}

fn is_borne_out(concern: Concern, clauses: [Clause], is_used: [Bool], everyone: Clients) -> Bool {
  match concern {
    :stop(risk) =>
      is_used[risk.owner] and everyone.has_any(risks.stopped(clauses, risk.owner, risk.cause))
    // What's inside an unused clause isn't listed.
    :unused(id) => not is_used[id] and clauses[id].parent is some(parent) and is_used[parent]
  }
}

// A file's name may have control characters, which a terminal would act on.
fn line_for(candidate: Candidate) -> Text {
  printf.replace_control_chars("{candidate.place}: {candidate.words}")
}

// Several risks can be one stop, as when a file is included twice.
type Finding = stop(behind: List<Risk>) | unused

// The report's lines, in order. Each goes where it's first borne out.
fn findings(candidates: [Candidate], clauses: [Clause], everyone: Clients) -> Map<Text, Finding> {
  is_used = uses(clauses, everyone)
  var found = Map<Text, Finding>()
  for candidate in candidates {
    if is_borne_out(candidate.concern, clauses, is_used, everyone) {
      found[line_for(candidate)] = match candidate.concern {
        :stop(_) => :stop([])
        :unused(_) => :unused
      }
    }
  }

  found
}

// Gives each stop all the risks that have its line, since its answers are worked out from them all.
fn gather_risks(edit found: Map<Text, Finding>, candidates: [Candidate]) {
  for candidate in candidates {
    :stop(risk) = candidate.concern else continue
    if edit found.get(line_for(candidate)) is some(:stop(behind)) { behind.push(risk) }
  }
}

// The answers that show an author a stop, which any of these risks would cause.
fn example(clauses: [Clause], behind: [Risk], everyone: Clients) -> Text {
  stopped = Formula.any_of(behind.map(risk => risks.stopped(clauses, risk.owner, risk.cause)))
  client = everyone.first(stopped) else panic("one of these risks was found to stop a client")
  stopped.needed_answers(client).map((name, choice) => "  {name}: {choice}\n").join("")
}

pub fn report(parsed: Template) -> Report {
  clauses = parsed.clauses
  everyone = clients.meeting(risks.qualified(clauses), parsed.questions)
    else return Report { text: "No client meets the requirements.\n", has_passed: false }

  candidates = risks.candidates(parsed)
  var found = findings(candidates, clauses, everyone)
  stops = found.count((_, finding) => finding is :stop(_))
  if stops > 0 { gather_risks(edit found, candidates) }

  var text = ""
  for line, finding in found {
    text.add("{line}\n")
    if finding is :stop(behind) { text.add(example(clauses, behind, everyone)) }
  }

  Report { text: text + "Stops: {stops}. Unused: {found.size - stops}.\n", has_passed: stops == 0 }
}

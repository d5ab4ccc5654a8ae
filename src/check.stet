// Checks a template for every client who meets its requirements.
import printf
import ./clients { Clients }
import ./formula { Formula }
import ./risks { Cause, Risk }
import ./template { Clause, ClauseId, Template }

pub data Report { text: Text, has_passed: Bool }

// Whether each clause applies to any client.
fn uses(clauses: [Clause], everyone: Clients) -> List<Bool> {
  var is_used = List<Bool>()
  for id, clause in clauses {
    is_reached = if clause.parent is some(parent) { is_used[parent] } else { true }
    is_used.push(
      is_reached and (clause.condition is none or everyone.has_any(risks.kept(clauses, id)))
    )
  }

  is_used
}

// A file's name may have control characters, which a terminal would act on.
fn finding(risk: Risk) -> Text { printf.replace_control_chars("{risk.place}: {risk.words}") }

// The answers that show an author a stop, which has these causes in these clauses.
fn example(clauses: [Clause], causes: [(ClauseId, Cause)], everyone: Clients) -> Text {
  stopped = Formula.any_of(causes.map(((owner, cause)) => risks.stopped(clauses, owner, cause)))
  client = everyone.first(stopped) else panic("one of these causes was found to stop a client")
  stopped.needed_answers(client).map((name, choice) => "  {name}: {choice}\n").join("")
}

pub fn report(parsed: Template) -> Report {
  clauses = parsed.clauses
  everyone = clients.meeting(risks.qualified(clauses), parsed.questions)
    else return Report { text: "No client meets the requirements.\n", has_passed: false }

  // Several risks can be one finding, as when a file is included twice.
  all_risks = risks.all_in(parsed)
  var unreported = Map<Text, List<(ClauseId, Cause)>>()
  for risk in all_risks {
    if risk.cause is some(cause) {
      unreported.get_or_insert(finding(risk), []).push((risk.owner, cause))
    }
  }

  is_used = uses(clauses, everyone)
  var text = "", stops = 0, unused = 0
  for risk in all_risks {
    line = finding(risk)
    if risk.cause is some(cause) {
      if is_used[risk.owner]
          and everyone.has_any(risks.stopped(clauses, risk.owner, cause))
          and unreported.swap_remove(line) is some(causes) {
        text.add("{line}\n{example(clauses, causes, everyone)}")
        stops += 1
      }
    } else if not is_used[risk.owner] and clauses[risk.owner].parent is some(at) and is_used[at] {
      text.add("{line}\n")
      unused += 1
    }
  }

  Report { text: text + "Stops: {stops}. Unused: {unused}.\n", has_passed: stops == 0 }
}

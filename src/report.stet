// Puts the findings into words. The problems come last, where a terminal leaves them in view.
import ./analysis { Analysis }
import ./findings { Finding }
import ./routes
import ./search { StepId }

pub fn show(analysis: Analysis, findings: [Finding]) -> Text {
  notes = findings.filter(finding => not finding.is_problem())
  problems = findings.filter(finding => finding.is_problem())

  var text = ""
  for finding in notes + problems {
    text.add("{routes.place(analysis, finding.step)}: {describe(analysis, finding)}\n")
  }

  found = if problems.is_empty() {
    "No problems"
  } else {
    problems.size.with_noun("problem", "problems")
  }

  text + "{found} in {analysis.program.files.size.with_noun("file", "files")}.\n"
}

fn describe(analysis: Analysis, finding: Finding) -> Text {
  name = analysis.program.name_of(analysis.flow.labels[finding.step].routine)
  match finding.kind {
    :spinning_loop(circuit) =>
      "loop: {name} can go around this loop without pausing\n" + show_loop(analysis, circuit)
    :finite_loop(circuit) =>
      "note: {name} can go around this loop without pausing, until its items run out\n"
        + show_loop(analysis, circuit)
  }
}

fn show_loop(analysis: Analysis, circuit: [StepId]) -> Text {
  text = routes.show_circuit(analysis, circuit)
  calls = analysis.calls_to(analysis.flow.labels[circuit[0]].routine)
  if calls.is_empty() { return text }
  text + "  A task gets there by:\n" + routes.show_calls(analysis, calls)
}

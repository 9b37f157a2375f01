// Puts the findings into words. The problems come last, where a terminal leaves them in view.
import unicode
import ./analysis { Analysis }
import ./findings { Finding }
import ./helpers { Verdict }
import ./routes
import ./search { StepId }

pub fn show(analysis: Analysis, findings: [Finding]) -> Text {
  notes = findings.filter(finding => not finding.is_problem())
  problems = findings.filter(finding => finding.is_problem())

  var text = show_helpers(analysis)
  for finding in notes + problems {
    text.add("{routes.place(analysis, finding.step)}: {describe(analysis, finding)}\n")
  }

  found = if problems.is_empty() {
    "No problems"
  } else {
    problems.size.with_noun("problem", "problems")
  }

  text + "{found} in {analysis.program.files.size.with_noun("file", "files")}.\n"
}

fn show_helpers(analysis: Analysis) -> Text {
  rows = helpers.classify(analysis).map(helper => {
    file = analysis.program.file_of(helper.function)
    row: List<Text> = [
      "{file.name}:{analysis.program.scopes[helper.function].line}",
      analysis.program.name_of(helper.function),
      describe_verdict(analysis, helper.verdict),
    ]
    row
  })

  if rows.is_empty() { "" } else { unicode.format_table(rows, []) + "\n" }
}

fn describe_verdict(analysis: Analysis, verdict: Verdict) -> Text {
  match verdict {
    :always_pauses => "always pauses"
    :sometimes_pauses => "sometimes pauses"
    :never_pauses => "never pauses"
    :blocks(cause) => {
      culprit = if cause.kind is :blocking_call(call) { call.text() } else { "the loop" }
      "blocks everything: {culprit} at {routes.place(analysis, cause.step)}"
    }
  }
}

fn describe(analysis: Analysis, finding: Finding) -> Text {
  routine = analysis.flow.labels[finding.step].routine
  name = analysis.program.name_of(routine)
  match finding.kind {
    :blocking_call(call) => "blocking: {call.text()} holds up every task until it returns\n"
      + routes.show_calls(analysis, analysis.calls_to(routine) + [finding.step])
    :spinning_loop(circuit) =>
      "loop: {name} can go around this loop without pausing\n" + show_loop(analysis, circuit)
    :finite_loop(circuit) =>
      "note: {name} can go around this loop without pausing, until its items run out\n"
        + show_loop(analysis, circuit)
  }
}

fn show_loop(analysis: Analysis, circuit: [StepId]) -> Text {
  text = routes.show_circuit(analysis, circuit)
  calls = analysis.calls_to(analysis.flow.labels[circuit[0]].routine)
  if calls.is_empty() { return text }
  text + "  A task gets there by:\n" + routes.show_calls(analysis, calls)
}

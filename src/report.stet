// Puts the findings into words. The problems come last, where a terminal leaves them in view.
import unicode
import ./analysis { Analysis }
import ./drivers { Drivers, calls_to }
import ./facts { Abandoned }
import ./findings { Finding }
import ./helpers { Verdict }
import ./library
import ./limits { Limit, Limits }
import ./routes
import ./search { StepId }
import ./syntax { ScopeId }

pub fn show(
  analysis: Analysis,
  findings: [Finding],
  measured: Limits? = none,
  drivers: Drivers? = none,
) -> Text {
  claim every finding in findings {
    result.contains(entry(analysis, finding, measured?.for_findings, drivers))
  }

  limit = measured?.for_findings
  notes = findings.filter(finding => not limits.is_problem(finding, analysis.flow.labels, limit))
  problems = findings.filter(finding => limits.is_problem(finding, analysis.flow.labels, limit))
  shown = notes + problems

  var text = show_helpers(analysis, measured?.for_helpers, drivers)
  for at, finding in shown {
    invariant every done in 0..at { text.contains(entry(analysis, shown[done], limit, drivers)) }

    append(edit text, entry(analysis, finding, limit, drivers))
  }

  append(edit text, summary(analysis, problems.size, limit))
  text
}

fn append(edit text: Text, more: Str) {
  claim text.contains(more)
  claim every part: Text {
    if (old text).contains(part) { text.contains(part) }
  }

  text.add(more)
}

fn summary(analysis: Analysis, problem_count: Size, limit: Limit?) -> Text {
  unseen = analysis.facts.unseen_modules.keys().sorted()
  imports = if unseen.is_empty() { "" } else { "Imported, but not checked: {unseen.join(", ")}.\n" }
  longest = if limit is some(given) {
    "Longest hold-up: {given.hold_ups.longest.text()}.\n"
  } else {
    ""
  }

  found = if problem_count == 0 {
    "No problems"
  } else {
    problem_count.with_noun("problem", "problems")
  }

  "{imports}{longest}{found} in {analysis.program.files.size.with_noun("file", "files")}.\n"
}

fn entry(analysis: Analysis, finding: Finding, limit: Limit?, drivers: Drivers?) -> Text {
  "{routes.place(analysis, finding.step)}: {describe(analysis, finding, limit, drivers)}\n"
}

fn show_helpers(analysis: Analysis, limit: Limit?, drivers: Drivers?) -> Text {
  var hers = helpers.classify(analysis, limit)
  if drivers is some(given) { hers.retain(helper => not given.scopes.has(helper.function)) }

  rows = hers.map(helper => {
    file = analysis.program.file_of(helper.function)
    row: List<Text> = [
      "{file.name}:{analysis.program.scopes[helper.function].line}",
      analysis.program.name_of(helper.function),
      describe_verdict(analysis, helper.verdict),
    ]
    row
  })

  if rows.is_empty() { "" } else { unicode.format_table(rows, []) + "\n" }
}

fn describe_verdict(analysis: Analysis, verdict: Verdict) -> Text {
  match verdict {
    :always_pauses => "always pauses"
    :sometimes_pauses => "sometimes pauses"
    :never_pauses => "never pauses"
    :blocks(cause) => {
      culprit = if cause.kind is :blocking_call(call) { call.text() } else { "the loop" }
      "blocks everything: {culprit} at {routes.place(analysis, cause.step)}"
    }
  }
}

fn describe(analysis: Analysis, finding: Finding, limit: Limit?, drivers: Drivers?) -> Text {
  routine = analysis.flow.labels[finding.step].routine
  node = analysis.flow.labels[finding.step].node
  name = analysis.program.name_of(routine)
  source = routes.show_calls(analysis, [finding.step])
  match finding.kind {
    :blocking_call(call) => describe_blocking(analysis, finding, call, limit)
      + routes.show_calls(
        analysis,
        limit?.hold_ups.chains.get(node) else calls_to(routine, analysis, drivers),
      )
      + source
    :blocking_callback(call) => describe_blocking(analysis, finding, call, limit) + source
    :spinning_loop(circuit) | :finite_loop(circuit)
      if limit?.hold_ups.promised.get(node) is some(laps) =>
        "note: {name} can go around this loop without pausing, for at most {laps.text()}\n"
          + show_loop(analysis, circuit, drivers)
    :spinning_loop(circuit) => "loop: {name} can go around this loop without pausing\n"
      + show_loop(analysis, circuit, drivers)
    :finite_loop(circuit) =>
      "note: {name} can go around this loop without pausing, until its items run out\n"
        + show_loop(analysis, circuit, drivers)
    :abandoned(what) => "{describe_abandoned(analysis, what)}\n" + source
    :no_event_loop =>
      "never started: this task is created, but nothing runs the event loop\n" + source
    :cut_off_by_main(calls) => {
      main = analysis.flow.labels[calls.first() else finding.step].routine
      "never started: {describe_cut_off(analysis, main)}\n"
        + routes.show_calls(analysis, calls)
        + source
    }
  }
}

fn describe_blocking(
  analysis: Analysis,
  finding: Finding,
  call: library.Name,
  limit: Limit?,
) -> Text {
  given = limit else return "blocking: {call.text()} holds up every task until it returns\n"
  word = if limits.is_problem(finding, analysis.flow.labels, limit) { "blocking" } else { "note" }
  length = given.hold_ups.through[analysis.flow.labels[finding.step].node]
  joint = if length is :endless { "with" } else { "of" }
  "{word}: {call.text()} is part of a hold-up {joint} {length.text()}\n"
}

fn describe_cut_off(analysis: Analysis, main: ScopeId) -> Text {
  if analysis.program.scopes[main].kind is :module {
    return "this task is created after the event loop's last run"
  }

  name = analysis.program.name_of(main)
  "{name} doesn't pause after creating this task, and the event loop ends with {name}"
}

fn describe_abandoned(analysis: Analysis, what: Abandoned) -> Text {
  match what {
    :coroutine(function) => "never started: {analysis.program.name_of(function)} is called, but isn't awaited or made a task"
    :passed_out => "note: this isn't awaited here, and goes to code that the check can't see"
    :wait => "never awaited: this wait does nothing without `await`"
    :uncalled(function) =>
      "never started: {analysis.program.name_of(function)} is named here, but isn't called"
    :async_callback(function, :event_loop) => "never started: {analysis.program.name_of(function)} is async, and the event loop doesn't await a callback"
    :async_callback(function, :thread) =>
      "never started: {analysis.program.name_of(function)} is async, and a thread doesn't await it"
    :plain_result =>
      "never started: a plain function is called here, so there's no coroutine to start"
  }
}

fn show_loop(analysis: Analysis, circuit: [StepId], drivers: Drivers?) -> Text {
  text = routes.show_circuit(analysis, circuit)
  calls = calls_to(analysis.flow.labels[circuit[0]].routine, analysis, drivers)
  if calls.is_empty() { return text }
  text + "  A task gets there by:\n" + routes.show_calls(analysis, calls)
}

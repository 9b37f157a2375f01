// Shows a route as the lines of source that it passes, with a remark wherever it makes a choice.
import printf
import ./analysis { Analysis }
import ./facts { Effect, Ending }
import ./flow { Event }
import ./search { StepId }
import ./syntax { ScopeId }

data Row { line: Size, remarks: List<Text> }

// Shows the circuit, and then how each helper on it gets through without a pause.
pub fn show_circuit(analysis: Analysis, circuit: [StepId]) -> Text {
  top = analysis.flow.labels[circuit[0]]
  closing = Row { line: top.line, remarks: ["and around again"] }
  var text = show_rows(analysis, top.routine, rows_of(analysis, circuit) + [closing])

  var helpers = Set<(ScopeId, Ending)>(), pending = Deque<(ScopeId, Ending)>()
  var route = copy circuit
  loop {
    for step in route {
      :does(:runs(helper, ending)) = analysis.flow.labels[step].event else continue
      needs_explaining = ending is :raised | :aborted or analysis.may_pause.has(helper)
      if needs_explaining and helpers.add((helper, ending)) { pending.push_back((helper, ending)) }
    }

    (helper, ending) = pending.pop_front() else return text
    route = analysis.unpaused.route_to(flow.exit_of(helper, ending))
    header = Row { line: analysis.program.scopes[helper].line, remarks: [] }
    text.add(
      "  How {outcome(analysis, helper, ending)}, in {analysis.program.file_of(helper).name}:\n"
    )
    text.add(show_rows(analysis, helper, [header] + rows_of(analysis, route)))
  }
}

// Shows a line for each of these steps, which may be in different files.
pub fn show_calls(analysis: Analysis, steps: [StepId]) -> Text {
  var text = ""
  for step in steps {
    label = analysis.flow.labels[step]
    source = source_line(analysis, label.routine, label.line).trim()
    text.add(
      "    {place(analysis, step)}, in {analysis.program.name_of(label.routine)}: {source}\n"
    )
  }

  text
}

pub fn place(analysis: Analysis, step: StepId) -> Text {
  label = analysis.flow.labels[step]
  "{analysis.program.file_of(label.routine).name}:{label.line}"
}

fn rows_of(analysis: Analysis, route: [StepId]) -> List<Row> {
  var rows = List<Row>()
  for step in route {
    label = analysis.flow.labels[step]
    remark = remark_on(analysis, label.event)
    if remark is none and label.event is not :statement { continue }
    if rows.last()?.line != some(label.line) { rows.push(Row { line: label.line, remarks: [] }) }
    if remark is some(words) { rows[rows.size - 1].remarks.push(words) }
  }

  rows
}

fn remark_on(analysis: Analysis, event: Event) -> Text? {
  match event {
    :silent | :statement | :does(:carries_on | :may_raise | :pauses) => none
    :does(:starts_task | :runs_main | :runs_forever | :blocks_later(_)) => none
    :abandons(_) => "it isn't awaited"
    :tested(is_true) => "{is_true}"
    :raises | :fails_in(_) => "raises an exception"
    :caught => "catches it"
    :skips_await => "skips the await"
    :awaits_again => "it doesn't pause if it was awaited before"
    :resumed => "carries on from here"
    :out_of_items => "has no more items"
    :does(:may_pause(doubt)) => doubt.reason
    :does(:blocks(name)) => "{name.text()} blocks, and gives nobody a turn"
    :does(:runs(helper, ending)) => {
      is_plain_call =
        not analysis.program.scopes[helper].is_async and ending is not :raised | :aborted
      if is_plain_call { none } else { outcome(analysis, helper, ending) }
    }
  }
}

fn outcome(analysis: Analysis, helper: ScopeId, ending: Ending) -> Text {
  words = match (ending, analysis.may_pause.has(helper)) {
    (:returned | :yielded, false) => "never pauses"
    (:returned, true) => "can return without pausing"
    (:yielded, true) => "can yield without pausing"
    (:raised | :aborted, false) => "can raise an exception"
    (:raised | :aborted, true) => "can raise an exception before it pauses"
  }

  "{analysis.program.name_of(helper)} {words}"
}

fn show_rows(analysis: Analysis, routine: ScopeId, rows: [Row]) -> Text {
  sources = rows.map(row => source_line(analysis, routine, row.line))
  margin = sources.map(source => source.skip(0, " ")).min() else 0
  var text = ""
  for at, row in rows {
    text.add("{"{row.line}".pad_start(6)} | {sources[at][margin..]}")
    if not row.remarks.is_empty() { text.add("  <- {row.remarks.join("; ")}") }
    text.add("\n")
  }

  text
}

fn source_line(analysis: Analysis, routine: ScopeId, line: Size) -> Text {
  source = analysis.program.file_of(routine).lines[line - 1]
  printf.replace_control_chars(source.replace("\t", "    ").trim_end())
}

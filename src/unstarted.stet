// Finds the tasks that are handed to an event loop, but that it never gets to run.
import ./analysis { Analysis }
import ./search { Reached, Step, StepId }
import ./syntax { ScopeId }

// Returns the steps that create a task at startup, in a program that never runs the event loop.
pub fn without_event_loop(analysis: Analysis) -> List<StepId> {
  if analysis.flow.labels.any(label => label.event is :does(:runs_main | :runs_forever)) {
    return []
  }

  at_startup = analysis.calls.below(analysis.program.files.map(file => file.module))
  task_creations(analysis).filter(step => at_startup.has(analysis.flow.labels[step].routine))
}

// Returns the steps that create a task in the function that `asyncio.run` is given, when no wait
// can follow. The event loop stops as soon as that function ends.
pub fn cut_off_by_main(analysis: Analysis) -> List<StepId> {
  labels = analysis.flow.labels
  if labels.any(label => label.event is :does(:runs_forever)) { return [] }

  mains = main_functions(analysis)
  before_a_wait = steps_before_a_wait(analysis)
  task_creations(analysis)
    .filter(step => mains.has(labels[step].routine) and not before_a_wait.has(step))
}

fn task_creations(analysis: Analysis) -> List<StepId> {
  var steps = List<StepId>()
  for step, label in analysis.flow.labels {
    if label.event is :does(:starts_task) { steps.push(step) }
  }

  steps
}

fn main_functions(analysis: Analysis) -> Set<ScopeId> {
  var mains = Set<ScopeId>(), runs = Set<Size>()
  for label in analysis.flow.labels {
    if label.event is not :does(:runs_main) { continue }
    :call(_, [first, ..]) = analysis.program.nodes[label.node].shape else continue
    _ = runs.add(label.node)
    for value in analysis.facts.values(first.value) {
      if value is :coroutine(_, main) and not analysis.calls.is_called(main) { _ = mains.add(main) }
    }
  }

  // A later `run_until_complete` picks up the tasks that an earlier one left.
  if runs.size > 1 { Set() } else { mains }
}

fn steps_before_a_wait(analysis: Analysis) -> Reached {
  var waits = List<StepId>()
  var backward = List.filled(analysis.flow.steps.size, Step { gate: :open, next: [] })
  for step, label in analysis.flow.labels {
    for next in analysis.flow.steps[step].next { backward[next].next.push(step) }
    if label.event is :does(:pauses | :may_pause(_)) { waits.push(step) }
    if label.event is :does(:runs(helper, _)) and analysis.may_pause.has(helper) {
      waits.push(step)
    }
  }

  Reached.from(waits, backward)
}

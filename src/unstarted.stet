// Finds the tasks that are handed to an event loop, but that it never gets to run.
import ./analysis { Analysis }
import ./facts { Ending }
import ./search { StepId }
import ./sequels { Endings, Sequels }
import ./syntax { NodeId, ScopeId }

// Returns the steps that create a task at startup, in a program that never runs the event loop.
pub fn without_event_loop(analysis: Analysis) -> List<StepId> {
  if analysis.flow.labels.any(label => label.event is :does(:runs_main | :runs_forever)) {
    return []
  }

  at_startup = analysis.calls.below(analysis.program.files.map(file => file.module))
  task_creations(analysis).filter(step => at_startup.has(analysis.flow.labels[step].routine))
}

// `calls` lead from main to the routine that creates the task.
pub data CutOff { creation: StepId, calls: List<StepId> }

// A helper is visited again if more or less can follow another of its calls. `awaited` has the
// endings after which a wait can follow, somewhere between here and the end of main.
data Visit { routine: ScopeId, awaited: Endings }
data Caller { visit: Visit, step: StepId }

// Returns the tasks that no wait can follow, among those that are created by the function that
// `asyncio.run` is given, or by what it calls. The event loop stops as soon as that function ends.
pub fn cut_off_by_main(analysis: Analysis) -> List<CutOff> {
  labels = analysis.flow.labels
  if labels.any(label => label.event is :does(:runs_forever)) { return [] }

  var callers = Map<Visit, Caller?>(), pending = Deque<Visit>()
  for main in main_functions(analysis) {
    callers[Visit { routine: main, awaited: Endings {} }] = none
    pending.push_back(Visit { routine: main, awaited: Endings {} })
  }

  if pending.is_empty() { return [] }

  after = sequels.find_all(analysis)
  steps = calls_and_creations(analysis)
  var found = List<CutOff>(), seen = Set<NodeId>()
  while pending.pop_front() is some(visit) {
    for step in steps[visit.routine] {
      node = labels[step].node
      if labels[step].event is :does(:runs(callee, _)) {
        next = Visit {
          routine: callee,
          awaited: awaited_endings(analysis, after, node, callee, visit),
        }

        if callers.has(next) { continue }
        callers[next] = some(Caller { visit, step })
        pending.push_back(next)
      } else if not after[(node, :starts_task)].leads_to_wait(visit.awaited) and seen.add(node) {
        found.push(CutOff { creation: step, calls: calls_to(visit, callers) })
      }
    }
  }

  found
}

// Returns those of the callee's endings that a wait can follow, when `node` calls it in `visit`.
fn awaited_endings(
  analysis: Analysis,
  after: Sequels,
  node: NodeId,
  callee: ScopeId,
  visit: Visit,
) -> Endings {
  Endings {
    returned: is_awaited(analysis, after, node, callee, :returned, visit.awaited),
    raised: is_awaited(analysis, after, node, callee, :raised, visit.awaited),
    yielded: is_awaited(analysis, after, node, callee, :yielded, visit.awaited),
  }
}

fn is_awaited(
  analysis: Analysis,
  after: Sequels,
  node: NodeId,
  callee: ScopeId,
  ending: Ending,
  awaited: Endings,
) -> Bool {
  match after.get((node, :runs(callee, ending))) {
    some(sequel) => sequel.leads_to_wait(awaited)

    // A `with` runs its generator in two halves, and each is judged at its own node.
    none if analysis.facts.managers.has(callee) => true

    // `list` or `sum` goes on in the same way when its generator has yielded and when it's done.
    none => after.get((node, :runs(callee, :yielded)))?.leads_to_wait(awaited) else false
  }
}

fn calls_to(goal: Visit, callers: Map<Visit, Caller?>) -> List<StepId> {
  var calls = List<StepId>(), visit = goal
  while callers[visit] is some(caller) {
    calls.push(caller.step)
    visit = caller.visit
  }

  calls.reversed()
}

// Returns those steps for each routine.
fn calls_and_creations(analysis: Analysis) -> List<List<StepId>> {
  var steps = List.filled(analysis.program.scopes.size, List<StepId>())
  for step, label in analysis.flow.labels {
    if label.event is :does(:runs(_, _) | :starts_task) { steps[label.routine].push(step) }
  }

  steps
}

fn task_creations(analysis: Analysis) -> List<StepId> {
  var steps = List<StepId>()
  for step, label in analysis.flow.labels {
    if label.event is :does(:starts_task) { steps.push(step) }
  }

  steps
}

fn main_functions(analysis: Analysis) -> Set<ScopeId> {
  var mains = Set<ScopeId>(), runs = Set<Size>()
  for label in analysis.flow.labels {
    if label.event is not :does(:runs_main) { continue }
    :call(_, [first, ..]) = analysis.program.nodes[label.node].shape else continue
    _ = runs.add(label.node)
    for value in analysis.facts.values(first.value) {
      if value is :coroutine(_, main) and not analysis.calls.is_called(main) { _ = mains.add(main) }
    }
  }

  // A later `run_until_complete` picks up the tasks that an earlier one left.
  if runs.size > 1 { Set() } else { mains }
}

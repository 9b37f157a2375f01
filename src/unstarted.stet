// Finds the tasks that are handed to an event loop, but that it never gets to run.
part proofs/unstarted

import ./analysis { Analysis }
import ./call_graph
import ./facts { Effect, Ending }
import ./flow { Label }
import ./search { Reached, StepId }
import ./sequels { Endings, Sequels }
import ./syntax { NodeId, ScopeId }

// Returns the steps that create a task as a file starts up, if no run of the event loop counts for
// that file. The `ignored` files are left out.
pub fn without_event_loop(analysis: Analysis, ignored: Set<ScopeId>) -> List<StepId> {
  claim every step: StepId {
    result.has(step) == is_created_in_vain(step, ignored, analysis)
  }

  at_startup = startup_code(analysis, ignored)
  var steps = List<StepId>()
  for step, label in analysis.flow.labels {
    invariant every id: StepId {
      steps.has(id) == (id < step and is_created_in_vain(id, ignored, analysis))
    }

    if label.event is :does(:starts_task) and at_startup.has(label.routine) { steps.push(step) }
  }

  steps
}

fn startup_code(analysis: Analysis, ignored: Set<ScopeId>) -> Reached {
  claim every routine: ScopeId {
    result.includes(routine) == runs_without_loop(routine, ignored, analysis)
  }

  modules = files_without_run(analysis, ignored)
  reached = analysis.calls.below(modules)
  proof call_graph.below_is_exact(analysis.calls, analysis.flow.labels, modules, reached)
  reached
}

fn files_without_run(analysis: Analysis, ignored: Set<ScopeId>) -> List<ScopeId> {
  claim every module: ScopeId {
    result.has(module)
      == (not ignored.has(module)
        and has_no_run(module, analysis)
        and any file in analysis.program.files { file.module == module })
  }

  runs = all_runs(analysis)
  var modules = List<ScopeId>()
  for file in analysis.program.files {
    if not ignored.has(file.module) and lacks_run(file.module, runs, analysis) {
      modules.push(file.module)
    }
  }

  modules
}

fn all_runs(analysis: Analysis) -> List<Label> {
  claim are_all_runs(result, analysis)

  analysis.flow.labels.filter(label => label.event is :does(:runs_main | :runs_forever))
}

fn lacks_run(file: ScopeId, runs: [Label], analysis: Analysis) -> Bool {
  proved require are_all_runs(runs, analysis)
  claim result == has_no_run(file, analysis)

  not runs.any(run => is_for(file, run.node, analysis))
}

fn is_for(file: ScopeId, run: NodeId, analysis: Analysis) -> Bool {
  claim result == counts_for(run, file, analysis)

  files = analysis.facts.file_runs.by_script.get(run) else return true
  files.has(file)
}

// `calls` lead from main to the routine that creates the task.
pub data CutOff { creation: StepId, calls: List<StepId> }

// A helper is visited again if more or less can follow another of its calls. `awaited` has the
// endings after which a wait can follow, somewhere between here and the end of main.
data Visit { routine: ScopeId, awaited: Endings }
data Caller { visit: Visit, step: StepId }

// Has the visits in the order of their depth. Main has no caller.
type Visits = Map<Visit, Caller?>

// Returns the tasks that no wait can follow, among those that are created by the function that
// `asyncio.run` is given, or by what it calls. The event loop stops as soon as that function ends.
// A top level that ends the program counts as a main too, and its waits are runs of the event loop.
pub fn cut_off_by_main(analysis: Analysis) -> List<CutOff> {
  claim every task in result { is_cut_off(task.creation, task.calls, analysis) }
  claim every creation: StepId, calls: List<StepId> {
    if is_cut_off(creation, calls, analysis) {
      has_task(result, analysis.flow.labels[creation].node, analysis)
    }
  }

  cut_off_by_others(analysis, Set())
}

// Does the same for the mains that aren't among these routines.
pub fn cut_off_by_others(analysis: Analysis, ignored: Set<ScopeId>) -> List<CutOff> {
  claim every task in result { is_cut_off(task.creation, task.calls, analysis) }
  claim every main: ScopeId, creation: StepId, calls: List<StepId> {
    if not ignored.has(main) and is_cut_off_by(main, creation, calls, analysis) {
      has_task(result, analysis.flow.labels[creation].node, analysis)
    }
  }

  after = sequels.find_all(analysis)
  mains = find_mains(analysis, after).filter(main => not ignored.has(main))
  steps = calls_and_creations(analysis)
  visits = visit_all(analysis, after, steps, mains)
  var found = Map<NodeId, CutOff>()
  for visit, _ in visits {
    invariant are_cut_off(found, analysis)
    invariant every done, _ in visits { _rest.has(done) or has_stranded(found, done, analysis) }

    add_stranded(edit found, visit, visits, analysis, after, steps)
  }

  prove every main: ScopeId, calls: List<StepId> {
    if mains.has(main)
        and end_of(Visit { routine: main, awaited: Endings {} }, calls, analysis) is some(end) {
      has_stranded(found, end, analysis)
    }
  } by {
    reaches_end(Visit { routine: main, awaited: Endings {} }, calls, visits, analysis)
  }

  found.values()
}

fn visit_all(
  analysis: Analysis,
  after: Sequels,
  steps: [List<StepId>],
  mains: Set<ScopeId>,
) -> Visits {
  proved require sequels.are_sequels(after, analysis) and are_by_routine(steps, analysis)
  proved require every main in mains { is_main(main, analysis) }
  claim every main in mains { result.has(Visit { routine: main, awaited: Endings {} }) }
  claim are_founded(result, analysis)
  claim every visit, _ in result { has_callees(result, visit, analysis) }

  var visits = Visits(), order = List<Visit>(), done = 0
  for main in mains {
    visits[Visit { routine: main, awaited: Endings {} }] = none
    order.push(Visit { routine: main, awaited: Endings {} })
  }

  while done < order.size {
    invariant every main in mains { visits.has(Visit { routine: main, awaited: Endings {} }) }
    invariant are_founded(visits, analysis)
    invariant every visit: Visit { visits.has(visit) == order.has(visit) }
    invariant every at in 0..done { has_callees(visits, order[at], analysis) }

    visit_callees(edit visits, edit order, order[done], analysis, after, steps)
    done += 1
  }

  visits
}

fn visit_callees(
  edit visits: Visits,
  edit order: List<Visit>,
  take visit: Visit,
  analysis: Analysis,
  after: Sequels,
  steps: [List<StepId>],
) {
  proved require sequels.are_sequels(after, analysis) and are_by_routine(steps, analysis)
  proved require visits.has(visit) and are_founded(visits, analysis)
  proved require every each: Visit { visits.has(each) == order.has(each) }
  claim are_founded(visits, analysis) and has_callees(visits, visit, analysis)
  claim every each: Visit { visits.has(each) == order.has(each) }
  claim every each: Visit {
    if (old visits).has(each) { visits.has(each) }
  }

  claim (old order).is_prefix_of(order)

  own = steps[visit.routine]
  for at, step in own {
    invariant every done in 0..at {
      if callee_at(own[done], visit, analysis) is some(next) { visits.has(next) }
    }

    label = analysis.flow.labels[step]
    :does(:runs(callee, _)) = label.event else continue
    next = Visit {
      routine: callee,
      awaited: awaited_endings(analysis, after, label.node, callee, visit),
    }

    if visits.has(next) { continue }
    visits[next] = some(Caller { visit, step })
    order.push(next)
  }
}

// Adds the creations in this visit that no wait can follow, unless an earlier visit has.
fn add_stranded(
  edit found: Map<NodeId, CutOff>,
  visit: Visit,
  visits: Visits,
  analysis: Analysis,
  after: Sequels,
  steps: [List<StepId>],
) {
  proved require sequels.are_sequels(after, analysis) and are_by_routine(steps, analysis)
  proved require are_founded(visits, analysis) and are_cut_off(found, analysis)
  claim are_cut_off(found, analysis) and has_stranded(found, visit, analysis)
  claim every node: NodeId {
    if (old found).has(node) { found.has(node) }
  }

  own = steps[visit.routine]
  for at, creation in own {
    invariant are_cut_off(found, analysis)
    invariant every node: NodeId {
      if (old found).has(node) { found.has(node) }
    }

    invariant every done in 0..at {
      if is_stranded(own[done], visit, analysis) { found.has(analysis.flow.labels[own[done]].node) }
    }

    label = analysis.flow.labels[creation]
    if label.event is not :does(:starts_task) or found.has(label.node) { continue }
    if is_followed(analysis, after, label.node, visit.awaited) { continue }
    found[label.node] = CutOff { creation, calls: calls_to(visit, visits, analysis) }
  }
}

fn is_followed(analysis: Analysis, after: Sequels, creation: NodeId, awaited: Endings) -> Bool {
  proved require sequels.are_sequels(after, analysis)
  claim result == sequels.wait_can_follow(creation, :starts_task, awaited, analysis)

  after[(creation, :starts_task)].leads_to_wait(awaited)
}

// Returns those of the callee's endings that a wait can follow, when `node` calls it in `visit`.
fn awaited_endings(
  analysis: Analysis,
  after: Sequels,
  node: NodeId,
  callee: ScopeId,
  visit: Visit,
) -> Endings {
  proved require sequels.are_sequels(after, analysis)
  claim result == awaited_in(callee, node, visit.awaited, analysis)

  Endings {
    returned: is_awaited(analysis, after, node, callee, :returned, visit.awaited),
    raised: is_awaited(analysis, after, node, callee, :raised, visit.awaited),
    yielded: is_awaited(analysis, after, node, callee, :yielded, visit.awaited),
    aborted: is_awaited(analysis, after, node, callee, :aborted, visit.awaited),
  }
}

fn is_awaited(
  analysis: Analysis,
  after: Sequels,
  node: NodeId,
  callee: ScopeId,
  ending: Ending,
  awaited: Endings,
) -> Bool {
  proved require sequels.are_sequels(after, analysis)
  claim result == wait_follows_ending(ending, callee, node, awaited, analysis)

  proof sequels.look_up(after, node, :runs(callee, ending), awaited, analysis)
  match after.get((node, :runs(callee, ending))) {
    some(sequel) => sequel.leads_to_wait(awaited)

    // A `with` runs its generator in two halves, and each is judged at its own node.
    none if analysis.facts.managers.has(callee) => true

    // `list` or `sum` goes on in the same way when its generator has yielded and when it's done.
    none => after.get((node, :runs(callee, :yielded)))?.leads_to_wait(awaited) else false
  }
}

fn calls_to(goal: Visit, visits: Visits, analysis: Analysis) -> List<StepId> {
  proved require are_founded(visits, analysis)
  claim any main: ScopeId {
    is_main(main, analysis)
      and end_of(Visit { routine: main, awaited: Endings {} }, result, analysis) == some(goal)
  }

  var calls = List<StepId>(), visit = goal
  while visits[visit] is some(caller) {
    invariant end_of(visit, calls.reversed(), analysis) == some(goal)

    calls.push(caller.step)
    visit = caller.visit
  }

  calls.reversed()
}

// Returns those steps for each routine.
fn calls_and_creations(analysis: Analysis) -> List<List<StepId>> {
  claim are_by_routine(result, analysis)

  var steps = List.filled(analysis.program.scopes.size, List<StepId>())
  for step, label in analysis.flow.labels {
    if label.event is :does(:runs(_, _) | :starts_task) { steps[label.routine].push(step) }
  }

  steps
}

fn find_mains(analysis: Analysis, after: Sequels) -> Set<ScopeId> {
  proved require sequels.are_sequels(after, analysis)
  claim every main: ScopeId { result.has(main) == is_main(main, analysis) }

  var mains = Set<ScopeId>()
  mains.extend(last_top_levels(analysis))
  mains.extend(main_functions(analysis, last_runs(analysis, after)))
  mains
}

// Returns the top levels that run the event loop, and that no other file goes on from.
fn last_top_levels(analysis: Analysis) -> List<ScopeId> {
  claim every routine: ScopeId { result.has(routine) == is_last_top_level(routine, analysis) }

  var routines = List<ScopeId>()
  for file in analysis.program.files {
    is_last = not analysis.facts.file_runs.handing_on.has(file.module)
    if is_last and analysis.may_wait.has(file.module) { routines.push(file.module) }
  }

  routines
}

// Returns the calls that run the event loop for the last time. A later `run_until_complete` picks
// up the tasks that an earlier one left.
fn last_runs(analysis: Analysis, after: Sequels) -> List<NodeId> {
  proved require sequels.are_sequels(after, analysis)
  claim every node: NodeId { result.has(node) == is_last_run(node, analysis) }

  closing_runs(analysis, after) + only_runs(analysis)
}

// Returns the runs that a last top level makes itself, and that no other can follow.
fn closing_runs(analysis: Analysis, after: Sequels) -> List<NodeId> {
  proved require sequels.are_sequels(after, analysis)
  claim every node: NodeId {
    result.has(node) == any label in analysis.flow.labels {
      label.node == node and is_closing_run(label, analysis)
    }
  }

  top_levels = last_top_levels(analysis)
  var runs = List<NodeId>()
  for label in analysis.flow.labels {
    is_closing = is_run(label, analysis)
      and top_levels.has(label.routine)
      and not is_run_again(analysis, after, label.node)
    if is_closing { runs.push(label.node) }
  }

  runs
}

fn is_run_again(analysis: Analysis, after: Sequels, run: NodeId) -> Bool {
  proved require sequels.are_sequels(after, analysis)
  claim result == sequels.wait_can_follow(run, :runs_main, Endings {}, analysis)

  after[(run, :runs_main)].leads_to_wait(Endings {})
}

fn main_functions(analysis: Analysis, runs: [NodeId]) -> List<ScopeId> {
  claim every main: ScopeId {
    result.has(main) == any run in runs { is_main_of(run, main, analysis) }
  }

  var mains = List<ScopeId>()
  for run in runs { mains.append(mains_of(analysis, run)) }

  mains
}

fn mains_of(analysis: Analysis, run: NodeId) -> List<ScopeId> {
  claim every main: ScopeId { result.has(main) == is_main_of(run, main, analysis) }

  argument = main_argument(analysis, run) else panic("the run has an argument")
  coroutine_functions(analysis, argument).filter(main => not is_called(analysis, main))
}

fn coroutine_functions(analysis: Analysis, node: NodeId) -> List<ScopeId> {
  claim every function: ScopeId {
    result.has(function) == may_be_coroutine(node, function, analysis)
  }

  var functions = List<ScopeId>()
  for value in analysis.facts.values(node).keys() {
    if value is :coroutine(_, function) { functions.push(function) }
  }

  functions
}

fn is_called(analysis: Analysis, routine: ScopeId) -> Bool {
  claim result == not is_uncalled(routine, analysis)

  analysis.calls.is_called(routine)
}

// Returns each run that's the only one to count for its own file, or for a file that leads to it.
fn only_runs(analysis: Analysis) -> List<NodeId> {
  claim every node: NodeId {
    result.has(node)
      == any label in analysis.flow.labels { label.node == node and is_only_run(label, analysis) }
  }

  runs = all_runs(analysis)
  var nodes = List<NodeId>()
  for label in analysis.flow.labels {
    if stands_alone(label, runs, analysis) { nodes.push(label.node) }
  }

  nodes
}

fn stands_alone(label: Label, runs: [Label], analysis: Analysis) -> Bool {
  proved require are_all_runs(runs, analysis)
  claim result == is_only_run(label, analysis)

  if not is_run(label, analysis) { return false }
  callers = analysis.calls.above([label.routine])
  proof call_graph.above_is_exact(analysis.calls, analysis.flow.labels, [label.routine], callers)
  analysis.program.files.any(file => {
    (analysis.program.is_in_file(label.routine, file.module) or callers.has(file.module))
      and has_no_other(file.module, label.node, runs, analysis)
  })
}

fn has_no_other(file: ScopeId, run: NodeId, runs: [Label], analysis: Analysis) -> Bool {
  proved require are_all_runs(runs, analysis)
  claim result == is_only_run_for(file, run, analysis)

  not runs.any(other => {
    is_other =
      other.event is :does(:runs_forever) or (is_run(other, analysis) and other.node != run)
    is_other and is_for(file, other.node, analysis)
  })
}

fn is_run(label: Label, analysis: Analysis) -> Bool {
  claim result == runs_a_main(label, analysis)

  label.event is :does(:runs_main) and main_argument(analysis, label.node) is not none
}

fn main_argument(analysis: Analysis, run: NodeId) -> NodeId? {
  analysis.facts.main_arguments.get(run)
}

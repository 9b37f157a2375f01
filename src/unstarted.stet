// Finds the tasks that are handed to an event loop, but that it never gets to run. Each search goes
// below the files or the mains that its caller has from event_loop.stet.
part proofs/unstarted

import ./analysis { Analysis }
import ./call_graph
import ./event_loop { is_file_without_run, is_main }
import ./facts { Ending }
import ./search { StepId }
import ./sequels { Endings, Sequels }
import ./syntax { NodeId, ScopeId }

// Returns the steps that create a task as one of these files starts up.
pub fn created_by(files: [ScopeId], analysis: Analysis) -> List<StepId> {
  claim every step: StepId {
    result.has(step) == any file in files { is_created_by(file, step, analysis) }
  }

  at_startup = analysis.calls.below(files)
  proof call_graph.below_is_exact(analysis.calls, analysis.flow.labels, files, at_startup)
  var steps = List<StepId>()
  for step, label in analysis.flow.labels {
    invariant every id: StepId {
      steps.has(id)
        == (id < step
          and creates_task(id, analysis)
          and at_startup.includes(analysis.flow.labels[id].routine))
    }

    if label.event is :does(:starts_task) and at_startup.has(label.routine) { steps.push(step) }
  }

  steps
}

// `calls` lead from main to the routine that creates the task.
pub data CutOff { creation: StepId, calls: List<StepId> }

// A helper is visited again if more or less can follow another of its calls. `awaited` has the
// endings after which a wait can follow, somewhere between here and the end of main.
data Visit { routine: ScopeId, awaited: Endings }
data Caller { visit: Visit, step: StepId }

// Has the visits in the order of their depth. Main has no caller.
type Visits = Map<Visit, Caller?>

// Returns the tasks that no wait can follow, among those that these mains or their helpers create.
pub fn cut_off_by(mains: Set<ScopeId>, analysis: Analysis, after: Sequels) -> List<CutOff> {
  proved require sequels.are_sequels(after, analysis)
  proved require every main in mains { is_main(main, analysis) }
  claim every task in result { is_cut_off(task.creation, task.calls, analysis) }
  claim every main: ScopeId, creation: StepId, calls: List<StepId> {
    if mains.has(main) and is_cut_off_by(main, creation, calls, analysis) {
      has_task(result, analysis.flow.labels[creation].node, analysis)
    }
  }

  steps = calls_and_creations(analysis)
  visits = visit_all(analysis, after, steps, mains)
  var found = Map<NodeId, CutOff>()
  for visit, _ in visits {
    invariant every done, _ in visits { _rest.has(done) or has_stranded(found, done, analysis) }

    add_stranded(edit found, visit, visits, analysis, after, steps)
  }

  prove every main: ScopeId, calls: List<StepId> {
    if mains.has(main)
        and end_of(Visit { routine: main, awaited: Endings {} }, calls, analysis) is some(end) {
      has_stranded(found, end, analysis)
    }
  } by {
    reaches_end(Visit { routine: main, awaited: Endings {} }, calls, visits, analysis)
  }

  found.values()
}

fn visit_all(
  analysis: Analysis,
  after: Sequels,
  steps: [List<StepId>],
  mains: Set<ScopeId>,
) -> Visits {
  proved require sequels.are_sequels(after, analysis) and are_by_routine(steps, analysis)
  proved require every main in mains { is_main(main, analysis) }
  claim every main in mains { result.has(Visit { routine: main, awaited: Endings {} }) }
  claim are_founded(result, analysis)
  claim every visit, _ in result { has_callees(result, visit, analysis) }

  var visits = Visits(), order = List<Visit>(), done = 0
  for main in mains {
    visits[Visit { routine: main, awaited: Endings {} }] = none
    order.push(Visit { routine: main, awaited: Endings {} })
  }

  while done < order.size {
    invariant every main in mains { visits.has(Visit { routine: main, awaited: Endings {} }) }
    invariant are_founded(visits, analysis)
    invariant every visit: Visit { visits.has(visit) == order.has(visit) }
    invariant every at in 0..done { has_callees(visits, order[at], analysis) }

    visit_callees(edit visits, edit order, order[done], analysis, after, steps)
    done += 1
  }

  visits
}

fn visit_callees(
  edit visits: Visits,
  edit order: List<Visit>,
  take visit: Visit,
  analysis: Analysis,
  after: Sequels,
  steps: [List<StepId>],
) {
  proved require sequels.are_sequels(after, analysis) and are_by_routine(steps, analysis)
  proved require visits.has(visit) and are_founded(visits, analysis)
  proved require every each: Visit { visits.has(each) == order.has(each) }
  claim are_founded(visits, analysis) and has_callees(visits, visit, analysis)
  claim every each: Visit { visits.has(each) == order.has(each) }
  claim every each: Visit {
    if (old visits).has(each) { visits.has(each) }
  }

  claim (old order).is_prefix_of(order)

  own = steps[visit.routine]
  for at, step in own {
    invariant every done in 0..at {
      if callee_at(own[done], visit, analysis) is some(next) { visits.has(next) }
    }

    label = analysis.flow.labels[step]
    :does(:runs(callee, _)) = label.event else continue
    next = Visit {
      routine: callee,
      awaited: awaited_endings(analysis, after, label.node, callee, visit),
    }

    if visits.has(next) { continue }
    visits[next] = some(Caller { visit, step })
    order.push(next)
  }
}

// Adds the creations in this visit that no wait can follow, unless an earlier visit has.
fn add_stranded(
  edit found: Map<NodeId, CutOff>,
  visit: Visit,
  visits: Visits,
  analysis: Analysis,
  after: Sequels,
  steps: [List<StepId>],
) {
  proved require sequels.are_sequels(after, analysis) and are_by_routine(steps, analysis)
  proved require are_founded(visits, analysis) and are_cut_off(found, analysis)
  claim are_cut_off(found, analysis) and has_stranded(found, visit, analysis)
  claim every node: NodeId {
    if (old found).has(node) { found.has(node) }
  }

  own = steps[visit.routine]
  for at, creation in own {
    invariant every done in 0..at {
      if is_stranded(own[done], visit, analysis) { found.has(analysis.flow.labels[own[done]].node) }
    }

    label = analysis.flow.labels[creation]
    if label.event is not :does(:starts_task) or found.has(label.node) { continue }
    if is_followed(analysis, after, label.node, visit.awaited) { continue }
    found[label.node] = CutOff { creation, calls: calls_to(visit, visits, analysis) }
  }
}

fn is_followed(analysis: Analysis, after: Sequels, creation: NodeId, awaited: Endings) -> Bool {
  proved require sequels.are_sequels(after, analysis)
  claim result == sequels.wait_can_follow(creation, :starts_task, awaited, analysis)

  after[(creation, :starts_task)].leads_to_wait(awaited)
}

// Returns those of the callee's endings that a wait can follow, when `node` calls it in `visit`.
fn awaited_endings(
  analysis: Analysis,
  after: Sequels,
  node: NodeId,
  callee: ScopeId,
  visit: Visit,
) -> Endings {
  proved require sequels.are_sequels(after, analysis)
  claim result == awaited_in(callee, node, visit.awaited, analysis)

  Endings {
    returned: is_awaited(analysis, after, node, callee, :returned, visit.awaited),
    raised: is_awaited(analysis, after, node, callee, :raised, visit.awaited),
    yielded: is_awaited(analysis, after, node, callee, :yielded, visit.awaited),
    aborted: is_awaited(analysis, after, node, callee, :aborted, visit.awaited),
  }
}

fn is_awaited(
  analysis: Analysis,
  after: Sequels,
  node: NodeId,
  callee: ScopeId,
  ending: Ending,
  awaited: Endings,
) -> Bool {
  proved require sequels.are_sequels(after, analysis)
  claim result == wait_follows_ending(ending, callee, node, awaited, analysis)

  proof sequels.look_up(after, node, :runs(callee, ending), awaited, analysis)
  match after.get((node, :runs(callee, ending))) {
    some(sequel) => sequel.leads_to_wait(awaited)

    // A `with` runs its generator in two halves, and each is judged at its own node.
    none if analysis.facts.managers.has(callee) => true

    // `list` or `sum` goes on in the same way when its generator has yielded and when it's done.
    none => after.get((node, :runs(callee, :yielded)))?.leads_to_wait(awaited) else false
  }
}

fn calls_to(goal: Visit, visits: Visits, analysis: Analysis) -> List<StepId> {
  proved require are_founded(visits, analysis)
  claim any main: ScopeId {
    is_main(main, analysis)
      and end_of(Visit { routine: main, awaited: Endings {} }, result, analysis) == some(goal)
  }

  var calls = List<StepId>(), visit = goal
  while visits[visit] is some(caller) {
    invariant end_of(visit, calls.reversed(), analysis) == some(goal)

    calls.push(caller.step)
    visit = caller.visit
  }

  calls.reversed()
}

// Returns those steps for each routine.
fn calls_and_creations(analysis: Analysis) -> List<List<StepId>> {
  claim are_by_routine(result, analysis)

  var steps = List.filled(analysis.program.scopes.size, List<StepId>())
  for step, label in analysis.flow.labels {
    if label.event is :does(:runs(_, _) | :starts_task) { steps[label.routine].push(step) }
  }

  steps
}

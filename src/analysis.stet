// All that's worked out about a program, which the findings are drawn from.
part proofs/analysis

import ./call_graph { CallGraph }
import ./facts { Ending, Facts }
import ./flow { Event, Flow, Label }
import ./program { Program }
import ./search { Reached, Route, StepId }
import ./syntax { ScopeId }

pub type Analysis {
  pub readonly program: Program,
  pub readonly facts: Facts,
  pub readonly flow: Flow,
  pub readonly calls: CallGraph,
  pub readonly unpaused: Reached,   // the steps that their routine can get to without a pause
  pub readonly may_pause: Reached,  // the routines that wait for something on at least one route
  pub readonly may_wait: Reached,   // those, and the ones that run the event loop
  pub readonly in_tasks: Reached,   // the routines that a task can run
}
  claim @flow.entries.size == @program.scopes.size
  claim @unpaused.is_search_of(@flow.entries, @flow.steps)
  claim @calls.has_calls_of(@flow.labels)

  claim every routine: ScopeId {
    @in_tasks.includes(routine) == is_task_code(routine, @program, @facts, @flow.labels)
  }
  claim every routine: ScopeId {
    @may_pause.includes(routine) == leads_to_wait(routine, @flow.labels, :awaits)
  }
  claim every routine: ScopeId {
    @may_wait.includes(routine) == leads_to_wait(routine, @flow.labels, :awaits_and_runs)
  }

// A task's code is every async function and callback, and all that they call at any depth.
pub spec fn is_task_code(
  routine: ScopeId,
  program: Program,
  facts: Facts,
  labels: [Label],
) -> Bool {
  opaque
  any id, scope in program.scopes {
    (scope.is_async or facts.callbacks.has(id)) and call_graph.leads_to(labels, id, routine)
  }
}

// Running the event loop gives the tasks a turn too, though it's no pause.
pub type Waits = awaits | awaits_and_runs

pub fn Waits.has(self, event: Event) -> Bool {
  event is :does(:pauses | :may_pause(_))
    or (self is :awaits_and_runs and event is :does(:runs_main | :runs_forever))
}

pub spec fn Waits.includes(self, event: Event) -> Bool {
  match event {
    :does(:pauses | :may_pause(_)) => true
    :does(:runs_main | :runs_forever) => self is :awaits_and_runs
    else => false
  }
}

pub spec fn leads_to_wait(routine: ScopeId, labels: [Label], waits: Waits) -> Bool {
  opaque
  any label in labels {
    waits.includes(label.event) and call_graph.leads_to(labels, routine, label.routine)
  }
}

pub fn Analysis.of(take program: Program) -> Analysis {
  facts = Facts.of(program)
  flow = Flow.of(program, facts)
  calls = CallGraph.of(program, flow)
  unpaused = Reached.from(flow.entries, flow.steps)
  may_pause = waiting_code(calls, flow.labels, :awaits)
  may_wait = waiting_code(calls, flow.labels, :awaits_and_runs)
  in_tasks = task_code(program, facts, calls, flow.labels)
  Analysis { program, facts, flow, calls, unpaused, may_pause, may_wait, in_tasks }
}

fn waiting_code(calls: CallGraph, labels: [Label], waits: Waits) -> Reached {
  proved require calls.has_calls_of(labels)
  claim every routine: ScopeId {
    result.includes(routine) == leads_to_wait(routine, labels, waits)
  }

  var waiting = List<ScopeId>()
  for label in labels {
    if waits.has(label.event) { waiting.push(label.routine) }
  }

  prove every routine in waiting {
    any label in labels { waits.includes(label.event) and label.routine == routine }
  }

  prove every label in labels {
    if waits.includes(label.event) { waiting.has(label.routine) }
  }

  reached = calls.above(waiting)
  proof call_graph.above_is_exact(calls, labels, waiting, reached)
  reached
}

// Any async function may be run by a task, and the event loop's callbacks count as tasks.
fn task_code(program: Program, facts: Facts, calls: CallGraph, labels: [Label]) -> Reached {
  proved require calls.has_calls_of(labels)
  claim every routine: ScopeId {
    result.includes(routine) == is_task_code(routine, program, facts, labels)
  }

  var starts = List<ScopeId>()
  for id, scope in program.scopes {
    if scope.is_async or facts.callbacks.has(id) { starts.push(id) }
  }

  prove every id, scope in program.scopes {
    if scope.is_async or facts.callbacks.has(id) { starts.has(id) }
  }

  called_from(starts, calls, labels, id => calls.is_called(id))
}

// The search starts from as few of them as it can, so that a chain of calls begins at the task
// itself.
pub fn called_from(
  starts: [ScopeId],
  calls: CallGraph,
  labels: [Label],
  is_called: fn(ScopeId) -> Bool,
) -> Reached {
  proved require calls.has_calls_of(labels)
  claim every routine: ScopeId {
    result.includes(routine) == any start in starts { call_graph.leads_to(labels, start, routine) }
  }

  claim every from: ScopeId, to: ScopeId {
    if result.includes(from) and call_graph.leads_to(labels, from, to) { result.includes(to) }
  }

  uncalled = starts.filter(id => not is_called(id))
  outermost = calls.below(uncalled)
  roots = starts.filter(id => not is_called(id) or not outermost.has(id))
  reached = calls.below(roots)
  proof call_graph.below_more(calls, uncalled, outermost, reached)

  proof call_graph.below_is_exact(calls, labels, roots, reached)
  reached
}

// Whether a route with no pause on it leads from the routine's own entry to its own exit.
pub spec fn Analysis.has_unpaused_way(self, routine: ScopeId, ending: Ending) -> Bool {
  opaque
  any route: Route {
    @unpaused.is_unpaused(route.steps, @flow.steps)
      and @flow.entries.get(routine) == some(route.steps[0])
      and flow.is_exit(route.steps[route.steps.size - 1], routine, ending)
  }
}

pub fn Analysis.can_skip_pause(self, routine: ScopeId, ending: Ending) -> Bool {
  proved require routine < @program.scopes.size
  claim result == @has_unpaused_way(routine, ending)

  exit = flow.exit_of(routine, ending)
  proof exit_is_reached(self, routine, ending, exit)
  @unpaused.has(exit)
}

// Awaiting a helper gives the others a turn just if every way through that helper pauses.
pub proof fn awaiting_helper(analysis: Analysis, step: StepId) {
  claim if analysis.flow.labels.get(step)?.event is some(:does(:runs(helper, ending)))
      and helper < analysis.program.scopes.size {
    analysis.unpaused.lets_through(analysis.flow.steps[step].gate)
      == analysis.has_unpaused_way(helper, ending)
  }

  if analysis.flow.labels.get(step)?.event is some(:does(:runs(helper, ending)))
      and helper < analysis.program.scopes.size
      and analysis.flow.steps[step].gate is :helper(exit) {
    exit_is_reached(analysis, helper, ending, exit)
  }
}

// Returns the calls that lead from a task to the routine.
pub fn Analysis.calls_to(self, routine: ScopeId) -> List<StepId> {
  @calls.sites_along(@in_tasks.route_to(routine))
}

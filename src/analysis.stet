// All that's worked out about a program, which the findings are drawn from.
part proofs/analysis

import ./call_graph { CallGraph }
import ./facts { Ending, Facts }
import ./flow { Flow }
import ./program { Program }
import ./search { Reached, Route, StepId }
import ./syntax { ScopeId }

pub type Analysis {
  pub readonly program: Program,
  pub readonly facts: Facts,
  pub readonly flow: Flow,
  pub readonly calls: CallGraph,
  pub readonly unpaused: Reached,   // the steps that their routine can get to without a pause
  pub readonly may_pause: Reached,  // the routines that wait for something on at least one route
  pub readonly in_tasks: Reached,   // the routines that a task can run
}
  claim @flow.entries.size == @program.scopes.size
  claim @unpaused.is_search_of(@flow.entries, @flow.steps)
  claim @calls.has_calls_of(@flow.labels)

  // A task's code is every async function and callback, and whatever a task's code calls.
  claim every id, scope in @program.scopes {
    if scope.is_async or @facts.callbacks.has(id) { @in_tasks.includes(id) }
  }
  claim every label in @flow.labels {
    if @in_tasks.includes(label.routine) and label.event is :does(:runs(callee, _)) {
      @in_tasks.includes(callee)
    }
  }

  // A routine may pause if it has a wait, or calls a routine that may.
  claim every label in @flow.labels {
    if label.event is :does(:pauses | :may_pause(_))
        or (label.event is :does(:runs(callee, _)) and @may_pause.includes(callee)) {
      @may_pause.includes(label.routine)
    }
  }

pub fn Analysis.of(take program: Program) -> Analysis {
  facts = Facts.of(program)
  flow = Flow.of(program, facts)
  calls = CallGraph.of(program, flow)
  waits = flow.labels.filter(label => label.event is :does(:pauses | :may_pause(_)))
  unpaused = Reached.from(flow.entries, flow.steps)
  may_pause = calls.above(waits.map(label => label.routine))
  in_tasks = task_code(program, facts, calls)
  Analysis { program, facts, flow, calls, unpaused, may_pause, in_tasks }
}

// Any async function may be run by a task, and the event loop's callbacks count as tasks. The
// search starts from as few of them as it can, so that a chain of calls begins at the task itself.
fn task_code(program: Program, facts: Facts, calls: CallGraph) -> Reached {
  claim every id, scope in program.scopes {
    if scope.is_async or facts.callbacks.has(id) { result.includes(id) }
  }

  claim every caller: ScopeId, callee: ScopeId {
    if result.includes(caller) and calls.has_call(caller, callee) { result.includes(callee) }
  }

  var starts = List<ScopeId>()
  for id, scope in program.scopes {
    if scope.is_async or facts.callbacks.has(id) { starts.push(id) }
  }

  prove every id, scope in program.scopes {
    if scope.is_async or facts.callbacks.has(id) { starts.has(id) }
  }

  uncalled = starts.filter(id => not calls.is_called(id))
  outermost = calls.below(uncalled)
  roots = starts.filter(id => not calls.is_called(id) or not outermost.has(id))
  reached = calls.below(roots)
  prove every id in uncalled { roots.has(id) }
  proof call_graph.below_more(calls, uncalled, outermost, reached)
  prove every id in starts { roots.has(id) or outermost.includes(id) }
  prove every id in starts { reached.includes(id) }
  reached
}

// Whether a route with no pause on it leads from the routine's own entry to its own exit.
pub spec fn Analysis.has_unpaused_way(self, routine: ScopeId, ending: Ending) -> Bool {
  opaque
  any route: Route {
    @unpaused.is_unpaused(route.steps, @flow.steps)
      and @flow.entries.get(routine) == some(route.steps[0])
      and flow.is_exit(route.steps[route.steps.size - 1], routine, ending)
  }
}

pub fn Analysis.can_skip_pause(self, routine: ScopeId, ending: Ending) -> Bool {
  proved require routine < @program.scopes.size
  claim result == @has_unpaused_way(routine, ending)

  exit = flow.exit_of(routine, ending)
  proof exit_is_reached(self, routine, ending, exit)
  @unpaused.has(exit)
}

// Awaiting a helper gives the others a turn just if every way through that helper pauses.
pub proof fn awaiting_helper(analysis: Analysis, step: StepId) {
  claim if analysis.flow.labels.get(step)?.event is some(:does(:runs(helper, ending)))
      and helper < analysis.program.scopes.size {
    analysis.unpaused.lets_through(analysis.flow.steps[step].gate)
      == analysis.has_unpaused_way(helper, ending)
  }

  if analysis.flow.labels.get(step)?.event is some(:does(:runs(helper, ending)))
      and helper < analysis.program.scopes.size
      and analysis.flow.steps[step].gate is :helper(exit) {
    exit_is_reached(analysis, helper, ending, exit)
  }
}

// Returns the calls that lead from a task to the routine.
pub fn Analysis.calls_to(self, routine: ScopeId) -> List<StepId> {
  @calls.sites_along(@in_tasks.route_to(routine))
}

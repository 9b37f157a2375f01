// All that's worked out about a program, which the findings are drawn from.
import ./call_graph { CallGraph }
import ./facts { Facts }
import ./flow { Flow }
import ./program { Program }
import ./search { Reached, StepId }
import ./syntax { ScopeId }

pub data Analysis {
  program: Program,
  facts: Facts,
  flow: Flow,
  calls: CallGraph,
  unpaused: Reached,   // the steps that their routine can get to without a pause
  may_pause: Reached,  // the routines that wait for something on at least one route
  in_tasks: Reached,   // the routines that a task can run
}

pub fn Analysis.of(take program: Program) -> Analysis {
  facts = Facts.of(program)
  flow = Flow.of(program, facts)
  calls = CallGraph.of(program, flow)
  waits = flow.labels.filter(label => label.event is :does(:pauses | :may_pause(_)))
  unpaused = Reached.from(flow.entries, flow.steps)
  may_pause = calls.above(waits.map(label => label.routine))
  in_tasks = task_code(program, facts, calls)
  Analysis { program, facts, flow, calls, unpaused, may_pause, in_tasks }
}

// Any async function may be run by a task, and the event loop's callbacks count as tasks. The
// search starts from as few of them as it can, so that a chain of calls begins at the task itself.
fn task_code(program: Program, facts: Facts, calls: CallGraph) -> Reached {
  claim every caller: ScopeId, callee: ScopeId {
    if result.includes(caller) and calls.has_call(caller, callee) { result.includes(callee) }
  }

  var starts = List<ScopeId>()
  for id, scope in program.scopes {
    if scope.is_async or facts.callbacks.has(id) { starts.push(id) }
  }

  outermost = calls.below(starts.filter(id => not calls.is_called(id)))
  calls.below(starts.filter(id => not calls.is_called(id) or not outermost.has(id)))
}

// Returns the calls that lead from a task to the routine.
pub fn Analysis.calls_to(self, routine: ScopeId) -> List<StepId> {
  @calls.sites_along(@in_tasks.route_to(routine))
}

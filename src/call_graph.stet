// Says which routines run which, by a direct call or by an `await`. Starting a task isn't a call.
import ./flow { Flow }
import ./program { Program }
import ./search { Reached, Step, StepId }
import ./syntax { ScopeId }

// `callees` and `callers` are graphs of routines. `sites` has a step for each caller and callee.
pub type CallGraph {
  callees: List<Step>,
  callers: List<Step>,
  sites: Map<(ScopeId, ScopeId), StepId>,
}
  claim every routine in @callees { routine.gate is :open }

pub spec fn CallGraph.has_call(self, caller: ScopeId, callee: ScopeId) -> Bool {
  @callees.get(caller) is some(routine) and routine.next.has(callee)
}

pub fn CallGraph.of(program: Program, flow: Flow) -> CallGraph {
  claim every label in flow.labels {
    if label.event is :does(:runs(callee, _)) { result.has_call(label.routine, callee) }
  }

  no_calls = List.filled(program.scopes.size, Step { gate: :open, next: [] })
  var callees = copy no_calls, callers = no_calls, sites = Map<(ScopeId, ScopeId), StepId>()
  for step, label in flow.labels {
    :does(:runs(callee, _)) = label.event else continue
    _ = sites.get_or_insert((label.routine, callee), step)
    callees[label.routine].next.push(callee)
    callers[callee].next.push(label.routine)
  }

  CallGraph { callees, callers, sites }
}

pub fn CallGraph.is_called(self, routine: ScopeId) -> Bool { not @callers[routine].next.is_empty() }

// Returns `routines`, and all that they run through any number of calls.
pub fn CallGraph.below(self, routines: [ScopeId]) -> Reached {
  claim every routine in routines { result.includes(routine) }
  claim every caller: ScopeId, callee: ScopeId {
    if result.includes(caller) and @has_call(caller, callee) { result.includes(callee) }
  }

  Reached.from(routines, @callees)
}

// Returns `routines`, and all that run one of them through any number of calls.
pub fn CallGraph.above(self, routines: [ScopeId]) -> Reached { Reached.from(routines, @callers) }

// Returns the steps that make the calls on a route from `below`.
pub fn CallGraph.sites_along(self, route: [ScopeId]) -> List<StepId> {
  var steps = List<StepId>()
  for at in 1..route.size { steps.push(@sites[(route[at - 1], route[at])]) }
  steps
}

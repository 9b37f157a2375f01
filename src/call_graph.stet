// Says which routines run which, by a direct call or by an `await`. Starting a task isn't a call.
import ./flow { Flow }
import ./program { Program }
import ./search { Reached, Step, StepId }
import ./syntax { ScopeId }

// `callees` and `callers` are graphs of routines. `sites` has a step for each caller and callee.
pub type CallGraph {
  callees: List<Step>,
  callers: List<Step>,
  sites: Map<(ScopeId, ScopeId), StepId>,
}

pub fn CallGraph.of(program: Program, flow: Flow) -> CallGraph {
  no_calls = List.filled(program.scopes.size, Step { gate: :open, next: [] })
  var graph = CallGraph { callees: no_calls, callers: no_calls, sites: Map() }
  for step, label in flow.labels {
    :does(:runs(callee, _)) = label.event else continue
    if graph.sites.has((label.routine, callee)) { continue }
    graph.sites[(label.routine, callee)] = step
    graph.callees[label.routine].next.push(callee)
    graph.callers[callee].next.push(label.routine)
  }

  graph
}

pub fn CallGraph.is_called(self, routine: ScopeId) -> Bool { not @callers[routine].next.is_empty() }

// Returns `routines`, and all that they run through any number of calls.
pub fn CallGraph.below(self, routines: [ScopeId]) -> Reached { Reached.from(routines, @callees) }

// Returns `routines`, and all that run one of them through any number of calls.
pub fn CallGraph.above(self, routines: [ScopeId]) -> Reached { Reached.from(routines, @callers) }

// Returns the steps that make the calls on a route from `below`.
pub fn CallGraph.sites_along(self, route: [ScopeId]) -> List<StepId> {
  var steps = List<StepId>()
  for at in 1..route.size { steps.push(@sites[(route[at - 1], route[at])]) }
  steps
}

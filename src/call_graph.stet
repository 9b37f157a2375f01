// Says which routines run which, by a direct call or by an `await`. Starting a task isn't a call.
part proofs/call_graph

import ./flow { Flow, Label }
import ./program { Program }
import ./search { Reached, Route, Step, StepId }
import ./syntax { ScopeId }

// `callees` and `callers` are graphs of routines. `sites` has a step for each caller and callee.
pub type CallGraph {
  callees: List<Step>,
  callers: List<Step>,
  sites: Map<(ScopeId, ScopeId), StepId>,
}
  claim every routine in @callees { routine.gate is :open }
  claim every routine in @callers { routine.gate is :open }

pub spec fn CallGraph.has_call(self, caller: ScopeId, callee: ScopeId) -> Bool {
  @callees.get(caller) is some(routine) and routine.next.has(callee)
}

pub spec fn CallGraph.has_caller(self, callee: ScopeId, caller: ScopeId) -> Bool {
  @callers.get(callee) is some(routine) and routine.next.has(caller)
}

pub spec fn makes_call(labels: [Label], caller: ScopeId, callee: ScopeId) -> Bool {
  any label in labels {
    label.routine == caller and label.event is :does(:runs(helper, _)) and helper == callee
  }
}

// Each routine calls the next.
pub spec fn is_chain(routines: [ScopeId], labels: [Label]) -> Bool {
  routines.size > 0
    and every at in 1..routines.size { makes_call(labels, routines[at - 1], routines[at]) }
}

// Whether any number of calls, or none, lead from one routine to the other.
pub spec fn leads_to(labels: [Label], from: ScopeId, to: ScopeId) -> Bool {
  opaque
  any chain: Route {
    is_chain(chain.steps, labels)
      and chain.steps[0] == from
      and chain.steps[chain.steps.size - 1] == to
  }
}

// Whether it has every call that a step makes, in both directions, and no others.
pub spec fn CallGraph.has_calls_of(self, labels: [Label]) -> Bool {
  (every label in labels {
    if label.event is :does(:runs(callee, _)) {
      @has_call(label.routine, callee) and @has_caller(callee, label.routine)
    }
  })
    and (every caller, routine in @callees {
      every callee in routine.next { makes_call(labels, caller, callee) }
    })
    and every callee, routine in @callers {
      every caller in routine.next { makes_call(labels, caller, callee) }
    }
}

pub fn CallGraph.of(program: Program, flow: Flow) -> CallGraph {
  claim result.has_calls_of(flow.labels)

  no_calls = List.filled(program.scopes.size, Step { gate: :open, next: [] })
  var callees = copy no_calls, callers = no_calls, sites = Map<(ScopeId, ScopeId), StepId>()
  for step, label in flow.labels {
    :does(:runs(callee, _)) = label.event else continue
    _ = sites.get_or_insert((label.routine, callee), step)
    callees[label.routine].next.push(callee)
    callers[callee].next.push(label.routine)
  }

  CallGraph { callees, callers, sites }
}

pub fn CallGraph.is_called(self, routine: ScopeId) -> Bool { not @callers[routine].next.is_empty() }

pub spec fn CallGraph.is_below(self, reached: Reached, routines: [ScopeId]) -> Bool {
  reached.is_search_of(routines, @callees)
}

// Returns `routines`, and all that they run through any number of calls.
pub fn CallGraph.below(self, routines: [ScopeId]) -> Reached {
  claim @is_below(result, routines)
  claim every caller: ScopeId, callee: ScopeId {
    if result.includes(caller) and @has_call(caller, callee) { result.includes(callee) }
  }

  Reached.from(routines, @callees)
}

pub spec fn CallGraph.is_above(self, reached: Reached, routines: [ScopeId]) -> Bool {
  reached.is_search_of(routines, @callers)
}

// Returns `routines`, and all that run one of them through any number of calls.
pub fn CallGraph.above(self, routines: [ScopeId]) -> Reached {
  claim @is_above(result, routines)
  claim every callee: ScopeId, caller: ScopeId {
    if result.includes(callee) and @has_caller(callee, caller) { result.includes(caller) }
  }

  Reached.from(routines, @callers)
}

// Returns the steps that make the calls on a route from `below`.
pub fn CallGraph.sites_along(self, route: [ScopeId]) -> List<StepId> {
  var steps = List<StepId>()
  for at in 1..route.size { steps.push(@sites[(route[at - 1], route[at])]) }
  steps
}

// Lemmas about the graph of calls.
part of call_graph

// What's below some routines is also below any more of them.
pub proof fn below_more(calls: CallGraph, routines: [ScopeId], reached: Reached, wider: Reached) {
  require calls.is_below(reached, routines), wider.is_complete(calls.callees)
  require every routine in routines { wider.includes(routine) }
  claim every id: ScopeId {
    if reached.includes(id) { wider.includes(id) }
  } by {
    if reached.includes(id) { search.is_least(reached, routines, calls.callees, wider, id) }
  }
}

pub proof fn called_by_step(calls: CallGraph, labels: [Label], routine: ScopeId) {
  require calls.has_calls_of(labels)
  claim if routine < calls.callers.size {
    calls.is_called(routine)
      == any label in labels { label.event is :does(:runs(callee, _)) and callee == routine }
  }

  if calls.callers.get(routine)?.next.first() is some(caller) {
    prove makes_call(labels, caller, routine)
  }
}

pub proof fn below_along(
  calls: CallGraph,
  labels: [Label],
  routines: [ScopeId],
  reached: Reached,
  chain: [ScopeId],
) {
  require calls.has_calls_of(labels), calls.is_below(reached, routines)
  require is_chain(chain, labels), routines.has(chain[0])
  claim reached.includes(chain[chain.size - 1])

  if chain.size > 1 {
    below_along(calls, labels, routines, reached, chain[..chain.size - 1])
    prove makes_call(labels, chain[chain.size - 2], chain[chain.size - 1])
  }
}

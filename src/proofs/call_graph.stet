// Lemmas about the graph of calls.
part of call_graph

// What's below some routines is also below any more of them.
pub proof fn below_more(calls: CallGraph, routines: [ScopeId], reached: Reached, wider: Reached) {
  require calls.is_below(reached, routines), wider.is_complete(calls.callees)
  require every routine in routines { wider.includes(routine) }
  claim every id: ScopeId {
    if reached.includes(id) { wider.includes(id) }
  } by {
    if reached.includes(id) { search.is_least(reached, routines, calls.callees, wider, id) }
  }
}

proof fn shows_chain(labels: [Label], chain: Route) {
  require is_chain(chain.steps, labels)
  claim leads_to(labels, chain.steps[0], chain.steps[chain.steps.size - 1])
}

pub proof fn leads_to_itself(labels: [Label], routine: ScopeId) {
  claim leads_to(labels, routine, routine)

  shows_chain(labels, Route { steps: [routine] })
}

pub proof fn leads_through_callee(labels: [Label], caller: ScopeId, callee: ScopeId, to: ScopeId) {
  require makes_call(labels, caller, callee), leads_to(labels, callee, to)
  claim leads_to(labels, caller, to)

  prove every chain: Route {
    if is_chain(chain.steps, labels)
        and chain.steps[0] == callee
        and chain.steps[chain.steps.size - 1] == to {
      leads_to(labels, caller, to)
    }
  } by {
    shows_chain(labels, Route { steps: [caller] + chain.steps })
  }
}

proof fn leads_through_caller(labels: [Label], from: ScopeId, caller: ScopeId, callee: ScopeId) {
  require leads_to(labels, from, caller), makes_call(labels, caller, callee)
  claim leads_to(labels, from, callee)

  prove every chain: Route {
    if is_chain(chain.steps, labels)
        and chain.steps[0] == from
        and chain.steps[chain.steps.size - 1] == caller {
      leads_to(labels, from, callee)
    }
  } by {
    shows_chain(labels, Route { steps: chain.steps + [callee] })
  }
}

// What `below` finds is just what one of the routines leads to.
pub proof fn below_is_exact(
  calls: CallGraph,
  labels: [Label],
  routines: [ScopeId],
  reached: Reached,
) {
  require calls.has_calls_of(labels), calls.is_below(reached, routines)
  claim every id: ScopeId {
    if reached.includes(id) {
      any routine in routines { leads_to(labels, routine, id) }
    }
  } by {
    comes_from_above(calls, labels, routines, reached, id)
  }

  claim every from: ScopeId, to: ScopeId {
    if reached.includes(from) and leads_to(labels, from, to) { reached.includes(to) }
  } by {
    prove every chain: Route {
      if is_chain(chain.steps, labels) and chain.steps[0] == from {
        reached.includes(chain.steps[chain.steps.size - 1])
      }
    } by {
      below_along(calls, labels, routines, reached, chain.steps)
    }
  }
}

// What `above` finds is just what leads to one of the routines.
pub proof fn above_is_exact(
  calls: CallGraph,
  labels: [Label],
  routines: [ScopeId],
  reached: Reached,
) {
  require calls.has_calls_of(labels), calls.is_above(reached, routines)
  claim every id: ScopeId {
    if reached.includes(id) {
      any routine in routines { leads_to(labels, id, routine) }
    }
  } by {
    comes_from_below(calls, labels, routines, reached, id)
  }

  claim every from: ScopeId, to: ScopeId {
    if routines.has(to) and leads_to(labels, from, to) { reached.includes(from) }
  } by {
    prove every chain: Route {
      if is_chain(chain.steps, labels) and chain.steps[chain.steps.size - 1] == to {
        reached.includes(chain.steps[0])
      }
    } by {
      above_along(calls, labels, routines, reached, chain.steps)
    }
  }
}

proof fn comes_from_above(
  calls: CallGraph,
  labels: [Label],
  routines: [ScopeId],
  reached: Reached,
  id: ScopeId,
) {
  require calls.has_calls_of(labels), calls.is_below(reached, routines), reached.includes(id)
  claim any routine in routines { leads_to(labels, routine, id) }
  decreases reached.rank_of(id)

  if reached.previous(id) is some(caller) {
    comes_from_above(calls, labels, routines, reached, caller)
    prove every routine in routines {
      if leads_to(labels, routine, caller) { leads_to(labels, routine, id) }
    } by {
      leads_through_caller(labels, routine, caller, id)
    }
  } else {
    leads_to_itself(labels, id)
  }
}

proof fn comes_from_below(
  calls: CallGraph,
  labels: [Label],
  routines: [ScopeId],
  reached: Reached,
  id: ScopeId,
) {
  require calls.has_calls_of(labels), calls.is_above(reached, routines), reached.includes(id)
  claim any routine in routines { leads_to(labels, id, routine) }
  decreases reached.rank_of(id)

  if reached.previous(id) is some(callee) {
    comes_from_below(calls, labels, routines, reached, callee)
    prove every routine in routines {
      if leads_to(labels, callee, routine) { leads_to(labels, id, routine) }
    } by {
      leads_through_callee(labels, id, callee, routine)
    }
  } else {
    leads_to_itself(labels, id)
  }
}

proof fn below_along(
  calls: CallGraph,
  labels: [Label],
  routines: [ScopeId],
  reached: Reached,
  chain: [ScopeId],
) {
  require calls.has_calls_of(labels), calls.is_below(reached, routines)
  require is_chain(chain, labels), reached.includes(chain[0])
  claim reached.includes(chain[chain.size - 1])

  if chain.size > 1 {
    below_along(calls, labels, routines, reached, chain[..chain.size - 1])
  }
}

proof fn above_along(
  calls: CallGraph,
  labels: [Label],
  routines: [ScopeId],
  reached: Reached,
  chain: [ScopeId],
) {
  require calls.has_calls_of(labels), calls.is_above(reached, routines)
  require is_chain(chain, labels), routines.has(chain[chain.size - 1])
  claim reached.includes(chain[0])

  if chain.size > 1 { above_along(calls, labels, routines, reached, chain[1..]) }
}

pub proof fn above_by_call(
  calls: CallGraph,
  labels: [Label],
  routines: [ScopeId],
  reached: Reached,
  id: ScopeId,
) {
  require calls.has_calls_of(labels), calls.is_above(reached, routines), reached.includes(id)
  claim if reached.previous(id) is some(callee) {
    makes_call(labels, id, callee)
  } else {
    routines.has(id)
  }
}

// What the claims about drivers say.
part of drivers

pub spec fn is_in_driver(finding: Finding, analysis: Analysis, drivers: Drivers?) -> Bool {
  drivers is some(given)
    and analysis.flow.labels.get(finding.step) is some(label)
    and given.scopes.has(label.routine)
}

// Whether it has all that a task's code in her own files calls, at any depth.
pub spec fn has_her_calls(reached: Reached, in_drivers: Set<ScopeId>, analysis: Analysis) -> Bool {
  every hers: ScopeId, routine: ScopeId {
    if hers < analysis.program.scopes.size
        and not in_drivers.has(hers)
        and analysis.in_tasks.includes(hers)
        and call_graph.leads_to(analysis.flow.labels, hers, routine) {
      reached.includes(routine)
    }
  }
}

// No choice of drivers hides a blocking call or a loop that her own task or handler leads to.
pub proof fn hides_no_stall(
  analysis: Analysis,
  found: List<Finding>,
  modules: Set<ScopeId>,
  hers: ScopeId,
  stall: Finding,
) {
  require hers < analysis.program.scopes.size, analysis.in_tasks.includes(hers)
  require found.has(stall), stall.is_stall(), stall.step < analysis.flow.labels.size
  require call_graph.leads_to(analysis.flow.labels, hers, analysis.flow.labels[stall.step].routine)
  claim if Drivers.of(analysis, modules) returns drivers {
    if sift(analysis, found, drivers) returns shown {
      (drivers is some(given) and given.scopes.has(hers)) or shown.has(stall)
    }
  }
}

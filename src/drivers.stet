// Tells the drivers' own findings from those that her program runs into. The whole program is
// analyzed either way.
import ./analysis { Analysis, called_from }
import ./findings { Finding }
import ./search { Reached, StepId }
import ./syntax { ScopeId }
import ./usage { Usage }

pub type Drivers {
  pub readonly scopes: Set<ScopeId>,  // all those in their files
  pub readonly usage: Usage,
  pub readonly in_her_tasks: Reached,  // the routines that a task of her program can run
}

// Is given the scopes of the drivers' top levels. Returns none if there aren't any.
pub fn Drivers.of(analysis: Analysis, modules: Set<ScopeId>) -> Drivers? {
  if modules.is_empty() { return none }
  var scopes = Set<ScopeId>()
  for id in 0..analysis.program.scopes.size {
    if modules.has(analysis.program.file_of(id).module) { _ = scopes.add(id) }
  }

  usage = Usage.of(analysis, scopes)
  in_her_tasks = her_task_code(analysis, scopes, usage)
  Drivers { scopes, usage, in_her_tasks }
}

fn her_task_code(analysis: Analysis, in_drivers: Set<ScopeId>, usage: Usage) -> Reached {
  tasks = usage.routines.keys().filter(id => analysis.program.scopes[id].is_async)
  var starts = (tasks + usage.callbacks.keys()).sorted()
  reached = analysis.calls.below(starts)

  // A driver's own task may run a helper of hers.
  for id in 0..analysis.program.scopes.size {
    if analysis.in_tasks.has(id) and not in_drivers.has(id) and not reached.has(id) {
      starts.push(id)
    }
  }

  called_from(starts, analysis.calls, analysis.flow.labels)
}

// Leaves out the drivers' own findings.
pub fn sift(analysis: Analysis, found: [Finding], drivers: Drivers?) -> List<Finding> {
  given = drivers else return found
  found.filter(finding => not given.owns(finding, analysis))
}

fn Drivers.owns(self, finding: Finding, analysis: Analysis) -> Bool {
  label = analysis.flow.labels[finding.step]
  @scopes.has(label.routine) and not match finding.kind {
    :blocking_call(_) | :spinning_loop(_) | :finite_loop(_) => @in_her_tasks.has(label.routine)
    else => @usage.has(label)
  }
}

// Returns the calls that lead to the routine from a task, which for a driver's is one of hers.
pub fn calls_to(routine: ScopeId, analysis: Analysis, drivers: Drivers?) -> List<StepId> {
  if drivers is some(given) and given.scopes.has(routine) {
    analysis.calls.sites_along(given.in_her_tasks.route_to(routine))
  } else {
    analysis.calls_to(routine)
  }
}

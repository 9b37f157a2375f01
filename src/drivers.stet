// Tells the drivers' own findings from those that her program runs into. The whole program is
// analyzed either way.
import ./analysis { Analysis, called_from }
import ./findings { Finding }
import ./search { Reached, StepId }
import ./syntax { NodeId, ScopeId }
import ./unstarted
import ./usage { Usage }

pub type Drivers {
  pub readonly scopes: Set<ScopeId>,  // all those in their files
  pub readonly usage: Usage,
  pub readonly in_her_tasks: Reached,  // the routines that a task of her program can run
}

// Is given the scopes of the drivers' top levels. Returns none if there aren't any.
pub fn Drivers.of(analysis: Analysis, modules: Set<ScopeId>) -> Drivers? {
  if modules.is_empty() { return none }
  var scopes = Set<ScopeId>()
  for id in 0..analysis.program.scopes.size {
    if modules.has(analysis.program.file_of(id).module) { _ = scopes.add(id) }
  }

  usage = Usage.of(analysis, scopes)
  in_her_tasks = her_task_code(analysis, scopes, usage)
  Drivers { scopes, usage, in_her_tasks }
}

fn her_task_code(analysis: Analysis, in_drivers: Set<ScopeId>, usage: Usage) -> Reached {
  tasks = usage.routines.keys().filter(id => analysis.program.scopes[id].is_async)
  var starts = (tasks + usage.callbacks.keys()).sorted()
  reached = analysis.calls.below(starts)

  // A driver's own task may run a helper of hers.
  for id in 0..analysis.program.scopes.size {
    if analysis.in_tasks.has(id) and not in_drivers.has(id) and not reached.has(id) {
      starts.push(id)
    }
  }

  called_from(starts, analysis.calls, analysis.flow.labels, id => usage.called.has(id))
}

// Leaves out the drivers' own findings.
pub fn sift(analysis: Analysis, found: [Finding], drivers: Drivers?) -> List<Finding> {
  given = drivers else return found
  cut_offs = given.her_cut_offs(analysis, found)
  found.filter_map(finding => given.keep(finding, analysis, cut_offs))
}

fn Drivers.keep(
  self,
  finding: Finding,
  analysis: Analysis,
  cut_offs: Map<NodeId, Finding>,
) -> Finding? {
  label = analysis.flow.labels[finding.step]
  if not @scopes.has(label.routine) { return finding }

  is_hers = match finding.kind {
    :blocking_call(_) | :spinning_loop(_) | :finite_loop(_) => @in_her_tasks.has(label.routine)
    :blocking_callback(_) | :no_event_loop => @usage.has(label)
    :abandoned(_) => @usage.has(label) and @usage.involves_her(label.node, analysis.facts)
    :cut_off_by_main(_) => return cut_offs.get(label.node)
  }

  if is_hers { finding } else { none }
}

// A task has only one finding, whose calls may be from a demo though her main cuts it off too.
fn Drivers.her_cut_offs(self, analysis: Analysis, found: [Finding]) -> Map<NodeId, Finding> {
  if not found.any(finding => finding.kind is :cut_off_by_main(_)) { return Map() }

  var cut_offs = Map<NodeId, Finding>()
  for task in unstarted.cut_off_by_others(analysis, @scopes.difference(@usage.routines)) {
    cut_offs[analysis.flow.labels[task.creation].node] = Finding {
      step: task.creation,
      kind: :cut_off_by_main(task.calls),
    }
  }

  cut_offs
}

// Returns the calls that lead to the routine from a task, which for a driver's is one of hers.
pub fn calls_to(routine: ScopeId, analysis: Analysis, drivers: Drivers?) -> List<StepId> {
  if drivers is some(given) and given.scopes.has(routine) {
    analysis.calls.sites_along(given.in_her_tasks.route_to(routine))
  } else {
    analysis.calls_to(routine)
  }
}

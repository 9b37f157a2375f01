// Tells the drivers' own findings from those that her program runs into. The whole program is
// analyzed either way.
part proofs/drivers

import ./analysis { Analysis, called_from }
import ./call_graph
import ./event_loop
import ./findings { Finding }
import ./search { Reached, StepId }
import ./sequels
import ./syntax { NodeId, ScopeId }
import ./unstarted
import ./usage { Usage }

pub type Drivers {
  pub readonly scopes: Set<ScopeId>,  // all those in their files
  pub readonly usage: Usage,
  pub readonly in_her_tasks: Reached,  // the routines that a task of her program can run
}

// Is given the scopes of the drivers' top levels. Returns none if there aren't any.
pub fn Drivers.of(analysis: Analysis, modules: Set<ScopeId>) -> Drivers? {
  claim (result is none) == modules.is_empty()
  claim if result is some(drivers) {
    every id in drivers.scopes { modules.has(analysis.program.file_of(id).module) }
  }

  claim if result is some(drivers) {
    has_her_calls(drivers.in_her_tasks, drivers.scopes, analysis)
  }

  if modules.is_empty() { return none }
  var scopes = Set<ScopeId>()
  for id in 0..analysis.program.scopes.size {
    if modules.has(analysis.program.file_of(id).module) { _ = scopes.add(id) }
  }

  usage = Usage.of(analysis, scopes)
  in_her_tasks = her_task_code(analysis, scopes, usage)
  Drivers { scopes, usage, in_her_tasks }
}

fn her_task_code(analysis: Analysis, in_drivers: Set<ScopeId>, usage: Usage) -> Reached {
  claim has_her_calls(result, in_drivers, analysis)

  tasks = usage.routines.keys().filter(id => analysis.program.scopes[id].is_async)
  starts = (tasks + usage.callbacks.keys()).sorted()
  reached = analysis.calls.below(starts)
  proof call_graph.below_is_exact(analysis.calls, analysis.flow.labels, starts, reached)

  // A driver's own task may run a helper of hers.
  var others = List<ScopeId>()
  for id in 0..analysis.program.scopes.size {
    invariant every done in 0..id {
      if analysis.in_tasks.includes(done) and not in_drivers.has(done) {
        reached.includes(done) or others.has(done)
      }
    }

    if analysis.in_tasks.has(id) and not in_drivers.has(id) and not reached.has(id) {
      others.push(id)
    }
  }

  called_from(starts + others, analysis.calls, analysis.flow.labels, id => usage.called.has(id))
}

// Leaves out the drivers' own findings.
pub fn sift(analysis: Analysis, found: [Finding], drivers: Drivers?) -> List<Finding> {
  claim if drivers is none { result == found }

  // The findings on her own lines are the same.
  claim every finding in found {
    is_in_driver(finding, analysis, drivers) or result.has(finding)
  }

  claim every finding in result {
    is_in_driver(finding, analysis, drivers) or found.has(finding)
  }

  claim every finding in found {
    if drivers is some(given) and finding.is_stall() and is_in_driver(finding, analysis, drivers) {
      result.has(finding) == given.in_her_tasks.includes(analysis.flow.labels[finding.step].routine)
    }
  }

  given = drivers else return found
  cut_offs = given.her_cut_offs(analysis, found)
  in_vain = given.her_tasks_in_vain(analysis)
  found.filter_map(finding => given.keep(finding, analysis, cut_offs, in_vain))
}

fn Drivers.is_in_her_program(self, routine: ScopeId) -> Bool {
  not @scopes.has(routine) or @usage.routines.has(routine)
}

// Returns the steps at which a file of her program creates a task, with no run to start it.
fn Drivers.her_tasks_in_vain(self, analysis: Analysis) -> Set<StepId> {
  files = event_loop.files_without_run(analysis).filter(file => @is_in_her_program(file))
  Set.of(unstarted.created_by(files, analysis))
}

fn Drivers.keep(
  self,
  finding: Finding,
  analysis: Analysis,
  cut_offs: CutOffs,
  in_vain: Set<StepId>,
) -> Finding? {
  label = analysis.flow.labels[finding.step]
  if not @scopes.has(label.routine) { return finding }

  is_hers = match finding.kind {
    :blocking_call(_) | :spinning_loop(_) | :finite_loop(_) => @in_her_tasks.has(label.routine)
    :blocking_callback(_) | :abandoned(_) => @usage.has(label)
    :no_event_loop => @usage.has(label) and in_vain.has(finding.step)
    :cut_off_by_main(_) => return cut_offs.get((label.routine, label.node))
  }

  if is_hers { finding } else { none }
}

// They're listed by the routine and the node that create the task.
type CutOffs = Map<(ScopeId, NodeId), Finding>

// A task has only one finding, whose calls may be from a demo though her main cuts it off too.
fn Drivers.her_cut_offs(self, analysis: Analysis, found: [Finding]) -> CutOffs {
  claim every place, finding in result {
    finding.kind is :cut_off_by_main(calls)
      and unstarted.is_cut_off(finding.step, calls, analysis)
      and analysis.flow.labels[finding.step].routine == place.0
  }

  if not found.any(finding => finding.kind is :cut_off_by_main(_)) { return Map() }

  after = sequels.find_all(analysis)
  mains = event_loop.find_mains(analysis, after).filter(main => @is_in_her_program(main))
  var cut_offs = CutOffs()
  for task in unstarted.cut_off_by(mains, analysis, after) {
    label = analysis.flow.labels[task.creation]
    cut_offs[(label.routine, label.node)] = Finding {
      step: task.creation,
      kind: :cut_off_by_main(task.calls),
    }
  }

  cut_offs
}

// Returns the calls that lead to the routine from a task, which for a driver's is one of hers.
pub fn calls_to(routine: ScopeId, analysis: Analysis, drivers: Drivers?) -> List<StepId> {
  if drivers is some(given) and given.scopes.has(routine) {
    analysis.calls.sites_along(given.in_her_tasks.route_to(routine))
  } else {
    analysis.calls_to(routine)
  }
}

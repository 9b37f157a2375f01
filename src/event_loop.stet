// Says which runs of the event loop count for each file, and which routines are main.
part proofs/event_loop

import ./analysis { Analysis }
import ./call_graph
import ./flow { Label }
import ./sequels { Endings, Sequels }
import ./syntax { NodeId, ScopeId }

// Returns the files for which no run counts.
pub fn files_without_run(analysis: Analysis) -> List<ScopeId> {
  claim every module: ScopeId { result.has(module) == is_file_without_run(module, analysis) }

  runs = all_runs(analysis)
  var modules = List<ScopeId>()
  for file in analysis.program.files {
    if lacks_run(file.module, runs, analysis) { modules.push(file.module) }
  }

  modules
}

fn all_runs(analysis: Analysis) -> List<Label> {
  claim are_all_runs(result, analysis)

  analysis.flow.labels.filter(label => label.event is :does(:runs_main | :runs_forever))
}

fn lacks_run(file: ScopeId, runs: [Label], analysis: Analysis) -> Bool {
  proved require are_all_runs(runs, analysis)
  claim result == has_no_run(file, analysis)

  not runs.any(run => is_for(file, run.node, analysis))
}

fn is_for(file: ScopeId, run: NodeId, analysis: Analysis) -> Bool {
  claim result == counts_for(run, file, analysis)

  files = analysis.facts.file_runs.by_script.get(run) else return true
  files.has(file)
}

// Main is the function that `asyncio.run` is given, since the event loop stops as soon as that
// ends. A top level that ends the program counts as one too, and its waits are runs of the event
// loop.
pub fn find_mains(analysis: Analysis, after: Sequels) -> Set<ScopeId> {
  proved require sequels.are_sequels(after, analysis)
  claim every main: ScopeId { result.has(main) == is_main(main, analysis) }

  var mains = Set<ScopeId>()
  mains.extend(last_top_levels(analysis))
  mains.extend(main_functions(analysis, last_runs(analysis, after)))
  mains
}

// Returns the top levels that run the event loop, and that no other file goes on from.
fn last_top_levels(analysis: Analysis) -> List<ScopeId> {
  claim every routine: ScopeId { result.has(routine) == is_last_top_level(routine, analysis) }

  var routines = List<ScopeId>()
  for file in analysis.program.files {
    is_last = not analysis.facts.file_runs.handing_on.has(file.module)
    if is_last and analysis.may_wait.has(file.module) { routines.push(file.module) }
  }

  routines
}

// Returns the calls that run the event loop for the last time. A later `run_until_complete` picks
// up the tasks that an earlier one left.
fn last_runs(analysis: Analysis, after: Sequels) -> List<NodeId> {
  proved require sequels.are_sequels(after, analysis)
  claim every node: NodeId { result.has(node) == is_last_run(node, analysis) }

  closing_runs(analysis, after) + only_runs(analysis)
}

// Returns the runs that a last top level makes itself, and that no other can follow.
fn closing_runs(analysis: Analysis, after: Sequels) -> List<NodeId> {
  proved require sequels.are_sequels(after, analysis)
  claim every node: NodeId {
    result.has(node) == any label in analysis.flow.labels {
      label.node == node and is_closing_run(label, analysis)
    }
  }

  top_levels = last_top_levels(analysis)
  var runs = List<NodeId>()
  for label in analysis.flow.labels {
    is_closing = is_run(label, analysis)
      and top_levels.has(label.routine)
      and not is_run_again(analysis, after, label.node)
    if is_closing { runs.push(label.node) }
  }

  runs
}

fn is_run_again(analysis: Analysis, after: Sequels, run: NodeId) -> Bool {
  proved require sequels.are_sequels(after, analysis)
  claim result == sequels.wait_can_follow(run, :runs_main, Endings {}, analysis)

  after[(run, :runs_main)].leads_to_wait(Endings {})
}

fn main_functions(analysis: Analysis, runs: [NodeId]) -> List<ScopeId> {
  claim every main: ScopeId {
    result.has(main) == any run in runs { is_main_of(run, main, analysis) }
  }

  var mains = List<ScopeId>()
  for run in runs { mains.append(mains_of(analysis, run)) }

  mains
}

fn mains_of(analysis: Analysis, run: NodeId) -> List<ScopeId> {
  claim every main: ScopeId { result.has(main) == is_main_of(run, main, analysis) }

  argument = main_argument(analysis, run) else panic("the run has an argument")
  coroutine_functions(analysis, argument).filter(main => not is_called(analysis, main))
}

fn coroutine_functions(analysis: Analysis, node: NodeId) -> List<ScopeId> {
  claim every function: ScopeId {
    result.has(function) == may_be_coroutine(node, function, analysis)
  }

  var functions = List<ScopeId>()
  for value in analysis.facts.values(node).keys() {
    if value is :coroutine(_, function) { functions.push(function) }
  }

  functions
}

fn is_called(analysis: Analysis, routine: ScopeId) -> Bool {
  claim result == not is_uncalled(routine, analysis)

  analysis.calls.is_called(routine)
}

// Returns each run that's the only one to count for its own file, or for a file that leads to it.
fn only_runs(analysis: Analysis) -> List<NodeId> {
  claim every node: NodeId {
    result.has(node)
      == any label in analysis.flow.labels { label.node == node and is_only_run(label, analysis) }
  }

  runs = all_runs(analysis)
  var nodes = List<NodeId>()
  for label in analysis.flow.labels {
    if stands_alone(label, runs, analysis) { nodes.push(label.node) }
  }

  nodes
}

fn stands_alone(label: Label, runs: [Label], analysis: Analysis) -> Bool {
  proved require are_all_runs(runs, analysis)
  claim result == is_only_run(label, analysis)

  if not is_run(label, analysis) { return false }
  callers = analysis.calls.above([label.routine])
  proof call_graph.above_is_exact(analysis.calls, analysis.flow.labels, [label.routine], callers)
  analysis.program.files.any(file => {
    (analysis.program.is_in_file(label.routine, file.module) or callers.has(file.module))
      and has_no_other(file.module, label.node, runs, analysis)
  })
}

fn has_no_other(file: ScopeId, run: NodeId, runs: [Label], analysis: Analysis) -> Bool {
  proved require are_all_runs(runs, analysis)
  claim result == is_only_run_for(file, run, analysis)

  not runs.any(other => {
    is_other =
      other.event is :does(:runs_forever) or (is_run(other, analysis) and other.node != run)
    is_other and is_for(file, other.node, analysis)
  })
}

fn is_run(label: Label, analysis: Analysis) -> Bool {
  claim result == runs_a_main(label, analysis)

  label.event is :does(:runs_main) and main_argument(analysis, label.node) is not none
}

fn main_argument(analysis: Analysis, run: NodeId) -> NodeId? {
  analysis.facts.main_arguments.get(run)
}

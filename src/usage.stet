// Works out which of the drivers' code is part of her program, unlike a demo that nothing starts.
import graph
import ./analysis { Analysis }
import ./flow { Label }
import ./members { Members }
import ./syntax { NodeId, ScopeId }

pub type Usage {
  pub readonly routines: Set<ScopeId>,
  pub readonly called: Set<ScopeId>,     // those that her program calls or awaits
  pub readonly callbacks: Set<ScopeId>,  // those that her program hands over
  demos: Set<NodeId>,                    // what a driver only runs as a script
}

// `in_drivers` has all the scopes in the drivers' files.
pub fn Usage.of(analysis: Analysis, in_drivers: Set<ScopeId>) -> Usage {
  program = analysis.program
  demos = program.script_only.filter(node => in_drivers.has(program.nodes[node].scope))

  var hers = Set<ScopeId>()
  for id, node in program.nodes {
    if not in_drivers.has(node.scope) { hers.extend([node.scope] + passed_on(analysis, id)) }
  }

  uses = direct_uses(analysis, in_drivers, demos)
  routines = graph.reachable(hers.keys(), routine => uses[routine].keys())
  var usage = Usage { routines, called: Set(), callbacks: Set(), demos }
  for label in analysis.flow.labels {
    if not usage.has(label) { continue }
    if label.event is :does(:runs(helper, _)) { _ = usage.called.add(helper) }
    if analysis.facts.handovers.get(label.node) is some(callbacks) {
      usage.callbacks.add_all(callbacks)
    }
  }

  usage
}

pub fn Usage.has(self, label: Label) -> Bool {
  @routines.has(label.routine) and not @demos.has(label.node)
}

// Returns what each routine may cause to run, now or later. Its own file has run before it.
fn direct_uses(
  analysis: Analysis,
  in_drivers: Set<ScopeId>,
  demos: Set<NodeId>,
) -> List<Set<ScopeId>> {
  program = analysis.program
  var uses = List.filled_by(program.scopes.size, id => Set.of([program.file_of(id).module]))
  var done = Set<NodeId>()
  for label in analysis.flow.labels {
    :does(effect) = label.event else continue
    if demos.has(label.node) { continue }
    if effect is :runs(helper, _) { _ = uses[label.routine].add(helper) }
    if done.add(label.node) { uses[label.routine].extend(set_off(analysis, label.node)) }
  }

  members = Members.of(program, analysis.facts, in_drivers, demos)
  for id, node in program.nodes {
    if not demos.has(id) {
      uses[program.routine_of(node.scope)].extend(members.opened_by(id))
    }
  }

  uses
}

// Returns what the node may cause to run without calling it.
fn set_off(analysis: Analysis, node: NodeId) -> List<ScopeId> {
  facts = analysis.facts
  made = facts.made_at(node).filter_map(value => match value {
    :coroutine(site, function) if site == node => some(function)
    :generator(function) => function
    else => none
  })

  made
    + passed_on(analysis, node)
    + (facts.handovers.get(node)?.keys() else [])
    + (facts.file_runs.by_import.get(node)?.keys() else [])
}

// Returns the functions that the node passes as arguments, or stores in a field or an item.
fn passed_on(analysis: Analysis, node: NodeId) -> List<ScopeId> {
  sources: List<NodeId> = match analysis.program.nodes[node].shape {
    :call(_, arguments) => arguments.map(argument => argument.value)
    :assign(:attribute(_, _) | :item(_, _), value) => [value]
    else => []
  }

  sources.flat_map(source => analysis.facts.values(source).filter_map(value => {
    if value is :function(function) | :method(function) { some(function) } else { none }
  }))
}

// Says which nodes may raise an exception of their own, apart from what the facts say they run.
import graph { Graph }
import ./bindings { Bindings }
import ./facts { Facts }
import ./library
import ./modules { Modules }
import ./program { Program }
import ./syntax { NodeId, ScopeId }
import ./variables { Variables }

pub type Raising {
  program: read Program,
  facts: read Facts,
  variables: Variables,
  modules: Modules,
  bindings: Bindings,
}

pub fn Raising.of(program: Program, facts: Facts) -> Raising {
  variables = Variables.of(program)
  modules = Modules.of(program)
  calls = calls_between_scopes(program, facts)
  imported = imported_modules(program, facts, modules)
  bindings = Bindings.of(program, facts, variables, loop_runs(program, facts, calls), imported)
  Raising { program, facts, variables, modules, bindings }
}

// The call graph can't be used, since it comes from the steps, and those depend on this module.
fn calls_between_scopes(program: Program, facts: Facts) -> Graph {
  var callees = List.filled(program.scopes.size, List<Int>())
  for id, scope in program.scopes {
    if scope.kind is :class_body | :comprehension and scope.parent is some(parent) {
      callees[parent].push(id)
    }
  }

  for id, node in program.nodes {
    for effect in facts.effects_of(id) {
      if effect is :runs(callee, _) { callees[node.scope].push(callee) }
    }
  }

  Graph.of_lists(callees)
}

// Returns the nodes that run the event loop, through any number of calls.
fn loop_runs(program: Program, facts: Facts, calls: Graph) -> Set<NodeId> {
  var runs = Set<NodeId>(), has_run = List.filled(program.scopes.size, false)
  for id, node in program.nodes {
    if facts.effects_of(id).any(effect => effect is :runs_main | :runs_forever) {
      _ = runs.add(id)
      has_run[node.scope] = true
    }
  }

  leads_to_run = calls.ancestors(has_run)
  for id in 0..program.nodes.size {
    if facts.effects_of(id).any(effect => effect is :runs(callee, _) and leads_to_run[callee]) {
      _ = runs.add(id)
    }
  }

  runs
}

fn imported_modules(program: Program, facts: Facts, modules: Modules) -> Set<ScopeId> {
  var imported = Set<ScopeId>()
  for id, node in program.nodes {
    if node.shape is not :imported(_, _) | :attribute(_, _) { continue }
    for value in facts.values(id) {
      if value is :module(module) and modules.scope(module) is some(scope) {
        _ = imported.add(scope)
      }
    }
  }

  imported
}

pub fn Raising.may_raise(self, node: NodeId) -> Bool {
  @program.nodes[node].shape is :variable(name) and not @is_set(node, name)
}

fn Raising.is_set(self, node: NodeId, name: Str) -> Bool {
  if @bindings.is_set_at(node) { return true }
  owner = @variables.owner(@program, @program.nodes[node].scope, name)
  @program.scopes[owner].kind is :module and (@has_global(owner, name) or library.is_builtin(name))
}

// Follows `from other import *` too.
fn Raising.has_global(self, module: ScopeId, name: Str) -> Bool {
  sources = graph.reachable([module], scope => {
    @facts.held_in(:star_imports(scope)).filter_map(source => {
      if source is :module(id) { @modules.scope(id) } else { none }
    })
  })

  sources.any(scope => {
    @bindings.keeps(:variable(scope, name)) or @facts.held_in(:star_imports(scope))
      .any(source => { source is :library(known) and known.member(name) is not none })
  })
}

// The files that each import and each script runs. These go by the solver's values, since
// `from garden import pump` may get a module that garden itself has imported.
part of loading

pub type FileRuns {
  pub readonly by_import: Map<NodeId, Set<ScopeId>> = Map(),
  pub readonly imported: Set<ScopeId> = Set(),
  pub readonly handing_on: Set<ScopeId> = Set(),  // another's top level may come after its own

  // A run of the event loop under `if __name__ == "__main__":` only counts for these files.
  pub readonly by_script: Map<NodeId, Set<ScopeId>> = Map(),
}

pub fn FileRuns.new() -> FileRuns { FileRuns {} }

pub fn FileRuns.of(program: Program, facts: Facts) -> FileRuns {
  var runs = FileRuns {}, imports = Map<ScopeId, List<NodeId>>(), going = Set<ScopeId>()
  for id, node in program.nodes {
    if node.shape is :imported(_, _, _) | :attribute(_, _) { runs.add_modules(program, facts, id) }
    if program.scopes[node.scope].kind is :module
        and facts.effects_of(id).any(effect => effect is :runs(_, _) | :runs_main | :runs_forever) {
      _ = going.add(node.scope)
    }

    if node.shape is not :imported(_, _, _) { continue }
    imports.get_or_insert(file_at(program, id), []).push(id)

    // A file hands on if it imports another of hers once it has got going.
    if going.has(node.scope) and facts.values(id).any(value => value is :module(_)) {
      _ = runs.handing_on.add(node.scope)
    }
  }

  // An imported file hands on to its importer, and a boot.py to a main.py, even one that wasn't
  // given.
  runs.handing_on.add_all(runs.imported.union(facts.loading.all_boots))

  for node in program.script_only {
    if facts.effects_of(node).any(effect => effect is :runs_main | :runs_forever) {
      runs.by_script[node] = runs.with_script(program, facts, imports, file_at(program, node))
    }
  }

  runs
}

// Notes the modules that an import or an attribute stands for.
fn FileRuns.add_modules(edit self, program: Program, facts: Facts, node: NodeId) {
  modules = facts.loading.modules
  for value in facts.values(node) {
    :module(module) = value else continue
    if modules.scope(module) is some(file) { _ = @imported.add(file) }
    match program.nodes[node].shape {
      :imported(_, _, below) => @add_import(node, modules.run_by_import(module, below))
      :attribute(from, _) if program.nodes[from].shape is :imported(_, _, _) =>
        @add_import(from, modules.run_by_import(module, []))
      else => {}
    }
  }
}

fn FileRuns.add_import(edit self, node: NodeId, files: [ScopeId]) {
  @by_import.get_or_insert(node, Set()).extend(files)
}

// Returns the files that run if this one is the script. `imports` has each file's.
fn FileRuns.with_script(
  self,
  program: Program,
  facts: Facts,
  imports: Map<ScopeId, List<NodeId>>,
  script: ScopeId,
) -> Set<ScopeId> {
  var scripts: List<ScopeId> = [script]
  if facts.loading.boots.get(script) is some(boot) { scripts.push(boot) }
  graph.reachable(scripts, file => {
    own = imports.get(file) else return []
    running = own.filter(each => scripts.has(file) or not program.script_only.has(each))
    running.flat_map(each => {
      (@by_import.get(each)?.keys() else []) + facts.values(each).keys().flat_map(value => {
        if value is :library(known) { facts.loading.namesakes(file, known) } else { [] }
      })
    })
  })
}

fn file_at(program: Program, node: NodeId) -> ScopeId {
  program.file_of(program.nodes[node].scope).module
}

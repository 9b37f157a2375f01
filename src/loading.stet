// Which file runs which: by an import, or as a board goes on from boot.py to main.py. This much is
// known before the solver starts, and loading/runs.stet has what takes its values.
part loading/runs

import graph
import ./cells { Value }
import ./facts { Facts }
import ./library
import ./modules { ModuleId, Modules }
import ./program { Program }
import ./syntax { Node, NodeId, ScopeId }

// A file goes by the scope of its top level.
pub type Loading {
  pub readonly modules: Modules,
  pub readonly boots: Map<ScopeId, ScopeId> = Map(),  // the boot.py beside each main.py
  pub readonly order: List<ScopeId> = [],             // each file comes after those that it imports
  all_boots: Set<ScopeId> = Set(),                    // even those whose main.py wasn't given
}

// It goes by sorted places, so that the order of her paths makes no difference.
pub fn Loading.of(program: Program) -> Loading {
  var loading = Loading { modules: Modules.of(program) }
  places = program.places.keys().sorted()
  for place in places {
    file = program.places[place]
    match place.split('/').last() {
      some("boot.py") => _ = loading.all_boots.add(file)
      some("main.py") => {
        beside = "{place.trim_suffix("main.py")}boot.py"
        if program.places.get(beside) is some(boot) { loading.boots[file] = boot }
      }
      else => {}
    }
  }

  loading.order = loading.import_order(program, places.map(place => program.places[place]))
  loading
}

// Returns a main.py's boot.py, or a boot.py's main.py.
pub fn Loading.partners_of(self, file: ScopeId) -> List<ScopeId> {
  @boots.filter_map((main, boot) => {
    if file == main { some(boot) } else if file == boot { main } else { none }
  })
}

// Whether it's a boot.py whose names a checked main.py starts with.
pub fn Loading.is_before_main(self, file: ScopeId) -> Bool { @boots.any((_, boot) => boot == file) }

// Returns the modules of hers or the library that an import may stand for.
pub fn Loading.resolve(self, importer: ScopeId, dots: Size, path: [Text]) -> List<Value> {
  if dots > 0 { return @submodules(@modules.above(importer, dots), path) }
  own = @modules.find(importer, path[0])
  if not own.is_empty() { return @submodules(own, path[1..]) }

  top = library.find_module(path[0]) else return []
  var known = top
  for name in path[1..] {
    known = known.member(name) else return @submodules(@modules.namesakes(importer, top), path[1..])
  }

  [:library(known)]
}

fn Loading.submodules(self, tops: [ModuleId], path: [Text]) -> List<Value> {
  tops.filter_map(top => @modules.descend(top, path)).map(module => Value.module(module))
}

// Returns the files of hers that an import of this library may really be of.
pub fn Loading.namesakes(self, importer: ScopeId, known: library.Name) -> List<ScopeId> {
  @modules.namesakes(importer, known).filter_map(module => @modules.scope(module))
}

// The solver takes the files in this order, so it can only go by how the imports are written.
fn Loading.import_order(self, program: Program, files: [ScopeId]) -> List<ScopeId> {
  var imports = List.filled(program.scopes.size, List<Int>())
  for node in program.nodes {
    imported = if node.shape is :attribute(owner, name) {
      @files_named(program, program.nodes[owner], [name])
    } else {
      @files_named(program, node, [])
    }

    for file in imported { imports[program.file_of(node.scope).module].push(file) }
  }

  // allow(slow-guard): it's one pass over the files
  graph.Graph.of_lists(imports).postorder(files.map(file => Int(file))).map(file => ScopeId(file))
}

// `members` has the name that a `from` takes out of the module, which may be a file too.
fn Loading.files_named(self, program: Program, node: Node, members: [Text]) -> List<ScopeId> {
  :imported(dots, path, below) = node.shape else return []
  rest = below + members
  @resolve(program.file_of(node.scope).module, dots, path).flat_map(value => {
    if value is :module(module) { @modules.run_by_import(module, rest) } else { [] }
  })
}

// Says which of the given files an import names.
import ./library
import ./program { Program }
import ./syntax { ScopeId }

pub type ModuleId = Size

// A file or a folder. `scope` is none for a folder that has no __init__.py.
data Module { parent: ModuleId?, children: Map<Text, ModuleId>, scope: ScopeId?, is_folder: Bool }

// The first module is the folder that all the paths start from. `folders` has the folder of each
// file, by the file's scope.
pub type Modules { all: List<Module>, folders: Map<ScopeId, ModuleId> }

pub fn Modules.of(program: Program) -> Modules {
  root = Module { parent: none, children: Map(), scope: none, is_folder: true }
  var modules = Modules { all: [root], folders: Map() }
  for file in program.files {
    var path = file.name.trim_suffix(".py").split('/').filter(part => part is not "" | ".")
    stem = path.pop() else ""
    var folder: ModuleId = 0
    for part in path {
      folder = modules.add_child(folder, part)
      modules.all[folder].is_folder = true
    }

    module = if stem == "__init__" { folder } else { modules.add_child(folder, stem) }
    modules.all[module].scope = file.module
    modules.folders[file.module] = folder
  }

  modules
}

fn Modules.add_child(edit self, parent: ModuleId, name: Str) -> ModuleId {
  if @child(parent, name) is some(known) { return known }
  @all[parent].children[name] = @all.size
  @all.push(Module { parent, children: Map(), scope: none, is_folder: false })
  @all.size - 1
}

pub fn Modules.child(self, parent: ModuleId, name: Str) -> ModuleId? {
  @all[parent].children.get(name)
}

pub fn Modules.scope(self, module: ModuleId) -> ScopeId? { @all[module].scope }

// Returns the folder that a relative import starts from.
pub fn Modules.above(self, importer: ScopeId, dots: Size) -> ModuleId? {
  var folder = @folders[importer]
  for _ in 1..dots { folder = try @all[folder].parent }
  folder
}

// Finds the first name of an absolute import. The real search path isn't known, so this tries the
// importer's folder and those above it, each with its lib/, and then any other folder.
pub fn Modules.find(self, importer: ScopeId, name: Str) -> ModuleId? {
  // A board may keep a copy of asyncio in lib/, but the catalog knows better what it does.
  known = library.find_module(name)
  if known?.text() is some("asyncio" | "time") { return none }

  var next: ModuleId? = @folders[importer]
  while next is some(folder) {
    in_lib = if @child(folder, "lib") is some(lib) { @child(lib, name) } else { none }
    if (@child(folder, name) else in_lib) is some(found) {
      // Neither a package's own file nor a bare folder hides a library.
      if known is none or (not @is_package(folder) and @scope(found) is not none) { return found }
    }

    next = @all[folder].parent
  }

  if known is not none { return none }
  for id, module in @all {
    if not @is_package(id) and module.children.get(name) is some(found) { return found }
  }

  none
}

fn Modules.is_package(self, id: ModuleId) -> Bool { @all[id].is_folder and @scope(id) is not none }

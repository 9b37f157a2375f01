// Says which of the given files an import names.
import ./library
import ./program { Program }
import ./syntax { ScopeId }

pub type ModuleId = Size

// A file or a folder. `scope` is none for a folder that has no __init__.py.
data Module { parent: ModuleId?, children: Map<Text, ModuleId>, scope: ScopeId?, is_folder: Bool }

// The first module is the folder that all the paths start from. `folders` has the folder of each
// file, by the file's scope.
pub type Modules { all: List<Module>, folders: Map<ScopeId, ModuleId> }

pub fn Modules.of(program: Program) -> Modules {
  root = Module { parent: none, children: Map(), scope: none, is_folder: true }
  var modules = Modules { all: [root], folders: Map() }
  for file in program.files {
    var path = file.name.trim_suffix(".py").split('/').filter(part => part is not "" | ".")
    stem = path.pop() else ""
    var folder: ModuleId = 0
    for part in path {
      folder = modules.add_child(folder, part)
      modules.all[folder].is_folder = true
    }

    module = if stem == "__init__" { folder } else { modules.add_child(folder, stem) }
    modules.all[module].scope = file.module
    modules.folders[file.module] = folder
  }

  modules
}

fn Modules.add_child(edit self, parent: ModuleId, name: Str) -> ModuleId {
  if @child(parent, name) is some(known) { return known }
  @all[parent].children[name] = @all.size
  @all.push(Module { parent, children: Map(), scope: none, is_folder: false })
  @all.size - 1
}

pub fn Modules.child(self, parent: ModuleId, name: Str) -> ModuleId? {
  @all[parent].children.get(name)
}

pub fn Modules.scope(self, module: ModuleId) -> ScopeId? { @all[module].scope }

// Returns the folder that a relative import starts from.
pub fn Modules.above(self, importer: ScopeId, dots: Size) -> ModuleId? {
  var folder = @folders[importer]
  for _ in 1..dots { folder = try @all[folder].parent }
  folder
}

// Finds the first name of an absolute import, unless that's a library's.
pub fn Modules.find(self, importer: ScopeId, name: Str) -> ModuleId? {
  if is_always_library(name) { return none }
  nearby = @nearby(importer, name)
  if library.find_module(name) is none { return nearby.first() else @anywhere(name) }

  // Neither a package's own file nor a bare folder hides a library.
  nearby.first_where(found => {
    @scope(found) is not none and not (@all[found].parent is some(folder) and @is_package(folder))
  })
}

// Finds another module of hers that has the library's name, and may be what she meant by it.
pub fn Modules.namesake(self, importer: ScopeId, known: library.Name) -> ModuleId? {
  name = known.text()
  if is_always_library(name) or name.contains(".") { return none }
  @nearby(importer, name).first_where(found => @scope(found) != importer) else @anywhere(name)
}

// A board may keep a copy of asyncio in lib/, but the catalog knows better what it does.
fn is_always_library(name: Str) -> Bool {
  library.find_module(name)?.text() is some("asyncio" | "time")
}

// The real search path isn't known, so this tries the importer's folder and those above it, each
// with its lib/. The nearest comes first.
fn Modules.nearby(self, importer: ScopeId, name: Str) -> List<ModuleId> {
  var nearby = List<ModuleId>(), next: ModuleId? = @folders[importer]
  while next is some(folder) {
    in_lib = if @child(folder, "lib") is some(lib) { @child(lib, name) } else { none }
    if (@child(folder, name) else in_lib) is some(found) { nearby.push(found) }
    next = @all[folder].parent
  }

  nearby
}

fn Modules.anywhere(self, name: Str) -> ModuleId? {
  for id, module in @all {
    if not @is_package(id) and module.children.get(name) is some(found) { return found }
  }

  none
}

fn Modules.is_package(self, id: ModuleId) -> Bool { @all[id].is_folder and @scope(id) is not none }

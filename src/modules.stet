// Says which of the given files an import names.
import ./library
import ./program { Program }
import ./syntax { ScopeId }

pub type ModuleId = Size

// A file or a folder. `scope` is none for a folder that has no __init__.py.
data Module { parent: ModuleId?, children: Map<Text, ModuleId>, scope: ScopeId?, is_folder: Bool }

// The first module is the folder that all the paths start from. `folders` has the folder of each
// file, by the file's scope.
pub type Modules { all: List<Module>, folders: Map<ScopeId, ModuleId> }

pub fn Modules.of(program: Program) -> Modules {
  root = Module { parent: none, children: Map(), scope: none, is_folder: true }
  var modules = Modules { all: [root], folders: Map() }
  for file in program.files {
    var path = parts_of(file.name.trim_suffix(".py"))
    stem = path.pop() else ""
    folder = modules.add_folder(path)
    module = if stem == "__init__" { folder } else { modules.add_child(folder, stem) }
    modules.all[module].scope = file.module
    modules.folders[file.module] = folder
  }

  for alias in program.aliases {
    folder = modules.descend(0, parts_of(alias.folder)) else continue
    var path = parts_of(alias.name)
    name = path.pop() else continue
    parent = modules.add_folder(path)
    _ = modules.all[parent].children.get_or_insert(name, folder)
  }

  modules
}

fn parts_of(path: Str) -> List<Text> {
  path.split('/').filter(part => part is not "" | ".").map(part => "{part}")
}

fn Modules.add_folder(edit self, path: [Text]) -> ModuleId {
  var folder: ModuleId = 0
  for part in path {
    folder = @add_child(folder, part)
    @all[folder].is_folder = true
  }

  folder
}

fn Modules.add_child(edit self, parent: ModuleId, name: Str) -> ModuleId {
  if @child(parent, name) is some(known) { return known }
  @all[parent].children[name] = @all.size
  @all.push(Module { parent, children: Map(), scope: none, is_folder: false })
  @all.size - 1
}

pub fn Modules.child(self, parent: ModuleId, name: Str) -> ModuleId? {
  @all[parent].children.get(name)
}

pub fn Modules.descend(self, top: ModuleId, path: [Text]) -> ModuleId? {
  var module = top
  for name in path { module = try @child(module, name) }
  module
}

pub fn Modules.scope(self, module: ModuleId) -> ScopeId? { @all[module].scope }

// Returns the files that importing `path` below the module runs, which include its packages'.
pub fn Modules.run_by_import(self, top: ModuleId, path: [Text]) -> List<ScopeId> {
  var deepest = top
  for name in path { deepest = @child(deepest, name) else break }

  var files = List<ScopeId>(), next: ModuleId? = deepest
  while next is some(module) {
    if @scope(module) is some(file) { files.push(file) }
    next = @all[module].parent
  }

  files
}

// Returns the folder that a relative import starts from.
pub fn Modules.above(self, importer: ScopeId, dots: Size) -> ModuleId? {
  var folder = @folders[importer]
  for _ in 1..dots { folder = try @all[folder].parent }
  folder
}

// Finds what the first name of an absolute import may be, unless that's a library's.
pub fn Modules.find(self, importer: ScopeId, name: Str) -> List<ModuleId> {
  if is_always_library(name) { return [] }
  nearby = @nearby(importer, name)
  if library.find_module(name) is none { return @candidates(nearby, name) }

  // Neither a package's own file nor a bare folder hides a library.
  copies = nearby.filter(found => {
    not @is_bare(found) and not (@all[found].parent is some(folder) and @is_package(folder))
  })

  copies.first_items(1)
}

// Finds the other modules of hers that have the library's name, and may be what she meant by it.
pub fn Modules.namesakes(self, importer: ScopeId, known: library.Name) -> List<ModuleId> {
  name = known.text()
  if is_always_library(name) or name.contains(".") { return [] }
  @candidates(@nearby(importer, name).filter(found => @scope(found) != importer), name)
}

// A board stops at a bare folder, but CPython looks on for a file, and joins the folders if there's
// none. So this returns the first file and the bare folders before it, except for a folder whose
// modules a nearer one hides. If no file is nearby, any that fits may be on her path.
fn Modules.candidates(self, nearby: [ModuleId], name: Str) -> List<ModuleId> {
  var found = List<ModuleId>(), inside = Set<Text>()
  for module in nearby {
    if not @is_bare(module) { return found + [module] }
    if @is_hidden(module, inside) { continue }
    found.push(module)
    inside.extend(@all[module].children.keys())
  }

  found + @anywhere(name).filter(module => not @is_hidden(module, inside))
}

fn Modules.is_hidden(self, module: ModuleId, nearer: Set<Text>) -> Bool {
  @is_bare(module) and @all[module].children.any((child, _) => nearer.has(child))
}

// A board may keep a copy of asyncio in lib/, but the catalog knows better what it does.
fn is_always_library(name: Str) -> Bool {
  library.find_module(name)?.text() is some("asyncio" | "time")
}

// The real search path isn't known, so this tries the importer's folder and those above it, each
// with its lib/. The nearest comes first.
fn Modules.nearby(self, importer: ScopeId, name: Str) -> List<ModuleId> {
  var nearby = List<ModuleId>(), next: ModuleId? = @folders[importer]
  while next is some(folder) {
    if @child(folder, name) is some(found) { nearby.push(found) }
    if @child(folder, "lib") is some(lib) and @child(lib, name) is some(found) {
      nearby.push(found)
    }

    next = @all[folder].parent
  }

  nearby
}

fn Modules.anywhere(self, name: Str) -> List<ModuleId> {
  var found = List<ModuleId>()
  for id, module in @all {
    if not @is_package(id) and module.children.get(name) is some(child) { found.push(child) }
  }

  found
}

fn Modules.is_bare(self, id: ModuleId) -> Bool { @scope(id) is none }

fn Modules.is_package(self, id: ModuleId) -> Bool { @all[id].is_folder and @scope(id) is not none }

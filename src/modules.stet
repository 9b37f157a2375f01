// Says which of the given files an import names.
import graph
import ./library
import ./program { Alias, Program }
import ./syntax { ScopeId }

pub type ModuleId = Size

// A file or a folder. `scope` is none for a folder that has no __init__.py. The first parent is the
// folder that it's really in, and the others have links to it.
data Module {
  parents: List<ModuleId>,
  children: Map<Text, ModuleId> = Map(),  // by the names that an import can use
  scope: ScopeId? = none,
  is_folder: Bool = false,
}

// The first module is the folder that all the places start from. `folders` has the folders of each
// file, by the file's scope.
pub type Modules {
  all: List<Module>,
  contents: Map<(ModuleId, Text), ModuleId> = Map(),  // what's really in each folder
  folders: Map<ScopeId, List<ModuleId>> = Map(),
}

// It goes by sorted places, so that the order of her paths makes no difference.
pub fn Modules.of(program: Program) -> Modules {
  var modules = Modules { all: [Module { parents: [], is_folder: true }] }

  // The working folder and those above it can only be imported if one of her paths names them.
  _ = modules.add_folder(parts_of(program.home))
  for edit folder in modules.all { folder.children.clear() }

  for place in program.places.keys().sorted() { modules.add_file(place, program.places[place]) }
  for alias in program.aliases.sorted_by(each => parts_of(each.name)) { modules.add_alias(alias) }

  modules
}

fn parts_of(path: Str) -> List<Text> {
  path.split('/').filter(part => part is not "" | ".").map(part => "{part}")
}

// A package comes after a file of the same name, and so takes its place, as it does in Python.
fn Modules.add_file(edit self, place: Str, scope: ScopeId) {
  var path = parts_of(place.trim_suffix(".py"))
  stem = path.pop() else ""
  folder = @add_folder(path)
  module = if stem == "__init__" { folder } else { @add_child(folder, stem) }
  if module != folder { @all[folder].children[stem] = module }
  @all[module].scope = scope
  @folders.get_or_insert(scope, []).push(folder)
}

fn Modules.add_alias(edit self, alias: Alias) {
  var folder: ModuleId = 0, path = parts_of(alias.name)
  for part in parts_of(alias.folder) { folder = @contents.get((folder, part)) else return }

  name = path.pop() else return
  if name == ".." { return }
  parent = @add_folder(path)
  _ = @all[parent].children.get_or_insert(name, folder)
  @all[folder].parents.push_unique(parent)
}

fn Modules.add_folder(edit self, path: [Text]) -> ModuleId {
  var folder: ModuleId = 0
  for part in path {
    folder = if part == ".." {
      @all[folder].parents.first() else folder
    } else {
      @add_child(folder, part)
    }

    @all[folder].is_folder = true
  }

  folder
}

fn Modules.add_child(edit self, parent: ModuleId, name: Text) -> ModuleId {
  if (@contents.get((parent, name)) else @child(parent, name)) is some(known) { return known }
  @contents[(parent, name)] = @all.size
  @all[parent].children[name] = @all.size
  @all.push(Module { parents: [parent] })
  @all.size - 1
}

pub fn Modules.child(self, parent: ModuleId, name: Str) -> ModuleId? {
  @all[parent].children.get(name)
}

pub fn Modules.descend(self, top: ModuleId, path: [Text]) -> ModuleId? {
  var module = top
  for name in path { module = try @child(module, name) }
  module
}

pub fn Modules.scope(self, module: ModuleId) -> ScopeId? { @all[module].scope }

// Returns the files that importing `path` below the module runs, which include its packages'.
pub fn Modules.run_by_import(self, top: ModuleId, path: [Text]) -> List<ScopeId> {
  var deepest = top
  for name in path { deepest = @child(deepest, name) else break }

  graph.reachable([deepest], module => @all[module].parents).filter_map(module => @scope(module))
}

// Returns the folders that a relative import may start from, if anything in them was given.
pub fn Modules.above(self, importer: ScopeId, dots: Size) -> List<ModuleId> {
  var folders = Set.of(@folders[importer])
  for _ in 1..dots {
    folders = Set.of(folders.keys().flat_map(folder => @all[folder].parents))
  }

  folders.keys().filter(folder => @is_package(folder) or not @all[folder].children.is_empty())
}

// Finds what the first name of an absolute import may be, unless that's a library's.
pub fn Modules.find(self, importer: ScopeId, name: Str) -> List<ModuleId> {
  if is_always_library(name) { return [] }
  if library.find_module(name) is none {
    return @candidates(@nearby(importer, name, _ => true), name)
  }

  // Neither a package's own file nor a bare folder hides a library.
  @nearby(importer, name, found => {
    not @is_bare(found) and not @all[found].parents.all(folder => @is_package(folder))
  })
}

// Finds the other modules of hers that have the library's name, and may be what she meant by it.
pub fn Modules.namesakes(self, importer: ScopeId, known: library.Name) -> List<ModuleId> {
  name = known.text()
  if is_always_library(name) or name.contains(".") { return [] }
  @candidates(@nearby(importer, name, found => @scope(found) != importer), name)
}

// A board stops at a bare folder, but CPython looks on for a file, and joins the folders if there's
// none. So this keeps the bare folders too, except for one whose modules a nearer one hides. If no
// file is nearby, any that fits may be on her path.
fn Modules.candidates(self, nearby: [ModuleId], name: Str) -> List<ModuleId> {
  var found = List<ModuleId>(), inside = Set<Text>()
  for module in nearby {
    if @is_hidden(module, inside) { continue }
    found.push(module)
    inside.extend(@all[module].children.keys())
  }

  if found.any(module => not @is_bare(module)) { return found }
  found + @anywhere(name).filter(module => not @is_hidden(module, inside))
}

fn Modules.is_hidden(self, module: ModuleId, nearer: Set<Text>) -> Bool {
  @is_bare(module) and @all[module].children.any((child, _) => nearer.has(child))
}

// A board may keep a copy of asyncio in lib/, but the catalog knows better what it does.
fn is_always_library(name: Str) -> Bool {
  library.find_module(name)?.text() is some("asyncio" | "time")
}

// The real search path isn't known, so this tries the importer's folder and those above it, each
// with its lib/, as far as the first file on each way up. The nearest comes first.
fn Modules.nearby(
  self,
  importer: ScopeId,
  name: Str,
  fits: fn(ModuleId) -> Bool,
) -> List<ModuleId> {
  var nearby = List<ModuleId>(), folders = copy @folders[importer], done = 0
  while folders.get(done) is some(folder) {
    done += 1
    places = [@child(folder, name), @descend(folder, ["lib", name])]
    found = places.filter_map(module => module).filter(module => fits(module))
    if found.find_where(module => not @is_bare(module)) is some(file) {
      nearby.extend(found[..file + 1])
    } else {
      nearby.extend(found)
      for parent in @all[folder].parents { folders.push_unique(parent) }
    }
  }

  nearby
}

fn Modules.anywhere(self, name: Str) -> List<ModuleId> {
  var found = List<ModuleId>()
  for id, module in @all {
    if not @is_package(id) and module.children.get(name) is some(child) { found.push(child) }
  }

  found
}

fn Modules.is_bare(self, id: ModuleId) -> Bool { @scope(id) is none }

fn Modules.is_package(self, id: ModuleId) -> Bool { @all[id].is_folder and @scope(id) is not none }

// Variables, imports and attributes.
part of facts

fn Solver.read_variable(edit self, name: Str) -> List<Value> {
  owner = @variables.owner(@program, @scope(), name)
  if @program.scopes[owner].kind is not :module { return @watch(:variable(owner, name)) }

  values = @read_global(owner, name)
  if @variables.is_bound_in(owner, name) { return values }
  if @facts.boots.get(owner) is some(boot) and @variables.is_bound_in(boot, name) { return values }
  builtin = library.find("builtins.{name}") else return values
  values + [:library(builtin)]
}

// Follows `from other import *` too, as far as it leads, and what boot.py and main.py share.
fn Solver.read_global(edit self, module: ScopeId, name: Str) -> List<Value> {
  var values = List<Value>(), modules: List<ScopeId> = [module], done = 0
  while modules.get(done) is some(scope) {
    done += 1
    values.append(@watch(:variable(scope, name)))
    for other in @sharers(scope, name) { modules.push_unique(other) }
    for source in @watch(:star_imports(scope)) {
      own: List<ModuleId> = match source {
        :module(id) => [id]
        :library(known) => @modules.namesakes(scope, known)
        else => []
      }

      for other in own.filter_map(id => @modules.scope(id)) { modules.push_unique(other) }
      if source is :library(known) and known.member(name) is some(found) {
        values.push(:library(found))
      }
    }
  }

  if not modules.any(scope => @is_set(:replaced_globals(scope))) { return values }
  values + values.filter_map(value => @replacement_for(value))
}

// A file that wasn't given may replace any of the importer's globals.
fn Solver.import_all(edit self, sources: [Value]) {
  @store(:star_imports(@scope()), sources)
  is_seen = sources.any(source => {
    source is :library(_) or (source is :module(id) and @modules.scope(id) is not none)
  })

  if is_seen { return }

  // Python's parser also lets such an import stand in a class's body.
  is_class = @program.scopes[@scope()].kind is :class_body
  @set_flag(if is_class { :tampered_fields(@scope()) } else { :replaced_globals(@scope()) })
}

fn Solver.import_module(edit self, dots: Size, path: [Text]) {
  @add_effect(:may_raise)
  found = @resolve_import(@program.file_of(@scope()).module, dots, path)
  if not found.is_empty() { return @give(found) }
  _ = @facts.unseen_modules.add(".".repeat(dots) + path.join("."))
  @give([:unknown])
}

fn Solver.find_imported(edit self) {
  for id, node in @program.nodes {
    if node.shape is not :imported(_, _, _) | :attribute(_, _) { continue }
    for value in @facts.values(id).keys() {
      :module(module) = value else continue
      if @modules.scope(module) is some(scope) { _ = @facts.imported.add(scope) }
      match node.shape {
        :imported(_, _, below) => @note_import(id, module, below)
        :attribute(from, _) if @program.nodes[from].shape is :imported(_, _, _) =>
          @note_import(from, module, [])
        else => {}
      }
    }
  }
}

fn Solver.note_import(edit self, node: NodeId, module: ModuleId, below: [Text]) {
  @facts.imports.get_or_insert(node, Set()).extend(@modules.run_by_import(module, below))
}

// A board goes on from boot.py to main.py, and an imported file to its importer. A file may also
// import another of hers once it has got going.
fn Solver.find_handing_on(edit self) {
  @facts.handing_on = @facts.imported
  for file in @program.files {
    if file.name.split('/').last() is some("boot.py") { _ = @facts.handing_on.add(file.module) }
  }

  var going = Set<ScopeId>()
  for id, node in @program.nodes {
    if @program.scopes[node.scope].kind is not :module { continue }
    if @facts.effects_of(id).any(effect => effect is :runs(_, _) | :runs_main | :runs_forever) {
      _ = going.add(node.scope)
    }

    is_own_import =
      node.shape is :imported(_, _, _) and @facts.values(id).any(value => value is :module(_))
    if is_own_import and going.has(node.scope) { _ = @facts.handing_on.add(node.scope) }
  }
}

// A run of the event loop under `if __name__ == "__main__":` only happens if its file is the
// script.
fn Solver.find_script_runs(edit self) {
  var imports = Map<ScopeId, List<NodeId>>()
  for id, node in @program.nodes {
    if node.shape is :imported(_, _, _) { imports.get_or_insert(@file_at(id), []).push(id) }
  }

  for node in @program.script_only {
    if not @facts.effects_of(node).any(effect => effect is :runs_main | :runs_forever) { continue }
    var scripts: List<ScopeId> = [@file_at(node)]
    if @facts.boots.get(scripts[0]) is some(boot) { scripts.push(boot) }
    @facts.script_runs[node] = graph.reachable(scripts, file => {
      own = imports.get(file) else return []
      running = own.filter(each => scripts.has(file) or not @program.script_only.has(each))
      running.flat_map(each => @files_run_by(each))
    })
  }
}

// An import of a library may really be of her own file of that name.
fn Solver.files_run_by(self, node: NodeId) -> List<ScopeId> {
  namesakes = @facts.values(node).keys().flat_map(value => {
    if value is :library(known) { @modules.namesakes(@file_at(node), known) } else { [] }
  })

  (@facts.imports.get(node)?.keys() else []) + namesakes.filter_map(each => @modules.scope(each))
}

fn Solver.file_at(self, node: NodeId) -> ScopeId {
  @program.file_of(@program.nodes[node].scope).module
}

// Returns the files' scopes, each after those that it imports, and otherwise by their places.
fn Solver.import_order(self) -> List<ScopeId> {
  var imports = List.filled(@program.scopes.size, List<Int>())
  for node in @program.nodes {
    importer = @program.file_of(node.scope).module
    files = if node.shape is :attribute(owner, name) {
      @files_imported(@program.nodes[owner], [name])
    } else {
      @files_imported(node, [])
    }

    for file in files { imports[importer].push(file) }
  }

  by_place = @program.places.keys().sorted().map(place => Int(@program.places[place]))

  // allow(slow-guard): it's one pass over the files
  graph.Graph.of_lists(imports).postorder(by_place).map(file => ScopeId(file))
}

// `members` has the name that a `from` takes out of the module, which may be a file too.
fn Solver.files_imported(self, node: Node, members: [Text]) -> List<ScopeId> {
  :imported(dots, path, below) = node.shape else return []
  rest = below + members
  @resolve_import(@program.file_of(node.scope).module, dots, path).flat_map(value => {
    if value is :module(module) { @modules.run_by_import(module, rest) } else { [] }
  })
}

fn Solver.resolve_import(self, importer: ScopeId, dots: Size, path: [Text]) -> List<Value> {
  if dots > 0 { return @submodules(@modules.above(importer, dots), path) }
  own = @modules.find(importer, path[0])
  if not own.is_empty() { return @submodules(own, path[1..]) }

  top = library.find_module(path[0]) else return []
  var known = top
  for name in path[1..] {
    known = known.member(name) else return @submodules(@modules.namesakes(importer, top), path[1..])
  }

  [:library(known)]
}

// A name that the catalog doesn't have may be in a module of hers that's named like the library.
fn Solver.library_member(edit self, known: library.Name, name: Str) -> List<Value> {
  if known.member(name) is some(found) { return [:library(found)] }
  var values = List<Value>(), is_hers = false
  for own in @modules.namesakes(@program.file_of(@scope()).module, known) {
    values.append(@member(:module(own), name))
    is_hers = is_hers
      or @modules.child(own, name) is not none
      or (@modules.scope(own) is some(scope) and @variables.is_bound_in(scope, name))
  }

  if is_hers { values } else { values + [:unknown] }
}

fn Solver.submodules(self, tops: [ModuleId], path: [Text]) -> List<Value> {
  tops.filter_map(top => @modules.descend(top, path)).map(module => Value.module(module))
}

fn library_value(name: library.Name?) -> Value {
  if name is some(known) { :library(known) } else { :unknown }
}

fn Solver.member(edit self, owner: Value, name: Str) -> List<Value> {
  match owner {
    :module(id) => {
      var values = if @modules.scope(id) is some(scope) { @read_global(scope, name) } else { [] }
      if @modules.child(id, name) is some(child) { values.push(:module(child)) }
      values
    }
    :class(class) if @is_enum(class) => @class_member(class, name, owner).map(value => {
      if value.is_number_or_text() { Value.unknown } else { value }
    })
    :class(class) => @class_member(class, name, owner)
    :instance(class) => @watch(:field(class, name)) + @class_member(class, name, owner)
    :collection(site) => [:collection_method(site, collection_action(name))]
    :queue(site) => if queue_action(name) is some(action) {
      [:queue_method(site, action)]
    } else {
      []
    }
    :task(_) => [library_value(library.find("asyncio.Task().{name}"))]
    :parents(method) => @inherited_member(method, name)
    :library(known) => @library_member(known, name)

    // A variable often starts as None, and is given its object before it's used.
    :nothing => []
    else => {
      // Reading a sensor's property can raise.
      @add_effect(:may_raise)
      if name is "send" | "throw" | "close" | "cancel" | "__await__" { @mark_started(owner) }
      if owner is :generator(generator) and name is "send" | "throw" | "close" | "__next__" {
        _ = @resume(generator, :yielded)
      }

      [:unknown]
    }
  }
}

fn Solver.set_member(edit self, owner: Value, name: Str, values: [Value]) {
  match owner {
    :module(id) => if @modules.scope(id) is some(scope) { @store(:variable(scope, name), values) }
    :class(class) => @store(:variable(class, name), values)
    :instance(class) => @set_field(class, name, values)
    :nothing => {}
    else => {
      @add_effect(:may_raise)
      @escape(values)
    }
  }
}

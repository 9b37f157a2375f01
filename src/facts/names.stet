// Variables, imports and attributes.
part of facts

fn Solver.read_variable(edit self, name: Str) -> List<Value> {
  owner = @variables.owner(@program, @scope(), name)
  if @program.scopes[owner].kind is not :module { return @watch(:variable(owner, name)) }

  values = @read_global(owner, name)
  if @variables.is_bound_in(owner, name) { return values }
  if @facts.loading.boots.get(owner) is some(boot) and @variables.is_bound_in(boot, name) {
    return values
  }

  builtin = library.find("builtins.{name}") else return values
  values + [:library(builtin)]
}

// Follows `from other import *` too, as far as it leads, and what boot.py and main.py share.
fn Solver.read_global(edit self, module: ScopeId, name: Str) -> List<Value> {
  var values = List<Value>(), modules: List<ScopeId> = [module], done = 0
  while modules.get(done) is some(scope) {
    done += 1
    values.append(@watch(:variable(scope, name)))
    for other in @sharers(scope, name) { modules.push_unique(other) }
    for source in @watch(:star_imports(scope)) {
      own: List<ModuleId> = match source {
        :module(id) => [id]
        :library(known) => @facts.loading.modules.namesakes(scope, known)
        else => []
      }

      for other in own.filter_map(id => @facts.loading.modules.scope(id)) {
        modules.push_unique(other)
      }

      if source is :library(known) and known.member(name) is some(found) {
        values.push(:library(found))
      }
    }
  }

  if not modules.any(scope => @is_set(:replaced_globals(scope))) { return values }
  values + values.filter_map(value => @replacement_for(value))
}

// A file that wasn't given may replace any of the importer's globals.
fn Solver.import_all(edit self, sources: [Value]) {
  @store(:star_imports(@scope()), sources)
  is_seen = sources.any(source => {
    source is :library(_)
      or (source is :module(id) and @facts.loading.modules.scope(id) is not none)
  })

  if is_seen { return }

  // Python's parser also lets such an import stand in a class's body.
  is_class = @program.scopes[@scope()].kind is :class_body
  @set_flag(if is_class { :tampered_fields(@scope()) } else { :replaced_globals(@scope()) })
}

fn Solver.import_module(edit self, dots: Size, path: [Text]) {
  @add_effect(:may_raise)
  found = @facts.loading.resolve(@program.file_of(@scope()).module, dots, path)
  if not found.is_empty() { return @give(found) }
  _ = @facts.unseen_modules.add(".".repeat(dots) + path.join("."))
  @give([:unknown])
}

// A name that the catalog doesn't have may be in a module of hers that's named like the library.
fn Solver.library_member(edit self, known: library.Name, name: Str) -> List<Value> {
  if known.member(name) is some(found) { return [:library(found)] }
  var values = List<Value>(), is_hers = false
  for own in @facts.loading.modules.namesakes(@program.file_of(@scope()).module, known) {
    values.append(@member(:module(own), name))
    is_hers = is_hers
      or @facts.loading.modules.child(own, name) is not none
      or (@facts.loading.modules.scope(own) is some(scope) and @variables.is_bound_in(scope, name))
  }

  if is_hers { values } else { values + [:unknown] }
}

fn library_value(name: library.Name?) -> Value {
  if name is some(known) { :library(known) } else { :unknown }
}

fn Solver.member(edit self, owner: Value, name: Str) -> List<Value> {
  match owner {
    :module(id) => {
      var values = if @facts.loading.modules.scope(id) is some(scope) {
        @read_global(scope, name)
      } else {
        []
      }

      if @facts.loading.modules.child(id, name) is some(child) { values.push(:module(child)) }
      values
    }
    :class(class) if @is_enum(class) => @class_member(class, name, owner).map(value => {
      if value.is_number_or_text() { Value.unknown } else { value }
    })
    :class(class) => @class_member(class, name, owner)
    :instance(class) => @watch(:field(class, name)) + @class_member(class, name, owner)
    :collection(site) => [:collection_method(site, collection_action(name))]
    :queue(site) => if queue_action(name) is some(action) {
      [:queue_method(site, action)]
    } else {
      []
    }
    :task(_) => [library_value(library.find("asyncio.Task().{name}"))]
    :parents(method) => @inherited_member(method, name)
    :library(known) => @library_member(known, name)

    // A variable often starts as None, and is given its object before it's used.
    :nothing => []
    else => {
      // Reading a sensor's property can raise.
      @add_effect(:may_raise)
      if name is "send" | "throw" | "close" | "cancel" | "__await__" { @mark_started(owner) }
      if owner is :generator(generator) and name is "send" | "throw" | "close" | "__next__" {
        _ = @resume(generator, :yielded)
      }

      [:unknown]
    }
  }
}

fn Solver.set_member(edit self, owner: Value, name: Str, values: [Value]) {
  match owner {
    :module(id) => if @facts.loading.modules.scope(id) is some(scope) {
      @store(:variable(scope, name), values)
    }
    :class(class) => @store(:variable(class, name), values)
    :instance(class) => @set_field(class, name, values)
    :nothing => {}
    else => {
      @add_effect(:may_raise)
      @escape(values)
    }
  }
}

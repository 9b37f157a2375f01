// What an import or an attribute stands for.
part of facts

fn Solver.import_module(edit self, dots: Size, path: [Text]) {
  @add_effect(:may_raise)
  found = @facts.loading.resolve(@program.file_of(@scope()).module, dots, path)
  if not found.is_empty() { return @give(found) }
  _ = @facts.unseen_modules.add(".".repeat(dots) + path.join("."))
  @give([:unknown])
}

// A name that the catalog doesn't have may be in a module of hers that's named like the library.
fn Solver.library_member(edit self, known: library.Name, name: Str) -> List<Value> {
  if known.member(name) is some(found) { return [:library(found)] }
  var values = List<Value>(), is_hers = false
  for own in @facts.loading.modules.namesakes(@program.file_of(@scope()).module, known) {
    values.append(@member(:module(own), name))
    is_hers = is_hers
      or @facts.loading.modules.child(own, name) is not none
      or (@facts.loading.modules.scope(own) is some(scope) and @variables.is_bound_in(scope, name))
  }

  if is_hers { values } else { values + [:unknown] }
}

fn library_value(name: library.Name?) -> Value {
  if name is some(known) { :library(known) } else { :unknown }
}

fn Solver.member(edit self, owner: Value, name: Str) -> List<Value> {
  match owner {
    :module(id) => {
      var values = if @facts.loading.modules.scope(id) is some(scope) {
        @read_global(scope, name)
      } else {
        []
      }

      if @facts.loading.modules.child(id, name) is some(child) { values.push(:module(child)) }
      values
    }
    :class(class) if @is_enum(class) => @class_member(class, name, owner).map(value => {
      if value.is_number_or_text() { Value.unknown } else { value }
    })
    :class(class) => @class_member(class, name, owner)
    :instance(class) => @watch(:field(class, name)) + @class_member(class, name, owner)
    :collection(site) => [:collection_method(site, collection_action(name))]
    :queue(site) => if queue_action(name) is some(action) {
      [:queue_method(site, action)]
    } else {
      []
    }
    :task(_) => [library_value(library.find("asyncio.Task().{name}"))]
    :parents(method) => @inherited_member(method, name)
    :library(known) => @library_member(known, name)

    // A variable often starts as None, and is given its object before it's used.
    :nothing => []
    else => {
      // Reading a sensor's property can raise.
      @add_effect(:may_raise)
      if name is "send" | "throw" | "close" | "cancel" | "__await__" { @mark_started(owner) }
      if owner is :generator(generator) and name is "send" | "throw" | "close" | "__next__" {
        _ = @resume(generator, :yielded)
      }

      [:unknown]
    }
  }
}

fn Solver.set_member(edit self, owner: Value, name: Str, values: [Value]) {
  match owner {
    :module(id) => if @facts.loading.modules.scope(id) is some(scope) {
      @store(:variable(scope, name), values)
    }
    :class(class) => @store(:variable(class, name), values)
    :instance(class) => @set_field(class, name, values)
    :nothing => {}
    else => {
      @add_effect(:may_raise)
      @escape(values)
    }
  }
}

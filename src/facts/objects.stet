// Classes and their instances. All the instances of a class are one value, and share their fields.
part of facts

fn Solver.define_class(edit self, class: ScopeId) {
  @give([:class(class)])
  for base in @bases(class) {
    if base.value is :class(parent) { @store(:subclasses(parent), [:class(class)]) }
  }

  if @program.scopes[class].is_named_tuple { @define_named_tuple(class) }
  @assume_fields(class)
}

fn Solver.look_up(edit self, class: ScopeId, name: Str) -> List<Value> {
  @look_among([Base { value: :class(class), is_sure: true }], name)
}

// Looks a name up in these classes and then in their bases, depth first, as MicroPython does.
fn Solver.look_among(edit self, bases: [Base], name: Str) -> List<Value> {
  classes = bases.map(base => base.value)
  var found = List<Value>(), pending = bases.reversed(), seen = Set<Value>()
  while pending.pop() is some(Base { value: next, is_sure }) {
    if not seen.add(next) { continue }
    match next {
      :class(class) => {
        found.append(@watch(:variable(class, name)))
        if @binds(class, name) {
          // CPython asks a base's other subclasses before the base.
          if not pending.is_empty() { found.append(@first_binding(@cpython_order(classes), name)) }
          if is_sure { break }
          continue
        }

        found.append(@unnamed_fields(class, name))
        for base in reverse @bases(class) {
          pending.push(Base { value: base.value, is_sure: is_sure and base.is_sure })
        }
      }

      // What comes later may be hidden by this base, once it's known.
      :nothing => if is_sure { break }
      :library(base) if base.result()?.member(name) is some(known) => found.push(:library(known))
      :library(base) if base.role() is some(:harmless) => {}
      else => if not @field_names.has(name) and not @is_record_field(classes, name) {
        found.push(:unknown)
      }
    }
  }

  found
}

fn Solver.binds(edit self, class: ScopeId, name: Str) -> Bool {
  @variables.is_bound_in(class, name)
    or (name is "__init__" | "__new__"
      and @watch(:variable(class, name)).has(:initializer(class, none)))
}

fn Solver.first_binding(edit self, classes: [ScopeId], name: Str) -> List<Value> {
  class = classes.first_where(each => @binds(each, name)) else return []
  @watch(:variable(class, name))
}

// Returns what `receiver.name` is, given what the class has under that name.
fn Solver.bind(edit self, members: [Value], receiver: Value) -> List<Value> {
  var bound = List<Value>()
  for member in members {
    :function(function) = member else {
      match (member, receiver) {
        (:options(_), _) => {}
        (:initializer(record, none), :instance(class)) => bound.push(:initializer(record, class))
        (:tuple_maker(_), :instance(class) | :class(class)) => bound.push(:tuple_maker(class))
        else => bound.push(member)
      }

      continue
    }

    match (@program.scopes[function].kind, receiver) {
      (:class_method, :instance(class) | :class(class)) =>
        bound.push(@method(function, :class(class)))
      (:function, :instance(_)) => bound.push(@method(function, receiver))
      (:getter, :instance(_)) => {
        _ = @method(function, receiver)
        bound.append(@invoke(function))
      }
      (:getter | :setter, _) => {}
      else => bound.push(member)
    }
  }

  bound
}

fn Solver.method(edit self, function: ScopeId, receiver: Value) -> Value {
  if @has_positional(function, 0) { @pass(function, 0, [receiver]) }
  :method(function)
}

fn Solver.has_positional(self, function: ScopeId, position: Size) -> Bool {
  @program.scopes[function].parameters.get(position)?.kind is some(:positional(_))
}

fn Solver.class_member(edit self, class: ScopeId, name: Str, receiver: Value) -> List<Value> {
  members = @look_up(class, name)
  if not @is_record_field([:class(class)], name) { return @bind(members, receiver) }

  // A record copies a field's default to the object, so a function there is no method.
  members.flat_map(member => {
    is_plain = member is :function(function) and @program.scopes[function].kind is :function
    if is_plain { [member] } else { @bind([member], receiver) }
  })
}

// Returns `super().name`, for the `super()` in `method`.
fn Solver.inherited_member(edit self, method: ScopeId, name: Str) -> List<Value> {
  class = @class_of(method) else return [:unknown]
  members = @look_among(@bases(class), name)
  receivers = @watch(:variable(method, @program.scopes[method].parameters[0].name))
  var values = List<Value>()
  for receiver in receivers {
    values.append(@bind(members, receiver))

    // In CPython, a mixin's `super()` leads on to the other bases of the object's own class.
    :instance(own) | :class(own) = receiver else continue
    order = @cpython_order([:class(own)])
    if order.find(class) is some(at) {
      values.append(@bind(@first_binding(order[at + 1..], name), receiver))
    }
  }

  values
}

// Returns the class whose instance, or which itself, is this function's first argument.
fn Solver.class_of(self, function: ScopeId) -> ScopeId? {
  class = try @program.scopes[function].parent
  is_method = @program.scopes[class].kind is :class_body
    and @program.scopes[function].kind is not :static_method
    and @has_positional(function, 0)
  if is_method { class } else { none }
}

fn Solver.set_field(edit self, class: ScopeId, name: Str, values: [Value]) {
  @store(:field(class, name), values)
  @store(:awaitable_fields(class), values.filter(value => site_of(value) is not none))
  for member in @look_up(class, name) {
    if member is :function(setter) and @program.scopes[setter].kind is :setter {
      _ = @method(setter, :instance(class))
      if @has_positional(setter, 1) { @pass(setter, 1, values) }
      _ = @run(setter)
    }
  }
}

// Returns the functions of hers that are run as an object of the class is made.
fn Solver.makers(edit self, class: ScopeId) -> List<Callee> {
  var makers = List<Callee>()
  for name in ["__new__", "__init__", "__post_init__"] {
    receiver = if name == "__new__" { Value.class(class) } else { :instance(class) }
    for member in @look_up(class, name) {
      :function(function) = member else continue
      _ = @method(function, receiver)
      makers.push(Callee { function, first: 1 })
    }
  }

  makers
}

fn Solver.pass_to_class(edit self, class: ScopeId, arguments: [Argument]) {
  for maker in @argument_takers(class) { @pass_arguments(maker.function, arguments, maker.first) }

  for record in @initializers(class) { @pass_to_record(record, class, arguments) }
}

// A record passes its `__post_init__` only some of the arguments.
fn Solver.argument_takers(edit self, class: ScopeId) -> List<Callee> {
  @makers(class).filter(maker => {
    @program.scopes[maker.function].name != "__post_init__"
      or (not @is_record(class) and @records_among([:class(class)]).is_empty())
  })
}

fn Solver.run_makers(edit self, class: ScopeId) {
  @store(:made(@node), [:instance(class)])
  for maker in @makers(class) { _ = @run(maker.function) }
}

fn Solver.construct(edit self, class: ScopeId, arguments: [Argument]) {
  @give([:instance(class)])
  @pass_to_class(class, arguments)
  @run_makers(class)

  records = @initializers(class)
  for record in records { @run_record(record, arguments) }

  if not records.is_empty() { return }
  initializers = @class_member(class, "__init__", :instance(class))
  for initializer in initializers {
    if initializer is :library(name) and name.role() is some(:sets_handler) {
      @hand_to_board(name, arguments)
    } else if initializer is not :method(_) | :initializer(_, _) {
      @call_outside(arguments)
    }
  }

  // A decorator that wasn't given may keep the arguments.
  if not @variables.is_bound_in(class, "__init__") and @program.scopes[class].bases.is_empty() {
    @escape_arguments(arguments)
  }

  has_own_initializer = initializers.any(each => each is :method(_))
  if not has_own_initializer and not arguments.is_empty() { @replace_defaults(class) }
}

// An initializer that wasn't given may put its arguments in place of the class's numbers and texts.
fn Solver.replace_defaults(edit self, class: ScopeId) {
  for name in @variables.names_in(class) {
    if @watch(:variable(class, name)).any(value => value.is_number_or_text()) {
      @store(:field(class, name), [:unknown])
    }
  }
}

// An enum's members aren't the numbers or texts that they're written as.
fn Solver.is_enum(self, class: ScopeId) -> Bool {
  @program.scopes[class].bases.any(base => {
    @program.nodes[base].shape is :variable(name) | :attribute(_, name) and name is "Enum" | "Flag"
  })
}

// Returns what an argument is taken to be when nothing is known of it, going by its annotation or
// by its being a method's `self`.
fn Solver.assume_argument(edit self, function: ScopeId, position: Size) -> List<Value> {
  if position == 0 and @class_of(function) is some(class) {
    is_class = @program.scopes[function].kind is :class_method
    return @family(class).map(each => if is_class { Value.class(each) } else { :instance(each) })
  }

  @assume_annotated(@program.scopes[function].parameters[position].annotation)
}

fn Solver.assume_annotated(edit self, annotation: NodeId?) -> List<Value> {
  var values = List<Value>()
  for value in @values(annotation else return [:unknown]) {
    match value {
      :class(class) => values.append(@family(class).map(each => Value.instance(each)))
      :library(name) => values.push(library_value(name.result()))
      else => values.push(:unknown)
    }
  }

  values
}

// Returns the class and all that inherit from it.
fn Solver.family(edit self, class: ScopeId) -> List<ScopeId> {
  var family: List<ScopeId> = [class], done = 0
  while family.get(done) is some(parent) {
    done += 1
    for value in @watch(:subclasses(parent)) {
      if value is :class(child) { family.push_unique(child) }
    }
  }

  family
}

// Gives a `self` to each method that's never used on an object.
fn Solver.assume_receivers(edit self) {
  for function in 0..@program.scopes.size {
    if @class_of(function) is none { continue }
    @node = @program.scopes[function].body
    name = @program.scopes[function].parameters[0].name
    if @watch(:variable(function, name)).is_empty() { @pass(function, 0, [:unknown]) }
  }
}

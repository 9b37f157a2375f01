// A record is a dataclass or a named tuple, which is given an initializer for the fields it
// declares.
part of facts

// A field, as an argument of the initializer. `factories` are the `field` calls that make its
// default.
data Member {
  field: Field,
  is_argument: Bool,
  is_positional: Bool,
  defaults: List<Value>,
  factories: List<NodeId>,
}

// What a record's initializer takes, and the fields that it always sets.
pub data Layout {
  slots: List<Slot>,
  fields: List<Text>,
  passed_on_count: Size,
  has_factories: Bool,
  has_other_fields: Bool,
}

// A call of `dataclass` has either the class or just the options.
fn Solver.call_dataclass(edit self, arguments: [Argument]) {
  class = find_argument(arguments, 0, []) else return @give([:options(@node)])
  @make_records(@values(class), :options(@node))
}

// `decorator` is `dataclass` itself, or its options.
fn Solver.make_records(edit self, classes: [Value], decorator: Value) {
  @give(classes)
  for value in classes {
    :class(class) = value else continue
    @store(:decorators(class), [decorator])
    if decorator is :options(site) and arguments_at(@program, site).any(each => @may_freeze(each)) {
      _ = @facts.frozen.add(class)
    }

    if @flag([decorator], "init") != some(false) and not @variables.is_bound_in(class, "__init__") {
      @store(:variable(class, "__init__"), [:initializer(class, none)])
    }
  }
}

fn Solver.may_freeze(self, option: Argument) -> Bool {
  option.keyword is some("frozen" | "slots") or @is_spread(option.value)
}

// A subclass passes its arguments on to `__new__` in CPython, and to `__init__` on a board.
fn Solver.define_named_tuple(edit self, class: ScopeId) {
  _ = @facts.frozen.add(class)
  for name in ["__new__", "__init__", "_replace"] {
    @store(:variable(class, name), [:initializer(class, none)])
  }

  @store(:variable(class, "_make"), [:tuple_maker(class)])
  @store(:variable(class, "_asdict"), [:collection_method(@program.scopes[class].body, :copies)])
}

// A named tuple's fields are also the items of a collection whose site is its class's body.
fn Solver.tuple_sites(edit self, value: Value) -> List<NodeId> {
  :instance(class) = value else return []
  @records_among([:class(class)]).filter_map(record => {
    scope = @program.scopes[record]
    if scope.is_named_tuple { some(scope.body) } else { none }
  })
}

fn Solver.add_items(edit self, class: ScopeId, values: [Value]) {
  for site in @tuple_sites(:instance(class)) { @store(:items(site), values) }
}

// If a named tuple's names aren't written out, any of its items may have any name.
fn Solver.unnamed_fields(edit self, class: ScopeId, name: Str) -> List<Value> {
  scope = @program.scopes[class]
  is_unnamed = scope.is_named_tuple and scope.fields.is_empty() and not name.starts_with("_")
  if is_unnamed { @watch(:items(scope.body)) } else { [] }
}

fn is_dataclass_decorator(value: Value) -> Bool {
  value is :options(_) or (value is :library(name) and name.role() is some(:makes_dataclass))
}

// A call of `field` stands for its default. The factory's effects are moved later to where it runs.
fn Solver.describe_field(edit self) {
  @give([:options(@node)])
  if @option(@node, "default") is some(default) { @give(@values(default)) }
  if @option(@node, "default_factory") is some(factory) {
    _ = @factories.add(@node)
    @call_any(@values(factory), [])
  }
}

fn Solver.option(self, site: NodeId, name: Str) -> NodeId? {
  arguments_at(@program, site)
    .first_where(each => each.keyword is some(keyword) and keyword == name)?.value
}

// Returns an option that's written as True or False.
fn Solver.flag(self, values: [Value], name: Str) -> Bool? {
  for value in values {
    if value is :options(site)
        and @option(site, name) is some(option)
        and @program.nodes[option].shape is :constant(:integer(number)) {
      return number != 0
    }
  }

  none
}

fn Solver.is_record(edit self, class: ScopeId) -> Bool {
  @program.scopes[class].is_named_tuple or not @watch(:decorators(class)).is_empty()
}

// Returns the records among these classes and their bases, with the bases first.
fn Solver.records_among(edit self, classes: [Value]) -> List<ScopeId> {
  @cpython_order(classes).filter(class => @is_record(class)).reversed()
}

fn Solver.is_record_field(edit self, classes: [Value], name: Str) -> Bool {
  @declared_names.has(name) and @records_among(classes).any(record => {
    @program.scopes[record].fields.any(field => field.name == name and field.kind is :kept)
  })
}

// Returns none while a base has no values yet. A field that's declared again keeps its place.
fn Solver.members(edit self, record: ScopeId) -> List<Member>? {
  owners = @records_among([:class(record)])
  if owners.is_empty() { return none }

  var members = Map<Text, Member>()
  for owner in owners {
    var is_keyword_only = @flag(@watch(:decorators(owner)), "kw_only") else false
    for field in @program.scopes[owner].fields {
      if field.kind is :keywords_follow { is_keyword_only = true }
      options = if field.default is some(default) { @values(default) } else { [] }
      is_argument = field.kind is :kept | :passed_on and @flag(options, "init") != some(false)
      members[field.name] = Member {
        field,
        is_argument,
        is_positional: is_argument and not (@flag(options, "kw_only") else is_keyword_only),
        defaults: options.filter(value => value is not :options(_)),
        factories: options.filter_map(value => {
          if value is :options(site) and @factories.has(site) { some(site) } else { none }
        }),
      }
    }
  }

  members.values()
}

// Returns the records whose initializers are called as an object of the class is made.
fn Solver.initializers(edit self, class: ScopeId) -> List<ScopeId> {
  var records = List<ScopeId>()
  for name in ["__new__", "__init__"] {
    for value in @look_up(class, name) {
      if value is :initializer(record, _)
          and @program.scopes[record].is_named_tuple == (name == "__new__") {
        records.push(record)
      }
    }
  }

  records
}

// `class` is that of the object. If it's none, the first argument is the object or its class.
fn Solver.call_initializer(edit self, record: ScopeId, class: ScopeId?, arguments: [Argument]) {
  receivers: List<Value> = if class is some(own) {
    [:instance(own)]
  } else {
    @first_argument(arguments)
  }

  rest = if class is none { arguments[min(arguments.size, 1)..] } else { arguments }
  for receiver in receivers {
    :instance(own) | :class(own) = receiver else continue
    @pass_to_record(record, own, rest)
    @run_record(record, rest)
    @give([if @program.scopes[record].is_named_tuple { :instance(own) } else { :nothing }])
  }
}

fn Solver.pass_to_record(edit self, record: ScopeId, class: ScopeId, arguments: [Argument]) {
  members = @members(record) else return
  for member in members.filter(each => each.field.kind is :kept | :passed_on) {
    @set_record_member(class, members, member, member.defaults)
  }

  positional = members.filter(member => member.is_positional)
  var is_spread = false
  for at, argument in arguments {
    is_spread = is_spread or @is_spread(argument.value)
    taker = if argument.keyword is some(keyword) {
      members.first_where(each => each.field.name == keyword)
    } else {
      positional.get(at)
    }

    if is_spread and argument.keyword is none {
      @pass_to_members(record, class, @placed_count(arguments), @values(argument.value))
    } else if taker is some(member) {
      @set_record_member(class, members, member, @values(argument.value))
    } else if @program.scopes[record].is_named_tuple {
      @add_items(class, @values(argument.value))
    } else {
      // It may be for a field of a base that wasn't given.
      @call_outside([argument])
    }
  }
}

// Counts the arguments whose positions are known.
fn Solver.placed_count(self, arguments: [Argument]) -> Size {
  arguments.find_where(each => each.keyword is not none or @is_spread(each.value))
    else arguments.size
}

// Passes values that could land on any field but the first few that go by position.
fn Solver.pass_to_members(
  edit self,
  record: ScopeId,
  class: ScopeId,
  skipped: Size,
  values: [Value],
) {
  members = @members(record) else return
  @add_items(class, values)
  var position = 0
  for member in members.filter(each => each.is_argument) {
    if member.is_positional { position += 1 }
    if position > skipped or not member.is_positional {
      @set_record_member(class, members, member, values)
    }
  }
}

fn Solver.set_record_member(
  edit self,
  class: ScopeId,
  members: [Member],
  member: Member,
  given: [Value],
) {
  var values = given.filter(value => value is not :unknown)
  if given.has(:unknown) { values.append(@assume_annotated(member.field.annotation)) }
  @add_items(class, values)
  if member.field.kind is :kept { return @set_field(class, member.field.name, values) }

  // An `InitVar` goes to `__post_init__` instead.
  passed_on = members.filter(each => each.field.kind is :passed_on)
  position = passed_on.find_where(each => each.field.name == member.field.name) else return
  for method in @class_member(class, "__post_init__", :instance(class)) {
    if method is :method(function) and @has_positional(function, position + 1) {
      @pass(function, position + 1, values)
    }
  }
}

// Notes that the current node runs the factory of each field that may have no argument.
fn Solver.run_record(edit self, record: ScopeId, arguments: [Argument]) {
  for owner in @records_among([:class(record)]) { _ = @facts.called.add(owner) }

  by_position = @placed_count(arguments)
  var position = 0
  for member in @members(record) else [] {
    if member.is_positional { position += 1 }
    is_given = (member.is_positional and position <= by_position)
      or arguments.any(each => each.keyword is some(keyword) and keyword == member.field.name)
    if not is_given {
      @factory_runs.get_or_insert(@node, Set()).extend(member.factories)
    }
  }
}

// `replace` makes a new object, and gives it the other fields of the old one.
fn Solver.replace_fields(edit self, arguments: [Argument]) {
  changes = arguments[min(arguments.size, 1)..]
  for original in @first_argument(arguments) {
    if original is :instance(class) {
      @pass_to_class(class, changes)
      @run_makers(class)
      @give([original])
    } else if original is not :nothing {
      @call_outside(arguments)
      @give([:unknown])
    }
  }
}

// A record's fields can't be laid out while it has a base that nothing is known of.
fn Solver.assume_bases(edit self) {
  for class, scope in @program.scopes {
    if @facts.held_in(:decorators(class)).is_empty() { continue }
    for base in scope.bases {
      if @facts.values(base).is_empty() { @store(:node(base), [:unknown]) }
    }
  }
}

// A record that no given code makes is there for other code, which could pass it anything.
fn Solver.assume_fields(edit self, record: ScopeId) {
  if not @is_record(record) or not @has_escaped(:function(record)) { return }
  for class in @family(record) {
    if @initializers(class).has(record) { @pass_to_members(record, class, 0, [:unknown]) }
  }
}

// A factory may make another record, which has factories of its own.
fn Solver.move_factory_effects(edit self) {
  var moved = Map<NodeId, Set<Effect>>()
  for site in @factories { moved[site] = @facts.effects.swap_remove(site) else Set() }

  for node, sites in copy @factory_runs {
    if @factories.has(node) { continue }
    for site in graph.reachable(sites.keys(), each => @factory_runs.get(each)?.keys() else []) {
      @facts.effects.get_or_insert(node, Set()).add_all(moved[site])
      @add_origin(site, node)
    }
  }
}

fn Solver.find_layouts(edit self) {
  for class, scope in @program.scopes {
    if scope.kind is not :class_body { continue }
    [record] = @initializers(class) else continue
    members = @members(record) else continue
    if members.is_empty() and @program.scopes[record].is_named_tuple { continue }

    slots = members.filter(member => member.is_argument).map(member => Slot {
      name: member.field.name,
      kind: if member.is_positional { :positional(true) } else { :keyword_only },
      is_required: not @has_default(member),
      need: :anything,
    })

    always_set = members.filter(member => {
      member.field.kind is :kept and (member.is_argument or @has_default(member))
    })

    @facts.layouts[class] = Layout {
      slots: slots.sorted_by(slot => slot.kind is :keyword_only),
      fields: always_set.map(member => member.field.name),
      has_other_fields: always_set.size < members.count(member => member.field.kind is :kept),
      passed_on_count: members.count(member => member.field.kind is :passed_on),
      has_factories: members.any(member => not member.factories.is_empty()),
    }
  }
}

// A named tuple's defaults may be the items of a list whose size isn't known.
fn Solver.has_default(self, member: Member) -> Bool {
  default = member.field.default else return false
  @program.nodes[default].shape is not :next_item(_, _)
    and not (member.defaults.is_empty() and member.factories.is_empty())
}

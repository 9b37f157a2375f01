// Works out what each expression may be, and from that what each call and each `await` may do. It
// follows values through variables, arguments, results and imports, and ignores the order in which
// statements run. So a name stands for everything that's ever assigned to it.
part facts/bases
part facts/boot
part facts/callbacks
part facts/calls
part facts/connections
part facts/exceptions
part facts/globals
part facts/items
part facts/iterators
part facts/library_calls
part facts/managers
part facts/names
part facts/numbers
part facts/objects
part facts/partials
part facts/records
part facts/repeats
part facts/rounds
part facts/starting

import graph
import ./cells { Cells, CollectionAction, Flag, Place, QueueAction, Value, Written }
import ./exceptions { ExceptionKind }
import ./lengths { Length, Micros }
import ./library { Doubt, Handover, ItemUse, Role }
import ./loading { FileRuns, Loading }
import ./program { Program }
import ./signatures { Slot }
import ./syntax {
  Argument, Constant, Field, ForLoop, Handler, Node, NodeId, Operator, ScopeId, Target,
}
import ./variables { Variables }

// How a run of a function ends. It's aborted by an exception that's no `Exception`.
pub type Ending = returned | raised | yielded | aborted

// One of the things that running a node may do. A node with no effects just carries on.
pub type Effect =
  | carries_on
  | may_raise
  | runs(function: ScopeId, until: Ending)
  | pauses
  | may_pause(Doubt)
  | blocks(library.Name)
  | blocks_later(library.Name)  // hands over a blocking call as a callback
  | starts_task
  | runs_main
  | runs_forever

pub type Facts {
  pub readonly loading: Loading,
  pub readonly file_runs: FileRuns = FileRuns.new(),
  cells: Cells,
  effects: Map<NodeId, Set<Effect>> = Map(),
  called: Set<ScopeId> = Set(),
  raises_interruptions: Bool = false,
  pub readonly reraises: Set<NodeId> = Set(),  // each raises what its handler has caught

  // These have the sites of coroutines.
  started: Set<NodeId> = Set(),     // awaited, or made a task
  escaped: Set<NodeId> = Set(),     // other code may hold it
  passed_out: Set<NodeId> = Set(),  // an argument of an unknown function

  // The awaitable of a `wait_for` or of a field's factory is made at other nodes than its site.
  origins: Map<NodeId, Set<NodeId>> = Map(),
  pub readonly takers: Set<NodeId> = Set(),  // each takes an item out of a collection

  // These have the expressions that ought to be coroutines.
  to_await: Set<NodeId> = Set(),
  to_start: Set<NodeId> = Set(),

  to_call: Map<NodeId, Caller> = Map(),  // the expressions that ought to be plain functions

  // These have the scopes of classes.
  pub readonly decorated: Set<ScopeId> = Set(),        // by anything but `dataclass`
  pub readonly frozen: Set<ScopeId> = Set(),           // the records that may refuse to set a field
  pub readonly layouts: Map<ScopeId, Layout> = Map(),  // those that a record's initializer makes

  pub readonly managers: Set<ScopeId> = Set(),     // the generators that a `with` uses
  pub readonly swallowing: Set<NodeId> = Set(),    // each `leave` that can swallow an exception
  pub readonly unseen_modules: Set<Text> = Set(),  // imported, but neither given nor in the catalog
  pub readonly callbacks: Set<ScopeId> = Set(),    // what the event loop or her board is to call

  pub readonly handovers: Map<NodeId, Set<ScopeId>> = Map(),  // the callbacks that each call sets
  pub readonly main_arguments: Map<NodeId, NodeId> = Map(),   // what each run of the loop is given
}

pub fn Facts.of(program: Program) -> Facts {
  var solver = Solver.solve(program, Loading.of(program), :effects)
  solver.find_layouts()
  solver.move_factory_effects()
  solver.facts.file_runs = FileRuns.of(program, solver.facts)
  take solver.facts
}

fn Solver.solve(program: Program, take loading: Loading, round: Round) -> Solver {
  var solver = Solver {
    program,
    round,
    variables: Variables.of(program),
    facts: Facts { loading, cells: Cells.new(program.nodes.size) },
  }

  solver.queue_all()
  solver.survey()
  solver.settle()
  solver.assume_bases()
  solver.assume_receivers()
  solver.settle()

  // A function that no given code calls is there for other code, which could pass it anything.
  for id in 0..program.scopes.size {
    if not solver.facts.called.has(id) { solver.escape([:function(id)]) }
  }

  solver.settle()

  for id in 0..program.nodes.size {
    if solver.facts.values(id).is_empty() {
      solver.facts.cells.add(:node(id), solver.named_exception(id) + [:unknown])
    }
  }

  solver.settle()
  solver
}

pub fn Facts.values(self, node: NodeId) -> read Set<Value> { @cells.values_of(node) }

pub spec fn Facts.listed_values(self, node: NodeId) -> [Value] { @cells.listed_values(node) }

pub fn Facts.held_in(self, place: Place) -> List<Value> { @cells.held_in(place) }

pub fn Facts.effects_of(self, node: NodeId) -> List<Effect> { @effects.get(node)?.keys() else [] }

type Solver {
  program: read Program,
  round: Round,
  variables: Variables,
  facts: Facts,
  node: NodeId = 0,  // the one that's being evaluated
  returned: Set<NodeId> = Set(),  // what's returned, and goes nowhere else
  futures: Set<NodeId> = Set(),  // the sites of waits that go on without being awaited
  field_names: Set<Text> = Set(),  // the attributes that are assigned anywhere
  unpacked: Set<NodeId> = Set(),  // the items whose first has a node of its own
  handler_names: Set<(ScopeId, Text)> = Set(),  // what each `except ... as` sets
  own_names: Map<ScopeId, Definitions> = Map(),  // what each main.py doesn't share with its boot.py

  declared_names: Set<Text> = Set(),               // the fields that any class declares
  factories: Set<NodeId> = Set(),                  // the calls of `field` that have a factory
  factory_runs: Map<NodeId, Set<NodeId>> = Map(),  // those that each node runs

  sleeps: Map<(NodeId, library.Name), Set<NodeId?>> = Map(),  // the arguments that each may get
  iterating: Set<NodeId> = Set(),  // each runs something for an item at a time
  lazy: Set<NodeId> = Set(),  // the sites of generator expressions, `map` and the like
  draws: Map<NodeId, Set<NodeId>> = Map(),  // those whose items each node may ask for
}

// What's assumed of a class before its bases are known isn't taken back. So the files take their
// turns in an order of their own, and not in that of her paths.
fn Solver.queue_all(edit self) {
  var ranks = Map<ScopeId, Size>()
  for rank, file in @facts.loading.order { ranks[file] = rank }
  @facts.cells.start(@program.nodes.map(node => ranks[@program.file_of(node.scope).module]))
}

fn Solver.survey(edit self) {
  @find_returned()
  @find_own_names()
  for scope in @program.scopes {
    @declared_names.extend(scope.fields.map(field => field.name))
  }

  for node in @program.nodes {
    if node.shape is :assign(:attribute(_, name), _) { _ = @field_names.add(name) }
    if node.shape is :first_part(items) { _ = @unpacked.add(items) }
    if @drops_exception(node) { @store(:catches(node.scope), every_special()) }
    :try_except(_, handlers, _) = node.shape else continue
    @store(:catches(node.scope), [:exception(:ordinary)])
    for handler in handlers {
      if handler.name is some(name) { _ = @handler_names.add((node.scope, name)) }
    }
  }
}

fn Solver.settle(edit self) {
  while @facts.cells.next_queued() is some(node) {
    @node = node
    @evaluate()
    @finish_node()
  }
}

fn Solver.watch(edit self, place: Place) -> List<Value> { @facts.cells.watch(place, @node) }

fn Solver.values(edit self, node: NodeId) -> List<Value> { @watch(:node(node)) }

fn Solver.store(edit self, place: Place, values: [Value]) {
  if @blurs_numbers(place) {
    @facts.cells.add(place, values.map(value => blurred(value)))
  } else {
    @facts.cells.add(place, values)
  }
}

fn Solver.is_set(edit self, flag: Flag) -> Bool { @facts.cells.watch_flag(flag, @node) }

fn Solver.set_flag(edit self, flag: Flag) { @facts.cells.set_flag(flag) }

// Adds to the values of the current node.
fn Solver.give(edit self, values: [Value]) { @store(:node(@node), values) }

fn Solver.add_effect(edit self, effect: Effect) {
  _ = @facts.effects.get_or_insert(@node, Set()).add(effect)
}

fn Solver.scope(self) -> ScopeId { @program.nodes[@node].scope }

fn Solver.evaluate(edit self) {
  match @program.nodes[@node].shape {
    :constant(constant) => @give([@value_of(constant)])
    :variable(name) => @give(@read_variable(name))
    :attribute(owner, name) => {
      for value in @values(owner) { @give(@member(value, name)) }
      if @facts.values(@node).has(:unknown) { @give(@named_exception(@node)) }
    }
    :item(owner, key) => @subscript(owner, key)
    :collection(items, _) => @collect(@values_of_all(items))
    :comprehension(filler, element, kind) => {
      @collect(@values(element))
      if kind is :lazy {
        _ = @lazy.add(@node)
        @relay_endless(filler)
      }
    }
    :iterator(source, is_async) => @give(@iterators(@values(source), is_async))
    :next_item(source, is_async) => @give(@items_in(@values(source), is_async))
    :enter(manager, is_async) => for value in @values(manager) { @enter(value, is_async) }
    :leave(manager, is_async) => for value in @values(manager) { @leave(value, is_async) }
    :yielding(operand) => @yield_values(@values(operand))
    :operation(operator, operands) => @operate(operator, operands)
    :negation(_) => @give([:number])
    :call(callee, arguments) => @call_any(@values(callee), arguments)
    :decorate(decorator, decorated) => @decorate(decorator, decorated)
    :awaiting(operand) => @await_values(operand)
    :define(defined) if @program.scopes[defined].kind is :class_body => @define_class(defined)
    :define(defined) => @define_function(defined)
    :imported(dots, path, _) => @import_module(dots, path)
    :import_all(source) => @import_all(@values(source))
    :again(original) | :spread(original) => @give(@values(original))
    :first_part(items) => @take_first(items)
    :assign(target, value) => @assign(target, @values(value))
    :block(parts) => if parts.last() is some(last) { @give(@values(last)) }
    :branch(_, if_true, if_false) => @give(@values(if_true) + @values(if_false))
    :short_circuit(_, operands) => @give(@values_of_all(operands))
    :jump(:returning, value) => @store(:result(@scope()), @values(value))
    :jump(:raising, exception) => @raise(exception)
    :try_except(_, handlers, _) => for handler in handlers { @handle(handler) }
    :jump(:breaking | :continuing, _) | :suite(_) | :while_loop(_, _, _) | :for_loop(_) => {}
    :try_finally(_, _) | :with_body(_, _) | :delete(_) => {}
  }
}

// Arithmetic may raise if it's on anything but plain numbers, or may divide by zero.
fn Solver.operate(edit self, operator: Operator, operands: [NodeId]) {
  match operator {
    :equality | :identity => return @give([:number])
    :join => return @give([:text(true)])
    :format | :number_format | :unchecked | :harmless => return @give([:unknown])
    :arithmetic | :division | :other => {}
  }

  for position, operand in operands {
    for value in @values(operand) {
      is_number = value.is_number()
      may_be_zero_divisor = operator is :division and position > 0 and value is not :positive
      if not is_number or may_be_zero_divisor { @add_effect(:may_raise) }
      @give([if is_number { :number } else { :unknown }])

      // A sum or a slice of collections has their items.
      if value is :collection(_) { @give([value]) }

      // So does a slice of a named tuple.
      if operator is :other and position == 0 {
        for site in @tuple_sites(value) { @give([:collection(site)]) }
      }

      // `in` asks a generator for its items.
      if value is :generator(generator) { _ = @resume(generator, :yielded) }
      @draw_from(value)
    }
  }
}

fn Solver.assign(edit self, target: Target, values: [Value]) {
  @give(values)
  match target {
    :variable(name) => @store(:variable(@variables.owner(@program, @scope(), name), name), values)
    :attribute(owner, name) => for each in @values(owner) { @set_member(each, name, values) }
    :item(owner, _) => for each in @values(owner) { @set_item(each, values) }
  }
}

// Records that code which wasn't given has these values, and may do anything with them.
fn Solver.escape(edit self, values: [Value]) {
  for value in values {
    if site_of(value) is some(site) { _ = @facts.escaped.add(site) }
    if value is :collection(_) | :generator(_) | :partial(_) { @set_flag(:escaped(value)) }
    if value is :function(function) | :method(function) { @set_flag(:escaped(:function(function))) }
  }
}

// Does the same for a library call that never awaits a coroutine that it's given.
fn Solver.lend(edit self, values: [Value]) {
  @escape(values.filter(value => site_of(value) is none))
}

// Does the same for a builtin such as `any`, which awaits none of the items that it goes through.
fn Solver.browse(edit self, values: [Value]) {
  for value in values {
    match value {
      :collection(_) | :generator(_) => @set_flag(:browsed(value))
      :function(function) | :method(function) => @set_flag(:browsed(:function(function)))
      else => @escape([value])
    }
  }
}

fn Solver.has_escaped(edit self, value: Value) -> Bool { @is_set(:escaped(value)) }

// Lets other code have the items or the results of what it holds. Returns whether it holds this.
fn Solver.share_items(edit self, holder: Value, items: Place) -> Bool {
  has_escaped = @has_escaped(holder)
  if not has_escaped and not @is_set(:browsed(holder)) { return false }
  if has_escaped {
    @escape(@watch(items))
  } else {
    @browse(@watch(items).filter(item => site_of(item) is none))
  }

  true
}

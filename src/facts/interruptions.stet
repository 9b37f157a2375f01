// Where a cancel, a timeout or an exit may be raised without a pause, and what may catch each.
part of facts

fn every_interruption() -> List<Value> { Interruption.all.map(each => Value.interruption(each)) }

// Returns what's known of a name or an attribute that the catalog lacks, from how it's written.
fn Solver.named_interruption(self, node: NodeId) -> List<Value> {
  :variable(name) | :attribute(_, name) = @program.nodes[node].shape else return []
  Interruption.all.filter(each => each.class == name).map(each => Value.interruption(each))
}

// Returns the interruptions that these exceptions or their classes are, or inherit from.
fn Solver.interruptions_among(edit self, exceptions: [Value]) -> List<Value> {
  own = exceptions.filter_map(value => {
    if value is :class(class) | :instance(class) { some(Value.class(class)) } else { none }
  })

  bases = @cpython_order(own).flat_map(class => @bases(class).map(base => base.value))
  (exceptions + bases).filter_map(value => match value {
    :interruption(_) => some(value)
    :library(name) if name.role() is some(:interrupts_wait(kind) | :names_exception(kind)) =>
      Value.interruption(kind)
    else => none
  })
}

// Returns those that a handler for these classes, or for tuples of them, may catch.
fn Solver.caught_by(edit self, classes: [Value]) -> List<Value> {
  all = graph.reachable(classes, value => {
    if value is :collection(site) { @watch(:items(site)) } else { [] }
  })

  if all.has(:interruption(:other)) {
    every_interruption()
  } else {
    @interruptions_among(all.keys())
  }
}

fn Solver.handle(edit self, handler: Handler) {
  var caught = if handler.classes.is_empty() { every_interruption() } else { [] }
  for class in handler.classes {
    kinds = @caught_by(@values(class))
    @store(:catching(class), kinds)
    caught.append(kinds)
  }

  @store(:catches(@scope()), caught)
  if handler.name is some(name) {
    @store(:variable(@variables.owner(@program, @scope(), name), name), caught)
  }
}

fn Solver.raise(edit self, exception: NodeId) {
  values = @values(exception)
  if values.any(value => ends_pause(value)) { @facts.raises_interruptions = true }

  // The graph knows better which of the things that a handler may catch can get to it.
  shape = @program.nodes[exception].shape
  is_caught = shape is :constant(:nothing)
    or (shape is :variable(name) and @handler_names.has((@scope(), name)))
  if is_caught { _ = @facts.reraises.add(@node) }

  raised =
    @interruptions_among(values.filter(value => not (is_caught and value is :interruption(_))))
  @interrupt(raised)
  @store(:task_endings, raised.filter(value => value is :interruption(:other)))
}

// Records that the current node may raise these itself.
fn Solver.interrupt(edit self, interruptions: [Value]) {
  if interruptions.is_empty() { return }
  @store(:interrupting(@node), interruptions)
  @store(:interrupts(@routine()), interruptions)
}

// Records that it may ask for the outcome of a task that was canceled or timed out earlier.
fn Solver.pass_on_interruption(edit self) {
  @interrupt(@watch(:task_endings) + [:interruption(:cancel), :interruption(:timeout)])
}

fn Solver.routine(self) -> ScopeId { @program.routine_of(@scope()) }

fn ends_pause(value: Value) -> Bool {
  value is :library(name) and name.role() is some(:interrupts_wait(_))
}

// Whether a handler for these classes only catches a cancel or an asyncio timeout.
pub fn Facts.are_interruptions(self, classes: [NodeId]) -> Bool {
  not classes.is_empty() and classes.all(class => @values(class).all(value => ends_pause(value)))
}

// Whether the node may raise a cancel, and so perhaps a timeout, without having paused. Any may, if
// the program raises one of asyncio's own.
pub fn Facts.may_interrupt(self, node: NodeId) -> Bool {
  @raises_interruptions or @interruptions_at(node).has(:cancel)
}

// Returns those that the node or what it runs may raise.
pub fn Facts.interruptions_at(self, node: NodeId) -> List<Interruption> {
  @interruptions_in(:interrupting(node)) + @effects_of(node).flat_map(effect => {
    if effect is :runs(function, _) { @interruptions_in(:interrupts(function)) } else { [] }
  })
}

pub fn Facts.interruptions_in(self, place: Place) -> List<Interruption> {
  @held_in(place).filter_map(value => if value is :interruption(kind) { some(kind) } else { none })
}

// Is given a handler's class, or a `leave`.
pub fn Facts.may_catch(self, node: NodeId, kind: Interruption) -> Bool {
  @interruptions_in(:catching(node)).has(kind)
}

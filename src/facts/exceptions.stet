// Where a special exception may be raised without a pause, and what may catch each. The kinds and
// the terms are in src/exceptions.stet.
part of facts

fn every_special() -> List<Value> { exceptions.special.map(each => Value.exception(each)) }

// Returns what's known of a name or an attribute that the catalog lacks, from how it's written.
fn Solver.named_exception(self, node: NodeId) -> List<Value> {
  kind = exceptions.special_named(@program.nodes[node]) else return []
  [:exception(kind)]
}

// Returns the special kinds that these exceptions or their classes are, or inherit from.
fn Solver.specials_among(edit self, errors: [Value]) -> List<Value> {
  own = errors.filter_map(value => {
    if value is :class(class) | :instance(class) { some(Value.class(class)) } else { none }
  })

  bases = @cpython_order(own).flat_map(class => @bases(class).map(base => base.value))
  (errors + bases).filter_map(value => match value {
    :exception(_) => some(value)
    :library(name) if name.role() is some(:names_interruption(kind) | :names_exception(kind)) =>
      Value.exception(kind)
    else => none
  })
}

// Returns those that a handler for these classes, or for tuples of them, may catch.
fn Solver.caught_by(edit self, classes: [Value]) -> List<Value> {
  all = graph.reachable(classes, value => {
    if value is :collection(site) { @watch(:items(site)) } else { [] }
  })

  if all.has(:exception(:base)) { every_special() } else { @specials_among(all.keys()) }
}

fn Solver.handle(edit self, handler: Handler) {
  var caught = if handler.classes.is_empty() { every_special() } else { [] }
  for class in handler.classes {
    kinds = @caught_by(@values(class))
    @store(:catching(class), kinds)
    caught.append(kinds)
  }

  @store(:catches(@scope()), caught)
  if handler.name is some(name) {
    @store(:variable(@variables.owner(@program, @scope(), name), name), caught)
  }
}

fn Solver.raise(edit self, exception: NodeId) {
  values = @values(exception)
  if values.any(value => is_interruption(value)) { @facts.raises_interruptions = true }

  // The graph knows better which of the things that a handler may catch can get to it.
  shape = @program.nodes[exception].shape
  is_caught = shape is :constant(:nothing)
    or (shape is :variable(name) and @handler_names.has((@scope(), name)))
  if is_caught { _ = @facts.reraises.add(@node) }

  raised = @specials_among(values.filter(value => not (is_caught and value is :exception(_))))
  @raise_at_once(raised)
  @store(:task_endings, raised.filter(value => value is :exception(:base)))
}

// Records that the current node may raise these itself.
fn Solver.raise_at_once(edit self, kinds: [Value]) {
  if kinds.is_empty() { return }
  @store(:raised_at(@node), kinds)
  @store(:raised_in(@routine()), kinds)
}

// Records that it may ask for the outcome of a task that was canceled or timed out earlier.
fn Solver.pass_on_ending(edit self) {
  @raise_at_once(@watch(:task_endings) + [:exception(:cancel), :exception(:timeout)])
}

fn Solver.routine(self) -> ScopeId { @program.routine_of(@scope()) }

fn is_interruption(value: Value) -> Bool {
  value is :library(name) and name.role() is some(:names_interruption(_))
}

pub fn Facts.only_catches_interruptions(self, handler: Handler) -> Bool {
  not handler.classes.is_empty()
    and handler.classes.all(class => @values(class).all(value => is_interruption(value)))
}

// Whether the node may raise a cancel, and so perhaps a timeout, without having paused. Any may, if
// the program raises one of asyncio's own.
pub fn Facts.may_interrupt(self, node: NodeId) -> Bool {
  @raises_interruptions or @raised_by(node).has(:cancel)
}

// Returns the special kinds that the node or what it runs may raise.
pub fn Facts.raised_by(self, node: NodeId) -> List<ExceptionKind> {
  @exceptions_in(:raised_at(node)) + @effects_of(node).flat_map(effect => {
    if effect is :runs(function, _) { @exceptions_in(:raised_in(function)) } else { [] }
  })
}

pub fn Facts.exceptions_in(self, place: Place) -> List<ExceptionKind> {
  @held_in(place).filter_map(value => if value is :exception(kind) { some(kind) } else { none })
}

// Is given a handler's class, or a `leave`.
pub fn Facts.may_stop(self, node: NodeId, kind: ExceptionKind) -> Bool {
  @exceptions_in(:catching(node)).has(kind)
}

pub fn Facts.may_catch(self, handler: Handler, kind: ExceptionKind) -> Bool {
  handler.classes.is_empty() or handler.classes.any(class => @may_stop(class, kind))
}

// A class has to be written as one that covers this special kind, and its values have to agree.
pub fn Facts.always_catches(self, program: Program, handler: Handler, kind: ExceptionKind) -> Bool {
  handler.classes.is_empty() or handler.classes.any(class => {
    @may_stop(class, kind) and exceptions.is_written_for(program.nodes[class], kind)
  })
}

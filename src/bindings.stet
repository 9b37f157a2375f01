// Works out which variables and fields are sure to have been set, going by the order of statements.
import ./cells { Place }
import ./facts { Facts }
import ./program { Program }
import ./syntax { Handler, NodeId, ScopeId, Target }
import ./variables { Variables }

pub type Bindings {
  set_reads: Set<NodeId> = Set(),  // the variables that their own routine has set by then
  kept: Set<Place> = Set(),        // what's set by the time that other code can look
  deleted_members: Set<Text> = Set(),
}

// `loop_runs` are the calls that run the event loop. Tasks see a module's variables as they are
// there, and as they are at its end if it's imported, is a main.py's boot.py or has no such call.
pub fn Bindings.of(
  program: Program,
  facts: Facts,
  variables: Variables,
  loop_runs: Set<NodeId>,
) -> Bindings {
  var walker = Walker { program, facts, variables, loop_runs }
  walker.find_deletions()
  walker.find_captures()
  for file in program.files { walker.pending.push((file.module, Set())) }
  while walker.pending.pop() is some((scope, inherited)) { walker.walk_scope(scope, inherited) }
  take walker.bindings
}

pub fn Bindings.is_set_at(self, read: NodeId) -> Bool { @set_reads.has(read) }

// Whether a module or a class always has this variable, or a class's `__init__` sets this field.
pub fn Bindings.keeps(self, place: Place) -> Bool {
  @kept.has(place) and place is :variable(_, name) | :field(_, name) and not @is_ever_deleted(name)
}

pub fn Bindings.is_ever_deleted(self, member: Str) -> Bool { @deleted_members.has(member) }

// What's set on every route to some point. It's none where there's no route.
type Known = Set<Place>?

fn on_both(take first: Known, take second: Known) -> Known {
  var common = take first else return second
  if second is some(other) { common.retain(place => other.has(place)) }
  common
}

type Walker {
  program: read Program,
  facts: read Facts,
  variables: read Variables,
  loop_runs: read Set<NodeId>,
  bindings: Bindings = Bindings {},
  deleted: Set<Place> = Set(),                 // by a `del`, or by the end of an `except ... as`
  captured: Map<ScopeId, Set<Place>> = Map(),  // what each scope reads of the functions around it
  pending: List<(ScopeId, Set<Place>)> = [],
  scope: ScopeId = 0,
  known: Known = none,
  at_breaks: Known = none,
  at_exits: Known = none,
  caught: Set<Place> = Set(),  // the variables of the handlers that are running
}

fn Walker.variable(self, node: NodeId, name: Str) -> Place {
  :variable(@variables.owner(@program, @program.nodes[node].scope, name), name)
}

fn Walker.find_deletions(edit self) {
  for node in @program.nodes {
    if node.shape is :delete(target) {
      shape = @program.nodes[target].shape
      if shape is :variable(name) { @delete(node.scope, name) }
      if shape is :attribute(_, name) { _ = @bindings.deleted_members.add(name) }
    }

    :try_except(_, handlers, _) = node.shape else continue
    for handler in handlers {
      if handler.name is some(name) { @delete(node.scope, name) }
    }
  }
}

fn Walker.delete(edit self, user: ScopeId, name: Str) {
  owner = @variables.owner(@program, user, name)
  for scope in [owner] + @facts.loading.partners_of(owner) {
    _ = @deleted.add(:variable(scope, name))
  }
}

fn Walker.find_captures(edit self) {
  for node in @program.nodes {
    :variable(name) = node.shape else continue
    owner = @variables.owner(@program, node.scope, name)
    if @program.scopes[owner].kind is :module { continue }

    var scope = node.scope
    while scope != owner and @program.scopes[scope].parent is some(parent) {
      _ = @captured.get_or_insert(scope, Set()).add(:variable(owner, name))
      scope = parent
    }
  }
}

fn Walker.set(edit self, place: Place) {
  if not @deleted.has(place) and edit @known is some(known) { _ = known.add(place) }
}

fn Walker.walk_scope(edit self, id: ScopeId, take inherited: Set<Place>) {
  scope = @program.scopes[id]
  @scope = id
  @known = inherited
  for parameter in scope.parameters { @set(:variable(id, parameter.name)) }
  @walk(scope.body)

  is_boot = scope.kind is :module and @facts.loading.is_before_main(id)
  if @at_exits is none or @facts.file_runs.imported.has(id) or is_boot { @note_exit() }
  at_exits = @at_exits.take() else return
  for place in at_exits {
    is_kept = match place {
      :variable(owner, _) => owner == id and scope.kind is :module | :class_body
      else => scope.name == "__init__"
    }

    if is_kept { _ = @bindings.kept.add(place) }
  }
}

fn Walker.note_exit(edit self) { @at_exits = on_both(@at_exits.take(), @known) }

fn Walker.walk_all(edit self, nodes: [NodeId]) {
  for node in nodes { @walk(node) }
}

// Returns what's known after the node, if it runs with `before` known.
fn Walker.after(edit self, take before: Known, node: NodeId) -> Known {
  @known = before
  @walk(node)
  @known.take()
}

fn Walker.walk(edit self, node: NodeId) {
  known = @known else return

  match @program.nodes[node].shape {
    :constant(_) | :imported(_, _, _) | :again(_) | :first_part(_) => {}
    :variable(name) => {
      place = @variable(node, name)
      is_set = known.has(place) or @caught.has(place)
      if is_set and @class_being_made(node) is none { _ = @bindings.set_reads.add(node) }
    }
    :attribute(part, _) | :spread(part) | :import_all(part) | :negation(part) => @walk(part)
    :awaiting(part) | :comprehension(part, _, _) | :yielding(part) | :delete(part) => @walk(part)
    :iterator(part, _) | :next_item(part, _) | :enter(part, _) | :leave(part, _) => @walk(part)
    :item(first, second) | :decorate(first, second) => @walk_all([first, second])
    :block(parts) | :suite(parts) | :collection(parts, _) | :operation(_, parts) => @walk_all(parts)
    :call(callee, arguments) => {
      @walk(callee)
      for argument in arguments { @walk(argument.value) }
    }
    :assign(target, value) => @walk_assignment(node, target, value)

    // A nested function can count on what its parent has set so far.
    :define(defined) => {
      captured = @captured.get(defined)?.keys() else []
      @pending.push((defined, Set.of(captured.filter(place => known.has(place)))))
    }
    :branch(condition, if_true, if_false) => {
      @walk(condition)
      before = @known.take()
      when_true = @after(before, if_true)
      @known = on_both(when_true, @after(before, if_false))
    }
    :short_circuit(_, operands) => {
      @walk(operands[0])
      after_first = copy @known
      @walk_all(operands[1..])
      @known = after_first
    }
    :while_loop(condition, body, otherwise) => {
      @walk(condition)
      can_end = @program.nodes[condition].shape is not :constant(:integer(1))
      @walk_loop(body, if can_end { otherwise } else { none })
    }
    :for_loop(header) => {
      @walk(header.source)
      @walk_loop(header.body, header.otherwise)
    }
    :try_except(body, handlers, otherwise) => @walk_try(node, body, handlers, otherwise)
    :try_finally(body, cleanup) | :with_body(body, cleanup) => @walk_cleanup(body, cleanup)
    :jump(kind, value) => {
      @walk(value)
      if kind is :returning { @note_exit() }
      before = @known.take()
      if kind is :breaking { @at_breaks = on_both(@at_breaks.take(), before) }
    }
  }

  if @program.scopes[@scope].kind is :module and @loop_runs.has(node) { @note_exit() }
}

fn Walker.walk_assignment(edit self, node: NodeId, target: Target, value: NodeId) {
  @walk(value)
  match target {
    :variable(name) => @set(@variable(node, name))
    :attribute(owner, name) => if @class_being_made(owner) is some(class) {
      _ = @bindings.set_reads.add(owner)
      @set(:field(class, name))
    } else {
      @walk(owner)
    }
    :item(owner, key) => @walk_all([owner, key])
  }
}

// Returns the class, if the node is the `self` of its `__init__`. That object may still lack some
// of its fields, so it only counts as set where it's being given one.
fn Walker.class_being_made(self, node: NodeId) -> ScopeId? {
  scope = @program.scopes[@scope]
  is_self = scope.name == "__init__"
    and @program.nodes[node].shape is :variable(name)
    and scope.parameters.first() is some(first)
    and first.name == name
  if is_self { scope.parent } else { none }
}

// `otherwise` is none if only a `break` leaves the loop. The body may run no times.
fn Walker.walk_loop(edit self, body: NodeId, otherwise: NodeId?) {
  before = @known.take()
  outer_breaks = @at_breaks.take()
  _ = @after(before, body)
  breaks = replace(edit @at_breaks, outer_breaks)
  @known = on_both(breaks, if otherwise is some(last) { @after(before, last) } else { none })
}

// A handler may be reached before the body has set anything.
fn Walker.walk_try(edit self, node: NodeId, body: NodeId, handlers: [Handler], otherwise: NodeId) {
  before = copy @known
  @walk_all([body, otherwise])
  var ends = @known.take()
  for handler in handlers {
    @known = before
    @walk_all(handler.classes)
    exception = handler.name.map(name => @variable(node, name))
    if exception is some(place) { _ = @caught.add(place) }
    @walk(handler.body)
    if exception is some(place) { _ = @caught.swap_remove(place) }
    ends = on_both(ends, @known.take())
  }

  @known = ends
}

fn Walker.walk_cleanup(edit self, body: NodeId, cleanup: NodeId) {
  before = @known.take()
  after_body = @after(before, body)
  @known = @after(before, cleanup)
  if @facts.swallowing.has(cleanup) { return }

  set_by_body = after_body else {
    @known = none
    return
  }

  if edit @known is some(known) { known.add_all(set_by_body) }
}

// Which coroutines are ever awaited or started.
part of facts

pub type Abandoned =
  | coroutine(function: ScopeId)
  | wait
  | passed_out  // as in `screen.show(read())`, which may or may not await it
  | uncalled(function: ScopeId)  // as in `create_task(water)`
  | plain_result  // as in `create_task(water())`, where water isn't async
  | async_callback(function: ScopeId, caller: Caller)  // as in `loop.call_later(5, water)`

pub type Caller = event_loop | thread

// Says why the node's value never runs, if it was meant to.
pub fn Facts.abandoned(self, program: Program, node: NodeId) -> Abandoned? {
  values = @values(node)
  if not @started.has(node) and @passed_out.has(node) { return :passed_out }
  if not @started.has(node) and not @escaped.has(node) {
    for value in @made_at(node) {
      if value is :coroutine(site, function) and site == node { return :coroutine(function) }
      if value is :wait(site, _) and site == node { return :wait }
    }
  }

  if @to_await.has(node) and values.all(value => value is :function(_) | :method(_) | :partial(_)) {
    for value in values {
      named = if value is :partial(site) { @held_in(:callees(site)).first() } else { some(value) }
      if named is some(:function(function) | :method(function)) { return :uncalled(function) }
    }
  }

  if @to_call.get(node) is some(caller) {
    callees = @held_in(:callees(node))

    // A helper may send only the plain ones among its jobs to a thread, and await the rest.
    is_excused = caller is :thread
      and callees.any(each => each is :function(plain) and not program.scopes[plain].is_async)
    for callee in callees {
      if callee is :function(function) and program.scopes[function].is_async and not is_excused {
        return :async_callback(function, caller)
      }
    }
  }

  if @to_start.has(node) and values.all(value => value is :nothing) { :plain_result } else { none }
}

// Returns the node's values, and the results of the calls that it makes along the way.
pub fn Facts.made_at(self, node: NodeId) -> List<Value> {
  @values(node).keys() + @held_in(:made(node))
}

fn site_of(value: Value) -> NodeId? {
  if value is :coroutine(site, _) | :wait(site, _) { site } else { none }
}

// Returns the sites of the coroutines and waits that the node may be, and all that they come from.
pub fn Facts.awaitable_sites(self, node: NodeId) -> Set<NodeId> {
  @with_origins(@values(node).filter_map(value => site_of(value)))
}

// Does the same for those in its items and its objects' fields too.
pub fn Facts.sites_within(self, node: NodeId) -> Set<NodeId> {
  values = graph.reachable(@values(node).keys(), value => match value {
    :collection(site) => @held_in(:items(site))
    :instance(class) => @held_in(:awaitable_fields(class))
    else => []
  })

  @with_origins(values.filter_map(value => site_of(value)))
}

fn Facts.with_origins(self, sites: [NodeId]) -> Set<NodeId> {
  graph.reachable(sites, site => @origins.get(site)?.keys() else [])
}

// Whether running this site makes a new awaitable.
pub fn Facts.is_origin(self, site: NodeId) -> Bool { not @origins.has(site) }

fn Solver.add_origin(edit self, site: NodeId, origin: NodeId) {
  _ = @facts.origins.get_or_insert(site, Set()).add(origin)
}

fn Solver.mark_started(edit self, value: Value) {
  if site_of(value) is some(site) { _ = @facts.started.add(site) }
}

// A future goes on by itself, so it's used as it is.
fn Solver.needs_task(self, value: Value) -> Bool {
  site_of(value) is some(site) and not @futures.has(site)
}

// Finds the argument at a position, or else the one that has any of these keywords.
fn find_argument(arguments: [Argument], position: Size, keywords: [Str]) -> NodeId? {
  if arguments.get(position) is some(Argument { keyword: none, value }) { return value }
  arguments.first_where(each => each.keyword is some(keyword) and keywords.has(keyword))?.value
}

// Finds the coroutine that's given to `create_task`, `run`, `wait_for` or the like.
fn find_awaitable(arguments: [Argument]) -> NodeId? {
  keywords = ["coro", "coro_or_future", "arg", "main", "main_task", "future", "fut", "aw"]
  find_argument(arguments, 0, keywords) else arguments.first()?.value
}

// Notes that the call's awaitable has to be a coroutine, and returns its values.
fn Solver.take_awaitable(edit self, arguments: [Argument]) -> List<Value> {
  awaitable = find_awaitable(arguments) else return [:unknown]
  @expect_coroutine(awaitable)
  @values(awaitable)
}

fn Solver.expect_coroutine(edit self, argument: NodeId) {
  for value in @values(argument) { @mark_started(value) }
  _ = @facts.to_await.add(argument)
  if @program.nodes[argument].shape is :call(_, _) { _ = @facts.to_start.add(argument) }
}

// What's assigned to a local variable, and how many of its reads aren't yet known to be returned.
data Local { assigned: List<NodeId> = [], other_reads: Int = 0 }

// Follows each `return` back through choices, and through the local variables that are only
// returned.
fn Solver.find_returned(edit self) {
  var pending = List<NodeId>(), locals = Map<(ScopeId, Text), Local>(), reused = Set<NodeId>()
  for node in @program.nodes {
    match node.shape {
      :jump(:returning, value) => pending.push(value)
      :again(original) => _ = reused.add(original)
      :variable(name) => if @local(node.scope, name) is some(key) {
        locals.get_or_insert(key, Local {}).other_reads += 1
      }
      :assign(:variable(name), value) => if @local(node.scope, name) is some(key) {
        locals.get_or_insert(key, Local {}).assigned.push(value)
      }
      else => {}
    }
  }

  while pending.pop() is some(id) {
    if reused.has(id) or not @returned.add(id) { continue }
    node = @program.nodes[id]
    match node.shape {
      :branch(_, if_true, if_false) => pending.extend([if_true, if_false])
      :short_circuit(_, operands) => pending.extend(operands)
      :variable(name) => if @local(node.scope, name) is some(key) and key.0 == node.scope {
        edit local = locals[key]
        local.other_reads -= 1
        if local.other_reads == 0 { pending.extend(local.assigned) }
      }
      else => {}
    }
  }
}

fn Solver.local(self, user: ScopeId, name: Str) -> (ScopeId, Text)? {
  owner = @variables.owner(@program, user, name)
  if @program.scopes[owner].kind is :module { none } else { (owner, name) }
}

// After `return asyncio.sleep(1)`, it's up to each caller to await the result. So the coroutine
// becomes the current node's own, and one caller that awaits it doesn't excuse another.
fn Solver.adopt(edit self, result: Value, function: ScopeId) -> Value {
  is_fresh =
    site_of(result) is some(site) and @returned.has(site) and @program.nodes[site].scope == function
  if not is_fresh { return result }
  if not @needs_task(result) { _ = @futures.add(@node) }
  if site_of(result) is some(site) and not @facts.is_origin(site) { @add_origin(@node, site) }
  @moved_here(result)
}

// Returns the wait that `wait_for` makes, which is only as new as its argument.
fn Solver.limit(edit self, awaitable: Value) -> Value {
  if site_of(awaitable) is some(site) { @add_origin(@node, site) }
  @moved_here(awaitable)
}

fn Solver.moved_here(edit self, awaitable: Value) -> Value {
  @mark_started(awaitable)
  @store(:outcome(@node), @outcome_of(awaitable))
  match awaitable {
    :wait(site, _) if @futures.has(site) => :wait(@node, :tasks_done)
    :coroutine(_, function) => :coroutine(@node, function)
    :wait(_, doubt) => :wait(@node, doubt)
    :task(_) => :wait(@node, :tasks_done)
    else => :wait(@node, :unseen)
  }
}

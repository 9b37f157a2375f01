// Which coroutines are ever awaited or started.
part of facts

pub type Abandoned =
  | coroutine(function: ScopeId)
  | wait
  | passed_out                   // as in `screen.show(read())`, which may or may not await it
  | uncalled(function: ScopeId)  // as in `create_task(water)`
  | plain_result                 // as in `create_task(water())`, where water isn't async

// Says why the node's value never runs, if it was meant to.
pub fn Facts.abandoned(self, node: NodeId) -> Abandoned? {
  values = @values(node)
  if not @started.has(node) and @passed_out.has(node) { return :passed_out }
  if not @started.has(node) and not @escaped.has(node) {
    for value in values {
      if value is :coroutine(site, function) and site == node { return :coroutine(function) }
      if value is :wait(site, _) and site == node { return :wait }
    }
  }

  if @to_await.has(node) and values.all(value => value is :function(_) | :method(_)) {
    for value in values {
      if value is :function(function) | :method(function) { return :uncalled(function) }
    }
  }

  if @to_start.has(node) and values.all(value => value is :nothing) { :plain_result } else { none }
}

fn site_of(value: Value) -> NodeId? {
  if value is :coroutine(site, _) | :wait(site, _) { site } else { none }
}

fn Solver.mark_started(edit self, value: Value) {
  if site_of(value) is some(site) { _ = @facts.started.add(site) }
}

// Notes the arguments of a library call that have to be coroutines.
fn Solver.expect_coroutines(edit self, role: library.Role, arguments: [Argument]) {
  expected = match role {
    :starts_task | :runs_main | :limits_wait => arguments.first_items(1)
    :gathers => arguments
    else => return
  }

  for argument in expected {
    for value in @values(argument.value) { @mark_started(value) }
    if argument.keyword is not none { continue }
    _ = @facts.to_await.add(argument.value)
    if @program.nodes[argument.value].shape is :call(_, _) {
      _ = @facts.to_start.add(argument.value)
    }
  }
}

// After `return asyncio.sleep(1)`, it's up to each caller to await the result. So the coroutine
// becomes the current node's own, and one caller that awaits it doesn't excuse another.
fn Solver.adopt(edit self, result: Value, function: ScopeId) -> Value {
  is_fresh =
    site_of(result) is some(site) and @returned.has(site) and @program.nodes[site].scope == function
  if is_fresh { @moved_here(result) } else { result }
}

fn Solver.moved_here(edit self, awaitable: Value) -> Value {
  @mark_started(awaitable)
  @forward_outcome(awaitable)
  match awaitable {
    :wait(site, _) if @futures.has(site) => :wait(@node, :tasks_done)
    :coroutine(_, function) => :coroutine(@node, function)
    :wait(_, doubt) => :wait(@node, doubt)
    :task(_) => :wait(@node, :tasks_done)
    else => :wait(@node, :unseen)
  }
}

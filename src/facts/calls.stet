// Functions, calls and `await`.
part of facts

fn Solver.define_function(edit self, function: ScopeId) {
  @give([:function(function)])
  has_escaped = @share_items(:function(function), :result(function))

  for position, parameter in @program.scopes[function].parameters {
    if parameter.default is some(default) { @pass(function, position, @values(default)) }
    is_receiver = position == 0 and @class_of(function) is not none
    if (has_escaped and not is_receiver) or parameter.kind is :variadic(_) {
      @pass(function, position, [:unknown])
    }

    if parameter.kind is :variadic(_) { @pass_extras(function, position) }
  }
}

// The arguments that go to a `*args` or a `**kwargs` are the items of a collection whose site is
// the function's body.
fn Solver.add_extras(edit self, function: ScopeId, values: [Value]) {
  @store(:items(@program.scopes[function].body), values)
}

fn Solver.pass_extras(edit self, function: ScopeId, position: Size) {
  site = @program.scopes[function].body
  if @watch(:items(site)).is_empty() { return }
  @pass(function, position, [:collection(site)])
  _ = @share_items(:collection(site), :items(site))
}

fn Solver.pass(edit self, function: ScopeId, position: Size, values: [Value]) {
  place = Place.variable(function, @program.scopes[function].parameters[position].name)
  @store(place, values.filter(value => value is not :unknown))
  if values.has(:unknown) { @store(place, @assume_argument(function, position)) }
}

fn Solver.call_any(edit self, callees: [Value], arguments: [Argument]) {
  for callee in callees { @call(callee, arguments) }

  // A name may stand for hundreds of collections, so what extends them is only worked out once.
  extended = callees.filter_map(callee => {
    if callee is :collection_method(site, :extends) { some(site) } else { none }
  })

  if extended.is_empty() { return }
  items = @contents(arguments)
  for site in extended { @store(:items(site), items) }
}

fn Solver.call(edit self, callee: Value, arguments: [Argument]) {
  match callee {
    :function(function) | :method(function) => {
      @pass_arguments(function, arguments, if callee is :method(_) { 1 } else { 0 })
      @give(@invoke(function))
    }
    :partial(_) => for call in @calls_of(callee, arguments) {
      @call_any([call.callee], call.arguments)
    }
    :class(class) => @construct(class, arguments)
    :initializer(record, class) => @call_initializer(record, class, arguments)
    :tuple_maker(_) => @give(@call_with([callee], @argument_values(arguments)))
    :options(_) => @make_records(@first_argument(arguments), callee)
    :instance(class) => for method in @class_member(class, "__call__", callee) {
      @call(if method is :method(_) { method } else { :unknown }, arguments)
    }
    :collection_method(site, action) => @call_collection(site, action, arguments)
    :queue_method(site, action) => @call_queue(site, action, arguments)
    :exception(_) => @give([callee])
    :library(name) => @call_library(name, arguments)
    :nothing | :zero | :positive | :number | :written(_) | :text(_) => {}
    else => {
      @call_outside(arguments)
      @give([:unknown])
    }
  }
}

// `first` is the position of the parameter that takes the first argument.
fn Solver.pass_arguments(edit self, function: ScopeId, arguments: [Argument], first: Size) {
  parameters = @program.scopes[function].parameters
  var next = first, is_spread = false
  for argument in arguments {
    values = @values(argument.value)
    is_spread = is_spread or @is_spread(argument.value)
    if argument.keyword is some(keyword) {
      named = parameters.find_where(each => each.name == keyword and each.kind is not :variadic(_))
      if named is some(position) {
        @pass(function, position, values)
      } else {
        @add_extras(function, values)
      }
    } else if is_spread {
      @pass_anywhere(Callee { function, first: next }, values)
    } else if @has_positional(function, next) {
      @pass(function, next, values)
      next += 1
    } else {
      @add_extras(function, values)
    }
  }
}

fn Solver.is_spread(self, argument: NodeId) -> Bool { @program.nodes[argument].shape is :spread(_) }

// `first` is the position of the parameter that takes the first argument.
data Callee { function: ScopeId, first: Size }

// Returns the functions of hers that are run by calling the value, unless it's a class.
fn Solver.callees(edit self, value: Value) -> List<Callee> {
  if value is :partial(_) {
    return @calls_of(value, [])
      .flat_map(call => @callees(call.callee).map(each => each.after(call)))
  }

  callables = if value is :instance(class) {
    @class_member(class, "__call__", value)
  } else {
    [value]
  }

  callables.filter_map(callable => match callable {
    :function(function) => some(Callee { function, first: 0 })
    :method(function) => Callee { function, first: 1 }
    else => none
  })
}

// Passes values that could land on any parameter, as after a `*x`. Only a method's own class can be
// its `self`, though.
fn Solver.pass_anywhere(edit self, callee: Callee, values: [Value]) {
  parameters = @program.scopes[callee.function].parameters
  for position in callee.first..parameters.size {
    if position == 0 and @class_of(callee.function) is not none {
      @pass(callee.function, position, [:unknown])
    } else if parameters[position].kind is not :variadic(_) {
      @pass(callee.function, position, values)
    }
  }

  @add_extras(callee.function, values)
}

// Returns the values of a call. Calling an async function or a generator runs none of its code.
fn Solver.invoke(edit self, function: ScopeId) -> List<Value> {
  is_generator = @program.scopes[function].is_generator
  if not is_generator and not @program.scopes[function].is_async { return @run(function) }
  _ = @facts.called.add(function)
  @add_effect(:carries_on)
  [if is_generator { :generator(function) } else { :coroutine(@node, function) }]
}

// Returns the function's results.
fn Solver.run(edit self, function: ScopeId) -> List<Value> {
  _ = @facts.called.add(function)
  @run_until(function, :returned)
  @watch(:result(function)).map(result => @adopt(result, function))
}

fn Solver.run_until(edit self, function: ScopeId, until: Ending) {
  @add_effect(:runs(function, until))
  @store(:raised_in(@routine()), @watch(:raised_in(function)))
}

fn Solver.call_outside(edit self, arguments: [Argument]) {
  @escape_arguments(arguments)
  @pass_out(arguments)
}

fn Solver.pass_out(edit self, arguments: [Argument]) {
  @add_effect(:may_raise)
  for value in @argument_values(arguments) {
    if site_of(value) is some(site) { _ = @facts.passed_out.add(site) }

    // A function such as `next` or `sum` runs the generator that it's given.
    @draw_from(value)
    if value is :generator(function) and not @program.scopes[function].is_async {
      _ = @resume(function, :yielded)
    }
  }
}

fn Solver.escape_arguments(edit self, arguments: [Argument]) {
  @escape(@argument_values(arguments))
}

fn Solver.argument_values(edit self, arguments: [Argument]) -> List<Value> {
  @values_of_all(arguments.map(argument => argument.value))
}

fn Solver.first_argument(edit self, arguments: [Argument]) -> List<Value> {
  first = arguments.first() else return [:unknown]
  @values(first.value)
}

fn blocking_name(callee: Value) -> library.Name? {
  if callee is :library(name) and name.role() is some(:blocks) { name } else { none }
}

// Whether these are the current node's own arguments, with none from a partial.
fn Solver.is_written_out(self, arguments: [Argument]) -> Bool {
  arguments == arguments_at(@program, @node)
}

fn Solver.call_library(edit self, name: library.Name, arguments: [Argument]) {
  role = name.role() else {
    @call_outside(arguments)
    return @give([library_value(name.result())])
  }

  if role is :blocks { @note_sleep(:library(name), arguments) }
  if role is :blocks and name.text().starts_with("socket.") {
    @raise_at_once([:exception(:timeout)])
  }

  if role is :exits { @raise_at_once([:exception(:exit)]) }
  if role is :gets_outcome { @pass_on_ending() }
  @add_effect(match role {
    :blocks => :blocks(name)
    :starts_task => :starts_task
    :runs_main => :runs_main
    :runs_forever => :runs_forever
    :converts | :opens | :makes_queue | :exits | :gets_outcome => :may_raise
    else => :carries_on
  })

  match role {
    :harmless | :measures | :describes | :converts | :returns_argument | :limits_wait => {}
    :makes_range => {}
    :exits => @call_outside(arguments)
    :blocks | :pauses | :opens | :may_pause(:unseen) => @lend(@argument_values(arguments))
    :schedules_callback(position) => @hand_to_loop(name, position, arguments)
    :sets_handler => @hand_to_board(name, arguments)
    :waits_for_thread => @hand_to_thread(0, arguments)
    :starts_thread => {
      @hand_to_thread(1, arguments)
      _ = @facts.started.add(@node)
    }
    :makes_partial if @is_written_out(arguments) and not arguments.is_empty() =>
      return @make_partial()
    :makes_dataclass if @is_written_out(arguments) => return @call_dataclass(arguments)
    :describes_field if @is_written_out(arguments) => return @describe_field()
    :replaces_fields => return @replace_fields(arguments)
    :uses_items(use) => return @use_items(name, use, arguments)
    else => @escape_arguments(arguments)
  }

  @expect_coroutines(role, arguments)
  if role is :gathers | :starts_thread { _ = @futures.add(@node) }
  if role is :starts_task {
    for value in @awaitables(arguments) { @store(:outcome(@node), @outcome_of(value)) }
  }

  if role is :runs_main {
    for value in @awaitables(arguments) {
      if value is :wait(_, _) { @give(@outcome_of(value)) }
    }
  }

  if name.handover() is some(handover) {
    outcome = @hand_over(handover, arguments)
    if role is not :may_pause(_) { return @give([outcome]) }
    @store(:outcome(@node), [outcome])
  }

  @give(match role {
    :pauses | :waits_for_thread | :starts_thread => [:wait(@node, none)]
    :may_pause(doubt) => [:wait(@node, doubt)]

    // Since Python 3.12, `wait_for` runs its argument in the same task, and adds no pause.
    :limits_wait => @awaitables(arguments).map(value => @limit(value))
    :gathers => @gathered(arguments)
    :starts_task if name.text().ends_with("create_task") => [:task(@node)]
    :starts_task => @awaitables(arguments).flat_map(value => @as_task(value))
    :finds_parents => [:parents(@scope())]
    :makes_range => @ranges(arguments)
    :makes_queue => [library_value(name.result()), :queue(@node)]
    :names_interruption(_) | :names_exception(_) => [:library(name)]
    :gets_loop => [library_value(library.find("asyncio.Loop()"))]
    :measures | :converts => [:number]
    :describes => [:text(true)]
    :returns_argument => @first_argument(arguments)
    else => [library_value(name.result())]
  })
}

// `ensure_future` and `shield` may be given a task that has finished, or has been canceled.
fn Solver.as_task(self, value: Value) -> List<Value> {
  if @needs_task(value) {
    [:task(@node)]
  } else if value is :task(_) {
    [:unknown, value]
  } else {
    [:unknown]
  }
}

// `gather` makes a task of each coroutine, and a new task can't finish until its creator pauses.
fn Solver.gathered(edit self, arguments: [Argument]) -> List<Value> {
  @store(:outcome(@node), [:collection(@node)])
  for value in @argument_values(arguments) { @fill(@outcome_of(value)) }

  has_first = arguments.first() is some(first) and not @is_spread(first.value)
  @first_argument(arguments).map(value => {
    is_new = has_first and value is :coroutine(_, _) | :wait(_, _)
    Value.wait(@node, if is_new { none } else { :tasks_done })
  })
}

// A decorator that wasn't given is taken to leave the function as it is.
fn Solver.decorate(edit self, decorator: NodeId, decorated: NodeId) {
  originals = @values(decorated)
  arguments = [Argument { keyword: none, value: decorated }]
  for value in @values(decorator) {
    if is_dataclass_decorator(value) {
      @make_records(originals, value)
      continue
    }

    for original in originals {
      if original is :class(class) { _ = @facts.decorated.add(class) }
    }

    callees = @callees(value)
    for callee in callees {
      @pass_arguments(callee.function, arguments, callee.first)

      // One that returns its argument mustn't mix up all the functions that it decorates.
      parameter = @program.scopes[callee.function].parameters.get(callee.first) else continue
      passed = Set.of(@watch(:variable(callee.function, parameter.name)))
      for result in @invoke(callee.function) {
        is_wrapper = match result {
          :function(inner) => @program.scopes[inner].parent == callee.function
          :partial(site) => @program.nodes[site].scope == callee.function
          else => false
        }

        is_original = result is :unknown or (passed.has(result) and not is_wrapper)
        if is_original { @give(originals) } else { @give([result]) }
      }
    }

    for call in @calls_of(value, arguments) {
      if call.callee is :class(class) and not @callees(:instance(class)).is_empty() {
        @construct(class, call.arguments)
      } else if @callees(call.callee).is_empty() {
        @escape(originals)
        @give(originals)
      }
    }
  }
}

fn Solver.await_values(edit self, operand: NodeId) {
  _ = @facts.to_await.add(operand)
  for value in @values(operand) {
    @mark_started(value)
    if value is :wait(site, _) | :task(site) { @give(@watch(:outcome(site))) }

    // What was made earlier may be a future that has been canceled.
    if value is :unknown and @program.nodes[operand].shape is not :call(_, _) { @pass_on_ending() }

    match value {
      :coroutine(_, function) => @give(@run(function))
      :wait(site, _) if site != operand and @futures.has(site) => @wait(:tasks_done)
      :wait(_, doubt) => @wait(doubt)
      :task(site) => @wait(if site == operand { none } else { :tasks_done })

      // These can't be awaited.
      :nothing | :zero | :positive | :number | :written(_) | :text(_) => {}
      :function(_) | :method(_) | :partial(_) => {}
      else => @wait(:unseen)
    }
  }
}

// Returns what awaiting the value is known to give.
fn Solver.outcome_of(edit self, awaitable: Value) -> List<Value> {
  match awaitable {
    :coroutine(_, function) => @watch(:result(function))
    :wait(site, _) | :task(site) => @watch(:outcome(site))
    else => []
  }
}

fn Solver.wait(edit self, doubt: Doubt?) {
  @add_effect(if doubt is some(reason) { :may_pause(reason) } else { :pauses })
  if doubt is some(:tasks_done) { @pass_on_ending() }
  @give([:unknown])
}

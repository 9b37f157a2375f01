// Functions, calls and `await`.
part of facts

fn Solver.define_function(edit self, function: ScopeId) {
  @give([:function(function)])
  has_escaped = @share_items(:function(function), :result(function))

  for position, parameter in @program.scopes[function].parameters {
    if parameter.default is some(default) { @pass(function, position, @values(default)) }
    is_receiver = position == 0 and @class_of(function) is not none
    if (has_escaped and not is_receiver) or parameter.kind is :variadic(_) {
      @pass(function, position, [:unknown])
    }

    if parameter.kind is :variadic(_) { @pass_extras(function, position) }
  }
}

// The arguments that go to a `*args` or a `**kwargs` are the items of a collection whose site is
// the function's body.
fn Solver.add_extras(edit self, function: ScopeId, values: [Value]) {
  @store(:items(@program.scopes[function].body), values)
}

fn Solver.pass_extras(edit self, function: ScopeId, position: Size) {
  site = @program.scopes[function].body
  if @watch(:items(site)).is_empty() { return }
  @pass(function, position, [:collection(site)])
  _ = @share_items(:collection(site), :items(site))
}

fn Solver.pass(edit self, function: ScopeId, position: Size, values: [Value]) {
  place = Place.variable(function, @program.scopes[function].parameters[position].name)
  @store(place, values.filter(value => value is not :unknown))
  if values.has(:unknown) { @store(place, @assume_argument(function, position)) }
}

fn Solver.call_any(edit self, callees: [Value], arguments: [Argument]) {
  for callee in callees { @call(callee, arguments) }

  // A name may stand for hundreds of collections, so what extends them is only worked out once.
  extended = callees.filter_map(callee => {
    if callee is :collection_method(site, :extends) { some(site) } else { none }
  })

  if extended.is_empty() { return }
  items = @contents(arguments)
  for site in extended { @store(:items(site), items) }
}

fn Solver.call(edit self, callee: Value, arguments: [Argument]) {
  match callee {
    :function(function) | :method(function) => {
      @pass_arguments(function, arguments, if callee is :method(_) { 1 } else { 0 })
      @give(@invoke(function))
    }
    :partial(_) => for call in @calls_of(callee, arguments) {
      @call_any([call.callee], call.arguments)
    }
    :class(class) => @construct(class, arguments)
    :initializer(record, class) => @call_initializer(record, class, arguments)
    :tuple_maker(_) => @give(@call_with([callee], @argument_values(arguments)))
    :options(_) => @make_records(@first_argument(arguments), callee)
    :instance(class) => for method in @class_member(class, "__call__", callee) {
      @call(if method is :method(_) { method } else { :unknown }, arguments)
    }
    :collection_method(site, action) => @call_collection(site, action, arguments)
    :queue_method(site, action) => @call_queue(site, action, arguments)
    :exception(_) => @give([callee])
    :library(name) => @call_library(name, arguments)
    :nothing | :zero | :positive | :number | :written(_) | :text(_) => {}
    else => {
      @call_outside(arguments)
      @give([:unknown])
    }
  }
}

// `first` is the position of the parameter that takes the first argument.
fn Solver.pass_arguments(edit self, function: ScopeId, arguments: [Argument], first: Size) {
  parameters = @program.scopes[function].parameters
  var next = first, is_spread = false
  for argument in arguments {
    values = @values(argument.value)
    is_spread = is_spread or @is_spread(argument.value)
    if argument.keyword is some(keyword) {
      named = parameters.find_where(each => each.name == keyword and each.kind is not :variadic(_))
      if named is some(position) {
        @pass(function, position, values)
      } else {
        @add_extras(function, values)
      }
    } else if is_spread {
      @pass_anywhere(Callee { function, first: next }, values)
    } else if @has_positional(function, next) {
      @pass(function, next, values)
      next += 1
    } else {
      @add_extras(function, values)
    }
  }
}

fn Solver.is_spread(self, argument: NodeId) -> Bool { @program.nodes[argument].shape is :spread(_) }

// `first` is the position of the parameter that takes the first argument.
data Callee { function: ScopeId, first: Size }

// Returns the functions of hers that are run by calling the value, unless it's a class.
fn Solver.callees(edit self, value: Value) -> List<Callee> {
  if value is :partial(_) {
    return @calls_of(value, [])
      .flat_map(call => @callees(call.callee).map(each => each.after(call)))
  }

  callables = if value is :instance(class) {
    @class_member(class, "__call__", value)
  } else {
    [value]
  }

  callables.filter_map(callable => match callable {
    :function(function) => some(Callee { function, first: 0 })
    :method(function) => Callee { function, first: 1 }
    else => none
  })
}

// Passes values that could land on any parameter, as after a `*x`. Only a method's own class can be
// its `self`, though.
fn Solver.pass_anywhere(edit self, callee: Callee, values: [Value]) {
  parameters = @program.scopes[callee.function].parameters
  for position in callee.first..parameters.size {
    if position == 0 and @class_of(callee.function) is not none {
      @pass(callee.function, position, [:unknown])
    } else if parameters[position].kind is not :variadic(_) {
      @pass(callee.function, position, values)
    }
  }

  @add_extras(callee.function, values)
}

// Returns the values of a call. Calling an async function or a generator runs none of its code.
fn Solver.invoke(edit self, function: ScopeId) -> List<Value> {
  is_generator = @program.scopes[function].is_generator
  if not is_generator and not @program.scopes[function].is_async { return @run(function) }
  _ = @facts.called.add(function)
  @add_effect(:carries_on)
  [if is_generator { :generator(function) } else { :coroutine(@node, function) }]
}

// Returns the function's results.
fn Solver.run(edit self, function: ScopeId) -> List<Value> {
  _ = @facts.called.add(function)
  @run_until(function, :returned)
  @watch(:result(function)).map(result => @adopt(result, function))
}

fn Solver.run_until(edit self, function: ScopeId, until: Ending) {
  @add_effect(:runs(function, until))
  @store(:raised_in(@routine()), @watch(:raised_in(function)))
}

fn Solver.call_outside(edit self, arguments: [Argument]) {
  @escape_arguments(arguments)
  @pass_out(arguments)
}

fn Solver.pass_out(edit self, arguments: [Argument]) {
  @add_effect(:may_raise)
  for value in @argument_values(arguments) {
    if site_of(value) is some(site) { _ = @facts.passed_out.add(site) }

    // A function such as `next` or `sum` runs the generator that it's given.
    @draw_from(value)
    if value is :generator(function) and not @program.scopes[function].is_async {
      _ = @resume(function, :yielded)
    }
  }
}

fn Solver.escape_arguments(edit self, arguments: [Argument]) {
  @escape(@argument_values(arguments))
}

fn Solver.argument_values(edit self, arguments: [Argument]) -> List<Value> {
  @values_of_all(arguments.map(argument => argument.value))
}

fn Solver.first_argument(edit self, arguments: [Argument]) -> List<Value> {
  first = arguments.first() else return [:unknown]
  @values(first.value)
}

// A decorator that wasn't given is taken to leave the function as it is.
fn Solver.decorate(edit self, decorator: NodeId, decorated: NodeId) {
  originals = @values(decorated)
  arguments = [Argument { keyword: none, value: decorated }]
  for value in @values(decorator) {
    if is_dataclass_decorator(value) {
      @make_records(originals, value)
      continue
    }

    for original in originals {
      if original is :class(class) { _ = @facts.decorated.add(class) }
    }

    callees = @callees(value)
    for callee in callees {
      @pass_arguments(callee.function, arguments, callee.first)

      // One that returns its argument mustn't mix up all the functions that it decorates.
      parameter = @program.scopes[callee.function].parameters.get(callee.first) else continue
      passed = Set.of(@watch(:variable(callee.function, parameter.name)))
      for result in @invoke(callee.function) {
        is_wrapper = match result {
          :function(inner) => @program.scopes[inner].parent == callee.function
          :partial(site) => @program.nodes[site].scope == callee.function
          else => false
        }

        is_original = result is :unknown or (passed.has(result) and not is_wrapper)
        if is_original { @give(originals) } else { @give([result]) }
      }
    }

    for call in @calls_of(value, arguments) {
      if call.callee is :class(class) and not @callees(:instance(class)).is_empty() {
        @construct(class, call.arguments)
      } else if @callees(call.callee).is_empty() {
        @escape(originals)
        @give(originals)
      }
    }
  }
}

fn Solver.await_values(edit self, operand: NodeId) {
  _ = @facts.to_await.add(operand)
  for value in @values(operand) {
    @mark_started(value)
    if value is :wait(site, _) | :task(site) { @give(@watch(:outcome(site))) }

    // What was made earlier may be a future that has been canceled.
    if value is :unknown and @program.nodes[operand].shape is not :call(_, _) { @pass_on_ending() }

    match value {
      :coroutine(_, function) => @give(@run(function))
      :wait(site, _) if site != operand and @futures.has(site) => @wait(:tasks_done)
      :wait(_, doubt) => @wait(doubt)
      :task(site) => @wait(if site == operand { none } else { :tasks_done })

      // These can't be awaited.
      :nothing | :zero | :positive | :number | :written(_) | :text(_) => {}
      :function(_) | :method(_) | :partial(_) => {}
      else => @wait(:unseen)
    }
  }
}

// Returns what awaiting the value is known to give.
fn Solver.outcome_of(edit self, awaitable: Value) -> List<Value> {
  match awaitable {
    :coroutine(_, function) => @watch(:result(function))
    :wait(site, _) | :task(site) => @watch(:outcome(site))
    else => []
  }
}

fn Solver.wait(edit self, doubt: Doubt?) {
  @add_effect(if doubt is some(reason) { :may_pause(reason) } else { :pauses })
  if doubt is some(:tasks_done) { @pass_on_ending() }
  @give([:unknown])
}

// `functools.partial`. Calling one is calling what it wraps, with its own arguments first.
part of facts

// A call of something that isn't a partial.
pub data Call { callee: Value, arguments: List<Argument> }

fn Call.positional_count(self) -> Size { @arguments.count(argument => argument.keyword is none) }

fn arguments_at(program: Program, site: NodeId) -> List<Argument> {
  if program.nodes[site].shape is :call(_, arguments) { arguments } else { [] }
}

// Returns the node that the partial wraps, and all that it gets when the partial gets `arguments`.
pub fn unwrap(program: Program, site: NodeId, arguments: [Argument]) -> (NodeId, List<Argument>) {
  own = arguments_at(program, site)
  wrapped = own[0].value

  // A `*x` may have more in it than the function.
  bound = if program.nodes[wrapped].shape is :spread(_) { own[..] } else { own[1..] }
  kept = bound.filter(each => {
    each.keyword is none or not arguments.any(later => later.keyword == each.keyword)
  })

  (wrapped, (kept + arguments).sorted_by(each => each.keyword is not none))
}

// The arguments are passed at once, since it may be code that wasn't given that makes the call.
fn Solver.make_partial(edit self) {
  partial = Value.partial(@node)
  @give([partial])
  @note_callees(@node, partial)
  for call in @calls_of(partial, []) {
    if call.callee is :class(class) { @pass_to_class(class, call.arguments) }
    for callee in @callees(call.callee) {
      @pass_arguments(callee.function, call.arguments, callee.first)
    }
  }

  if @has_escaped(partial) { @escape_arguments(arguments_at(@program, @node)) }
}

// Returns the calls that a call of the value comes to.
fn Solver.calls_of(edit self, value: Value, arguments: [Argument]) -> List<Call> {
  var calls = List<Call>(), pending: List<Call> = [Call { callee: value, arguments }]
  var sites = Set<NodeId>(), is_tangled = false
  while pending.pop() is some(call) {
    :partial(site) = call.callee else {
      calls.push(call)
      continue
    }

    if sites.add(site) {
      (wrapped, all) = unwrap(@program, site, call.arguments)
      pending.append(@values(wrapped).map(callee => Call { callee, arguments: all }))
    } else {
      is_tangled = true
    }
  }

  // After `f = partial(f, x)` in a loop, there's no telling where an argument lands.
  if is_tangled {
    bound = sites.keys().flat_map(site => unwrap(@program, site, []).1)
    values = @argument_values(bound + arguments)
    for call in calls {
      @note_sleep(call.callee, [])
      @pass_loosely(Call { callee: call.callee, arguments: [] }, values)
    }
  }

  calls
}

// Passes values that could land on any parameter after those that the call fills by position.
fn Solver.pass_loosely(edit self, call: Call, values: [Value]) {
  for callee in @callees(call.callee) { @pass_anywhere(callee.after(call), values) }

  :class(class) = call.callee else return
  for maker in @argument_takers(class) { @pass_anywhere(maker.after(call), values) }

  for record in @initializers(class) {
    @pass_to_members(record, class, call.positional_count(), values)
  }
}

fn Callee.after(self, call: Call) -> Callee {
  Callee { function: @function, first: @first + call.positional_count() }
}

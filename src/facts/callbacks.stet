// The functions that she hands over for the event loop, her board or a thread to call.
part of facts

// `position` is that of the callback, which may get any of the other arguments. If `is_forwarding`,
// it gets just those after it.
fn Solver.hand_to_loop(edit self, position: Size, arguments: [Argument], is_forwarding: Bool) {
  spread = arguments.first_items(position).first_where(each => @is_spread(each.value))
  callback = spread?.value else find_argument(arguments, position, ["callback", "fn", "func", "f"])
  others = @argument_values(arguments.filter(each => {
    callback != some(each.value) or @is_spread(each.value)
  }))

  @escape(others)
  @schedule(arguments)
  node = callback else return
  is_plain =
    is_forwarding and arguments.all(each => each.keyword is none and not @is_spread(each.value))
  @call_back(node, others + [:unknown], if is_plain { arguments[position + 1..] } else { none })
}

// Boards differ in the order of these arguments, so any may be the handler. It gets the pin or the
// timer.
fn Solver.hand_to_board(edit self, name: library.Name, arguments: [Argument]) {
  device = library_value(name.result() else name.owner())
  @schedule(arguments)
  for argument in arguments { @call_back(argument.value, [device], none) }
}

// Whoever calls a callback drops its result. `exact` has its arguments if their positions are
// known.
fn Solver.call_back(edit self, callback: NodeId, passed: [Value], exact: [Argument]?) {
  @expect_plain_function(callback, :event_loop)
  for value in @values(callback) {
    @note_blocking_callback(value, exact)
    for call in @calls_of(value, []).filter(each => @callees(each.callee).is_empty()) {
      @lend([call.callee])
      @escape_arguments(call.arguments)
    }

    for callee in @callees(value) {
      _ = @facts.called.add(callee.function)
      if @places_callback_arguments() and exact is some(arguments) and value is not :partial(_) {
        @pass_arguments(callee.function, arguments, callee.first)
      } else {
        @pass_anywhere(callee, passed)
      }
    }
  }
}

fn Solver.note_blocking_callback(edit self, callback: Value, exact: [Argument]?) {
  for call in @calls_of(callback, []) {
    @note_sleep(call.callee, call.arguments + (copy exact else []))
    if blocking_name(call.callee) is some(name) { @add_effect(:blocks_later(name)) }
  }
}

fn Solver.schedule(edit self, arguments: [Argument]) {
  for value in @argument_values(arguments) {
    for callee in @callees(value) {
      _ = @facts.callbacks.add(callee.function)
      _ = @facts.handovers.get_or_insert(@node, Set()).add(callee.function)
    }
  }
}

// `position` is that of the function, which gets the other arguments.
fn Solver.hand_to_thread(edit self, position: Size, arguments: [Argument]) {
  function = find_argument(arguments, position, ["func"])
  for argument in arguments {
    if function == some(argument.value) {
      @expect_plain_function(argument.value, :thread)
      @lend(@values(argument.value))
    } else {
      @escape(@values(argument.value))
    }
  }
}

fn Solver.expect_plain_function(edit self, node: NodeId, caller: Caller) {
  @facts.to_call[node] = caller
  for value in @values(node) { @note_callees(node, value) }
}

fn Solver.note_callees(edit self, node: NodeId, value: Value) {
  @store(:callees(node), @callees(value).map(callee => Value.function(callee.function)))
}

// The sockets and streams that a library call hands to her code.
part of facts

// Returns what the call comes to, once it has been awaited if it's a wait.
fn Solver.hand_over(edit self, handover: Handover, arguments: [Argument]) -> Value {
  connection = Value.library(handover.connection)
  match handover.way {
    :returned => connection

    // A collection's items have no positions, so the address from `accept` counts as a socket too.
    :in_pair => {
      @store(:items(@node), [connection])
      :collection(@node)
    }
    :to_handler => {
      @schedule(arguments)
      for value in @values_of_all(arguments.map(argument => argument.value)) {
        @give_to_handler(value, connection)
      }

      :unknown
    }
  }
}

fn Solver.give_to_handler(edit self, handler: Value, stream: Value) {
  callees = if handler is :instance(class) {
    @class_member(class, "__call__", handler)
  } else {
    [handler]
  }

  for callee in callees {
    :function(function) | :method(function) = callee else continue
    reader = if callee is :method(_) { 1 } else { 0 }
    for position in reader..reader + 2 {
      if @has_positional(function, position) { @pass(function, position, [stream]) }
    }
  }
}

// Awaiting the current node gives what awaiting `awaitable` would.
fn Solver.forward_outcome(edit self, awaitable: Value) {
  if awaitable is :wait(site, _) | :task(site) { @store(:outcome(@node), @watch(:outcome(site))) }
}

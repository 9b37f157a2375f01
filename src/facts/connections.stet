// The sockets, streams and servers that a library call hands to her code.
part of facts

// Returns what the call comes to, once it has been awaited if it's a wait.
fn Solver.hand_over(edit self, handover: Handover, arguments: [Argument]) -> Value {
  connection = Value.library(handover.connection)
  match handover.way {
    :returned => connection

    // A collection's items have no positions, so the address from `accept` counts as a socket too.
    :in_pair => {
      @store(:items(@node), [connection])
      :collection(@node)
    }
    :to_handler => {
      @schedule(arguments)
      for value in @argument_values(arguments) { @give_to_handler(value, connection) }

      library_value(library.find("asyncio.Server()"))
    }
  }
}

fn Solver.give_to_handler(edit self, handler: Value, stream: Value) {
  @note_blocking_callback(handler, none)
  for callee in @callees(handler) {
    for position in callee.first..callee.first + 2 {
      if @has_positional(callee.function, position) {
        @pass(callee.function, position, [stream])
      } else {
        @add_extras(callee.function, [stream])
      }
    }
  }
}

// What a `with` does.
part of facts

fn Solver.enter(edit self, manager: Value, is_async: Bool) {
  match manager {
    :nothing => {}

    // This is a `contextlib.contextmanager`, since no other generator has `__enter__`.
    :generator(generator) => {
      _ = @facts.managers.add(generator)
      @give(@resume(generator, :yielded))
    }
    :library(name) => {
      @use_library_manager(name.member(if is_async { "__aenter__" } else { "__enter__" }), is_async)
      @give([manager])
    }
    :instance(_) =>
      @give(@call_special(manager, if is_async { "__aenter__" } else { "__enter__" }, is_async))
    else => @give([@outside_special(is_async)])
  }
}

// A manager that wasn't given is taken to let exceptions through.
fn Solver.leave(edit self, manager: Value, is_async: Bool) {
  method = if is_async { "__aexit__" } else { "__exit__" }
  var swallowed = List<Value>()
  match manager {
    :nothing => {}
    :generator(generator) => {
      _ = @resume(generator, :returned)
      @store(:thrown(generator), @watch(:raised_in(@routine())) + @watch(:thrown(@routine())))
      swallowed = @watch(:catches(generator))
    }
    :library(name) => {
      @use_library_manager(name.member(method), is_async)
      if name.member(method)?.role() is some(:suppresses) {
        swallowed = @suppressed() + [:exception(:ordinary)]
      }
    }
    :instance(_) => {
      results = @call_special(manager, method, is_async)
      if results.any(result => result is not :nothing | :zero) { swallowed = every_special() }
    }
    else => _ = @outside_special(is_async)
  }

  if swallowed.is_empty() { return }
  _ = @facts.swallowing.add(@node)
  @store(:catching(@node), swallowed)
  @store(:catches(@scope()), swallowed)
}

// The classes of a `suppress` are only known if its call is written in the `with`.
fn Solver.suppressed(edit self) -> List<Value> {
  if @program.nodes[@node].shape is :leave(manager, _)
      and @program.nodes[manager].shape is :again(call)
      and @program.nodes[call].shape is :call(callee, arguments)
      and @values(callee).all(value => value is :library(_)) {
    return @caught_by(@argument_values(arguments))
  }

  every_special()
}

// A `return` in a `finally` drops the exception. A cleanup's nodes come right after its body's.
fn Solver.drops_exception(self, node: Node) -> Bool {
  :try_finally(body, cleanup) = node.shape else return false
  @program.nodes[body + 1..cleanup].any(each => each.shape is :jump(:returning, _))
}

fn Solver.use_library_manager(edit self, method: library.Name?, is_async: Bool) {
  match method?.role() {
    some(:may_pause(doubt)) => @add_effect(:may_pause(doubt))
    some(_) => @add_effect(:carries_on)
    none => _ = @outside_special(is_async)
  }
}

// What a `with` does, and which exceptions a handler can meet.
part of facts

fn Solver.enter(edit self, manager: Value, is_async: Bool) {
  match manager {
    :nothing => {}

    // This is a `contextlib.contextmanager`, since no other generator has `__enter__`.
    :generator(generator) => {
      _ = @facts.managers.add(generator)
      @give(@resume(generator, :yielded))
    }
    :library(name) => {
      @use_library_manager(name.member(if is_async { "__aenter__" } else { "__enter__" }), is_async)
      @give([manager])
    }
    :instance(_) =>
      @give(@call_special(manager, if is_async { "__aenter__" } else { "__enter__" }, is_async))
    else => @give([@outside_special(is_async)])
  }
}

// A manager that wasn't given is taken to let exceptions through.
fn Solver.leave(edit self, manager: Value, is_async: Bool) {
  method = if is_async { "__aexit__" } else { "__exit__" }
  var can_swallow = false
  match manager {
    :nothing => {}
    :generator(generator) => {
      _ = @resume(generator, :returned)
      can_swallow = not @watch(:catches(generator)).is_empty()
    }
    :library(name) => {
      @use_library_manager(name.member(method), is_async)
      can_swallow = name.member(method)?.role() is some(:suppresses)
    }
    :instance(_) => {
      results = @call_special(manager, method, is_async)
      can_swallow = results.any(result => result is not :nothing | :zero)
    }
    else => _ = @outside_special(is_async)
  }

  if not can_swallow { return }
  _ = @facts.swallowing.add(@node)
  @store(:catches(@scope()), [:unknown])
}

// A `return` in a `finally` drops the exception. A cleanup's nodes come right after its body's.
fn Solver.is_catching(self, node: Node) -> Bool {
  :try_finally(body, cleanup) = node.shape else return node.shape is :try_except(_, _, _)
  @program.nodes[body + 1..cleanup].any(each => each.shape is :jump(:returning, _))
}

fn Solver.use_library_manager(edit self, method: library.Name?, is_async: Bool) {
  match method?.role() {
    some(:may_pause(doubt)) => @add_effect(:may_pause(doubt))
    some(_) => @add_effect(:carries_on)
    none => _ = @outside_special(is_async)
  }
}

fn is_interruption(value: Value) -> Bool {
  value is :library(name) and name.role() is some(:interrupts_wait)
}

// Records that the current node may await a task that was canceled or timed out earlier.
fn Solver.pass_on_interruption(edit self) {
  _ = @facts.interrupting.add(@node)
  var scope = @scope()
  while @program.scopes[scope].kind is :comprehension
      and @program.scopes[scope].parent is some(parent) {
    scope = parent
  }

  @store(:interrupts(scope), [:unknown])
}

// Whether a handler for these classes only catches a cancel or an asyncio timeout.
pub fn Facts.are_interruptions(self, classes: [NodeId]) -> Bool {
  not classes.is_empty()
    and classes.all(class => @values(class).all(value => is_interruption(value)))
}

// Whether the node may raise a cancel or a timeout without having paused. Any may, if the program
// raises one itself.
pub fn Facts.may_interrupt(self, node: NodeId) -> Bool {
  @raises_interruptions or @interrupting.has(node)
}

// What a `with` does, and which exceptions a handler can meet.
part of facts

fn Solver.enter(edit self, manager: Value, is_async: Bool) {
  match manager {
    :nothing => {}

    // This is a `contextlib.contextmanager`, since no other generator has `__enter__`.
    :generator(generator) => {
      _ = @facts.managers.add(generator)
      @give(@resume(generator, :yielded))
    }
    :library(name) => {
      @use_library_manager(name.member(if is_async { "__aenter__" } else { "__enter__" }), is_async)
      @give([manager])
    }
    :instance(_) =>
      @give(@call_special(manager, if is_async { "__aenter__" } else { "__enter__" }, is_async))
    else => @give([@outside_special(is_async)])
  }
}

// A manager that wasn't given is taken to let exceptions through.
fn Solver.leave(edit self, manager: Value, is_async: Bool) {
  method = if is_async { "__aexit__" } else { "__exit__" }
  var can_swallow = false
  match manager {
    :nothing => {}
    :generator(generator) => {
      _ = @resume(generator, :returned)
      can_swallow = @catching.has(generator)
    }
    :library(name) => {
      @use_library_manager(name.member(method), is_async)
      can_swallow = name.member(method)?.role() is some(:suppresses)
    }
    :instance(_) => {
      results = @call_special(manager, method, is_async)
      can_swallow = results.any(result => result is not :nothing | :zero)
    }
    else => _ = @outside_special(is_async)
  }

  if can_swallow { _ = @facts.swallowing.add(@node) }
}

fn Solver.use_library_manager(edit self, method: library.Name?, is_async: Bool) {
  match method?.role() {
    some(:may_pause(doubt)) => @add_effect(:may_pause(doubt))
    some(_) => @add_effect(:carries_on)
    none => _ = @outside_special(is_async)
  }
}

fn is_interruption(value: Value) -> Bool {
  value is :library(name) and name.role() is some(:interrupts_wait)
}

// Whether a handler for these classes can only be reached after a pause. That's so of a cancel or a
// timeout, unless the program raises one itself.
pub fn Facts.only_follows_pause(self, classes: [NodeId]) -> Bool {
  not @raises_interruptions
    and not classes.is_empty()
    and classes.all(class => @values(class).all(value => is_interruption(value)))
}

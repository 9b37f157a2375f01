// Routes that an exception takes. One that's raised after a pause can't be on a pause-free route,
// so nothing leads to its step. Every handler is added, whether or not anything leads to it.
part of flow

fn Builder.add_failure(edit self, node: NodeId, effect: Effect) {
  match effect {
    :carries_on | :starts_task | :blocks_later(_) => return
    :pauses => if @at is not none { _ = @begin(node, :fails_in(effect)) }
    :may_raise | :may_pause(_) | :blocks(_) | :runs_main | :runs_forever =>
      @step(node, :fails_in(effect))
    :runs(function, _) => @step(node, :does(:runs(function, :raised)))
  }

  @jump(:raising)
}

// Adds a route on which the node raises after `start`, and stays on the current one.
fn Builder.add_raise_from(edit self, start: StepId?, node: NodeId) {
  current = replace(edit @at, start)
  @add_failure(node, :may_raise)
  @at = current
}

// Exceptions aren't told apart, so nearly any handler may catch any of them.
fn Builder.add_try(edit self, node: NodeId, body: NodeId, handlers: [Handler], otherwise: NodeId) {
  mark = @jumps.size
  first_step = @flow.labels.size
  @add(body)
  end_step = @flow.labels.size
  may_be_interrupted = @flow.labels[first_step..].any(label => @facts.may_interrupt(label.node))
  raises = @take_jumps(mark, :raising)
  @add(otherwise)
  var ends: List<StepId?> = [@at]

  raised = @begin(node, :silent)
  for from in raises { @link(from, raised) }
  var unlinked_handlers = List<StepId>(), past_handlers: StepId? = none
  for handler in handlers {
    caught = @begin(node, :caught, handler.line)
    if may_be_interrupted or not @facts.are_interruptions(handler.classes) {
      @link(raised, caught)
    } else {
      unlinked_handlers.push(caught)
    }

    @add_all(handler.classes)
    @add(handler.body)
    ends.push(@at)
  }

  if not handlers.any(handler => handler.classes.is_empty() or @names(handler, "BaseException")) {
    @at = raised
    if handlers.any(handler => @names(handler, "Exception")) {
      past_handlers = @begin(node, :silent)
    }

    @jump(:raising)
  }

  if first_step < end_step and (past_handlers is not none or not unlinked_handlers.is_empty()) {
    span = Span { top: first_step, end: end_step }
    @flow.add_try(Try { body: span, raised, unlinked_handlers, past_handlers, may_be_interrupted })
  }

  @join(node, ends)
}

fn Builder.names(self, handler: Handler, class: Str) -> Bool {
  handler.classes.any(each => @program.nodes[each].shape is :variable(name) and name == class)
}

// Each way of leaving the body gets its own copy of the cleanup, and then goes on its way.
fn Builder.add_cleanup(edit self, node: NodeId, body: NodeId, cleanup: NodeId) {
  mark = @jumps.size
  @add(body)
  after_body = @at
  leaving = Jump.all.map(kind => (kind, @take_jumps(mark, kind)))

  var swallowed: StepId? = none
  for (kind, jumps) in leaving {
    if jumps.is_empty() and kind is not :raising { continue }
    start = @begin(node, :silent)
    for from in jumps { @link(from, start) }
    @add(cleanup)
    if kind is :raising and @facts.swallowing.has(cleanup) {
      after_cleanup = @at
      @step(node, :caught)
      swallowed = replace(edit @at, after_cleanup)
    }

    @jump(kind)
  }

  @at = after_body
  @add(cleanup)
  @join(node, [@at, swallowed])
}

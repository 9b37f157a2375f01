// Routes that an exception takes. One that's raised after a pause can't be on a pause-free route,
// so it has no steps, and every handler is added whether or not anything leads to it.
part of flow

fn Builder.add_failure(edit self, node: NodeId, effect: Effect) {
  match effect {
    :carries_on | :pauses | :starts_task | :blocks_later(_) => return
    :may_raise | :may_pause(_) | :blocks(_) | :runs_main | :runs_forever => @step(node, :raises)
    :runs(function, _) => @step(node, :does(:runs(function, :raised)))
  }

  @jump(:raising)
}

// Adds a route on which the node raises after `start`, and stays on the current one.
fn Builder.add_raise_from(edit self, start: StepId?, node: NodeId) {
  current = replace(edit @at, start)
  @add_failure(node, :may_raise)
  @at = current
}

// Exceptions aren't told apart, so nearly any handler may catch any of them.
fn Builder.add_try(edit self, node: NodeId, body: NodeId, handlers: [Handler], otherwise: NodeId) {
  mark = @jumps.size
  first_step = @flow.labels.size
  @add(body)
  may_be_interrupted = @flow.labels[first_step..].any(label => @facts.may_interrupt(label.node))
  raises = @take_jumps(mark, :raising)
  @add(otherwise)
  var ends: List<StepId?> = [@at]

  raised = @begin(node, :silent)
  for from in raises { @link(from, raised) }
  for handler in handlers {
    caught = @begin(node, :caught, handler.line)
    if may_be_interrupted or not @facts.are_interruptions(handler.classes) { @link(raised, caught) }
    @add_all(handler.classes)
    @add(handler.body)
    ends.push(@at)
  }

  if not handlers.any(handler => @catches_everything(handler)) {
    @at = raised
    @jump(:raising)
  }

  @join(node, ends)
}

fn Builder.catches_everything(self, handler: Handler) -> Bool {
  handler.classes.is_empty() or handler.classes.any(class => {
    @program.nodes[class].shape is :variable(name) and name is "Exception" | "BaseException"
  })
}

// Each way of leaving the body gets its own copy of the cleanup, and then goes on its way.
fn Builder.add_cleanup(edit self, node: NodeId, body: NodeId, cleanup: NodeId) {
  mark = @jumps.size
  @add(body)
  after_body = @at
  leaving = Jump.all.map(kind => (kind, @take_jumps(mark, kind)))

  var swallowed: StepId? = none
  for (kind, jumps) in leaving {
    if jumps.is_empty() and kind is not :raising { continue }
    start = @begin(node, :silent)
    for from in jumps { @link(from, start) }
    @add(cleanup)
    if kind is :raising and @facts.swallowing.has(cleanup) {
      after_cleanup = @at
      @step(node, :caught)
      swallowed = replace(edit @at, after_cleanup)
    }

    @jump(kind)
  }

  @at = after_body
  @add(cleanup)
  @join(node, [@at, swallowed])
}

// Routes that an exception takes. One that's raised after a pause can't be on a pause-free route,
// so nothing leads to its step. Every handler is added, whether or not anything leads to it.
part of flow

fn Builder.add_failure(edit self, node: NodeId, effect: Effect) {
  start = @at
  match effect {
    :carries_on | :starts_task | :blocks_later(_) => return
    :pauses => if @at is not none { _ = @begin(node, :fails_in(effect)) }
    :may_raise | :may_pause(_) | :blocks(_) | :runs_main | :runs_forever =>
      @step(node, :fails_in(effect))
    :runs(function, _) => @step(node, :does(:runs(function, :raised)))
  }

  @jump(:raising)
  if effect is :runs(function, _) {
    @add_abort_from(start, node, :does(:runs(function, :aborted)), :interrupts(function))
  }
}

fn Builder.add_raise(edit self, node: NodeId) {
  @step(node, :raises)
  @abort(@facts.interruptions_in(:interrupting(node)))
  if @facts.reraises.has(node) { @abort(@handling) }
}

// Adds a route that leaves after `start` with any of the aborts in `causes`, and stays on the
// current one.
fn Builder.add_abort_from(edit self, start: StepId?, node: NodeId, event: Event, causes: Place) {
  kinds = @facts.interruptions_in(causes)
  if kinds.all(kind => kind is :timeout) { return }
  current = replace(edit @at, start)
  @step(node, event)
  @abort(kinds)
  @at = current
}

fn Builder.abort(edit self, causes: [Interruption]) {
  from = @at else return
  for cause in causes {
    if cause is not :timeout { @aborts.push(Abort { cause, from }) }
  }
}

// Returns one abort for each cause.
fn Builder.join_aborts(edit self, node: NodeId, aborts: [Abort]) -> List<Abort> {
  aborts.group_by(abort => abort.cause).map((cause, group) => {
    joined = @begin(node, :silent)
    for abort in group { @link(abort.from, joined) }
    Abort { cause, from: joined }
  })
}

// Adds a route on which the node raises after `start`, and stays on the current one.
fn Builder.add_raise_from(edit self, start: StepId?, node: NodeId) {
  current = replace(edit @at, start)
  @add_failure(node, :may_raise)
  @at = current
}

// Ordinary exceptions aren't told apart, so nearly any handler may catch any of them.
fn Builder.add_try(edit self, node: NodeId, body: NodeId, handlers: [Handler], otherwise: NodeId) {
  (mark, abort_mark) = (@jumps.size, @aborts.size)
  first_step = @flow.labels.size
  @add(body)
  end_step = @flow.labels.size
  may_be_interrupted = @flow.labels[first_step..].any(label => @facts.may_interrupt(label.node))
  may_time_out =
    @flow.labels[first_step..].any(label => @facts.interruptions_at(label.node).has(:timeout))
  raises = @take_jumps(mark, :raising)
  aborting = @aborts.split_off(abort_mark)
  @add(otherwise)
  var ends: List<StepId?> = [@at]

  raised = @begin(node, :silent)
  for from in raises { @link(from, raised) }
  var aborts = @join_aborts(node, aborting)
  var unlinked_handlers = List<StepId>(), past_handlers: StepId? = none
  for handler in handlers {
    caught = @begin(node, :caught, handler.line)
    catches_timeout = may_time_out and @may_catch(handler, :timeout)
    if may_be_interrupted or catches_timeout or not @facts.are_interruptions(handler.classes) {
      @link(raised, caught)
    } else {
      unlinked_handlers.push(caught)
    }

    @add_handler(handler, caught, edit aborts)
    ends.push(@at)
  }

  @aborts.append(aborts)
  if not handlers.any(handler => handler.classes.is_empty() or @names(handler, "BaseException")) {
    @at = raised
    if handlers.any(handler => @names(handler, "Exception")) {
      past_handlers = @begin(node, :silent)
    }

    @jump(:raising)
  }

  if first_step < end_step and (past_handlers is not none or not unlinked_handlers.is_empty()) {
    span = Span { top: first_step, end: end_step }
    @flow.add_try(Try { body: span, raised, unlinked_handlers, past_handlers, may_be_interrupted })
  }

  @join(node, ends)
}

// Removes the aborts that can't get past the handler.
fn Builder.add_handler(edit self, handler: Handler, caught: StepId, edit aborts: List<Abort>) {
  arriving = aborts.filter(abort => @may_catch(handler, abort.cause))
  for abort in arriving { @link(abort.from, caught) }
  aborts.retain(abort => not @always_catches(handler, abort.cause))

  outer = replace(edit @handling, arriving.map(abort => abort.cause))
  @add_all(handler.classes)
  @add(handler.body)
  @handling = outer
}

fn Builder.may_catch(self, handler: Handler, kind: Interruption) -> Bool {
  handler.classes.is_empty() or handler.classes.any(class => @facts.may_catch(class, kind))
}

fn Builder.always_catches(self, handler: Handler, kind: Interruption) -> Bool {
  handler.classes.is_empty() or handler.classes.any(class => {
    @facts.may_catch(class, kind)
      and @program.nodes[class].shape is :variable(name) | :attribute(_, name)
      and (name == kind.class or name == "BaseException")
  })
}

fn Builder.names(self, handler: Handler, class: Str) -> Bool {
  handler.classes.any(each => @program.nodes[each].shape is :variable(name) and name == class)
}

// Each way of leaving the body gets its own copy of the cleanup, and then goes on its way.
fn Builder.add_cleanup(edit self, node: NodeId, body: NodeId, cleanup: NodeId) {
  (mark, abort_mark) = (@jumps.size, @aborts.size)
  @add(body)
  after_body = @at
  leaving = Jump.all.map(kind => (kind, @take_jumps(mark, kind)))
  aborts = @aborts.split_off(abort_mark)

  var swallowed = List<StepId?>()
  for (kind, jumps) in leaving {
    if jumps.is_empty() and kind is not :raising { continue }
    start = @begin(node, :silent)
    for from in jumps { @link(from, start) }
    @add(cleanup)
    if kind is :raising and @facts.swallowing.has(cleanup) { swallowed.push(@swallow(node)) }
    @jump(kind)
  }

  if not aborts.is_empty() { swallowed.push(@add_aborted_cleanup(node, cleanup, aborts)) }
  @at = after_body
  @add(cleanup)
  @join(node, [@at] + swallowed)
}

// Returns where the code continues if the cleanup swallows the abort.
fn Builder.add_aborted_cleanup(
  edit self,
  node: NodeId,
  cleanup: NodeId,
  aborts: [Abort],
) -> StepId? {
  causes = Set.of(aborts.map(abort => abort.cause)).keys()
  start = @begin(node, :silent)
  for abort in aborts { @link(abort.from, start) }

  // A generator gets it at its `yield`, and may let it through.
  for effect in @facts.effects_of(cleanup) {
    if effect is :runs(generator, _) and @facts.managers.has(generator) {
      @step(cleanup, :does(:runs(generator, :aborted)))
      @abort(causes)
      @at = start
    }
  }

  @add(cleanup)
  @abort(causes)
  if causes.any(cause => @facts.may_catch(cleanup, cause)) { @swallow(node) } else { none }
}

// Returns the step at which a `with` has stopped an exception, and stays on the current route.
fn Builder.swallow(edit self, node: NodeId) -> StepId? {
  current = @at
  @step(node, :caught)
  replace(edit @at, current)
}

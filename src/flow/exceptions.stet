// Routes that an exception takes. One that's raised after a pause can't be on a pause-free route,
// so nothing leads to its step. Every handler is added, whether or not anything leads to it.
part of flow

fn Builder.add_failure(edit self, node: NodeId, effect: Effect) {
  start = @at
  match effect {
    :carries_on | :starts_task | :blocks_later(_) => return
    :pauses => if @at is not none { _ = @begin(node, :fails_in(effect)) }
    :may_raise | :may_pause(_) | :blocks(_) | :runs_main | :runs_forever =>
      @step(node, :fails_in(effect))
    :runs(function, _) => @step(node, :does(:runs(function, :raised)))
  }

  @jump(:raising)
  if effect is :runs(function, _) {
    @add_abort_from(start, node, :does(:runs(function, :aborted)), :raised_in(function))
  }
}

fn Builder.add_raise(edit self, node: NodeId) {
  @step(node, :raises)
  @abort(@facts.exceptions_in(:raised_at(node)))
  if @facts.reraises.has(node) { @abort(@handling) }
}

// Adds a route that leaves after `start` with any of the aborts in `causes`, and stays on the
// current one.
fn Builder.add_abort_from(edit self, start: StepId?, node: NodeId, event: Event, causes: Place) {
  kinds = @facts.exceptions_in(causes)
  if not kinds.any(kind => kind.is_abort) { return }
  current = replace(edit @at, start)
  @step(node, event)
  @abort(kinds)
  @at = current
}

fn Builder.abort(edit self, causes: [ExceptionKind]) {
  from = @at else return
  for cause in causes {
    if cause.is_abort { @aborts.push(Abort { cause, from }) }
  }
}

// Returns one abort for each cause.
fn Builder.join_aborts(edit self, node: NodeId, aborts: [Abort]) -> List<Abort> {
  aborts.group_by(abort => abort.cause).map((cause, group) => {
    joined = @begin(node, :silent)
    for abort in group { @link(abort.from, joined) }
    Abort { cause, from: joined }
  })
}

// Adds a route on which the node raises after `start`, and stays on the current one.
fn Builder.add_raise_from(edit self, start: StepId?, node: NodeId) {
  current = replace(edit @at, start)
  @add_failure(node, :may_raise)
  @at = current
}

// How exceptions leave a `try`'s body. A timeout takes the same route as an ordinary one.
data Attempt {
  steps: Span?,  // a body of only a constant has none
  raises: List<StepId?>,
  aborts: List<Abort>,
  may_be_interrupted: Bool,  // without a pause
  may_time_out: Bool,        // the same
}

fn Builder.add_attempt(edit self, body: NodeId) -> Attempt {
  (mark, abort_mark, top) = (@jumps.size, @aborts.size, @flow.labels.size)
  @add(body)
  end = @flow.labels.size
  Attempt {
    steps: if top < end { Span { top, end } } else { none },
    raises: @take_jumps(mark, :raising),
    aborts: @aborts.split_off(abort_mark),
    may_be_interrupted: @flow.labels[top..].any(label => @facts.may_interrupt(label.node)),
    may_time_out: @flow.labels[top..].any(label => @facts.raised_by(label.node).has(:timeout)),
  }
}

fn Builder.add_try(edit self, node: NodeId, body: NodeId, handlers: [Handler], otherwise: NodeId) {
  attempt = @add_attempt(body)
  @add(otherwise)
  var ends: List<StepId?> = [@at], unlinked_handlers = List<StepId>()

  raised = @begin(node, :silent)
  for from in attempt.raises { @link(from, raised) }
  var aborts = @join_aborts(node, attempt.aborts)
  for handler in handlers {
    caught = @begin(node, :caught, handler.line)
    if @follows_pause(handler, attempt) {
      unlinked_handlers.push(caught)
    } else {
      @link(raised, caught)
    }

    @add_handler(handler, caught, edit aborts)
    ends.push(@at)
  }

  @aborts.append(aborts)
  past_handlers = @add_uncaught(node, handlers, raised)
  has_unlinked = past_handlers is not none or not unlinked_handlers.is_empty()
  if has_unlinked and attempt.steps is some(steps) {
    @flow.add_try(Try {
      body: steps,
      raised,
      unlinked_handlers,
      past_handlers,
      may_be_interrupted: attempt.may_be_interrupted,
    })
  }

  @join(node, ends)
}

// Ordinary exceptions aren't told apart, so any handler may catch them. One for only interruptions
// follows a pause, unless the body may raise such a one at once.
fn Builder.follows_pause(self, handler: Handler, attempt: Attempt) -> Bool {
  @facts.only_catches_interruptions(handler)
    and not attempt.may_be_interrupted
    and not (attempt.may_time_out and @facts.may_catch(handler, :timeout))
}

// Adds the route of an exception that gets past all the handlers. If no ordinary one can, that
// route has no link from `raised`, and its step is returned.
fn Builder.add_uncaught(edit self, node: NodeId, handlers: [Handler], raised: StepId) -> StepId? {
  if handlers.any(handler => exceptions.catches_everything(@program, handler)) { return none }
  @at = raised
  is_unlinked = handlers.any(handler => exceptions.catches_ordinary(@program, handler))
  unlinked = if is_unlinked { some(@begin(node, :silent)) } else { none }
  @jump(:raising)
  unlinked
}

// Removes the aborts that can't get past the handler.
fn Builder.add_handler(edit self, handler: Handler, caught: StepId, edit aborts: List<Abort>) {
  arriving = aborts.filter(abort => @facts.may_catch(handler, abort.cause))
  for abort in arriving { @link(abort.from, caught) }
  aborts.retain(abort => not @facts.always_catches(@program, handler, abort.cause))

  outer = replace(edit @handling, arriving.map(abort => abort.cause))
  @add_all(handler.classes)
  @add(handler.body)
  @handling = outer
}

// Each way of leaving the body gets its own copy of the cleanup, and then goes on its way.
fn Builder.add_cleanup(edit self, node: NodeId, body: NodeId, cleanup: NodeId) {
  (mark, abort_mark) = (@jumps.size, @aborts.size)
  @add(body)
  after_body = @at
  leaving = Jump.all.map(kind => (kind, @take_jumps(mark, kind)))
  aborts = @aborts.split_off(abort_mark)

  var swallowed = List<StepId?>()
  for (kind, jumps) in leaving {
    if jumps.is_empty() and kind is not :raising { continue }
    start = @begin(node, :silent)
    for from in jumps { @link(from, start) }
    @add(cleanup)
    if kind is :raising and @facts.swallowing.has(cleanup) { swallowed.push(@swallow(node)) }
    @jump(kind)
  }

  if not aborts.is_empty() { swallowed.push(@add_aborted_cleanup(node, cleanup, aborts)) }
  @at = after_body
  @add(cleanup)
  @join(node, [@at] + swallowed)
}

// Returns where the code continues if the cleanup swallows the abort.
fn Builder.add_aborted_cleanup(
  edit self,
  node: NodeId,
  cleanup: NodeId,
  aborts: [Abort],
) -> StepId? {
  causes = Set.of(aborts.map(abort => abort.cause)).keys()
  start = @begin(node, :silent)
  for abort in aborts { @link(abort.from, start) }

  // A generator gets it at its `yield`, and may let it through.
  for effect in @facts.effects_of(cleanup) {
    if effect is :runs(generator, _) and @facts.managers.has(generator) {
      @step(cleanup, :does(:runs(generator, :aborted)))
      @abort(causes)
      @at = start
    }
  }

  @add(cleanup)
  @abort(causes)
  if causes.any(cause => @facts.may_stop(cleanup, cause)) { @swallow(node) } else { none }
}

// Returns the step at which a `with` has stopped an exception, and stays on the current route.
fn Builder.swallow(edit self, node: NodeId) -> StepId? {
  current = @at
  @step(node, :caught)
  replace(edit @at, current)
}

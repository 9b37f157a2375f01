// Turns the program into one graph of steps, with a label on each that says what it stands for.
// Every test that isn't a constant may go either way.
part flow/exceptions
part flow/graph

import ./cells { Place }
import ./circuits { Span }
import ./exceptions { ExceptionKind }
import ./facts { Abandoned, Effect, Ending, Facts }
import ./program { Program }
import ./raising { Raising }
import ./reuse
import ./search { Gate, Step, StepId }
import ./syntax { ForLoop, Handler, Jump, NodeId, ScopeId }

pub type Event =
  | silent  // only joins or divides routes
  | statement
  | tested(Bool)
  | does(Effect)
  | abandons(Abandoned)
  | raises
  | fails_in(Effect)  // raises in place of finishing that, but may have blocked or paused first
  | caught
  | out_of_items
  | resumed
  | skips_await   // an `and` or an `or` is settled before its await
  | awaits_again  // what's awaited has finished already

// A routine is a function, or the top level of a module.
pub data Label { routine: ScopeId, node: NodeId, line: Size, event: Event }

// A loop in a `finally` is listed once for each way of getting there.
pub data Loop { routine: ScopeId, node: NodeId, span: Span }

// A `try` with routes that an ordinary exception doesn't take from `raised`, so they have no links.
pub data Try {
  body: Span,
  raised: StepId,
  unlinked_handlers: List<StepId>,
  past_handlers: StepId?,
  may_be_interrupted: Bool,  // without a pause
}

// It takes the graph to find the awaits that may be given something used, which then change it.
pub fn Flow.of(program: Program, facts: Facts) -> Flow {
  claim result.entries.size == program.scopes.size

  flow = build(program, facts, Set())
  reused = reuse.find(program, facts, flow)
  if reused.is_empty() { flow } else { build(program, facts, reused) }
}

fn build(program: Program, facts: Facts, reused: Set<NodeId>) -> Flow {
  claim result.entries.size == program.scopes.size

  flow = Flow.of_ends(program)
  var builder = Builder { program, facts, reused, raising: Raising.of(program, facts), flow }
  for routine, scope in program.scopes {
    if scope.kind is not :class_body | :comprehension { builder.add_routine(routine) }
  }

  take builder.flow
}

data PendingJump { kind: Jump, from: StepId }

// An exception that's no `Exception` has routes of its own, since few handlers stop it.
data Abort { cause: ExceptionKind, from: StepId }

// `at` is the step that the next one follows, and is none in code that can't run. `jumps` are
// waiting for the end of the statement that they lead to.
type Builder {
  program: read Program,
  facts: read Facts,
  reused: read Set<NodeId>,
  raising: Raising,
  flow: Flow,
  routine: ScopeId = 0,
  at: StepId? = none,
  jumps: List<PendingJump> = [],
  aborts: List<Abort> = [],
  handling: List<ExceptionKind> = [],  // those that the current handler may have caught
}

fn Builder.add_routine(edit self, routine: ScopeId) {
  @routine = routine
  @at = entry_of(routine)
  @add(@program.scopes[routine].body)
  for from in @take_jumps(0, :returning) { @link(from, exit_of(routine, :returned)) }
  for from in @take_jumps(0, :raising) { @link(from, exit_of(routine, :raised)) }
  for abort in @aborts.split_off(0) { @link(abort.from, exit_of(routine, :aborted)) }
}

fn Builder.link(edit self, from: StepId?, to: StepId) {
  if from is some(step) { @flow.link(step, to) }
}

// Adds a step that nothing leads to yet, and continues from there.
fn Builder.begin(edit self, node: NodeId, event: Event, line: Size? = none) -> StepId {
  step = @flow.add_step(Label {
    routine: @routine,
    node,
    line: line else @program.nodes[node].line,
    event,
  })

  @at = step
  step
}

fn Builder.step(edit self, node: NodeId, event: Event) {
  from = @at else return
  step = @begin(node, event)
  @link(from, step)
}

// Continues from all of `ends`.
fn Builder.join(edit self, node: NodeId, ends: [StepId?], event: Event = :silent) {
  @at = none
  if ends.all(end => end is none) { return }
  step = @begin(node, event)
  for end in ends { @link(end, step) }
}

fn Builder.jump(edit self, kind: Jump) {
  if @at.take() is some(from) { @jumps.push(PendingJump { kind, from }) }
}

// Removes the jumps of one kind that were added since there were `mark` of them.
fn Builder.take_jumps(edit self, mark: Size, kind: Jump) -> List<StepId?> {
  var taken = List<StepId?>()
  for jump in @jumps.split_off(mark) {
    if jump.kind == kind { taken.push(jump.from) } else { @jumps.push(jump) }
  }

  taken
}

fn Builder.add_all(edit self, nodes: [NodeId]) {
  for node in nodes { @add(node) }
}

fn Builder.add(edit self, node: NodeId) {
  if @at is none { return }

  match @program.nodes[node].shape {
    :constant(_) | :variable(_) | :imported(_, _, _) | :again(_) | :first_part(_) => {}
    :attribute(part, _) | :spread(part) | :import_all(part) | :negation(part) => @add(part)
    :awaiting(part) | :comprehension(part, _, _) | :delete(part) => @add(part)
    :yielding(part) => {
      @add(part)
      @add_yield(node)
    }
    :iterator(part, _) | :next_item(part, _) | :enter(part, _) | :leave(part, _) => @add(part)
    :item(first, second) | :decorate(first, second) => @add_all([first, second])
    :block(parts) | :collection(parts, _) | :operation(_, parts) => @add_all(parts)
    :call(callee, arguments) => {
      @add(callee)
      for argument in arguments { @add(argument.value) }
    }
    :assign(target, value) => @add_all(match target {
      :variable(_) => [value]
      :attribute(owner, _) => [value, owner]
      :item(owner, key) => [value, owner, key]
    })
    :define(defined) => if @program.scopes[defined].kind is :class_body {
      @add(@program.scopes[defined].body)
    }
    :suite(statements) => for statement in statements {
      is_docstring = @program.nodes[statement].shape is :constant(_)
      if not is_docstring { @step(statement, :statement) }
      @add(statement)
    }
    :branch(condition, if_true, if_false) => @add_branch(node, condition, if_true, if_false)
    :short_circuit(_, _) => {
      (when_true, when_false) = @add_condition(node)
      @join(node, [when_true, when_false])
    }
    :while_loop(condition, body, otherwise) => @add_while(node, condition, body, otherwise)
    :for_loop(header) => @add_for(node, header)
    :try_except(body, handlers, otherwise) => @add_try(node, body, handlers, otherwise)
    :try_finally(body, cleanup) | :with_body(body, cleanup) => @add_cleanup(node, body, cleanup)
    :jump(kind, value) => {
      @add(value)
      if kind is :raising { @add_raise(node) }
      @jump(kind)
    }
  }

  start = @at
  @add_alternatives(node, @facts.effects_of(node))
  if @reused.has(node) {
    after_wait = replace(edit @at, start)
    @step(node, :awaits_again)
    @join(node, [after_wait, @at])
  }

  if @raising.may_raise(node) { @add_raise_from(start, node) }
  @add_abort_from(start, node, :fails_in(:may_raise), :raised_at(node))
  if @facts.abandoned(@program, node) is some(what) { @step(node, :abandons(what)) }
}

// Adds a route for each thing that the node may do.
fn Builder.add_alternatives(edit self, node: NodeId, effects: [Effect]) {
  start = @at
  var ends = List<StepId?>()
  for effect in effects {
    @at = start
    @add_failure(node, effect)
    @at = start
    @step(node, :does(effect))
    ends.push(@at)
  }

  if ends.size > 1 { @join(node, ends) }
}

// Returns where the code continues if the condition is true, and where if it's false.
fn Builder.add_condition(edit self, node: NodeId) -> (StepId?, StepId?) {
  match @program.nodes[node].shape {
    :constant(:nothing | :integer(0) | :number(true, _) | :text(true) | :other(true)) => (none, @at)
    :constant(_) => (@at, none)
    :negation(operand) => {
      (when_true, when_false) = @add_condition(operand)
      (when_false, when_true)
    }
    :short_circuit(is_and, operands) => {
      var cut_short = List<StepId?>()
      last_await = @last_await(operands)
      for operand in operands {
        (when_true, when_false) = @add_condition(operand)
        @at = if is_and { when_false } else { when_true }
        if last_await is some(later) and later > operand { @step(node, :skips_await) }
        cut_short.push(@at)
        @at = if is_and { when_true } else { when_false }
      }

      after_all = @at
      @join(node, cut_short)
      if is_and { (after_all, @at) } else { (@at, after_all) }
    }
    else => {
      @add(node)
      if @raising.test_may_raise(node) { @add_raise_from(@at, node) }
      (@at, @at)
    }
  }
}

// The nodes of each operand come between it and the operand before.
fn Builder.last_await(self, operands: [NodeId]) -> NodeId? {
  first = try operands.first()
  last = try operands.last()
  for node in reverse first..=last {
    if @program.nodes[node].shape is :awaiting(_) { return node }
  }

  none
}

fn Builder.add_branch(
  edit self,
  node: NodeId,
  condition: NodeId,
  if_true: NodeId,
  if_false: NodeId,
) {
  (when_true, when_false) = @add_condition(condition)
  @join(node, [when_true], :tested(true))
  @add(if_true)
  after_true = @at
  @join(node, [when_false], :tested(false))
  @add(if_false)
  @join(node, [after_true, @at])
}

fn Builder.add_while(edit self, node: NodeId, condition: NodeId, body: NodeId, otherwise: NodeId) {
  mark = @jumps.size
  @step(node, :statement)
  top = @at else return
  (when_true, when_false) = @add_condition(condition)
  @join(node, [when_true], if when_false is none { :silent } else { :tested(true) })
  @add(body)
  breaks = @close_loop(node, top, mark)

  @join(node, [when_false], :tested(false))
  @add(otherwise)
  @join(node, breaks + [@at])
}

fn Builder.add_for(edit self, node: NodeId, header: ForLoop) {
  @add(header.source)
  start = @at
  mark = @jumps.size
  @step(node, :statement)
  top = @at else return
  @add(header.advance)
  @add(header.body)
  breaks = @close_loop(node, top, mark)

  @join(node, [if @facts.has_first_item(@program, header) { none } else { start }, @at])
  @run_out_of_items(node, header)
  @add(header.otherwise)

  // Nothing may ever ask a generator expression for an item.
  @join(node, breaks + [@at, if header.form is :generator_expression { start } else { none }])
}

fn Builder.run_out_of_items(edit self, node: NodeId, header: ForLoop) {
  if @facts.values(header.source).all(value => value is :endless) { @at = none }
  @step(node, :out_of_items)
  var endings = @facts.effects_of(header.advance).map(effect => match effect {
    :runs(generator, :yielded) => Effect.runs(generator, :returned)
    :runs(next_method, _) => :runs(next_method, :raised)
    else => effect
  })

  if @facts.may_be_spent(@program, header) { endings.push_unique(:carries_on) }
  @add_alternatives(header.advance, endings)
}

// A `yield` hands control to the loop that asked for an item. The next run may begin after it.
fn Builder.add_yield(edit self, node: NodeId) {
  if @at is none { return }
  @link(@at, exit_of(@routine, :yielded))
  resumed = @begin(node, :resumed)
  @link(entry_of(@routine), resumed)

  // An exception in the body of a `with` is raised again here.
  if @facts.managers.has(@routine) { @add_raise_from(resumed, node) }
}

// Leads the end of the body and each `continue` back to the top. Returns the breaks.
fn Builder.close_loop(edit self, node: NodeId, top: StepId, mark: Size) -> List<StepId?> {
  continues = @take_jumps(mark, :continuing)
  @join(node, continues + [@at])
  @link(@at, top)
  @flow.add_loop(top)
  @take_jumps(mark, :breaking)
}

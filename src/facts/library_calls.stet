// What a call of a library's name does. That goes by its role in the catalog, and never by its
// spelling.
part of facts

fn Solver.call_library(edit self, name: library.Name, arguments: [Argument]) {
  result = library_value(name.result())
  role = name.role() else {
    @call_outside(arguments)
    return @give([result])
  }

  @add_effect(effect_of(name, role))
  match role {
    :blocks => @block(name, arguments)
    :blocks_or_times_out => {
      @raise_at_once([:exception(:timeout)])
      @block(name, arguments)
    }
    :opens => @lend_and_give(name, arguments)

    // Waits
    :pauses => {
      @lend(@argument_values(arguments))
      @give([:wait(@node, none)])
    }
    :may_pause(doubt) => @make_doubtful_wait(name, doubt, arguments)
    :gathers => @give(@gather(arguments))

    // Since Python 3.12, `wait_for` runs its argument in the same task, and adds no pause.
    :limits_wait => @give(@take_awaitable(arguments).map(value => @limit(value)))
    :waits_for_thread => {
      @hand_to_thread(0, arguments)
      @give([:wait(@node, none)])
    }
    :starts_thread => {
      @hand_to_thread(1, arguments)
      _ = @facts.started.add(@node)
      _ = @futures.add(@node)
      @give([:wait(@node, none)])
    }

    // Tasks and the event loop
    :creates_task => {
      _ = @start_task(arguments)
      @give([:task(@node)])
    }
    :ensures_task => @give(@start_task(arguments).flat_map(value => @as_task(value)))
    :gets_outcome => {
      @pass_on_ending()
      @keep_and_give(arguments, [result])
    }
    :runs_main => {
      @run_main(arguments)
      @give([result])
    }
    :gets_loop => @keep_and_give(arguments, [library_value(library.find("asyncio.Loop()"))])

    // Callbacks
    :schedules_callback(position) => {
      @hand_to_loop(position, arguments, is_forwarding: true)
      @give([result])
    }
    :sets_callback => {
      @hand_to_loop(0, arguments, is_forwarding: false)
      @give([result])
    }
    :sets_handler => {
      @hand_to_board(name, arguments)
      @give([result])
    }

    // Exceptions
    :names_interruption(_) | :names_exception(_) => @keep_and_give(arguments, [:library(name)])
    :exits => {
      @raise_at_once([:exception(:exit)])
      @call_outside(arguments)
      @give([result])
    }

    // Values
    :harmless => @give([result])
    :measures | :converts => @give([:number])
    :describes => @give([:text(true)])
    :returns_argument => @give(@first_argument(arguments))
    :makes_range => @give(@ranges(arguments))
    :uses_items(use) => @use_items(use, arguments)
    :makes_queue => @keep_and_give(arguments, [result, :queue(@node)])
    :finds_parents => @keep_and_give(arguments, [:parents(@scope())])
    :replaces_fields => @replace_fields(arguments)
    :makes_partial if @is_written_out(arguments) and not arguments.is_empty() => @make_partial()
    :makes_dataclass if @is_written_out(arguments) => @call_dataclass(arguments)
    :describes_field if @is_written_out(arguments) => @describe_field()

    // Nothing more is followed of these.
    :makes_partial | :makes_dataclass | :describes_field | :runs_forever | :suppresses =>
      @keep_and_give(arguments, [result])
  }
}

fn effect_of(name: library.Name, role: Role) -> Effect {
  match role {
    :blocks | :blocks_or_times_out => :blocks(name)
    :creates_task | :ensures_task => :starts_task
    :runs_main => :runs_main
    :runs_forever => :runs_forever
    :converts | :opens | :makes_queue | :exits | :gets_outcome => :may_raise
    else => :carries_on
  }
}

fn blocking_name(callee: Value) -> library.Name? {
  :library(name) = callee else return none
  if effect_of(name, try name.role()) is :blocks(_) { name } else { none }
}

// Whether these are the current node's own arguments, with none from a partial.
fn Solver.is_written_out(self, arguments: [Argument]) -> Bool {
  arguments == arguments_at(@program, @node)
}

// The library may keep the arguments, and do anything with them.
fn Solver.keep_and_give(edit self, arguments: [Argument], results: [Value]) {
  @escape_arguments(arguments)
  @give(results)
}

fn Solver.block(edit self, name: library.Name, arguments: [Argument]) {
  @note_sleep(:library(name), arguments)
  @lend_and_give(name, arguments)
}

// Such a call awaits none of its arguments, and may return a connection.
fn Solver.lend_and_give(edit self, name: library.Name, arguments: [Argument]) {
  @lend(@argument_values(arguments))
  handover = name.handover() else return @give([library_value(name.result())])
  @give([@hand_over(handover, arguments)])
}

// A queue's `put` keeps a coroutine for another task to await, and a stream's waits don't.
fn Solver.make_doubtful_wait(edit self, name: library.Name, doubt: Doubt, arguments: [Argument]) {
  if doubt is :unseen { @lend(@argument_values(arguments)) } else { @escape_arguments(arguments) }
  if name.handover() is some(handover) {
    @store(:outcome(@node), [@hand_over(handover, arguments)])
  }

  @give([:wait(@node, doubt)])
}

// Returns what the task is made of.
fn Solver.start_task(edit self, arguments: [Argument]) -> List<Value> {
  @escape_arguments(arguments)
  awaitables = @take_awaitable(arguments)
  for value in awaitables { @store(:outcome(@node), @outcome_of(value)) }
  awaitables
}

fn Solver.run_main(edit self, arguments: [Argument]) {
  @escape_arguments(arguments)
  if find_awaitable(arguments) is some(main) { @facts.main_arguments[@node] = main }
  for value in @take_awaitable(arguments) {
    if value is :wait(_, _) { @give(@outcome_of(value)) }
  }
}

// `ensure_future` and `shield` may be given a task that has finished, or has been canceled.
fn Solver.as_task(self, value: Value) -> List<Value> {
  if @needs_task(value) {
    [:task(@node)]
  } else if value is :task(_) {
    [:unknown, value]
  } else {
    [:unknown]
  }
}

// `gather` makes a task of each coroutine, and a new task can't finish until its creator pauses.
fn Solver.gather(edit self, arguments: [Argument]) -> List<Value> {
  @escape_arguments(arguments)
  for argument in arguments {
    if argument.keyword is none { @expect_coroutine(argument.value) }
  }

  _ = @futures.add(@node)
  @store(:outcome(@node), [:collection(@node)])
  for value in @argument_values(arguments) { @fill(@outcome_of(value)) }

  has_first = arguments.first() is some(first) and not @is_spread(first.value)
  @first_argument(arguments).map(value => {
    is_new = has_first and value is :coroutine(_, _) | :wait(_, _)
    Value.wait(@node, if is_new { none } else { :tasks_done })
  })
}

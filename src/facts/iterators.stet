// What the library's collections, iterators and queues do with her items, and which never end.
part of facts

fn Solver.use_items(edit self, use: ItemUse, arguments: [Argument]) {
  if use is :advances | :picks_one | :consumes | :sums { @pass_out(arguments) }

  // What comes of `sum(lists, [])` or `iter(read, None)` isn't followed.
  if use is :sums | :iterates and arguments.size == 2 {
    @escape_arguments(arguments)
  } else if use is not :copies | :builds_dict | :enumerates | :zips {
    @browse(@argument_values(arguments))
  }

  first = arguments.first_items(1)
  match use {
    :copies => {
      items = @contents(first)
      @call_key(arguments, items)
      @collect(items)
    }
    :builds_dict => @build_dict(@contents(arguments))
    :advances | :picks_one => {
      others = arguments.filter(argument => argument.keyword is none | some("default"))
      var candidates = @contents(first) + @items_in(@argument_values(first), false)
      if others.size > 1 { candidates.append(@argument_values(others)) }
      @call_key(arguments, candidates)
      @give(candidates + [:unknown])
    }
    :consumes | :sums => {
      _ = @contents(first)
      @give([:unknown])
    }
    :counts => @give([:endless])

    // It ends at once if it has no items.
    :cycles => @relay(@contents(first), [:endless])
    :repeats => @relay(@argument_values(first), if arguments.size == 1 { [:endless] } else { [] })
    :iterates if arguments.size == 2 => @relay([:unknown], [:endless])
    :iterates | :relays => @relay(@contents(arguments), @endless_among(arguments))
    :filters | :maps => {
      iterables = arguments[first.size..]
      items = @contents(iterables)
      results = @call_with(@argument_values(first), items)
      if @argument_values(first).any(callable => @may_keep_arguments(callable)) { @escape(items) }
      @relay(if use is :maps { results } else { items }, @endless_among(iterables))
    }
    :slices => {
      has_no_stop = @argument_values(arguments.first_items(3).last_items(1)).has(:nothing)
      @relay(@contents(first), if has_no_stop { @endless_among(first) } else { [] })
    }

    // Unpacking one of their pairs gives the items of the arguments.
    :enumerates | :zips => {
      _ = @contents(arguments)
      endless = if use is :zips { @endless_in_all(arguments) } else { @endless_among(first) }
      @relay(@argument_values(arguments), endless)
      if use is :enumerates { @fill([@enumerated_pair()]) }
    }
  }
}

// Makes the current node an iterator over the items, which may last as long as any of `endless`.
fn Solver.relay(edit self, items: [Value], endless: [Value]) {
  _ = @lazy.add(@node)
  @collect(items)
  @give(endless)
}

fn Solver.call_key(edit self, arguments: [Argument], items: [Value]) {
  keys = @argument_values(arguments.filter(argument => argument.keyword is some("key")))
  _ = @call_with(keys, items)
}

// Makes the calls that a builtin does, of any of the callables with any of the items. Returns their
// results.
fn Solver.call_with(edit self, callables: [Value], items: [Value]) -> List<Value> {
  var results = List<Value>()
  for call in callables.flat_map(callable => @calls_of(callable, [])) {
    if call.callee is :tuple_maker(class) {
      results.append(@call_with([:class(class)], @items_in(@iterators(items, false), false)))
      continue
    }

    _ = @iterating.add(@node)
    @pass_loosely(call, items)
    if call.callee is :class(class) {
      @run_makers(class)
      for record in @initializers(class) { @run_record(record, call.arguments) }

      results.push(:instance(class))
      continue
    }

    if blocking_name(call.callee) is some(name) { @add_effect(:blocks(name)) }
    @note_sleep(call.callee, [])
    callees = @callees(call.callee)
    if callees.is_empty() { results.push(:unknown) }
    if call.callee is :library(name) and name.role() is some(:pauses | :may_pause(_)) {
      results.push(:wait(@node, :unseen))
    }

    for callee in callees { results.append(@invoke(callee.function)) }
  }

  @store(:made(@node), results)
  results
}

// Whether it may do something with them that isn't followed.
fn Solver.may_keep_arguments(edit self, callable: Value) -> Bool {
  @calls_of(callable, []).any(call => match call.callee {
    :nothing => false
    :library(name) => name.role() is not some(:harmless | :measures | :describes | :converts)
    else => @callees(call.callee).is_empty()
  })
}

// Each item may be a key or a value, or a pair of them.
fn Solver.build_dict(edit self, items: [Value]) {
  @collect(items)
  for item in items {
    if item is :collection(site) { @fill(@watch(:items(site))) }
  }
}

table queue_action(method: Str) -> QueueAction? {
  "put" or "put_nowait" => :puts
  "get"                 => :gets
  "get_nowait"          => :gets_at_once
  _                     => none
}

fn Solver.call_queue(edit self, site: NodeId, action: QueueAction, arguments: [Argument]) {
  match action {
    :puts => @store(:items(site), @argument_values(arguments))
    :gets => @store(:outcome(@node), @watch(:items(site)))
    :gets_at_once => @give(@watch(:items(site)))
  }
}

// Returns what `enumerate`, `map` or the like passes on of an argument's being endless.
fn Solver.endless_among(edit self, arguments: [Argument]) -> List<Value> {
  @endless_in(@iterators(@argument_values(arguments), false))
}

// A `zip` ends with the first of its arguments to end, so an iterator of hers among them decides.
fn Solver.endless_in_all(edit self, arguments: [Argument]) -> List<Value> {
  var own = List<Value>(), are_all_endless = not arguments.is_empty()
  for argument in arguments {
    endless = @endless_among([argument])
    if endless.is_empty() { return [] }
    are_all_endless = are_all_endless and endless.has(:endless)
    own.append(endless.filter(value => value is not :endless))
  }

  if are_all_endless { own + [:endless] } else { own }
}

fn Solver.endless_in(edit self, values: [Value]) -> List<Value> {
  var endless = List<Value>()
  for value in values {
    if value is :endless | :generator(_) | :instance(_) { endless.push(value) }
    if value is :collection(site) { endless.append(@watch(:feeds(site))) }
  }

  endless
}

// A generator expression lasts as long as any of its loops.
fn Solver.relay_endless(edit self, filler: NodeId) {
  match @program.nodes[filler].shape {
    :for_loop(header) => {
      @store(:feeds(@node), @endless_in(@values(header.source)))
      @relay_endless(header.body)
    }
    :block([_, rest]) | :branch(_, rest, _) => @relay_endless(rest)
    else => {}
  }
}

// Collections and iteration. A collection's items are one set, whatever their positions or keys.
part of facts

table collection_action(method: Str) -> CollectionAction {
  "append" or "appendleft" or "add" or "insert" or "setdefault" => :adds
  "extend" or "extendleft" or "update"      => :extends
  "pop" or "popleft" or "get"               => :takes
  "values" or "keys" or "copy" or "popitem" => :copies
  "sort"                                    => :sorts
  "items"                                   => :pairs
  _                                         => :other
}

// Makes the current node a collection that has these items, among others.
fn Solver.collect(edit self, items: [Value]) {
  @give([:collection(@node)])
  @fill(items)
}

// Adds to the items of the collection whose site is the current node.
fn Solver.fill(edit self, items: [Value]) {
  @store(:items(@node), items)
  if @share_items(:collection(@node), :items(@node)) {
    is_tuple = @program.nodes[@node].shape is :collection(_, :tuple)
    if not is_tuple { @store(:items(@node), [:unknown]) }
  }
}

fn Solver.values_of_all(edit self, nodes: [NodeId]) -> List<Value> {
  var values = List<Value>()
  for node in nodes { values.append(@values(node)) }
  values
}

const any_index: List<Value> = [:zero, :positive]

fn Solver.take_first(edit self, items: NodeId) {
  @give(@values(items))
  :next_item(source, _) = @program.nodes[items].shape else panic("only items are unpacked")
  if @values(source).has(:indexed) { @give(any_index) }
}

fn Solver.subscript(edit self, owner: NodeId, key: NodeId) {
  @add_effect(:may_raise)
  for value in @values(owner) {
    if value is :indexed {
      if @program.nodes[key].shape is not :constant(:integer(1 | -1)) { @give(any_index) }
      continue
    }

    sites: List<NodeId> = if value is :collection(site) { [site] } else { @tuple_sites(value) }
    for site in sites { @give(@watch(:items(site))) }

    if sites.is_empty() and value is not :nothing { @give([:unknown]) }
  }
}

fn Solver.set_item(edit self, owner: Value, values: [Value]) {
  @add_effect(:may_raise)
  if owner is :collection(site) {
    @store(:items(site), values)
  } else if owner is not :nothing {
    @escape(values)
  }
}

fn Solver.call_collection(
  edit self,
  site: NodeId,
  action: CollectionAction,
  arguments: [Argument],
) {
  @add_effect(if action is :takes | :sorts | :other { :may_raise } else { :carries_on })
  match action {
    :adds => {
      if arguments.last() is some(last) { @store(:items(site), @values(last.value)) }
      @give_item_or_none(site)
    }
    :extends => {}  // See `call_any`.
    :takes => {
      _ = @facts.takers.add(@node)
      if arguments.size == 1 { @give_item_or_none(site) } else { @give(@watch(:items(site))) }
      if arguments is [_, default] { @give(@values(default.value)) }
    }
    :copies => @collect(@watch(:items(site)))
    :pairs => @collect([:collection(site)])
    :sorts => @call_key(arguments, @watch(:items(site)))
    :other => @give([:unknown])
  }
}

// Returns the items that a call such as `update(others, basil=pump)` is given, each once.
fn Solver.contents(edit self, arguments: [Argument]) -> List<Value> {
  var items = Set<Value>()
  for argument in arguments {
    values = @values(argument.value)
    is_item = argument.keyword is not none
    items.extend(if is_item { values } else { @items_in(@iterators(values, false), false) })
  }

  items.keys()
}

// If no item is ever found, the node is left without values, and so becomes unknown.
fn Solver.give_item_or_none(edit self, site: NodeId) {
  items = @watch(:items(site))
  if not items.is_empty() { @give(items + [:nothing]) }
}

// Only an object of hers has an iterator that isn't the value itself.
fn Solver.iterators(edit self, values: [Value], is_async: Bool) -> List<Value> {
  var iterators = List<Value>()
  for value in values {
    :instance(class) = value else {
      iterators.push(value)
      continue
    }

    iterators.append(@tuple_sites(value).map(site => Value.collection(site)))
    for method in @class_member(class, if is_async { "__aiter__" } else { "__iter__" }, value) {
      iterators.append(if method is :method(function) { @invoke(function) } else { [:unknown] })
    }
  }

  iterators
}

// Returns the iterators' items, and adds what getting one may do.
fn Solver.items_in(edit self, iterators: [Value], is_async: Bool) -> List<Value> {
  var items = List<Value>()
  for value in iterators {
    @draw_from(value)
    if value is :instance(_) { _ = @iterating.add(@node) }
    match value {
      :nothing => {}
      :collection(_) | :range(_) | :blurred_pair | :text(_) | :endless => {
        @add_effect(:carries_on)
        if value is :collection(site) {
          items.append(@watch(:items(site)))
        } else {
          items.push(if value is :range(_) | :blurred_pair { :number } else { :unknown })
        }
      }
      :indexed => if not @unpacked.has(@node) { items.extend(any_index) }
      :generator(function) => items.append(@resume(function, :yielded))
      :instance(_) => items.append(
        @call_special(value, if is_async { "__anext__" } else { "__next__" }, is_async)
      )
      else => {
        // Older MicroPython code awaits with `yield from`.
        if @program.scopes[@scope()].is_generator { @mark_started(value) }
        items.push(@outside_special(is_async))
      }
    }
  }

  items
}

// Runs a generator from its start or from any `yield`, and returns what it may yield.
fn Solver.resume(edit self, generator: ScopeId, until: Ending) -> List<Value> {
  _ = @iterating.add(@node)
  @run_until(generator, until)
  @watch(:yielded(generator))
}

fn Solver.yield_values(edit self, values: [Value]) {
  generator = @scope()
  @store(:yielded(generator), values)
  @store(:raised_at(@node), @watch(:thrown(generator)))
  _ = @share_items(:generator(generator), :yielded(generator))
  if @has_escaped(:function(generator)) { @escape(values) }
  @give([:unknown])
}

// Calls a method such as `__next__`, and awaits it if `is_async`. Returns its results.
fn Solver.call_special(edit self, receiver: Value, name: Str, is_async: Bool) -> List<Value> {
  var results = List<Value>()
  for method in @member(receiver, name) {
    :method(function) = method else {
      results.push(@outside_special(is_async))
      continue
    }

    if is_async and not @program.scopes[function].is_async {
      @escape(@run(function))
      results.push(@outside_special(is_async))
    } else {
      results.append(@run(function))
    }
  }

  results
}

fn Solver.outside_special(edit self, is_async: Bool) -> Value {
  @add_effect(if is_async { :may_pause(:unseen) } else { :may_raise })
  :unknown
}

fn Solver.ranges(edit self, arguments: [Argument]) -> List<Value> {
  if arguments.any(argument => @is_spread(argument.value)) { return [:range(false)] }

  bounds = arguments.map(argument => {
    if @program.nodes[argument.value].shape is :constant(:integer(bound)) {
      some(bound)
    } else {
      none
    }
  })

  match bounds {
    [_] | [some(0), _] =>
      @values(arguments[bounds.size - 1].value).map(stop => Value.range(stop is :positive))
    [some(start), some(stop)] => [:range(start < stop)]
    [some(start), some(stop), some(step)] => [
      :range(if step > 0 { start < stop } else { start > stop }),
    ]
    else => [:range(false)]
  }
}

// Whether the loop's body is sure to run at least once.
pub fn Facts.has_first_item(self, program: Program, header: ForLoop) -> Bool {
  @values(header.source).all(value => match value {
    :range(true) | :text(false) | :endless | :indexed => true

    // A list may be emptied, unless it's written in the loop itself.
    :collection(site) => program.nodes[site].shape is :collection(items, kind)
      and (kind is :tuple or program.nodes[header.source].shape == :iterator(site, false))
      and items.any(item => program.nodes[item].shape is not :spread(_))
    else => false
  })
}

// Whether the loop may be over a generator that was made earlier, and so may have ended already.
pub fn Facts.may_be_spent(self, program: Program, header: ForLoop) -> Bool {
  :iterator(source, _) = program.nodes[header.source].shape else panic("a source is an iterator")
  is_new = program.nodes[source].shape is :call(_, _)
    and not @effects_of(source).any(effect => effect is :runs(_, _))
  not is_new and @values(source).any(value => value is :generator(_))
}

// The graph has a route for each of a node's effects, as if it did just one of them, once. These
// are the nodes that do more, which matters when their times are added up.
part of facts

pub data Repeats {
  // The node may do one effect of each stage, as when `__init__` follows `__new__`.
  stages: Map<NodeId, List<List<Effect>>> = Map(),

  // The node may do what these nodes do any number of times, as `sum` does with a generator.
  reruns: Map<NodeId, List<NodeId>> = Map(),

  // These run if a generator is dropped halfway, and there's no telling when that is.
  closings: List<NodeId>,
}

// The factories' effects mustn't have been moved yet.
fn Solver.find_repeats(self) -> Repeats {
  var repeats = Repeats { closings: @find_closings() }
  advances = Set.of(@program.nodes.filter_map(node => {
    if node.shape is :for_loop(header) { some(header.advance) } else { none }
  }))

  for id, node in @program.nodes {
    if advances.has(id) or node.shape is :enter(_, _) | :leave(_, _) | :awaiting(_) { continue }
    sites = graph.reachable([id], site => @factory_runs.get(site)?.keys() else []).keys()
    stages = sites.flat_map(site => @stages_of(site))
    if stages.size > 1 or (stages.size == 1 and @iterating.has(id)) { repeats.stages[id] = stages }

    shares_factory = sites.sum(site => @factory_runs.get(site)?.size else 0) >= sites.size
    if shares_factory or sites.any(site => @iterating.has(site) and not @takes_one_item(site)) {
      repeats.reruns[id] = [id]
    }
  }

  for node, sites in @draws {
    // What's used up where it's written has its steps there.
    kept = sites.keys().filter(site => not @is_operand(site, node))
    later = graph.reachable(kept, site => @nodes_within(site) + (@draws.get(site)?.keys() else []))
    busy =
      later.keys().filter(each => { not @stages_of(each).is_empty() or @factory_runs.has(each) })

    for each in busy {
      if @lazy.has(each) and @takes_one_item(each) { continue }
      repeats.reruns.get_or_insert(node, []).push(each)
    }
  }

  repeats
}

fn Solver.is_operand(self, site: NodeId, node: NodeId) -> Bool {
  match @program.nodes[node].shape {
    :call(_, arguments) => arguments.any(argument => argument.value == site)
    :next_item(source, _) => @program.nodes[source].shape == :iterator(site, false)
    :operation(_, operands) => operands.has(site)
    else => false
  }
}

// A generator expression's own nodes come between its first iterable and itself.
fn Solver.nodes_within(self, site: NodeId) -> List<NodeId> {
  :comprehension(filler, _, _) = @program.nodes[site].shape else return []
  :for_loop(header) = @program.nodes[filler].shape else panic("a comprehension has a loop")
  :iterator(iterable, _) = @program.nodes[header.source].shape else panic("a source is an iterator")
  nodes_between(iterable, filler)
}

fn nodes_between(before: NodeId, last: NodeId) -> List<NodeId> {
  List.filled_by(last - before, at => before + 1 + at)
}

// A `with` sees its generator to the end, and an async one is closed by a task of its own.
fn Solver.find_closings(self) -> List<NodeId> {
  var closings = List<NodeId>(), last_yields = Map<ScopeId, Size>()
  for node in @program.nodes {
    if @program.scopes[node.scope].is_async or @facts.managers.has(node.scope) { continue }
    if node.shape is :yielding(_) { last_yields[node.scope] = node.line }
    if not (last_yields.get(node.scope) is some(line) and line >= node.line) { continue }
    match node.shape {
      :try_finally(body, cleanup) | :with_body(body, cleanup) =>
        closings.append(nodes_between(body, cleanup))
      :try_except(body, handlers, _) => for at, handler in handlers {
        before = if at == 0 { body } else { handlers[at - 1].body }
        if exceptions.catches_closing(@program, handler) {
          closings.append(nodes_between(before, handler.body))
        }
      }
      else => {}
    }
  }

  closings
}

fn Solver.stages_of(self, node: NodeId) -> List<List<Effect>> {
  @facts.effects_of(node)
    .filter(effect => effect is :runs(_, _) | :blocks(_))
    .group_by(effect => {
      :runs(function, _) = effect else return none
      ["__new__", "__post_init__"].find_where(name => name == @program.scopes[function].name)
    })
    .values()
}

// `enumerate` and `iter` pass a generator on, so it's their user that's seen to run it.
fn Solver.takes_one_item(self, node: NodeId) -> Bool {
  shape = @program.nodes[node].shape
  :call(callee, _) = shape else return shape is :attribute(_, _)
  @facts.values(callee).all(value => {
    value is :library(name)
      and name.role() is some(:uses_items(:advances | :enumerates | :iterates))
  })
}

// The graph has a route for each of a node's effects, as if it did just one of them, once. These
// are the nodes that do more, which matters when their times are added up.
part of facts

pub data Repeats {
  // The node may do one effect of each stage, as when `__init__` follows `__new__`.
  stages: Map<NodeId, List<List<Effect>>> = Map(),

  // The node may do what these nodes do any number of times, as `sum` does with a generator.
  reruns: Map<NodeId, List<NodeId>> = Map(),
}

// The factories' effects mustn't have been moved yet.
fn Solver.find_repeats(self) -> Repeats {
  var repeats = Repeats {}
  advances = Set.of(@program.nodes.filter_map(node => {
    if node.shape is :for_loop(header) { some(header.advance) } else { none }
  }))

  for id, node in @program.nodes {
    if advances.has(id) or node.shape is :enter(_, _) | :leave(_, _) | :awaiting(_) { continue }
    sites = graph.reachable([id], site => @factory_runs.get(site)?.keys() else []).keys()
    stages = sites.flat_map(site => @stages_of(site))
    if stages.size > 1 or (stages.size == 1 and @iterating.has(id)) { repeats.stages[id] = stages }

    shares_factory = sites.sum(site => @factory_runs.get(site)?.size else 0) >= sites.size
    if shares_factory or sites.any(site => @iterating.has(site) and not @takes_one_item(site)) {
      repeats.reruns[id] = [id]
    }
  }

  repeats
}

fn Solver.stages_of(self, node: NodeId) -> List<List<Effect>> {
  @facts.effects_of(node)
    .filter(effect => effect is :runs(_, _) | :blocks(_))
    .group_by(effect => {
      :runs(function, _) = effect else return none
      ["__new__", "__post_init__"].find_where(name => name == @program.scopes[function].name)
    })
    .values()
}

// `enumerate` and `iter` pass a generator on, so it's their user that's seen to run it.
fn Solver.takes_one_item(self, node: NodeId) -> Bool {
  shape = @program.nodes[node].shape
  :call(callee, _) = shape else return shape is :attribute(_, _)
  @facts.values(callee).all(value => {
    value is :library(name) and name.text() is "next" | "enumerate" | "iter"
  })
}

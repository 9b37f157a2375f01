import ./graphs { SmallGate, SmallId, graph_of, step_count }

test "a helper that only returns by way of itself can't be passed" {
  steps = graph_of([(0, 1)], [(0, :helper(1))])
  expect not Reached.from([0], steps).has(1)
}

test "a call is passed once its helper's exit is reached, even if that's found later" {
  steps = graph_of([(0, 1), (2, 3), (3, 4), (4, 5)], [(0, :helper(5))])
  expect Reached.from([0, 2], steps).route_to(1) == [0, 1]
}

test "the search agrees with sweeping the graph until nothing changes" (
  edges: List<(SmallId, SmallId)>,
  gates: List<(SmallId, SmallGate)>,
  entries: List<SmallId>,
) {
  steps = graph_of(edges, gates)
  var model = Set<Int>.of(entries.map(id => Int(id)))
  for _ in 0..step_count {
    for (from, to) in edges {
      is_open = steps[from].gate is :open or (steps[from].gate is :helper(exit) and model.has(exit))
      if model.has(from) and is_open { _ = model.add(to) }
    }
  }

  reached = Reached.from(entries.map(id => StepId(id)), steps)
  for id in 0..step_count { expect reached.has(id) == model.has(id) }
}

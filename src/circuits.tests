import ./graphs { SmallId, graph_of }

fn circuit_in(steps: [Step], top: StepId, end: StepId) -> List<StepId>? {
  find(steps, Reached.from([0, 4], steps), Span { top, end })
}

test "a circuit goes around the branch that pauses" {
  steps = graph_of([(0, 1), (0, 2), (1, 3), (2, 3), (3, 0)], [(1, :pause)])
  expect circuit_in(steps, 0, 4) == [0, 2, 3]
}

test "a helper is a pause only if it can't reach its exit without one" {
  edges: List<(SmallId, SmallId)> = [(0, 1), (1, 0), (4, 5)]
  expect circuit_in(graph_of(edges, [(1, :helper(5))]), 0, 2) == [0, 1]
  expect circuit_in(graph_of(edges, [(1, :helper(5)), (4, :pause)]), 0, 2) is none
}

test "an inner loop isn't blamed for a way around the outer one" {
  steps = graph_of([(0, 1), (1, 2), (2, 1), (1, 3), (3, 0)], [(2, :pause)])
  expect circuit_in(steps, 1, 3) is none
  expect circuit_in(steps, 0, 4) == [0, 1, 3]
}

test "a single step can be a circuit" { expect circuit_in(graph_of([(0, 0)], []), 0, 1) == [0] }

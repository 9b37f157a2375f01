// Finds the steps that can be reached without a pause. The code of all functions is one graph, in
// which a call is a step that can be passed only if the callee's exit can be reached from its own
// entry. So one search settles every helper, however they call each other.
part proofs/search

pub type StepId = Size

// What it takes to get past a step without giving the others a turn.
pub type Gate = open | pause | helper(exit: StepId)

pub data Step { gate: Gate, next: List<StepId> }

pub spec data Route { steps: List<StepId> }

// `rank` counts the steps that were reached earlier. An entry has no previous step.
data Arrival { previous: StepId?, rank: Size }

pub type Reached { arrivals: List<Arrival?>, order: List<StepId> }

// Whether the step was among the first `count` to be reached.
spec fn Reached.is_among_first(self, count: Int, step: Int) -> Bool {
  @arrivals.get(step) is some(some(arrival)) and arrival.rank < count
}

pub spec fn Reached.includes(self, step: Int) -> Bool { @arrivals.get(step) is some(some(_)) }

pub spec fn Reached.lets_through(self, gate: Gate) -> Bool {
  gate is :open or (gate is :helper(exit) and @includes(exit))
}

spec fn Reached.opened_among_first(self, count: Int, gate: Gate) -> Bool {
  gate is :open or (gate is :helper(exit) and @is_among_first(count, exit))
}

// Nothing is missed: whatever follows a reached step that needs no pause is reached too.
pub spec fn Reached.is_complete(self, steps: [Step]) -> Bool {
  every id in 0..steps.size {
    if @includes(id) and @lets_through(steps[id].gate) {
      every next in steps[id].next { @includes(next) }
    }
  }
}

// Nothing is made up: a step that isn't an entry follows one that was reached and passed before it.
// So helpers can't vouch for each other in a circle.
pub spec fn Reached.is_justified(self, steps: [Step]) -> Bool {
  every id in 0..@arrivals.size {
    if @arrivals[id] is some(arrival) and arrival.previous is some(previous) {
      previous < steps.size
        and steps[previous].next.has(id)
        and @is_among_first(arrival.rank, previous)
        and @opened_among_first(arrival.rank, steps[previous].gate)
    }
  }
}

pub spec fn Reached.starts_only_at(self, entries: [StepId]) -> Bool {
  every id in 0..@arrivals.size {
    if @arrivals[id] is some(arrival) and arrival.previous is none { entries.has(id) }
  }
}

pub spec fn Reached.came_from(self, step: Int, previous: StepId?) -> Bool {
  @arrivals.get(step) is some(some(arrival)) and arrival.previous == previous
}

// `order` lists the steps by their ranks.
pub spec fn Reached.is_ordered(self) -> Bool {
  (every id in 0..@arrivals.size {
    if @arrivals[id] is some(arrival) { @order.get(arrival.rank) == some(id) }
  })
    and every rank in 0..@order.size {
      @arrivals.get(@order[rank]) is some(some(arrival)) and arrival.rank == rank
    }
}

// Whether this is just what can be reached from `entries`.
pub spec fn Reached.is_search_of(self, entries: [StepId], steps: [Step]) -> Bool {
  (every entry in entries { @includes(entry) })
    and @is_complete(steps)
    and @is_justified(steps)
    and @starts_only_at(entries)
    and @is_ordered()
}

// Each step leads to the next, and needs no pause to do so.
pub spec fn Reached.is_unpaused(self, route: [StepId], steps: [Step]) -> Bool {
  route.size > 0 and every at in 1..route.size {
    route[at - 1] < steps.size
      and @lets_through(steps[route[at - 1]].gate)
      and steps[route[at - 1]].next.has(route[at])
  }
}

pub fn Reached.has(self, step: StepId) -> Bool {
  claim result == @includes(step)

  @arrivals[step] is not none
}

pub fn Reached.has_any(self, steps: [StepId]) -> Bool {
  claim result == any step in steps { @includes(step) }

  steps.any(step => @has(step))
}

pub fn Reached.previous(self, step: StepId) -> StepId? { @arrivals[step]?.previous }

// The steps that were reached, nearest first.
pub fn Reached.in_order(self) -> [StepId] {
  claim if @is_ordered() {
    every id: StepId { result.has(id) == @includes(id) }
  }

  @order
}

pub fn Reached.can_pass(self, gate: Gate) -> Bool {
  claim result == @lets_through(gate)

  match gate {
    :open => true
    :pause => false
    :helper(exit) => @has(exit)
  }
}

pub fn Reached.from(entries: [StepId], steps: [Step]) -> Reached {
  claim result.is_search_of(entries, steps)

  var reached = Reached { arrivals: List.filled(steps.size, none), order: [] }
  for entry in entries { reached.arrive(entry, none) }

  calls = calls_by_exit(steps)
  var done = 0
  while done < reached.order.size {
    invariant reached.is_ordered()
      and reached.is_justified(steps)
      and reached.starts_only_at(entries)
    invariant every entry in entries { reached.includes(entry) }
    invariant reached.has_left_first(done, steps)

    step = reached.order[done]
    reached.pass_all([step] + calls[step], steps)
    done += 1
  }

  reached
}

fn calls_by_exit(steps: [Step]) -> List<List<StepId>> {
  claim result.size == steps.size
  claim every id in 0..steps.size {
    if steps[id].gate is :helper(exit) { exit < steps.size and result[exit].has(id) }
  }

  var calls = List.filled(steps.size, List<StepId>())
  for id, step in steps {
    if step.gate is :helper(exit) { calls[exit].push(id) }
  }

  calls
}

fn Reached.pass_all(edit self, candidates: [StepId], steps: [Step]) {
  proved require @is_ordered() and @is_justified(steps)
  claim @is_ordered() and @is_justified(steps) and @extends(old self)
  claim every id in candidates {
    id < steps.size
      and if (old self).includes(id) and (old self).lets_through(steps[id].gate) {
        every next in steps[id].next { @includes(next) }
      }
  }

  for id in candidates {
    gate = steps[id].gate
    if @has(id) and @can_pass(gate) { @pass(id, steps) }
  }
}

fn Reached.pass(edit self, id: StepId, steps: [Step]) {
  proved require @is_ordered() and @is_justified(steps)
  proved require id < steps.size and @includes(id) and @lets_through(steps[id].gate)
  claim @is_ordered() and @is_justified(steps) and @extends(old self)
  claim every next in steps[id].next { @includes(next) }

  for next in steps[id].next { @arrive(next, id) }
}

fn Reached.arrive(edit self, step: StepId, previous: StepId?) {
  if @has(step) { return }
  @arrivals[step] = Arrival { previous, rank: @order.size }
  @order.push(step)
}

// Returns the steps from an entry to `goal`, including both.
pub fn Reached.route_to(self, goal: StepId) -> List<StepId> {
  require @has(goal)
  claim result.last() == some(goal) and if @includes(result[0]) { @came_from(result[0], none) }
  claim every at in 1..result.size { @came_from(result[at], result[at - 1]) }

  var route: List<StepId> = [goal], step = goal
  while @previous(step) is some(previous) {
    invariant route.size > 0 and route[0] == goal and route[route.size - 1] == step

    route.push(previous)
    step = previous
  }

  route.reversed()
}

// However long a route is, its end is reached if its start is and it has no pause on it.
pub proof fn reaches_along(reached: Reached, steps: [Step], route: [StepId], at: Int) {
  require reached.is_complete(steps), reached.is_unpaused(route, steps)
  require 0 <= at < route.size, reached.includes(route[0])
  claim reached.includes(route[at])

  if at > 0 { reaches_along(reached, steps, route, at - 1) }
}

// Returns the route by which the search got to the step.
pub spec fn route_from_entry(
  reached: Reached,
  entries: [StepId],
  steps: [Step],
  goal: StepId,
) -> [StepId] {
  require reached.is_search_of(entries, steps), reached.includes(goal)
  claim reached.is_unpaused(result, steps)
    and entries.has(result[0])
    and result[result.size - 1] == goal
  decreases reached.rank_of(goal)

  if reached.arrivals[goal] is some(arrival) and arrival.previous is some(previous) {
    route_from_entry(reached, entries, steps, previous) + [goal]
  } else {
    [goal]
  }
}

pub spec fn Reached.rank_of(self, step: Int) -> Int {
  if @arrivals.get(step) is some(some(arrival)) { arrival.rank } else { 0 }
}

// A search finds nothing that a complete one from the same entries could leave out.
pub proof fn is_least(
  reached: Reached,
  entries: [StepId],
  steps: [Step],
  other: Reached,
  id: StepId,
) {
  require reached.is_search_of(entries, steps), reached.includes(id)
  require other.is_complete(steps), every entry in entries { other.includes(entry) }
  claim other.includes(id)
  decreases reached.rank_of(id)

  if reached.arrivals[id] is some(arrival) and arrival.previous is some(previous) {
    is_least(reached, entries, steps, other, previous)
    if steps[previous].gate is :helper(exit) { is_least(reached, entries, steps, other, exit) }
  }
}

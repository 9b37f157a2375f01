// Finds the steps that can be reached without a pause. The code of all functions is one graph, in
// which a call is a step that can be passed only if the callee's exit can be reached from its own
// entry. So one search settles every helper, however they call each other.

pub type StepId = Size

// What it takes to get past a step without giving the others a turn.
pub type Gate = open | pause | helper(exit: StepId)

pub data Step { gate: Gate, next: List<StepId> }

// `rank` counts the steps that were reached earlier. An entry has no previous step.
data Arrival { previous: StepId?, rank: Size }

pub type Reached { arrivals: List<Arrival?>, order: List<StepId> }

pub fn Reached.has(self, step: StepId) -> Bool { @arrivals[step] is not none }

pub fn Reached.previous(self, step: StepId) -> StepId? { @arrivals[step]?.previous }

// The steps that were reached, nearest first.
pub fn Reached.in_order(self) -> [StepId] { @order }

pub fn Reached.can_pass(self, gate: Gate) -> Bool {
  match gate {
    :open => true
    :pause => false
    :helper(exit) => @has(exit)
  }
}

pub fn Reached.from(entries: [StepId], steps: [Step]) -> Reached {
  var reached = Reached { arrivals: List.filled(steps.size, none), order: [] }
  for entry in entries { reached.arrive(entry, none) }

  calls = calls_by_exit(steps)
  var done = 0
  while done < reached.order.size {
    step = reached.order[done]
    reached.try_to_pass(step, steps)
    for call in calls[step] { reached.try_to_pass(call, steps) }
    done += 1
  }

  reached
}

fn calls_by_exit(steps: [Step]) -> List<List<StepId>> {
  var calls = List.filled(steps.size, List<StepId>())
  for id, step in steps {
    if step.gate is :helper(exit) { calls[exit].push(id) }
  }

  calls
}

fn Reached.try_to_pass(edit self, step: StepId, steps: [Step]) {
  if not (@has(step) and @can_pass(steps[step].gate)) { return }
  for next in steps[step].next { @arrive(next, step) }
}

fn Reached.arrive(edit self, step: StepId, previous: StepId?) {
  if @has(step) { return }
  @arrivals[step] = Arrival { previous, rank: @order.size }
  @order.push(step)
}

// Returns the steps from an entry to `goal`, including both.
pub fn Reached.route_to(self, goal: StepId) -> List<StepId> {
  require @has(goal)

  var route: List<StepId> = [goal], step = goal
  while @previous(step) is some(previous) {
    route.push(previous)
    step = previous
  }

  route.reversed()
}

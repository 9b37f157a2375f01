// Says what can follow a call, a task's creation or a run of the event loop, within its own
// routine. Such a run counts as a wait here.
part proofs/sequels

import ./analysis { Analysis }
import ./facts { Effect, Ending }
import ./flow { Event }
import ./search { Reached, Route, Step, StepId }
import ./syntax { NodeId }

// A set of the ways in which a routine ends.
pub data Endings {
  returned: Bool = false,
  raised: Bool = false,
  yielded: Bool = false,
  aborted: Bool = false,
}

pub data Sequel { has_wait: Bool = false, endings: Endings = Endings {} }

// `awaited` has the endings after which a wait can follow in the routine's callers.
pub fn Sequel.leads_to_wait(self, awaited: Endings) -> Bool {
  @has_wait
    or (@endings.returned and awaited.returned)
    or (@endings.raised and awaited.raised)
    or (@endings.yielded and awaited.yielded)
    or (@endings.aborted and awaited.aborted)
}

// They're found by node, since a `finally` has several copies of its steps.
pub type Sequels = Map<(NodeId, Effect), Sequel>

pub type Goal = wait | exit(Ending)

pub fn find_all(analysis: Analysis) -> Sequels {
  claim are_sequels(result, analysis)

  before = Before.of(analysis)
  var sequels = Sequels()
  for step, label in analysis.flow.labels {
    invariant are_sequels_of_first(step, sequels, analysis)

    :does(effect) = label.event else continue
    if effect is not :starts_task | :runs(_, _) | :runs_main { continue }
    known = sequels.get((label.node, effect)) else Sequel {}
    sequel = before.widen(known, analysis.flow.steps[step].next)
    prove is_sequel_of_first(step, sequels.get((label.node, effect)), label.node, effect, analysis)
    prove is_sequel_of_first(step + 1, sequel, label.node, effect, analysis)
    sequels[(label.node, effect)] = sequel
  }

  sequels
}

// The steps that have a route to each goal.
data Before {
  waiting: Reached,
  returning: Reached,
  raising: Reached,
  yielding: Reached,
  aborting: Reached,
}

fn Before.of(analysis: Analysis) -> Before {
  claim every id: StepId {
    result.waiting.includes(id) == can_reach(:wait, id, analysis)
      and result.returning.includes(id) == can_reach(:exit(:returned), id, analysis)
      and result.raising.includes(id) == can_reach(:exit(:raised), id, analysis)
      and result.yielding.includes(id) == can_reach(:exit(:yielded), id, analysis)
      and result.aborting.includes(id) == can_reach(:exit(:aborted), id, analysis)
  }

  backward = steps_backward(analysis)
  Before {
    waiting: steps_before(:wait, analysis, backward),
    returning: steps_before(:exit(:returned), analysis, backward),
    raising: steps_before(:exit(:raised), analysis, backward),
    yielding: steps_before(:exit(:yielded), analysis, backward),
    aborting: steps_before(:exit(:aborted), analysis, backward),
  }
}

// Adds what can be reached from any of the steps.
fn Before.widen(self, sequel: Sequel, steps: [StepId]) -> Sequel {
  Sequel {
    has_wait: sequel.has_wait or @waiting.has_any(steps),
    endings: Endings {
      returned: sequel.endings.returned or @returning.has_any(steps),
      raised: sequel.endings.raised or @raising.has_any(steps),
      yielded: sequel.endings.yielded or @yielding.has_any(steps),
      aborted: sequel.endings.aborted or @aborting.has_any(steps),
    },
  }
}

fn steps_before(goal: Goal, analysis: Analysis, backward: [Step]) -> Reached {
  proved require is_backward(backward, analysis)
  claim every id: StepId { result.includes(id) == can_reach(goal, id, analysis) }

  goals = steps_of(goal, analysis)
  reached = Reached.from(goals, backward)
  prove every id: StepId {
    if reached.includes(id) { can_reach(goal, id, analysis) }
  } by {
    has_route(goal, id, analysis, goals, backward, reached)
  }

  prove every route: Route {
    if is_route_to(goal, route.steps, analysis) { reached.includes(route.steps[0]) }
  } by {
    follows_route(goal, route.steps, analysis, goals, backward, reached)
  }

  reached
}

fn steps_of(goal: Goal, analysis: Analysis) -> List<StepId> {
  claim are_steps_of(goal, result, analysis)

  var steps = List<StepId>()
  for step, label in analysis.flow.labels {
    is_goal = match goal {
      :wait => is_wait(analysis, label.event)
      :exit(ending) => step == flow.exit_of(label.routine, ending)
    }

    if is_goal { steps.push(step) }
  }

  steps
}

fn is_wait(analysis: Analysis, event: Event) -> Bool {
  claim result == waits(event, analysis)

  event is :does(:pauses | :may_pause(_) | :runs_main | :runs_forever)
    or (event is :does(:runs(helper, _)) and analysis.may_wait.has(helper))
}

// Leaves out the route of an exception from a helper that can neither raise one nor wait.
fn steps_backward(analysis: Analysis) -> List<Step> {
  claim is_backward(result, analysis)

  var backward = List.filled(analysis.flow.steps.size, Step { gate: :open, next: [] })
  for id, step in analysis.flow.steps {
    event = analysis.flow.labels[id].event
    is_impossible = event is :does(:runs(_, :raised | :aborted))
      and not analysis.unpaused.can_pass(step.gate)
      and not is_wait(analysis, event)
    if is_impossible { continue }
    for next in step.next { backward[next].next.push(id) }
  }

  backward
}

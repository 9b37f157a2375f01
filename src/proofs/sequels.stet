// What can follow a step, said in terms of routes through the graph.
part of sequels

spec fn waits(event: Event, analysis: Analysis) -> Bool {
  event is :does(:pauses | :may_pause(_) | :runs_main | :runs_forever)
    or (event is :does(:runs(helper, _)) and analysis.may_wait.includes(helper))
}

spec fn is_at(goal: Goal, step: StepId, analysis: Analysis) -> Bool {
  analysis.flow.labels.get(step) is some(label) and match goal {
    :wait => waits(label.event, analysis)
    :exit(ending) => flow.is_exit(step, label.routine, ending)
  }
}

// A helper's exception only counts if the helper has a way to raise one, or may wait.
spec fn can_go(from: StepId, to: StepId, analysis: Analysis) -> Bool {
  analysis.flow.steps.get(from) is some(step)
    and step.next.has(to)
    and if analysis.flow.labels[from].event is :does(:runs(helper, :raised | :aborted)) {
      analysis.unpaused.lets_through(step.gate) or analysis.may_wait.includes(helper)
    }
}

spec fn is_route_to(goal: Goal, route: [StepId], analysis: Analysis) -> Bool {
  route.size > 0
    and is_at(goal, route[route.size - 1], analysis)
    and every at in 1..route.size { can_go(route[at - 1], route[at], analysis) }
}

spec fn can_reach(goal: Goal, from: StepId, analysis: Analysis) -> Bool {
  opaque
  any route: Route {
    is_route_to(goal, route.steps, analysis) and route.steps[0] == from
  }
}

spec fn does(step: Int, node: NodeId, effect: Effect, analysis: Analysis) -> Bool {
  analysis.flow.labels.get(step) is some(label)
    and label.node == node
    and label.event == :does(effect)
}

// These two look at the first `count` steps, for those at which the node has the effect.
spec fn is_among_first(count: Int, node: NodeId, effect: Effect, analysis: Analysis) -> Bool {
  count > 0
    and (does(count - 1, node, effect, analysis)
      or is_among_first(count - 1, node, effect, analysis))
}

spec fn follows_first(
  count: Int,
  goal: Goal,
  node: NodeId,
  effect: Effect,
  analysis: Analysis,
) -> Bool {
  claim if result { is_among_first(count, node, effect, analysis) }

  count > 0
    and (follows_first(count - 1, goal, node, effect, analysis)
      or (does(count - 1, node, effect, analysis)
        and any next in analysis.flow.steps[count - 1].next { can_reach(goal, next, analysis) }))
}

pub spec fn has_step(node: NodeId, effect: Effect, analysis: Analysis) -> Bool {
  is_among_first(analysis.flow.labels.size, node, effect, analysis)
}

// Whether a route leads on to the goal from a step at which the node has the effect.
pub spec fn can_follow(goal: Goal, node: NodeId, effect: Effect, analysis: Analysis) -> Bool {
  follows_first(analysis.flow.labels.size, goal, node, effect, analysis)
}

spec fn is_sequel_of_first(
  count: Int,
  found: Sequel?,
  node: NodeId,
  effect: Effect,
  analysis: Analysis,
) -> Bool {
  opaque
  if found is some(sequel) {
    is_among_first(count, node, effect, analysis)
      and sequel.has_wait == follows_first(count, :wait, node, effect, analysis)
      and sequel.endings.returned == follows_first(count, :exit(:returned), node, effect, analysis)
      and sequel.endings.raised == follows_first(count, :exit(:raised), node, effect, analysis)
      and sequel.endings.yielded == follows_first(count, :exit(:yielded), node, effect, analysis)
      and sequel.endings.aborted == follows_first(count, :exit(:aborted), node, effect, analysis)
  } else {
    not is_among_first(count, node, effect, analysis)
  }
}

spec fn are_sequels_of_first(count: Int, sequels: Sequels, analysis: Analysis) -> Bool {
  every node: NodeId, effect: Effect {
    if effect is :starts_task | :runs(_, _) | :runs_main {
      is_sequel_of_first(count, sequels.get((node, effect)), node, effect, analysis)
    }
  }
}

pub spec fn are_sequels(sequels: Sequels, analysis: Analysis) -> Bool {
  opaque
  are_sequels_of_first(analysis.flow.labels.size, sequels, analysis)
}

spec fn are_steps_of(goal: Goal, steps: [StepId], analysis: Analysis) -> Bool {
  (every step in steps { is_at(goal, step, analysis) })
    and every step in 0..analysis.flow.labels.size {
      if is_at(goal, step, analysis) { steps.has(step) }
    }
}

spec fn is_backward(backward: [Step], analysis: Analysis) -> Bool {
  backward.size == analysis.flow.steps.size
    and (every to, step in backward {
      step.gate is :open and every from in step.next { can_go(from, to, analysis) }
    })
    and every from, step in analysis.flow.steps {
      every to in step.next {
        if can_go(from, to, analysis) { backward[to].next.has(from) }
      }
    }
}

proof fn has_route(
  goal: Goal,
  id: StepId,
  analysis: Analysis,
  goals: [StepId],
  backward: [Step],
  reached: Reached,
) {
  require are_steps_of(goal, goals, analysis), is_backward(backward, analysis)
  require reached.is_search_of(goals, backward), reached.includes(id)
  claim can_reach(goal, id, analysis)
  decreases reached.rank_of(id)

  if reached.previous(id) is some(next) {
    has_route(goal, next, analysis, goals, backward, reached)
    prove can_go(id, next, analysis)
    prove every route: Route {
      if is_route_to(goal, route.steps, analysis) and route.steps[0] == next {
        can_reach(goal, id, analysis)
      }
    } by {
      shows_reach(goal, Route { steps: [id] + route.steps }, analysis)
    }
  } else {
    shows_reach(goal, Route { steps: [id] }, analysis)
  }
}

proof fn shows_reach(goal: Goal, route: Route, analysis: Analysis) {
  require is_route_to(goal, route.steps, analysis)
  claim can_reach(goal, route.steps[0], analysis)
}

proof fn follows_route(
  goal: Goal,
  route: [StepId],
  analysis: Analysis,
  goals: [StepId],
  backward: [Step],
  reached: Reached,
) {
  require are_steps_of(goal, goals, analysis), is_backward(backward, analysis)
  require reached.is_search_of(goals, backward), is_route_to(goal, route, analysis)
  claim reached.includes(route[0])

  if route.size > 1 {
    follows_route(goal, route[1..], analysis, goals, backward, reached)
    prove can_go(route[0], route[1], analysis)
  }
}

// Whether a wait can follow in the routine itself, or after one of the endings in `awaited`.
pub spec fn wait_can_follow(
  node: NodeId,
  effect: Effect,
  awaited: Endings,
  analysis: Analysis,
) -> Bool {
  opaque
  can_follow(:wait, node, effect, analysis)
    or (awaited.returned and can_follow(:exit(:returned), node, effect, analysis))
    or (awaited.raised and can_follow(:exit(:raised), node, effect, analysis))
    or (awaited.yielded and can_follow(:exit(:yielded), node, effect, analysis))
    or (awaited.aborted and can_follow(:exit(:aborted), node, effect, analysis))
}

pub proof fn look_up(
  sequels: Sequels,
  node: NodeId,
  effect: Effect,
  awaited: Endings,
  analysis: Analysis,
) {
  require are_sequels(sequels, analysis), effect is :starts_task | :runs(_, _) | :runs_main
  claim sequels.has((node, effect)) == has_step(node, effect, analysis)
  claim wait_can_follow(node, effect, awaited, analysis)
    == (sequels.get((node, effect)) is some(sequel) and sequel.leads_to_wait(awaited))
}

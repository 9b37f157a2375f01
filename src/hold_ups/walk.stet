// Follows the steps in order. Only a loop's top and a routine's exits have routes from later steps.
part of hold_ups

// Where a route with no guaranteed pause on it began.
type Origin =
  | top      // at the top of the innermost region, or else as the routine was called
  | resumed  // after a `yield`
  | wait
  | failed_wait  // at one that was canceled, timed out or raised an exception
  | anywhere     // as a task may at its start. This covers the steps that nothing leads to as well.

// Has a pattern for the routes from each Origin.
type Routes = [PatternId; Origin.all.size]

fn routes_by(pattern_of: fn(Origin) -> PatternId) -> Routes {
  var routes: Routes = [impossible; Origin.all.size]
  for origin in Origin.all { routes[Int(origin)] = pattern_of(origin) }
  routes
}

fn starting(origin: Origin) -> Routes {
  routes_by(each => if each == origin or each is :anywhere { empty } else { impossible })
}

type Walker {
  analysis: read Analysis,
  promises: read Promises,
  numbers: Numbers,
  spinning: Set<NodeId> = Set(),  // the loops that are problems, but for any promise
  promised: Map<NodeId, Laps> = Map(),
  patterns: Patterns = Patterns.new(),
  calls: Map<NodeId, PatternId> = Map(),  // the blocking ones
  sites: Map<PatternId, Site> = Map(),    // what runs each use of a helper's pattern
  arriving: Map<StepId, Routes> = Map(),  // at the steps that are still to come
  exits: Map<StepId, Routes> = Map(),
  // the routes that stop anywhere in a routine or its helpers
  partway: Map<ScopeId, Routes> = Map(),
  regions: List<Region> = [],  // those around the current step, from the outermost

  steps: Map<NodeId, StepId> = Map(),  // one at which each node does something
  staged: Map<NodeId, PatternId> = Map(),
  rerun: Map<NodeId, PatternId> = Map(),
}

fn Walker.walk(edit self) {
  loops = Map.of(@analysis.flow.loops, each => (each.span.top, each))
  tries = Map.of(@analysis.flow.tries, each => (each.body.top, each))
  exits = may_exit(@analysis)
  open_tries = @analysis.flow.tries.filter(each => exits or each.may_be_interrupted)
  ways_past = Map.of(open_tries, each => (each.raised, each.past_handlers))
  for entry in @analysis.flow.entries { @arriving[entry] = starting(:top) }
  for step, label in @analysis.flow.labels {
    if label.event is :does(_) { @steps[label.node] = step }
  }

  for step in 0..@analysis.flow.labels.size {
    @regions.retain(region => step < region.span.end)
    var routes = @arriving.swap_remove(step) else starting(:anywhere)
    if loops.get(step) is some(each) { routes = @enter_loop(each, routes) }
    if tries.get(step) is some(each) { routes = @enter_try(each, routes) }

    routes = @pass(step, routes)
    for next in @analysis.flow.steps[step].next { @follow(step, next, routes) }
    if ways_past.get(step) is some(some(past)) { @send(past, routes) }
  }
}

// Returns the pattern of all the hold-ups in these tasks, and of the blocking calls that are handed
// over at the steps that count.
fn Walker.all_in(edit self, tasks: Reached, counts: fn(Label) -> Bool) -> PatternId {
  all = @patterns.declare()
  for label in @analysis.flow.labels {
    if label.event is :does(:blocks_later(_)) and counts(label) {
      @patterns.allow(all, @blocking_call(label.node))
    }
  }

  for routine, routes in @partway {
    if not tasks.has(routine) { continue }
    for pattern in routes { @patterns.allow(all, pattern) }
  }

  @patterns.both(all, @closings(tasks))
}

fn Walker.node_of(self, step: StepId) -> NodeId { @analysis.flow.labels[step].node }

// Returns the routes that go on from the step.
fn Walker.pass(edit self, step: StepId, arriving: Routes) -> Routes {
  Label { node, event, .. } = @analysis.flow.labels[step]
  reruns = if event is :does(_) | :fails_in(_) { @reruns(step) } else { empty }
  routes = if reruns == empty { arriving } else { @spend(step, arriving, reruns) }
  if event is :does(:runs(_, _) | :blocks(_)) | :fails_in(:blocks(_))
      and @numbers.repeats.stages.has(node) {
    return @spend(step, routes, @all_stages(node))
  }

  match event {
    :does(:pauses) => starting(:wait)
    :does(:may_pause(_)) => @either(routes, starting(:wait))
    :fails_in(:pauses) => starting(:failed_wait)
    :fails_in(:may_pause(_)) => @either(routes, starting(:failed_wait))
    :does(:blocks(_)) | :fails_in(:blocks(_)) => @spend(step, routes, @blocking_call(node))
    :does(:runs(helper, ending)) => @run(step, routes, helper, ending)
    :resumed => starting(:resumed)
    else => routes
  }
}

// The copies of a call in a `finally` share one pattern.
fn Walker.blocking_call(edit self, node: NodeId) -> PatternId {
  if not @calls.has(node) { @calls[node] = @patterns.add(:takes(@time_of(node))) }
  @calls[node]
}

fn Walker.spend(edit self, step: StepId, routes: Routes, time: PatternId) -> Routes {
  after = @extended(routes, time)
  @stop(step, after)
  after
}

// A hold-up may end in the helper, go through it, or begin in it and come out here.
fn Walker.run(edit self, step: StepId, routes: Routes, helper: ScopeId, ending: Ending) -> Routes {
  _ = @spend(step, routes, @into(step, helper))
  inner = @to_exit(flow.exit_of(helper, ending))
  @joined(routes, routes_by(origin => @run_by(step, helper, inner[Int(origin)])))
}

fn Walker.into(edit self, step: StepId, helper: ScopeId) -> PatternId {
  @run_by(step, helper, @partway_through(helper)[Int(Origin.top)])
}

// Returns the routes out of a helper or a region, given those that lead to its top.
fn Walker.joined(edit self, outer: Routes, inner: Routes) -> Routes {
  var begun_inside = inner
  from_top = replace(edit begun_inside[Int(Origin.top)], impossible)
  @either(@extended(outer, from_top), begun_inside)
}

fn Walker.extended(edit self, routes: Routes, more: PatternId) -> Routes {
  routes_by(origin => @patterns.both(routes[Int(origin)], more))
}

fn Walker.either(edit self, first: Routes, second: Routes) -> Routes {
  routes_by(origin => @patterns.either(first[Int(origin)], second[Int(origin)]))
}

fn Walker.to_exit(edit self, exit: StepId) -> Routes {
  @exits.get_or_insert_by(exit, () => routes_by(origin => @patterns.add(:either([
    starting(:anywhere)[Int(origin)],
  ]))))
}

fn Walker.partway_through(edit self, routine: ScopeId) -> Routes {
  @partway.get_or_insert_by(routine, () => routes_by(_ => @patterns.declare()))
}

// To its caller, resuming a generator is like calling it.
fn Walker.offer_to_callers(edit self, choices: Routes, routes: Routes) {
  for origin in Origin.all {
    seen_as = if origin is :resumed { Origin.top } else { origin }
    @patterns.allow(choices[Int(seen_as)], routes[Int(origin)])
  }
}

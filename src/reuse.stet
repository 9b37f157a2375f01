// Finds the awaits that may be given a sleep or a coroutine that has already finished. The rule is
// that a loop repeats the await, itself or through calls, and runs nothing that supplies a new one.
import graph
import ./facts { Facts }
import ./flow { Flow, Loop }
import ./program { Program }
import ./search { StepId }
import ./syntax { NodeId, ScopeId }

pub fn find(program: Program, facts: Facts, flow: Flow) -> Set<NodeId> {
  var reused = Set<NodeId>(), kept = List<(StepId, Set<NodeId>)>()
  for step, label in flow.labels {
    if label.event is not :does(:pauses | :runs(_, :returned)) { continue }
    :awaiting(operand) = program.nodes[label.node].shape else continue
    if facts.effects_of(label.node).any(effect => effect is :may_pause(_)) { continue }
    sites = facts.awaitable_sites(operand)
    is_new = sites.is_empty() or (sites.has(operand) and facts.is_origin(operand))
    if not is_new { kept.push((step, sites)) }
  }

  if kept.is_empty() { return reused }
  finder = Finder.of(program, facts, flow)
  for (step, sites) in kept {
    // Most are settled without a search for the calls that lead to a supplier.
    suppliers = finder.suppliers(sites)
    is_reused = finder.is_repeated(step, sites, finder.by_routine(suppliers))
      and finder.is_repeated(step, sites, finder.by_routine(finder.with_calls(suppliers)))
    if is_reused { _ = reused.add(flow.labels[step].node) }
  }

  reused
}

type Finder {
  program: read Program,
  facts: read Facts,
  flow: read Flow,
  steps: Map<NodeId, List<StepId>> = Map(),   // those in which each node does something
  calls: Map<ScopeId, List<StepId>> = Map(),  // those that run each routine
  loops: Map<ScopeId, List<Loop>> = Map(),    // the inner ones come first
  // what takes each site's awaitable out of a collection
  takers: Map<NodeId, List<NodeId>> = Map(),
}

fn Finder.of(program: Program, facts: Facts, flow: Flow) -> Finder {
  var finder = Finder { program, facts, flow }
  for step, label in flow.labels {
    :does(effect) = label.event else continue
    finder.steps.get_or_insert(label.node, []).push(step)
    if effect is :runs(callee, _) { finder.calls.get_or_insert(callee, []).push(step) }
  }

  for each in flow.loops { finder.loops.get_or_insert(each.routine, []).push(each) }

  for taker in facts.takers {
    for site in facts.sites_within(taker) { finder.takers.get_or_insert(site, []).push(taker) }
  }

  finder
}

// Returns the steps that make one of these awaitables, or take one out of a collection.
fn Finder.suppliers(self, sites: Set<NodeId>) -> List<StepId> {
  nodes = sites.keys().filter(site => @facts.is_origin(site))
    + sites.keys().flat_map(site => @takers.get(site) else [])
  nodes.flat_map(node => @steps.get(node) else [])
}

// Adds the calls that lead to any of the steps.
fn Finder.with_calls(self, steps: [StepId]) -> List<StepId> {
  routines = graph.reachable(steps.map(step => @routine_of(step)), routine => {
    @calls_of(routine).map(call => @routine_of(call))
  })

  steps + routines.keys().flat_map(routine => @calls_of(routine))
}

fn Finder.routine_of(self, step: StepId) -> ScopeId { @flow.labels[step].routine }

fn Finder.calls_of(self, routine: ScopeId) -> List<StepId> { @calls.get(routine) else [] }

fn Finder.by_routine(self, steps: [StepId]) -> Map<ScopeId, List<StepId>> {
  steps.group_by(step => @routine_of(step))
}

// Works outward from the await, through its loops and then its callers, until it meets a supplier.
fn Finder.is_repeated(
  self,
  start: StepId,
  sites: Set<NodeId>,
  suppliers: Map<ScopeId, List<StepId>>,
) -> Bool {
  var pending: List<StepId> = [start], left = Set<ScopeId>()
  while pending.pop() is some(step) {
    routine = @routine_of(step)
    own = suppliers.get(routine) else []
    for each in @loops.get(routine) else [] {
      is_repeating = is_within(step, each)
        and not own.any(supplier => is_within(supplier, each))
        and not @hands_out(each, sites)
        and @comes_around(step, each)
      if is_repeating { return true }
    }

    if own.is_empty() and left.add(routine) { pending.append(@calls_of(routine)) }
  }

  false
}

fn is_within(step: StepId, each: Loop) -> Bool { each.span.top <= step < each.span.end }

// A `for` over the awaitables, or over what holds them, has another one each time.
fn Finder.hands_out(self, each: Loop, sites: Set<NodeId>) -> Bool {
  @program.nodes[each.node].shape is :for_loop(header)
    and @facts.sites_within(header.advance).has_any(sites)
}

fn Finder.comes_around(self, step: StepId, each: Loop) -> Bool {
  graph
    .reachable([step], from => @flow.steps[from].next.filter(next => is_within(next, each)))
    .has(each.span.top)
}

// The nodes that do several things at one step. None of those can be a pause.
part of hold_ups

// Returns the pattern of one effect from each stage.
fn Walker.all_stages(edit self, node: NodeId) -> PatternId {
  if @staged.get(node) is some(known) { return known }
  var whole = empty
  for stage in copy @numbers.repeats.stages[node] {
    one = @any_of(node, stage)
    whole = @patterns.both(whole, one)
  }

  @staged[node] = whole
  whole
}

// Returns the pattern of all that the step may do any number of times.
fn Walker.reruns(edit self, step: StepId) -> PatternId {
  node = @node_of(step)
  others = copy @numbers.repeats.reruns.get(node) else return empty
  if @rerun.get(node) is some(known) { return known }
  once = @patterns.declare()
  @rerun[node] = @patterns.up_to(none, once)
  for other in others {
    one = @any_of(other, @analysis.facts.effects_of(other))
    @patterns.allow(once, if other == node { one } else { @run_by(step, none, one) })
  }

  @rerun[node]
}

// Returns the pattern of what may come into any hold-up, as generators are dropped.
fn Walker.closings(edit self, tasks: Reached) -> PatternId {
  once = @patterns.declare()
  for node in copy @numbers.repeats.closings {
    step = @steps.get(node) else continue
    if not tasks.has(@analysis.flow.labels[step].routine) { continue }
    @patterns.allow(once, @any_of(node, @analysis.facts.effects_of(node)))
  }

  @patterns.up_to(none, once)
}

// A helper counts for as far as it can get, however it ends.
fn Walker.any_of(edit self, node: NodeId, effects: [Effect]) -> PatternId {
  step = @steps.get(node) else return empty  // It can never run.
  choice = @patterns.add(:either([empty]))
  for effect in effects {
    if effect is :blocks(_) { @patterns.allow(choice, @blocking_call(node)) }
    if effect is :runs(helper, _) { @patterns.allow(choice, @into(step, helper)) }
  }

  choice
}

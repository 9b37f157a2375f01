// The nodes that do several things at one step. None of those can be a pause.
part of hold_ups

// Returns the pattern of one effect from each stage.
fn Walker.all_stages(edit self, node: NodeId) -> PatternId {
  if @staged.get(node) is some(known) { return known }
  var whole = empty
  for stage in copy @numbers.repeats.stages[node] {
    one = @any_of(node, stage)
    whole = @patterns.both(whole, one)
  }

  @staged[node] = whole
  whole
}

// Returns the pattern of all that the node may do any number of times.
fn Walker.reruns(edit self, node: NodeId) -> PatternId {
  others = copy @numbers.repeats.reruns.get(node) else return empty
  if @rerun.get(node) is some(known) { return known }
  once = @patterns.declare()
  @rerun[node] = @patterns.up_to(none, once)
  for other in others {
    @patterns.allow(once, @any_of(other, @analysis.facts.effects_of(other)))
  }

  @rerun[node]
}

// A helper counts for as far as it can get, however it ends.
fn Walker.any_of(edit self, node: NodeId, effects: [Effect]) -> PatternId {
  step = @steps.get(node) else return empty  // It can never run.
  choice = @patterns.add(:either([empty]))
  for effect in effects {
    if effect is :blocks(_) { @patterns.allow(choice, @blocking_call(node)) }
    if effect is :runs(helper, _) { @patterns.allow(choice, @into(step, helper)) }
  }

  choice
}

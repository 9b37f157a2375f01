// The chain of calls that a blocking call's longest hold-up takes to it.
part of hold_ups

// A site is usual if it's on the chain that's shown for its helper without a limit.
data Site { step: StepId, is_usual: Bool }

// Returns a pattern for the same sequences, which shows that the step is what runs them.
fn Walker.run_by(edit self, step: StepId, helper: ScopeId?, pattern: PatternId) -> PatternId {
  marked = @patterns.add(:either([pattern]))
  @sites[marked] = Site { step, is_usual: helper is some(known) and @is_usual(step, known) }
  marked
}

// Returns a chain for each blocking call whose usual one only has shorter hold-ups. `lengths` has
// the longest of `all` through each pattern.
fn Walker.other_chains(
  self,
  measured: Longest,
  all: PatternId,
  lengths: [Length?],
) -> Map<NodeId, List<StepId>> {
  unusual = @sites.filter_map((marked, site) => if site.is_usual { none } else { some(marked) })
  usual_lengths = measured.through_each(all, Set.of(unusual))
  calls = @calls.entry_list().filter(call => usual_lengths[call.value] != lengths[call.value])
  if calls.is_empty() { return Map() }

  ways = measured.ways_from(all, Set.of(@sites.keys()))
  Map.of(calls, call => {
    var inner = ways.to(call.value).filter_map(pattern => @sites.get(pattern)?.step)
    inner.dedup_by(step => @node_of(step))

    // The hold-up stays inside this routine, so it doesn't matter how a task got there.
    outermost = @analysis.flow.labels[inner[0]].routine
    (call.key, @analysis.calls_to(outermost) + inner)
  })
}

fn Walker.is_usual(self, step: StepId, helper: ScopeId) -> Bool {
  labels = @analysis.flow.labels
  caller = labels[step].routine
  @analysis.in_tasks.previous(helper) == some(caller)
    and labels[@analysis.calls.sites_along([caller, helper])[0]].line == labels[step].line
}

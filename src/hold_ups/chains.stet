// The chain of calls that a blocking call's longest hold-up takes to it.
part of hold_ups

data Site { step: StepId, helper: ScopeId? }

// Returns a pattern for the same sequences, which shows that the step is what runs them.
fn Walker.run_by(edit self, step: StepId, helper: ScopeId?, pattern: PatternId) -> PatternId {
  marked = @patterns.add(:either([pattern]))
  @sites[marked] = Site { step, helper }
  marked
}

// Returns a chain for each blocking call whose usual one only has shorter hold-ups. `lengths` has
// the longest of `all` through each pattern.
fn Walker.other_chains(
  self,
  measured: Longest,
  tasks: Reached,
  all: PatternId,
  lengths: [Length?],
) -> Map<NodeId, List<StepId>> {
  unusual =
    @sites.filter_map((marked, site) => if @is_usual(site, tasks) { none } else { some(marked) })
  usual_lengths = measured.through_each(all, Set.of(unusual))
  calls = @calls.entry_list().filter(call => usual_lengths[call.value] != lengths[call.value])
  if calls.is_empty() { return Map() }

  ways = measured.ways_from(all, Set.of(@sites.keys()))
  Map.of(calls, call => {
    var inner = ways.to(call.value).filter_map(pattern => @sites.get(pattern)?.step)
    inner.dedup_by(step => @node_of(step))

    // The hold-up stays inside this routine, so it doesn't matter how a task got there.
    outermost = @analysis.flow.labels[inner[0]].routine
    (call.key, @analysis.calls.sites_along(tasks.route_to(outermost)) + inner)
  })
}

// A site is usual if it's on the chain that's shown for its helper without a limit.
fn Walker.is_usual(self, site: Site, tasks: Reached) -> Bool {
  Site { step, helper: some(helper) } = site else return false
  labels = @analysis.flow.labels
  caller = labels[step].routine
  tasks.previous(helper) == some(caller)
    and labels[@analysis.calls.sites_along([caller, helper])[0]].line == labels[step].line
}

// Works out how long the tasks can be held up. One pass over the graph writes all its hold-ups as a
// pattern, whose longest sequences are then measured.
part hold_ups/chains
part hold_ups/interruptions
part hold_ups/regions
part hold_ups/repeats
part hold_ups/walk

import ./analysis { Analysis }
import ./circuits { Span }
import ./drivers { Drivers }
import ./exceptions
import ./facts { Effect, Ending, Numbers }
import ./findings { Finding }
import ./flow { Label, Loop, Try }
import ./lengths { Length }
import ./longest { Longest }
import ./patterns { PatternId, Patterns, empty, impossible }
import ./promises { Laps, Promises }
import ./search { Reached, StepId }
import ./syntax { NodeId, ScopeId }

pub data HoldUps {
  longest: Length,
  through: Map<NodeId, Length>,       // the longest that each reported blocking call is part of
  chains: Map<NodeId, List<StepId>>,  // the calls that it takes, if the usual ones won't do
  promised: Map<NodeId, Laps>,        // the tasks' loops whose promises count
}

// The two sets of hold-ups are the same unless there are drivers.
pub data Timing {
  whole: HoldUps,  // those of all the tasks
  shown: HoldUps,  // without those that are only the drivers' own
}

pub fn Timing.of(
  analysis: Analysis,
  found: [Finding],
  promises: Promises,
  drivers: Drivers? = none,
) -> Timing {
  var walker = Walker {
    analysis,
    promises,
    numbers: Numbers.of(analysis.program, analysis.facts.loading),
  }

  for finding in found {
    if finding.kind is :spinning_loop(_) { _ = walker.spinning.add(walker.node_of(finding.step)) }
  }

  walker.walk()
  all = walker.all_in(analysis.in_tasks, _ => true)
  hers = if drivers is some(given) {
    walker.all_in(given.in_her_tasks, label => given.usage.has(label))
  } else {
    all
  }

  measured = Longest.of(replace(edit walker.patterns, Patterns.new()).all)
  whole = walker.sum_up(measured, analysis.in_tasks, all, found)
  given = drivers else return Timing { whole, shown: whole }
  shown = by_line(whole, walker.sum_up(measured, given.in_her_tasks, hers, found), node => {
    given.scopes.has(analysis.program.nodes[node].scope)
  })

  Timing { whole, shown }
}

// `all` is the pattern of these tasks' hold-ups.
fn Walker.sum_up(
  self,
  measured: Longest,
  tasks: Reached,
  all: PatternId,
  found: [Finding],
) -> HoldUps {
  lengths = measured.through_each(all, Set())
  var through = Map<NodeId, Length>()
  for finding in found {
    if finding.kind is not :blocking_call(_) | :blocking_callback(_) { continue }
    node = @node_of(finding.step)

    // A call is part of no hold-up if it's in a loop that has no laps, or in some other task.
    through[node] = lengths[@calls[node]] else :idle
  }

  HoldUps {
    longest: measured.lengths[all] else :idle,
    through,
    chains: @other_chains(measured, tasks, all, lengths),
    promised: @promised,
  }
}

// A call on a driver's line goes by her own tasks. One on her own line still goes by all of them,
// since --drivers mustn't change its finding.
fn by_line(whole: HoldUps, hers: HoldUps, is_in_driver: fn(NodeId) -> Bool) -> HoldUps {
  var shown = HoldUps { ..whole, longest: hers.longest }
  for node, length in whole.through {
    if is_in_driver(node) {
      shown.through[node] = hers.through[node]
    } else {
      shown.longest = shown.longest.or_longer(length)
    }
  }

  shown.chains.retain((node, _) => not is_in_driver(node))
  for node, chain in hers.chains {
    if is_in_driver(node) { shown.chains[node] = chain }
  }

  shown
}

// A promise only fills in for what the code leaves unknown.
fn Walker.time_of(self, node: NodeId) -> Length {
  var time = Length.idle
  for effect in @analysis.facts.effects_of(node) {
    :blocks(name) | :blocks_later(name) = effect else continue
    known = @numbers.times.get((node, name)) else @promises.time_at(@analysis.program, node)
    time = time.or_longer(known else :endless)
  }

  time
}

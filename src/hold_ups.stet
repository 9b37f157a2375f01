// Works out how long the tasks can be held up. One pass over the graph writes all its hold-ups as a
// pattern, whose longest sequences are then measured.
part hold_ups/chains
part hold_ups/interruptions
part hold_ups/regions
part hold_ups/repeats
part hold_ups/walk

import ./analysis { Analysis }
import ./circuits { Span }
import ./facts { Effect, Ending, Numbers }
import ./findings { Finding }
import ./flow { Label, Loop, Try }
import ./lengths { Length }
import ./longest { Longest }
import ./patterns { PatternId, Patterns, empty, impossible }
import ./promises { Laps, Promises }
import ./search { StepId }
import ./syntax { NodeId, ScopeId }

pub data HoldUps {
  longest: Length,
  through: Map<NodeId, Length>,       // the longest that each reported blocking call is part of
  chains: Map<NodeId, List<StepId>>,  // the calls that it takes, if the usual ones won't do
  promised: Map<NodeId, Laps>,        // the tasks' loops whose promises count
}

pub fn HoldUps.of(analysis: Analysis, found: [Finding], promises: Promises) -> HoldUps {
  var walker = Walker { analysis, promises, numbers: Numbers.of(analysis.program) }
  for finding in found {
    if finding.kind is :spinning_loop(_) { _ = walker.spinning.add(walker.node_of(finding.step)) }
  }

  all = walker.walk()
  measured = Longest.of(replace(edit walker.patterns, Patterns.new()).all)
  lengths = measured.through_each(all, Set())

  var through = Map<NodeId, Length>()
  for finding in found {
    if finding.kind is not :blocking_call(_) | :blocking_callback(_) { continue }
    node = walker.node_of(finding.step)

    // A call is part of no hold-up if it's in a loop that has no laps.
    through[node] = lengths[walker.calls[node]] else :idle
  }

  chains = walker.other_chains(measured, all, lengths)
  HoldUps {
    longest: measured.lengths[all] else :idle,
    through,
    chains,
    promised: take walker.promised,
  }
}

// A promise only fills in for what the code leaves unknown.
fn Walker.time_of(self, node: NodeId) -> Length {
  var time = Length.idle
  for effect in @analysis.facts.effects_of(node) {
    :blocks(name) | :blocks_later(name) = effect else continue
    known = @numbers.times.get((node, name)) else @promises.time_at(@analysis.program, node)
    time = time.or_longer(known else :endless)
  }

  time
}

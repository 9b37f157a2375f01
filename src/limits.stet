// Judges the findings by the longest hold-up that she allows.
import ./findings { Finding }
import ./flow { Label }
import ./hold_ups { HoldUps }
import ./syntax { NodeId }
import ./lengths

pub type Milliseconds = Int where 0 <= it <= 60_000

pub data Limit { most: Milliseconds, hold_ups: HoldUps }

// --drivers changes the hold-ups that a finding is judged by, but mustn't change a helper's
// verdict.
pub data Limits { for_findings: Limit, for_helpers: Limit }

pub spec fn is_short(call: NodeId, limit: Limit?) -> Bool {
  limit is some(given)
    and given.hold_ups.through.get(call) is some(length)
    and (length is :idle or (length is :micros(micros) and micros <= given.most * 1000))
}

pub spec fn is_promised(node: NodeId, limit: Limit?) -> Bool {
  limit is some(given) and given.hold_ups.promised.has(node)
}

// Whether the limit or a promise makes a note of a problem.
pub spec fn is_excused(finding: Finding, labels: [Label], limit: Limit?) -> Bool {
  labels.get(finding.step) is some(label) and match finding.kind {
    :blocking_call(_) | :blocking_callback(_) => is_short(label.node, limit)
    :spinning_loop(_) => is_promised(label.node, limit)
    else => false
  }
}

pub fn is_problem(finding: Finding, labels: [Label], limit: Limit?) -> Bool {
  claim result == (finding.is_problem() and not is_excused(finding, labels, limit))

  given = limit else return finding.is_problem()
  node = labels[finding.step].node
  match finding.kind {
    :blocking_call(_) | :blocking_callback(_) => {
      // One that only runs at startup has no hold-up, and isn't a note.
      length = given.hold_ups.through.get(node) else return true
      not length.is_within(lengths.of(given.most, 1000))
    }
    :spinning_loop(_) => not given.hold_ups.promised.has(node)
    else => finding.is_problem()
  }
}

// Small random graphs, for the tests of the searches.
import ./search { Gate, Step }

pub const step_count = 6
pub type SmallId = Int where 0 <= it < step_count
pub type SmallGate = open | pause | helper(SmallId)

pub fn graph_of(edges: [(SmallId, SmallId)], gates: [(SmallId, SmallGate)]) -> List<Step> {
  var steps = List.filled(step_count, Step { gate: :open, next: [] })
  for (from, to) in edges { steps[from].next.push(to) }
  for (id, gate) in gates {
    steps[id].gate = match gate {
      :open => Gate.open
      :pause => :pause
      :helper(exit) => :helper(exit)
    }
  }

  steps
}

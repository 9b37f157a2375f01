// Finds a way around a loop that has no guaranteed pause on it.
import ./search { Reached, Step, StepId }

// A loop's steps are `top..end`. A route that leaves them and comes back belongs to an outer loop.
pub data Span { top: StepId, end: StepId } where top < end

// Returns a circuit that begins at the loop's top, and whose last step leads back there. `unpaused`
// says which helpers can be passed.
pub fn find(steps: [Step], unpaused: Reached, span: Span) -> List<StepId>? {
  inside = steps_inside(steps, unpaused, span)
  reached = Reached.from([0], inside)
  last =
    try reached.in_order().first_where(id => inside[id].gate is :open and inside[id].next.has(0))
  reached.route_to(last).map(id => id + span.top)
}

// Returns the loop as a graph of its own, numbered from 0, with each helper's gate settled.
fn steps_inside(steps: [Step], unpaused: Reached, span: Span) -> List<Step> {
  steps[span.top..span.end].map(step => Step {
    gate: if unpaused.can_pass(step.gate) { :open } else { :pause },
    next: step.next.filter(id => span.top <= id < span.end).map(id => id - span.top),
  })
}

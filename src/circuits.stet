// Finds a way around a loop that has no guaranteed pause on it.
part proofs/circuits

import ./search { Reached, Step, StepId }

// A loop's steps are `top..end`. A route that leaves them and comes back belongs to an outer loop.
pub data Span { top: StepId, end: StepId } where top < end

// A circuit begins at the loop's top and stays inside the loop. Each step leads to the next, and
// the last back to the top. None is a pause, or a helper that can't finish without one.
pub spec fn is_circuit(route: [StepId], steps: [Step], unpaused: Reached, span: Span) -> Bool {
  route.size > 0 and route[0] == span.top and every at in 0..route.size {
    span.top <= route[at] < min(span.end, steps.size)
      and unpaused.lets_through(steps[route[at]].gate)
      and steps[route[at]].next.has(if at + 1 < route.size { route[at + 1] } else { span.top })
  }
}

// `unpaused` says which helpers can be passed.
pub fn find(steps: [Step], unpaused: Reached, span: Span) -> List<StepId>? {
  claim if result is some(route) { is_circuit(route, steps, unpaused, span) }
  claim if result is none {
    every route: List<StepId> { not is_circuit(route, steps, unpaused, span) }
  }

  inside = steps_inside(steps, unpaused, span)
  reached = Reached.from([0], inside)
  last = reached.in_order().first_where(id => closes_circuit(inside[id])) else {
    prove every route: List<StepId> { not is_circuit(route, steps, unpaused, span) } by {
      if is_circuit(route, steps, unpaused, span) {
        reaches_circuit(route, route.size - 1, steps, unpaused, span, inside, reached)
      }
    }

    return none
  }

  reached.route_to(last).map(id => id + span.top)
}

fn closes_circuit(step: Step) -> Bool { step.gate is :open and step.next.has(0) }

// Returns the loop as a graph of its own, numbered from 0, with each helper's gate settled.
fn steps_inside(steps: [Step], unpaused: Reached, span: Span) -> List<Step> {
  claim is_loop_of(result, steps, unpaused, span)

  var inside = List<Step>()
  for id in span.top..span.end { inside.push(step_inside(steps[id], unpaused, span)) }

  inside
}

fn step_inside(step: Step, unpaused: Reached, span: Span) -> Step {
  claim is_copy(result, step, unpaused, span)

  Step {
    gate: if unpaused.can_pass(step.gate) { :open } else { :pause },
    next: step.next.filter(id => span.top <= id < span.end).map(id => id - span.top),
  }
}

// How a loop's own graph matches the loop.
part of circuits

spec fn is_copy(copied: Step, step: Step, unpaused: Reached, span: Span) -> Bool {
  (if unpaused.lets_through(step.gate) { copied.gate is :open } else { copied.gate is :pause })
    and (every id in copied.next { id + span.top < span.end and step.next.has(id + span.top) })
    and every id in step.next {
      if span.top <= id < span.end { copied.next.has(id - span.top) }
    }
}

spec fn is_loop_of(inside: [Step], steps: [Step], unpaused: Reached, span: Span) -> Bool {
  span.end <= steps.size
    and inside.size == span.end - span.top
    and every at in 0..inside.size { is_copy(inside[at], steps[at + span.top], unpaused, span) }
}

proof fn reaches_circuit(
  route: [StepId],
  at: Int,
  steps: [Step],
  unpaused: Reached,
  span: Span,
  inside: [Step],
  reached: Reached,
) {
  require is_circuit(route, steps, unpaused, span), is_loop_of(inside, steps, unpaused, span)
  require reached.is_complete(inside), reached.includes(0), 0 <= at < route.size
  claim reached.includes(route[at] - span.top)

  if at > 0 {
    reaches_circuit(route, at - 1, steps, unpaused, span, inside, reached)
  }
}

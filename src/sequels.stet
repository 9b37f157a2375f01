// Says what can follow a call, or a task's creation, within its own routine.
import ./analysis { Analysis }
import ./facts { Effect, Ending }
import ./flow { Event }
import ./search { Reached, Step, StepId }
import ./syntax { NodeId }

// A set of the ways in which a routine ends, as a bit for each.
pub type Endings = u8

pub fn only(ending: Ending) -> Endings { 1 << Int(ending) }

pub data Sequel { has_wait: Bool = false, endings: Endings = 0 }

// `awaited` has the endings after which a wait can follow in the routine's callers.
pub fn Sequel.leads_to_wait(self, awaited: Endings) -> Bool {
  @has_wait or (@endings & awaited) != 0
}

// They're found by node, since a `finally` has several copies of its steps.
pub fn find_all(analysis: Analysis) -> Map<(NodeId, Effect), Sequel> {
  backward = steps_backward(analysis)
  before_a_wait = Reached.from(waits(analysis), backward)
  before_endings = Ending.all.map(ending => {
    exits = List.filled_by(analysis.program.scopes.size, routine => flow.exit_of(routine, ending))
    (ending, Reached.from(exits, backward))
  })

  var sequels = Map<(NodeId, Effect), Sequel>()
  for step, label in analysis.flow.labels {
    :does(effect) = label.event else continue
    if effect is not :starts_task | :runs(_, _) { continue }

    edit sequel = sequels.get_or_insert((label.node, effect), Sequel {})
    for next in analysis.flow.steps[step].next {
      if before_a_wait.has(next) { sequel.has_wait = true }
      for (ending, before) in before_endings {
        if before.has(next) { sequel.endings |= only(ending) }
      }
    }
  }

  sequels
}

fn waits(analysis: Analysis) -> List<StepId> {
  var steps = List<StepId>()
  for step, label in analysis.flow.labels {
    if is_wait(analysis, label.event) { steps.push(step) }
  }

  steps
}

fn is_wait(analysis: Analysis, event: Event) -> Bool {
  event is :does(:pauses | :may_pause(_))
    or (event is :does(:runs(helper, _)) and analysis.may_pause.has(helper))
}

// Leaves out the route of an exception from a helper that can neither raise one nor wait.
fn steps_backward(analysis: Analysis) -> List<Step> {
  var backward = List.filled(analysis.flow.steps.size, Step { gate: :open, next: [] })
  for id, step in analysis.flow.steps {
    event = analysis.flow.labels[id].event
    is_impossible = event is :does(:runs(_, :raised))
      and not analysis.unpaused.can_pass(step.gate)
      and not is_wait(analysis, event)
    if is_impossible { continue }
    for next in step.next { backward[next].next.push(id) }
  }

  backward
}

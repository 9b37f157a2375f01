// The graph itself, and the only ways of changing it.
part of flow

// `steps` and `labels` have the same indexes.
pub type Flow {
  pub readonly steps: List<Step>,
  pub readonly labels: List<Label>,
  pub readonly entries: List<StepId>,
  pub readonly loops: List<Loop>,
  pub readonly tries: List<Try>,
}
  claim @steps.size == @labels.size and @entries.size * ends_per_scope <= @steps.size
  claim every routine, entry in @entries { entry == routine * ends_per_scope }
  claim every id in 0..@entries.size * ends_per_scope { @labels[id].routine == id / ends_per_scope }
  claim every id, step in @steps { is_gate_for(step.gate, @labels[id].event) }

  // No route leads from one routine into another.
  claim every id, step in @steps {
    every next in step.next {
      next < @labels.size and @labels[next].routine == @labels[id].routine
    }
  }
  claim every each in @loops {
    each.span.end <= @labels.size
      and @labels[each.span.top].routine == each.routine
      and @labels[each.span.top].node == each.node
  }

// The graph begins with an entry and an exit for each Ending, for every scope in turn.
const ends_per_scope = 1 + Ending.all.size

fn entry_of(routine: ScopeId) -> StepId { routine * ends_per_scope }

pub fn exit_of(routine: ScopeId, ending: Ending) -> StepId {
  claim is_exit(result, routine, ending)

  entry_of(routine) + 1 + Int(ending)
}

// No step is the exit of two routines or of two endings, and no exit is an entry.
pub spec fn is_exit(step: Int, routine: Int, ending: Ending) -> Bool {
  step / ends_per_scope == routine and step % ends_per_scope == 1 + Int(ending)
}

// Only a wait that's sure to pause is a pause, and a call depends on its own helper's exit.
pub spec fn is_gate_for(gate: Gate, event: Event) -> Bool {
  match gate {
    :pause => event is :does(:pauses)
    :helper(exit) => event is :does(:runs(helper, ending)) and is_exit(exit, helper, ending)
    :open => event is not :does(:pauses | :runs(_, _))
  }
}

fn gate_of(event: Event) -> Gate {
  :does(effect) = event else return :open
  match effect {
    :pauses => :pause
    :runs(function, ending) => :helper(exit_of(function, ending))
    :carries_on | :may_raise | :may_pause(_) | :blocks(_) | :blocks_later(_) => :open
    :starts_task | :runs_main | :runs_forever => :open
  }
}

// Returns a graph that has only the routines' entries and exits.
fn Flow.of_ends(program: Program) -> Flow {
  Flow {
    steps: List.filled(program.scopes.size * ends_per_scope, Step { gate: :open, next: [] }),
    labels: List.filled_by(program.scopes.size * ends_per_scope, id => {
      routine = id / ends_per_scope
      scope = program.scopes[routine]
      Label { routine, node: scope.body, line: scope.line, event: :silent }
    }),
    entries: List.filled_by(program.scopes.size, routine => entry_of(routine)),
    loops: [],
    tries: [],
  }
}

fn Flow.add_step(edit self, label: Label) -> StepId {
  @steps.push(Step { gate: gate_of(label.event), next: [] })
  @labels.push(label)
  @steps.size - 1
}

fn Flow.link(edit self, from: StepId, to: StepId) {
  require @labels[from].routine == @labels[to].routine

  @steps[from].next.push(to)
}

// The loop's steps are those from `top` to the last so far.
fn Flow.add_loop(edit self, top: StepId) {
  label = @labels[top]
  @loops.push(Loop {
    routine: label.routine,
    node: label.node,
    span: Span { top, end: @steps.size },
  })
}

fn Flow.add_try(edit self, take each: Try) { @tries.push(each) }

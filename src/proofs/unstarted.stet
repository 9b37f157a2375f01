// What it means for a task to be cut off, said in terms of chains of calls.
part of unstarted

// `calls` lead from main to the creation, and no wait can follow it in its routine or on the way
// back.
pub spec fn is_cut_off(creation: StepId, calls: [StepId], analysis: Analysis) -> Bool {
  any main: ScopeId { is_cut_off_by(main, creation, calls, analysis) }
}

pub spec fn is_cut_off_by(
  main: ScopeId,
  creation: StepId,
  calls: [StepId],
  analysis: Analysis,
) -> Bool {
  is_main(main, analysis)
    and end_of(Visit { routine: main, awaited: Endings {} }, calls, analysis) is some(visit)
    and is_stranded(creation, visit, analysis)
}

// A file's top level leads to the task's creation, and nothing runs the event loop for that file.
pub spec fn is_created_in_vain(creation: StepId, analysis: Analysis) -> Bool {
  any file: ScopeId {
    is_file_without_run(file, analysis) and is_created_by(file, creation, analysis)
  }
}

pub spec fn is_created_by(file: ScopeId, creation: StepId, analysis: Analysis) -> Bool {
  creates_task(creation, analysis)
    and call_graph.leads_to(analysis.flow.labels, file, analysis.flow.labels[creation].routine)
}

pub spec fn creates_task(step: StepId, analysis: Analysis) -> Bool {
  analysis.flow.labels.get(step) is some(label) and label.event is :does(:starts_task)
}

spec fn is_stranded(creation: StepId, visit: Visit, analysis: Analysis) -> Bool {
  creates_task(creation, analysis)
    and analysis.flow.labels[creation].routine == visit.routine
    and not sequels.wait_can_follow(
      analysis.flow.labels[creation].node,
      :starts_task,
      visit.awaited,
      analysis,
    )
}

// Returns where the calls lead, if each is made by the routine that the one before it calls.
spec fn end_of(start: Visit, calls: [StepId], analysis: Analysis) -> Visit? {
  if calls.size == 0 { return start }
  next = try callee_at(calls[0], start, analysis)
  end_of(next, calls[1..], analysis)
}

spec fn callee_at(step: StepId, visit: Visit, analysis: Analysis) -> Visit? {
  label = try analysis.flow.labels.get(step)
  if label.routine == visit.routine and label.event is :does(:runs(callee, _)) {
    Visit { routine: callee, awaited: awaited_in(callee, label.node, visit.awaited, analysis) }
  } else {
    none
  }
}

spec fn awaited_in(callee: ScopeId, call: NodeId, awaited: Endings, analysis: Analysis) -> Endings {
  opaque
  Endings {
    returned: wait_follows_ending(:returned, callee, call, awaited, analysis),
    raised: wait_follows_ending(:raised, callee, call, awaited, analysis),
    yielded: wait_follows_ending(:yielded, callee, call, awaited, analysis),
    aborted: wait_follows_ending(:aborted, callee, call, awaited, analysis),
  }
}

spec fn wait_follows_ending(
  ending: Ending,
  callee: ScopeId,
  call: NodeId,
  awaited: Endings,
  analysis: Analysis,
) -> Bool {
  if sequels.has_step(call, :runs(callee, ending), analysis) {
    sequels.wait_can_follow(call, :runs(callee, ending), awaited, analysis)
  } else {
    analysis.facts.managers.has(callee)
      or sequels.wait_can_follow(call, :runs(callee, :yielded), awaited, analysis)
  }
}

pub spec fn has_task(tasks: [CutOff], node: NodeId, analysis: Analysis) -> Bool {
  any task in tasks { analysis.flow.labels.get(task.creation)?.node == some(node) }
}

spec fn are_by_routine(steps: [List<StepId>], analysis: Analysis) -> Bool {
  (every routine, own in steps {
    every step in own {
      step < analysis.flow.labels.size and analysis.flow.labels[step].routine == routine
    }
  })
    and every step, label in analysis.flow.labels {
      if label.event is :does(:runs(_, _) | :starts_task) {
        label.routine < steps.size and steps[label.routine].has(step)
      }
    }
}

spec fn are_founded(visits: Visits, analysis: Analysis) -> Bool {
  every visit, origin in visits {
    if origin is some(caller) {
      callee_at(caller.step, caller.visit, analysis) == some(visit)
    } else {
      is_main(visit.routine, analysis) and visit.awaited == Endings {}
    }
  }
}

spec fn has_callees(visits: Visits, visit: Visit, analysis: Analysis) -> Bool {
  every step: StepId {
    if callee_at(step, visit, analysis) is some(next) { visits.has(next) }
  }
}

spec fn has_stranded(found: Map<NodeId, CutOff>, visit: Visit, analysis: Analysis) -> Bool {
  every step: StepId {
    if is_stranded(step, visit, analysis) { found.has(analysis.flow.labels[step].node) }
  }
}

spec fn are_cut_off(found: Map<NodeId, CutOff>, analysis: Analysis) -> Bool {
  every node, task in found {
    is_cut_off(task.creation, task.calls, analysis)
      and analysis.flow.labels.get(task.creation)?.node == some(node)
  }
}

proof fn reaches_end(start: Visit, calls: [StepId], visits: Visits, analysis: Analysis) {
  require visits.has(start), every visit, _ in visits { has_callees(visits, visit, analysis) }
  claim if end_of(start, calls, analysis) is some(end) { visits.has(end) }
  decreases calls.size

  if calls.size > 0 and callee_at(calls[0], start, analysis) is some(next) {
    reaches_end(next, calls[1..], visits, analysis)
  }
}

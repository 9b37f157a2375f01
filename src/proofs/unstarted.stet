// What it means for a task to be cut off, said in terms of chains of calls.
part of unstarted

// `calls` lead from main to the creation, and no wait can follow it in its routine or on the way
// back.
pub spec fn is_cut_off(creation: StepId, calls: [StepId], analysis: Analysis) -> Bool {
  any main: ScopeId { is_cut_off_by(main, creation, calls, analysis) }
}

pub spec fn is_cut_off_by(
  main: ScopeId,
  creation: StepId,
  calls: [StepId],
  analysis: Analysis,
) -> Bool {
  is_main(main, analysis)
    and end_of(Visit { routine: main, awaited: Endings {} }, calls, analysis) is some(visit)
    and is_stranded(creation, visit, analysis)
}

// A file's top level leads to the task's creation, and nothing runs the event loop for that file.
pub spec fn is_created_in_vain(
  creation: StepId,
  ignored: Set<ScopeId>,
  analysis: Analysis,
) -> Bool {
  creates_task(creation, analysis)
    and runs_without_loop(analysis.flow.labels[creation].routine, ignored, analysis)
}

spec fn runs_without_loop(routine: ScopeId, ignored: Set<ScopeId>, analysis: Analysis) -> Bool {
  opaque
  any file in analysis.program.files {
    not ignored.has(file.module)
      and has_no_run(file.module, analysis)
      and call_graph.leads_to(analysis.flow.labels, file.module, routine)
  }
}

spec fn has_no_run(file: ScopeId, analysis: Analysis) -> Bool {
  opaque
  every label in analysis.flow.labels {
    not (label.event is :does(:runs_main | :runs_forever)
      and counts_for(label.node, file, analysis))
  }
}

// A run counts for every file, unless it's one that only a script makes.
spec fn counts_for(run: NodeId, file: ScopeId, analysis: Analysis) -> Bool {
  if analysis.facts.file_runs.by_script.get(run) is some(files) { files.has(file) }
}

spec fn are_all_runs(runs: [Label], analysis: Analysis) -> Bool {
  (every run in runs {
    analysis.flow.labels.has(run) and run.event is :does(:runs_main | :runs_forever)
  })
    and every label in analysis.flow.labels {
      if label.event is :does(:runs_main | :runs_forever) { runs.has(label) }
    }
}

pub spec fn creates_task(step: StepId, analysis: Analysis) -> Bool {
  analysis.flow.labels.get(step) is some(label) and label.event is :does(:starts_task)
}

// No task gets another turn once this routine has ended.
spec fn is_main(main: ScopeId, analysis: Analysis) -> Bool {
  opaque
  is_last_top_level(main, analysis) or any run: NodeId {
    is_last_run(run, analysis) and is_main_of(run, main, analysis)
  }
}

spec fn is_last_top_level(routine: ScopeId, analysis: Analysis) -> Bool {
  opaque
  analysis.may_wait.includes(routine)
    and not analysis.facts.file_runs.handing_on.has(routine)
    and any file in analysis.program.files { file.module == routine }
}

spec fn is_last_run(node: NodeId, analysis: Analysis) -> Bool {
  opaque
  any label in analysis.flow.labels {
    label.node == node and (is_only_run(label, analysis) or is_closing_run(label, analysis))
  }
}

spec fn is_closing_run(label: Label, analysis: Analysis) -> Bool {
  opaque
  runs_a_main(label, analysis)
    and is_last_top_level(label.routine, analysis)
    and not sequels.wait_can_follow(label.node, :runs_main, Endings {}, analysis)
}

// The run is given a coroutine of this function, which nothing calls.
spec fn is_main_of(run: NodeId, main: ScopeId, analysis: Analysis) -> Bool {
  opaque
  is_uncalled(main, analysis)
    and analysis.facts.main_arguments.get(run) is some(argument)
    and may_be_coroutine(argument, main, analysis)
}

spec fn is_uncalled(routine: ScopeId, analysis: Analysis) -> Bool {
  opaque
  every label in analysis.flow.labels {
    not (label.event is :does(:runs(callee, _)) and callee == routine)
  }
}

spec fn may_be_coroutine(node: NodeId, function: ScopeId, analysis: Analysis) -> Bool {
  opaque
  any value in analysis.facts.listed_values(node) {
    value is :coroutine(_, called) and called == function
  }
}

spec fn is_only_run(run: Label, analysis: Analysis) -> Bool {
  opaque
  runs_a_main(run, analysis) and any file in analysis.program.files {
    (analysis.program.is_in_file(run.routine, file.module)
        or call_graph.leads_to(analysis.flow.labels, file.module, run.routine))
      and is_only_run_for(file.module, run.node, analysis)
  }
}

spec fn is_only_run_for(file: ScopeId, run: NodeId, analysis: Analysis) -> Bool {
  opaque
  every label in analysis.flow.labels {
    if counts_for(label.node, file, analysis) {
      label.event is not :does(:runs_forever)
        and if runs_a_main(label, analysis) { label.node == run }
    }
  }
}

spec fn runs_a_main(label: Label, analysis: Analysis) -> Bool {
  label.event is :does(:runs_main) and analysis.facts.main_arguments.has(label.node)
}

spec fn is_stranded(creation: StepId, visit: Visit, analysis: Analysis) -> Bool {
  creates_task(creation, analysis)
    and analysis.flow.labels[creation].routine == visit.routine
    and not sequels.wait_can_follow(
      analysis.flow.labels[creation].node,
      :starts_task,
      visit.awaited,
      analysis,
    )
}

// Returns where the calls lead, if each is made by the routine that the one before it calls.
spec fn end_of(start: Visit, calls: [StepId], analysis: Analysis) -> Visit? {
  if calls.size == 0 { return start }
  next = try callee_at(calls[0], start, analysis)
  end_of(next, calls[1..], analysis)
}

spec fn callee_at(step: StepId, visit: Visit, analysis: Analysis) -> Visit? {
  label = try analysis.flow.labels.get(step)
  if label.routine == visit.routine and label.event is :does(:runs(callee, _)) {
    Visit { routine: callee, awaited: awaited_in(callee, label.node, visit.awaited, analysis) }
  } else {
    none
  }
}

spec fn awaited_in(callee: ScopeId, call: NodeId, awaited: Endings, analysis: Analysis) -> Endings {
  opaque
  Endings {
    returned: wait_follows_ending(:returned, callee, call, awaited, analysis),
    raised: wait_follows_ending(:raised, callee, call, awaited, analysis),
    yielded: wait_follows_ending(:yielded, callee, call, awaited, analysis),
    aborted: wait_follows_ending(:aborted, callee, call, awaited, analysis),
  }
}

spec fn wait_follows_ending(
  ending: Ending,
  callee: ScopeId,
  call: NodeId,
  awaited: Endings,
  analysis: Analysis,
) -> Bool {
  if sequels.has_step(call, :runs(callee, ending), analysis) {
    sequels.wait_can_follow(call, :runs(callee, ending), awaited, analysis)
  } else {
    analysis.facts.managers.has(callee)
      or sequels.wait_can_follow(call, :runs(callee, :yielded), awaited, analysis)
  }
}

pub spec fn has_task(tasks: [CutOff], node: NodeId, analysis: Analysis) -> Bool {
  any task in tasks { analysis.flow.labels.get(task.creation)?.node == some(node) }
}

spec fn are_by_routine(steps: [List<StepId>], analysis: Analysis) -> Bool {
  (every routine, own in steps {
    every step in own {
      step < analysis.flow.labels.size and analysis.flow.labels[step].routine == routine
    }
  })
    and every step, label in analysis.flow.labels {
      if label.event is :does(:runs(_, _) | :starts_task) {
        label.routine < steps.size and steps[label.routine].has(step)
      }
    }
}

spec fn are_founded(visits: Visits, analysis: Analysis) -> Bool {
  every visit, origin in visits {
    if origin is some(caller) {
      callee_at(caller.step, caller.visit, analysis) == some(visit)
    } else {
      is_main(visit.routine, analysis) and visit.awaited == Endings {}
    }
  }
}

spec fn has_callees(visits: Visits, visit: Visit, analysis: Analysis) -> Bool {
  every step: StepId {
    if callee_at(step, visit, analysis) is some(next) { visits.has(next) }
  }
}

spec fn has_stranded(found: Map<NodeId, CutOff>, visit: Visit, analysis: Analysis) -> Bool {
  every step: StepId {
    if is_stranded(step, visit, analysis) { found.has(analysis.flow.labels[step].node) }
  }
}

spec fn are_cut_off(found: Map<NodeId, CutOff>, analysis: Analysis) -> Bool {
  every node, task in found {
    is_cut_off(task.creation, task.calls, analysis)
      and analysis.flow.labels.get(task.creation)?.node == some(node)
  }
}

proof fn reaches_end(start: Visit, calls: [StepId], visits: Visits, analysis: Analysis) {
  require visits.has(start), every visit, _ in visits { has_callees(visits, visit, analysis) }
  claim if end_of(start, calls, analysis) is some(end) { visits.has(end) }
  decreases calls.size

  if calls.size > 0 and callee_at(calls[0], start, analysis) is some(next) {
    reaches_end(next, calls[1..], visits, analysis)
  }
}

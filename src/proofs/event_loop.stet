// What it means for a run of the event loop to count, and for a routine to be main.
part of event_loop

pub spec fn is_file_without_run(module: ScopeId, analysis: Analysis) -> Bool {
  opaque
  has_no_run(module, analysis) and any file in analysis.program.files { file.module == module }
}

spec fn has_no_run(file: ScopeId, analysis: Analysis) -> Bool {
  opaque
  every label in analysis.flow.labels {
    not (label.event is :does(:runs_main | :runs_forever)
      and counts_for(label.node, file, analysis))
  }
}

// A run counts for every file, unless it's one that only a script makes.
spec fn counts_for(run: NodeId, file: ScopeId, analysis: Analysis) -> Bool {
  if analysis.facts.file_runs.by_script.get(run) is some(files) { files.has(file) }
}

spec fn are_all_runs(runs: [Label], analysis: Analysis) -> Bool {
  (every run in runs {
    analysis.flow.labels.has(run) and run.event is :does(:runs_main | :runs_forever)
  })
    and every label in analysis.flow.labels {
      if label.event is :does(:runs_main | :runs_forever) { runs.has(label) }
    }
}

// No task gets another turn once this routine has ended.
pub spec fn is_main(main: ScopeId, analysis: Analysis) -> Bool {
  opaque
  is_last_top_level(main, analysis) or any run: NodeId {
    is_last_run(run, analysis) and is_main_of(run, main, analysis)
  }
}

spec fn is_last_top_level(routine: ScopeId, analysis: Analysis) -> Bool {
  opaque
  analysis.may_wait.includes(routine)
    and not analysis.facts.file_runs.handing_on.has(routine)
    and any file in analysis.program.files { file.module == routine }
}

spec fn is_last_run(node: NodeId, analysis: Analysis) -> Bool {
  opaque
  any label in analysis.flow.labels {
    label.node == node and (is_only_run(label, analysis) or is_closing_run(label, analysis))
  }
}

spec fn is_closing_run(label: Label, analysis: Analysis) -> Bool {
  opaque
  runs_a_main(label, analysis)
    and is_last_top_level(label.routine, analysis)
    and not sequels.wait_can_follow(label.node, :runs_main, Endings {}, analysis)
}

// The run is given a coroutine of this function, which nothing calls.
spec fn is_main_of(run: NodeId, main: ScopeId, analysis: Analysis) -> Bool {
  opaque
  is_uncalled(main, analysis)
    and analysis.facts.main_arguments.get(run) is some(argument)
    and may_be_coroutine(argument, main, analysis)
}

spec fn is_uncalled(routine: ScopeId, analysis: Analysis) -> Bool {
  opaque
  every label in analysis.flow.labels {
    not (label.event is :does(:runs(callee, _)) and callee == routine)
  }
}

spec fn may_be_coroutine(node: NodeId, function: ScopeId, analysis: Analysis) -> Bool {
  opaque
  any value in analysis.facts.listed_values(node) {
    value is :coroutine(_, called) and called == function
  }
}

spec fn is_only_run(run: Label, analysis: Analysis) -> Bool {
  opaque
  runs_a_main(run, analysis) and any file in analysis.program.files {
    (analysis.program.is_in_file(run.routine, file.module)
        or call_graph.leads_to(analysis.flow.labels, file.module, run.routine))
      and is_only_run_for(file.module, run.node, analysis)
  }
}

spec fn is_only_run_for(file: ScopeId, run: NodeId, analysis: Analysis) -> Bool {
  opaque
  every label in analysis.flow.labels {
    if counts_for(label.node, file, analysis) {
      label.event is not :does(:runs_forever)
        and if runs_a_main(label, analysis) { label.node == run }
    }
  }
}

spec fn runs_a_main(label: Label, analysis: Analysis) -> Bool {
  label.event is :does(:runs_main) and analysis.facts.main_arguments.has(label.node)
}

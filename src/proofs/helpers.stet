// What each verdict means.
part of helpers

spec fn is_right(verdict: Verdict, function: ScopeId, analysis: Analysis, limit: Limit?) -> Bool {
  scope = analysis.program.scopes.get(function) else return false
  can_pause = scope.is_async and leads_to_wait(function, analysis.flow.labels, :awaits)
  can_skip =
    analysis.has_unpaused_way(function, if scope.is_generator { :yielded } else { :returned })
  match verdict {
    :always_pauses => can_pause and not can_skip and leads_to_no_stall(function, analysis, limit)
    :sometimes_pauses => can_pause and can_skip and leads_to_no_stall(function, analysis, limit)
    :never_pauses => not can_pause and leads_to_no_stall(function, analysis, limit)
    :blocks(cause) => analysis.flow.labels.get(cause.step) is some(label)
      and is_stall_in(label.routine, cause, analysis, limit)
      and call_graph.leads_to(analysis.flow.labels, function, label.routine)
  }
}

spec fn is_named_function(scope: Scope) -> Bool {
  scope.kind is :function | :static_method | :class_method | :getter | :setter
    and scope.name != "lambda"
}

spec fn is_stall_in(routine: ScopeId, finding: Finding, analysis: Analysis, limit: Limit?) -> Bool {
  finding.kind is :blocking_call(_) | :spinning_loop(_)
    and findings.is_founded(finding, analysis)
    and not limits.is_excused(finding, analysis.flow.labels, limit)
    and analysis.flow.labels[finding.step].routine == routine
}

spec fn has_stall(routine: ScopeId, analysis: Analysis, limit: Limit?) -> Bool {
  (any label in analysis.flow.labels {
    label.routine == routine
      and label.event is :does(:blocks(_))
      and not limits.is_short(label.node, limit)
  })
    or any each in analysis.flow.loops {
      each.routine == routine
        and findings.has_circuit(each, analysis)
        and findings.must_be_problem(each.node, analysis)
        and not limits.is_promised(each.node, limit)
    }
}

spec fn leads_to_no_stall(function: ScopeId, analysis: Analysis, limit: Limit?) -> Bool {
  every routine: ScopeId {
    if call_graph.leads_to(analysis.flow.labels, function, routine) {
      not has_stall(routine, analysis, limit)
    }
  }
}

spec fn are_causes(causes: Map<ScopeId, Finding>, analysis: Analysis, limit: Limit?) -> Bool {
  (every routine, cause in causes { is_stall_in(routine, cause, analysis, limit) })
    and every routine: ScopeId {
      if has_stall(routine, analysis, limit) { causes.has(routine) }
    }
}

spec fn are_culprits(
  nearest: Map<ScopeId, ScopeId>,
  culprits: [ScopeId],
  analysis: Analysis,
) -> Bool {
  (every from, culprit in nearest {
    culprits.has(culprit) and call_graph.leads_to(analysis.flow.labels, from, culprit)
  })
    and every from: ScopeId, to: ScopeId {
      if culprits.has(to) and call_graph.leads_to(analysis.flow.labels, from, to) {
        nearest.has(from)
      }
    }
}

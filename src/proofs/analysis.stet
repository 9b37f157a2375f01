// Why the one search of the whole graph settles each routine by itself.
part of analysis

proof fn exit_is_reached(analysis: Analysis, routine: ScopeId, ending: Ending, exit: StepId) {
  require routine < analysis.program.scopes.size, flow.is_exit(exit, routine, ending)
  claim analysis.unpaused.includes(exit) == analysis.has_unpaused_way(routine, ending)

  if analysis.unpaused.includes(exit) {
    route = Route {
      steps: search.route_from_entry(
        analysis.unpaused, analysis.flow.entries, analysis.flow.steps, exit,
      ),
    }

    stays_in_routine(analysis, route.steps, route.steps.size - 1)
  } else {
    prove every route: Route {
      if analysis.unpaused.is_unpaused(route.steps, analysis.flow.steps)
          and analysis.flow.entries.get(routine) == some(route.steps[0]) {
        analysis.unpaused.includes(route.steps[route.steps.size - 1])
      }
    } by {
      search.reaches_along(
        analysis.unpaused,
        analysis.flow.steps,
        route.steps,
        route.steps.size - 1,
      )
    }
  }
}

proof fn stays_in_routine(analysis: Analysis, route: [StepId], at: Int) {
  require analysis.unpaused.is_unpaused(route, analysis.flow.steps)
  require 0 <= at < route.size, route[0] < analysis.flow.labels.size
  claim analysis.flow.labels.get(route[at])?.routine == some(analysis.flow.labels[route[0]].routine)

  if at > 0 { stays_in_routine(analysis, route, at - 1) }
}

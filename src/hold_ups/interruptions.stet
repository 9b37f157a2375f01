// The graph has no routes for what only follows a pause: a cancel or a timeout that reaches a
// handler of its own, or gets past an `except Exception`. A hold-up takes them if it began in the
// `try`.
part of hold_ups

fn Walker.enter_try(edit self, each: Try, entering: Routes) -> Routes {
  @regions.push(Region { span: each.body, kind: :attempt(each), to_lap: entering })
  starting(:top)
}

// Is given the routes that leave the `try` with an exception. A `with` throws one in at a `yield`.
fn Walker.interrupt(edit self, each: Try, routes: Routes) {
  interrupted = routes_by(origin => match origin {
    :failed_wait | :resumed => routes[Int(origin)]
    :anywhere => empty
    :top | :wait => impossible
  })

  for step in each.unlinked_handlers { @send(step, interrupted) }
  if each.past_handlers is some(step) { @send(step, interrupted) }
}

// Whether a task names an exit outside a handler's classes, or a class of hers inherits from one.
fn may_exit(analysis: Analysis) -> Bool {
  program = analysis.program
  var caught = Set<NodeId>()
  for node in program.nodes {
    :try_except(_, handlers, _) = node.shape else continue
    caught.extend(handlers.flat_map(handler => handler.classes))
  }

  bases = Set.of(program.scopes.flat_map(scope => scope.bases))
  for id, node in program.nodes {
    if not exceptions.names_exit(node) { continue }
    if bases.has(id) or (analysis.in_tasks.has(node.scope) and not caught.has(id)) { return true }
  }

  false
}

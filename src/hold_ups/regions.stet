// A region is a loop or the body of a `try`. The routes inside it only go back to the start of the
// current lap, and what came earlier is put in front of them as they leave.
part of hold_ups

data Region { span: Span, kind: RegionKind, to_lap: Routes }

// `around` has the routes back to the top. A `while` may start its test once more than its body.
type RegionKind = laps(around: Routes, to_test: Routes) | no_laps | attempt(Try)

fn Walker.enter_loop(edit self, each: Loop, entering: Routes) -> Routes {
  counted: Int? = @numbers.laps.get(each.node)
  promise = if counted is none { @promises.laps_at(@analysis.program, each.node) } else { none }
  if promise is some(laps) and @analysis.in_tasks.has(each.routine) { @promised[each.node] = laps }
  count = counted else promise?.count()

  around = routes_by(_ => @patterns.declare())
  is_problem = @spinning.has(each.node) and promise is none
  lap = @patterns.both(around[Int(Origin.top)], if is_problem { patterns.endless } else { empty })

  // The current lap is one of the count.
  to_lap = @to_top(entering, around, lap, count.map(all => all - 1), promise is not none)
  to_test = @to_top(entering, around, lap, count, promise is not none)
  kind = if count == some(0) { RegionKind.no_laps } else { :laps(around, to_test) }
  @regions.push(Region { span: each.span, kind, to_lap })
  @stop(each.span.top, starting(:top))
  starting(:top)
}

// Returns the routes to a loop's top that have started at most `count` laps. A lap that a route
// began in is one of them, unless the count is a promise, which starts afresh at a pause.
fn Walker.to_top(
  edit self,
  entering: Routes,
  around: Routes,
  lap: PatternId,
  count: Int?,
  is_promise: Bool,
) -> Routes {
  routes_by(origin => {
    from_outside = @with_laps(entering[Int(origin)], count, lap)
    if origin is :top { return from_outside }
    begun = if is_promise and origin is not :anywhere { 0 } else { 1 }
    from_inside = @with_laps(around[Int(origin)], count.map(all => all - begun), lap)
    @patterns.either(from_outside, from_inside)
  })
}

fn Walker.with_laps(edit self, start: PatternId, count: Int?, lap: PatternId) -> PatternId {
  laps = @patterns.up_to(count, lap)
  @patterns.both(start, laps)
}

// Returns the routes as they're seen from outside the region.
fn Walker.leave(edit self, region: Region, step: StepId, routes: Routes) -> Routes {
  match region.kind {
    :no_laps => starting(:anywhere)
    :laps(_, to_test) if @is_in_test(step, region.span.top) => @joined(to_test, routes)
    :laps(_, _) | :attempt(_) => @joined(region.to_lap, routes)
  }
}

// A condition's nodes come before the body's.
fn Walker.is_in_test(self, step: StepId, top: StepId) -> Bool {
  @analysis.program.nodes[@node_of(top)].shape is :while_loop(condition, _, _)
    and (step == top or @node_of(step) <= condition)
}

// Records that a hold-up may get this far, whether or not it ever reaches a pause.
fn Walker.stop(edit self, step: StepId, inner: Routes) {
  var routes = inner
  for depth in reverse 0..@regions.size { routes = @leave(@regions[depth], step, routes) }
  @offer_to_callers(@partway_through(@analysis.flow.labels[step].routine), routes)
}

fn Walker.follow(edit self, step: StepId, next: StepId, inner: Routes) {
  var routes = inner
  for depth in reverse 0..@regions.size {
    region = @regions[depth]
    if next == region.span.top {
      :laps(around, _) = region.kind else return
      for at, choice in around { @patterns.allow(choice, routes[at]) }
      return
    }

    if region.span.top < next < region.span.end { break }
    if region.kind is :attempt(each) and next == each.raised { @interrupt(each, routes) }
    routes = @leave(region, step, routes)
  }

  if next > step { @send(next, routes) } else { @offer_to_callers(@to_exit(next), routes) }
}

fn Walker.send(edit self, step: StepId, routes: Routes) {
  earlier: Routes? = @arriving.get(step)
  @arriving[step] = if earlier is some(others) { @either(others, routes) } else { routes }
}

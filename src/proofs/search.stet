// What holds partway through a search.
part of search

// Whether every step that the first `count` make passable has been passed.
spec fn Reached.has_left_first(self, count: Int, steps: [Step]) -> Bool {
  every id in 0..steps.size {
    if @is_among_first(count, id) and @opened_among_first(count, steps[id].gate) {
      every next in steps[id].next { @includes(next) }
    }
  }
}

// Whether this is `before` with some later arrivals.
spec fn Reached.extends(self, before: Reached) -> Bool {
  @arrivals.size == before.arrivals.size
    and @order.size >= before.order.size
    and every id in 0..@arrivals.size {
      if before.arrivals[id] is not none {
        @arrivals[id] == before.arrivals[id]
      } else {
        not @is_among_first(before.order.size, id) and not @came_from(id, none)
      }
    }
}

// Finds the longest sequence that each pattern stands for, and the longest that each is a part of.
part proofs/longest

import graph { Components, Graph }
import ./lengths { Length }
import ./patterns { Pattern, PatternId }
import ./search { Reached, Step }

// A length is none if the pattern stands for no sequence at all.
pub type Longest { pub readonly patterns: List<Pattern>, pub readonly lengths: List<Length?> }
  claim are_enough(@lengths, @patterns)

pub fn Longest.of(take patterns: List<Pattern>) -> Longest {
  claim result.patterns == old patterns

  lengths = solve(patterns)
  if not fits(lengths, patterns) { panic("no pattern is shorter than its parts make it") }
  Longest { patterns, lengths }
}

fn fits(lengths: [Length?], patterns: [Pattern]) -> Bool {
  claim if result { are_enough(lengths, patterns) }

  for at, pattern in patterns {
    if longer(measure(pattern, lengths), lengths[at]) != lengths[at] { return false }
  }

  lengths.size == patterns.size
}

// The patterns of a circle are parts of each other, so they're equally long. They're endless if
// going around adds a blocking call.
fn solve(patterns: [Pattern]) -> List<Length?> {
  var lengths = idle_if_possible(patterns)
  circles = find_circles(patterns, lengths, Set())
  for circle in 0..circles.count {
    members = circles.members(circle)
    var longest: Length? = none
    for id in members { longest = longer(longest, measure(patterns[id], lengths)) }
    for id in members { lengths[id] = longest }
    if grows(patterns, lengths, circles, circle) {
      for id in members { lengths[id] = Length.endless }
    }
  }

  lengths
}

fn longer(first: Length?, second: Length?) -> Length? {
  length = first else return second
  length.or_longer(second else return first)
}

fn measure(pattern: Pattern, lengths: [Length?]) -> Length? {
  claim every way: Way {
    if allows(pattern, lengths, way.micros()) {
      result is some(length) and length.covers(way.micros())
    }
  }

  match pattern {
    :takes(length) => length
    :either(options) => {
      var longest: Length? = none
      for option in options { longest = longer(longest, lengths[option]) }
      longest
    }
    :both(first, second) => (try lengths[first]).plus(try lengths[second])
    :up_to(count, lap) => (lengths[lap] else :idle).times(count)
  }
}

// A `both` is reached from its first part, and passed once its second has been, like a call.
fn idle_if_possible(patterns: [Pattern]) -> List<Length?> {
  var steps = List.filled(patterns.size, Step { gate: :open, next: [] }), sure = List<PatternId>()
  for id, pattern in patterns {
    match pattern {
      :takes(_) | :up_to(_, _) => sure.push(id)
      :either(options) => for option in options { steps[option].next.push(id) }
      :both(first, second) => {
        between = steps.size
        steps.push(Step { gate: :helper(second), next: [id] })
        steps[first].next.push(between)
      }
    }
  }

  possible = Reached.from(sure, steps)
  List.filled_by(patterns.size, id => if possible.has(id) { some(Length.idle) } else { none })
}

// `rest` is the most that the whole adds to this part.
data Part { id: PatternId, rest: Length }

// Leaves out the parts that are in none of the whole's sequences.
fn parts_of(whole: Pattern, lengths: [Length?]) -> List<Part> {
  match whole {
    :takes(_) => []
    :either(options) => options.filter_map(id => lengths[id].map(_ => Part { id, rest: :idle }))
    :both(first, second) => [
      Part { id: first, rest: lengths[second] else return [] },
      Part { id: second, rest: lengths[first] else return [] },
    ]
    :up_to(count, lap) => [Part { id: lap, rest: (lengths[lap] else return []).times(count - 1) }]
  }
}

// A circle's parts come before it.
fn find_circles(patterns: [Pattern], lengths: [Length?], shut: Set<PatternId>) -> Components {
  Graph
    .filled_by(patterns.size, (edges, id) => {
      if not shut.has(id) {
        edges.add_all(parts_of(patterns[id], lengths).map(part => Int(part.id)))
      }
    })
    .strongly_connected_components()
}

fn grows(patterns: [Pattern], lengths: [Length?], circles: Components, circle: Size) -> Bool {
  circles.members(circle).any(id => {
    parts_of(patterns[id], lengths)
      .any(part => part.rest is not :idle and circles.labels[part.id] == circles.labels[id])
  })
}

// Returns, for each pattern, the longest of the root's sequences that it's a part of. Being inside
// a pattern that's `shut` doesn't count as that.
pub fn Longest.through_each(self, root: PatternId, shut: Set<PatternId>) -> List<Length?> {
  rests = @rests(root, shut, find_circles(@patterns, @lengths, shut))
  List.filled_by(rests.size, id => some((try rests[id]).plus(try @lengths[id])))
}

// Returns the most that the root adds to each pattern.
fn Longest.rests(
  self,
  root: PatternId,
  shut: Set<PatternId>,
  circles: Components,
) -> List<Length?> {
  var rests = List<Length?>.filled(@patterns.size, none)
  rests[root] = Length.idle
  for circle in reverse 0..circles.count {
    members = circles.members(circle)
    var most: Length? = none
    for id in members { most = longer(most, rests[id]) }
    var rest = most else continue
    if grows(@patterns, @lengths, circles, circle) { rest = :endless }

    for id in members {
      rests[id] = rest
      if shut.has(id) { continue }
      for part in parts_of(@patterns[id], @lengths) {
        rests[part.id] = longer(rests[part.id], rest.plus(part.rest))
      }
    }
  }

  rests
}

// Says how each pattern comes to be in the longest of a root's sequences that it's a part of.
pub type Ways { reached: Reached }

// The search has two steps for each pattern: one for the ways to it that are longest, and one for
// any.
// A way through a circle that grows is endless, and is to pass one of `landmarks` if the circle has
// any.
pub fn Longest.ways_from(self, root: PatternId, landmarks: Set<PatternId>) -> Ways {
  circles = find_circles(@patterns, @lengths, Set())
  rests = @rests(root, Set(), circles)
  is_growing = List.filled_by(circles.count, circle => grows(@patterns, @lengths, circles, circle))
  marked = Set.of(landmarks.map(id => circles.labels[id]))
  var steps = List.filled(@patterns.size * 2, Step { gate: :open, next: [] })
  for id, pattern in @patterns {
    rest = rests[id] else continue
    circle = circles.labels[id]
    if is_growing[circle] and (landmarks.has(id) or not marked.has(circle)) {
      steps[id * 2 + 1].next.push(id * 2)
    }

    for part in parts_of(pattern, @lengths) {
      if rests[part.id] == some(rest.plus(part.rest)) { steps[id * 2].next.push(part.id * 2) }
      steps[id * 2 + 1].next.push(part.id * 2 + 1)
    }
  }

  Ways { reached: Reached.from([root * 2, root * 2 + 1], steps) }
}

// Returns the patterns from the root to this one, each of which is a part of the one before.
pub fn Ways.to(self, pattern: PatternId) -> List<PatternId> {
  @reached.route_to(pattern * 2).map(step => step / 2)
}

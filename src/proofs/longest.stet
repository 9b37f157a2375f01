// Why lengths that fit each pattern's own parts cover every sequence, however deep and long it is.
part of longest

// One sequence, as the choices that lead to it. A lap is paired with the laps after it.
pub spec type Way = call(micros: Int) | option(PatternId, Way) | pair(Way, Way) | no_more

pub spec fn Way.micros(self) -> Int {
  match self {
    :call(micros) => micros
    :option(_, way) => way.micros()
    :pair(first, second) => first.micros() + second.micros()
    :no_more => 0
  }
}

pub spec fn Way.is_through(self, pattern: Pattern, patterns: [Pattern]) -> Bool {
  match self {
    :call(micros) => pattern is :takes(length) and length.covers(micros)
    :option(id, way) => pattern is :either(options)
      and options.has(id)
      and id < patterns.size
      and way.is_through(patterns[id], patterns)
    :pair(first, second) => match pattern {
      :both(one, other) => max(one, other) < patterns.size
        and first.is_through(patterns[one], patterns)
        and second.is_through(patterns[other], patterns)
      :up_to(count, lap) => lap < patterns.size
        and first.is_through(patterns[lap], patterns)
        and if count == 1 {
          second is :no_more
        } else {
          second.is_through(:up_to(count - 1, lap), patterns)
        }
      else => false
    }
    :no_more => pattern is :up_to(_, _)
  }
}

pub proof fn is_never_understated(longest: Longest, id: PatternId, way: Way) {
  require id < longest.patterns.size, way.is_through(longest.patterns[id], longest.patterns)
  claim longest.lengths[id] is some(length) and length.covers(way.micros())

  is_allowed(longest, longest.patterns[id], way)
}

spec fn covers_at(lengths: [Length?], id: Int, micros: Int) -> Bool {
  lengths.get(id) is some(some(length)) and length.covers(micros)
}

// Whether the pattern can take that long, going by the lengths of its parts.
spec fn allows(pattern: Pattern, lengths: [Length?], micros: Int) -> Bool {
  opaque
  match pattern {
    :takes(length) => length.covers(micros)
    :either(options) => any id in options { covers_at(lengths, id, micros) }
    :both(first, second) => lengths.get(first) is some(some(one))
      and lengths.get(second) is some(some(other))
      and (one is :endless or other is :endless or micros <= one.amount() + other.amount())
    :up_to(count, lap) => micros <= 0
      or (lengths.get(lap) is some(some(each))
        and (each is :endless or micros <= count * each.amount()))
  }
}

spec fn are_enough(lengths: [Length?], patterns: [Pattern]) -> Bool {
  lengths.size == patterns.size and every id in 0..patterns.size {
    every way: Way {
      if allows(patterns[id], lengths, way.micros()) { covers_at(lengths, id, way.micros()) }
    }
  }
}

proof fn is_allowed(longest: Longest, pattern: Pattern, way: Way) {
  require way.is_through(pattern, longest.patterns)
  claim allows(pattern, longest.lengths, way.micros())

  if way is :option(id, inner) { is_allowed(longest, longest.patterns[id], inner) }

  if way is :pair(first, second) and pattern is :both(one, other) {
    is_allowed(longest, longest.patterns[one], first)
    is_allowed(longest, longest.patterns[other], second)
  }

  if way is :pair(first, second) and pattern is :up_to(count, lap) {
    is_allowed(longest, longest.patterns[lap], first)
    if count > 1 { is_allowed(longest, :up_to(count - 1, lap), second) }
  }
}

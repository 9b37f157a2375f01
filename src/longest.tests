const pattern_count = 6
type SmallId = Int where 0 <= it < pattern_count
type Few = Int where 0 <= it <= 3

type Small =
  | idle
  | call(Few)
  | unknown
  | either(SmallId, SmallId)
  | both(SmallId, SmallId)
  | up_to(Few, SmallId)

fn patterns_of(drawn: [Small]) -> List<Pattern> {
  drawn.map(each => match each {
    :idle => Pattern.takes(:idle)
    :call(micros) => :takes(:micros(micros + 1))
    :unknown => :takes(:endless)
    :either(first, second) => :either([first, second])
    :both(first, second) => :both(first, second)
    :up_to(count, lap) => :up_to(count + 1, lap)
  })
}

// The model has -1 for no sequence. Six patterns can't come to `too_long` without a circle.
const too_long = 5000

fn sum(first: Int, second: Int) -> Int {
  if first < 0 or second < 0 { -1 } else { min(first + second, too_long) }
}

// Lengthens the sequences until nothing changes. Returns the longest that have `marked` in them.
fn model(patterns: [Pattern], marked: PatternId, shut: PatternId?) -> List<Int> {
  var most = List.filled(patterns.size, -1), through = List.filled(patterns.size, -1)
  loop {
    before = (copy most, copy through)
    for id, pattern in patterns {
      (whole, with_mark) = match pattern {
        :takes(:idle) => (0, -1)
        :takes(:micros(micros)) => (micros, -1)
        :takes(:endless) => (too_long, -1)
        :either(ids) => (max(most[ids[0]], most[ids[1]]), max(through[ids[0]], through[ids[1]]))
        :both(a, b) =>
          (sum(most[a], most[b]), max(sum(through[a], most[b]), sum(most[a], through[b])))
        :up_to(count, lap) =>
          (sum(0, max(most[lap], 0) * count), sum(through[lap], most[lap] * (count - 1)))
      }

      most[id] = whole
      through[id] = if id == marked { whole } else if shut == some(id) { -1 } else { with_mark }
    }

    if before == (most, through) { return through }
  }
}

fn number_of(length: Length?) -> Int {
  match length {
    none => -1
    some(:idle) => 0
    some(:micros(micros)) => micros
    some(:endless) => too_long
  }
}

test "the lengths match a slow model" (drawn: [Small; pattern_count], shut: SmallId?) {
  longest = Longest.of(patterns_of(drawn))
  shut_ids: List<PatternId> = if shut is some(id) { [id] } else { [] }
  for marked in 0..pattern_count {
    expected = model(longest.patterns, marked, shut_ids.first())
    expect number_of(longest.lengths[marked]) == expected[marked]
    for root in 0..pattern_count {
      expect number_of(longest.through_each(root, Set.of(shut_ids))[marked]) == expected[root]
    }
  }
}

test "a circle is endless if it repeats any blocking call, even one that takes no time" {
  (lap, expected) = each((Length.micros(0), Length.endless), (:idle, :idle))
  patterns: List<Pattern> = [:either([1, 2]), :takes(:idle), :both(3, 0), :takes(lap)]
  expect Longest.of(patterns).lengths[0] == some(expected)
}

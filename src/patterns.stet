// A pattern stands for some sequences of blocking calls, as a regular expression does for texts.
// Patterns may refer to each other in circles, which is how loops and recursion are written.
import ./lengths { Length }

pub type PatternId = Size
pub type Count = Int where it >= 1

pub type Pattern =
  | takes(Length)
  | either(options: List<PatternId>)
  | both(first: PatternId, second: PatternId)
  | up_to(count: Count, lap: PatternId)

pub const impossible: PatternId = 0
pub const empty: PatternId = 1
pub const endless: PatternId = 2

pub type Patterns { pub readonly all: List<Pattern> }

pub fn Patterns.new() -> Patterns {
  Patterns { all: [:either([]), :takes(:idle), :takes(:endless)] }
}

pub fn Patterns.add(edit self, take pattern: Pattern) -> PatternId {
  @all.push(pattern)
  @all.size - 1
}

// Returns a choice whose options are to be added by `allow`.
pub fn Patterns.declare(edit self) -> PatternId { @add(:either([])) }

pub fn Patterns.allow(edit self, choice: PatternId, option: PatternId) {
  if option == impossible { return }
  :either(options) = edit @all[choice] else panic("only a choice has options")
  if options.last() != some(option) { options.push(option) }
}

pub fn Patterns.either(edit self, first: PatternId, second: PatternId) -> PatternId {
  if first == impossible or first == second { return second }
  if second == impossible { first } else { @add(:either([first, second])) }
}

pub fn Patterns.both(edit self, first: PatternId, second: PatternId) -> PatternId {
  if first == impossible or second == impossible { return impossible }
  if first == empty { second } else if second == empty { first } else { @add(:both(first, second)) }
}

// Without a count, there may be any number of laps. With a negative one, not even none will do.
pub fn Patterns.up_to(edit self, count: Int?, lap: PatternId) -> PatternId {
  if count is some(most) {
    return if most < 0 { impossible } else if most == 0 { empty } else { @add(:up_to(most, lap)) }
  }

  laps = @add(:either([empty]))
  more = @both(lap, laps)
  @allow(laps, more)
  laps
}

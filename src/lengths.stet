// How long some blocking calls take in all.

pub const day = 86_400_000_000
pub type Micros = Int where 0 <= it <= day

// `idle` has no blocking call at all. So it can be repeated for free, unlike a sleep of 0.
pub type Length = idle | micros(Micros) | endless

pub spec fn Length.amount(self) -> Int {
  if self is :micros(micros) { micros } else { 0 }
}

pub spec fn Length.covers(self, micros: Int) -> Bool { self is :endless or micros <= @amount() }

// Returns the length of `count` units of that many microseconds.
pub fn of(count: Int, unit: Micros) -> Length {
  require count >= 0

  total = count.checked_mul(unit) else return :endless
  if Micros.of(total) is some(micros) { :micros(micros) } else { :endless }
}

pub fn Length.plus(self, other: Length) -> Length {
  match (self, other) {
    (:idle, length) | (length, :idle) => length
    (:micros(first), :micros(second)) => of(first + second, 1)
    else => :endless
  }
}

pub fn Length.times(self, count: Int) -> Length {
  require count >= 0

  if count == 0 { :idle } else if self is :micros(each) { of(count, each) } else { self }
}

pub fn Length.is_within(self, limit: Length) -> Bool {
  match (self, limit) {
    (:idle, _) | (_, :endless) => true
    (:micros(own), :micros(most)) => own <= most
    else => false
  }
}

pub fn Length.or_longer(self, other: Length) -> Length {
  if @is_within(other) { other } else { self }
}

pub fn Length.text(self) -> Text {
  match self {
    :idle => "0 ms"
    :micros(micros) => {
      decimals = (micros % 1000).zero_pad(3).trim_suffix("0").trim_suffix("0")
      if decimals == "0" { "{micros / 1000} ms" } else { "{micros / 1000}.{decimals} ms" }
    }
    :endless => "no known end"
  }
}

// The five legs of a journey, and the strength that she has for each.
import ./rays { Distance }

// An echo from beyond `mark_limit` leaves no mark on the water.
pub table Leg | number: Int | full_ms: Size | mark_limit: Distance {
  first       | 1           | 180_000       | 1800
  second      | 2           | 160_000       | 1000
  third       | 3           | 140_000       | 700
  fourth      | 4           | 120_000       | 500
  fifth       | 5           | 100_000       | 300
}

pub const bump_ms = 5000
pub const fish_ms = 15_000
const low_ms = 20_000

// How much longer she can swim. It's never below zero or above full.
pub type Strength { pub readonly full_ms: Size, pub readonly left_ms: Size }
  claim 0 <= @left_ms <= @full_ms

pub fn Strength.new(leg: Leg) -> Strength {
  Strength { full_ms: leg.full_ms, left_ms: leg.full_ms }
}

pub fn Strength.spend(edit self, ms: Size) { @left_ms = max(@left_ms - ms, 0) }
pub fn Strength.restore(edit self, ms: Size) { @left_ms = min(@left_ms + ms, @full_ms) }

pub fn Strength.seconds(self) -> Int {
  claim (result - 1) * 1000 < @left_ms <= result * 1000

  @left_ms.ceil_div(1000)
}

pub fn Strength.is_low(self) -> Bool {
  claim result == (@seconds() <= 20)

  @left_ms <= low_ms
}

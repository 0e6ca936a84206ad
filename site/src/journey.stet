// Five legs, each through the forest after the last one's.
import json { Json }
import ./forest { Seed }
import ./leg { Leg }
import ./swim { Swim }

// `times` has the whole seconds of each leg that's finished.
pub type Journey { pub readonly first: Seed, pub readonly times: List<u32> }
  claim @times.size <= 5

pub Journey is Json

pub fn Journey.new(first: Seed) -> Journey { Journey { first, times: [] } }

// The leg that it awaits, which is none once it's complete.
pub fn Journey.leg(self) -> Leg? {
  claim result?.number == if @times.size < 5 { some(@times.size + 1) } else { none }

  Leg.all.get(@times.size)
}

// The number of that leg's forest.
pub fn Journey.seed(self) -> Seed {
  spec counted = @first + @times.size
  claim result == if counted <= 99_999 { counted } else { counted - 99_999 }

  (@first - 1 + @times.size) % 99_999 + 1
}

pub fn Journey.total(self) -> Size { @times.sum(time => Int(time)) }

// The swim is the very leg that's awaited, in its own forest, and she has reached the river.
pub spec fn Journey.is_advanced_by(self, swim: Swim) -> Bool {
  swim.dolphin.position.x >= 9000.0
    and swim.leg?.number == @times.size + 1
    and swim.forest.seed == @seed()
}

// It's `earlier` with one more time, which is the swim's, rounded down.
pub spec fn Journey.is_one_leg_past(self, earlier: Journey, swim: Swim) -> Bool {
  @first == earlier.first
    and @times.size == earlier.times.size + 1
    and @times[..earlier.times.size] == earlier.times
    and @times[earlier.times.size] == swim.sonar.now / 1000
}

// Returns false if the swim doesn't finish the leg that's awaited.
pub fn Journey.finish_leg(edit self, swim: Swim) -> Bool {
  claim result == (old self).is_advanced_by(swim)
  claim if not result { identical(self, old self) }
  claim if result { @is_one_leg_past(old self, swim) }

  // No swim counts twice.
  claim not @is_advanced_by(swim)

  leg = @leg() else return false
  if not swim.has_arrived() or swim.leg != leg or swim.forest.seed != @seed() { return false }
  @times.push(u32(swim.sonar.now / 1000))
  true
}

// Adds the times that another copy of this journey has for later legs.
pub fn Journey.catch_up(edit self, other: Journey) {
  claim @first == old @first and @times.size == max(old @times.size, other.times.size)
  claim every leg in 0..@times.size {
    @times[leg] == if leg < old @times.size { (old @times)[leg] } else { other.times[leg] }
  }

  if other.times.size > @times.size { @times.extend(other.times[@times.size..]) }
}

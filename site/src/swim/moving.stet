// Where she is, and what she bumps or catches as she moves.
part of swim

const bite_range = 42.0

// Losing this much speed at once is a bump, and anything less is a brush.
const bump_speed = 90.0

pub fn Swim.has_arrived(self) -> Bool { @dolphin.position.x >= forest.length }

pub fn Swim.meters_to_river(self) -> Int {
  ((forest.length - @dolphin.position.x) / 100.0).ceil().to_int_clamped(0, 999)
}

// She waits where she is without clicking, and swings her head in time with her tail.
pub fn Swim.look_around(edit self, ms: u8) {
  steering = Steering { look: (@dolphin.stroke / 2.0).sin() }
  _ = @dolphin.swim(F64(ms) / 1000.0, steering, @forest.things)
}

fn Swim.move(edit self, ms: Size, steering: Steering) -> List<Event> {
  claim every event in result { event is :bumped | :caught }
  claim identical(@forest, old @forest) and identical(@sonar, old @sonar)
  claim identical(@journal.marks, old @journal.marks)
  claim identical(@journal.trees_heard, old @journal.trees_heard)

  // Time is taken from her strength first, and then a bump. A fish can't save her once it's gone.
  claim @leg == old @leg
  claim if (old @strength) is some(before) {
    bumps = @journal.bumps.size - old @journal.bumps.size
    catches = @journal.catches.size - old @journal.catches.size
    drained = max(before.left_ms - ms - 5000 * bumps, 0)
    @strength is some(after)
      and after.left_ms == min(drained + 15_000 * catches, before.full_ms)
      and 0 <= bumps <= 1
      and 0 <= catches <= 1
      and if drained == 0 { catches == 0 }
  }

  var events = List<Event>()
  seconds = F64(ms) / 1000.0
  if edit @strength is some(strength) { strength.spend(ms) }
  if @dolphin.swim(seconds, steering, @forest.things) > bump_speed {
    @journal.bumps.push(@dolphin.position)
    if edit @strength is some(strength) { strength.spend(bump_ms) }
    events.push(:bumped)
  }

  @journal.note_position(@dolphin.position)
  if @is_spent() { return events }
  beak = @dolphin.beak()
  for edit one in @fish { one.swim(seconds, beak) }

  if @fish.find_where(one => one.position.distance_to(beak) < bite_range) is some(index) {
    @journal.catches.push(@fish.remove(index).position)
    if edit @strength is some(strength) { strength.restore(fish_ms) }
    events.push(:caught)
  }

  events
}

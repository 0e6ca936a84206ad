// One swim through a forest, from the start to the river.
import ./clicks { Echo, Pace, is_true_echo, to_tenths }
import ./dolphin { Dolphin, Steering }
import ./fish { Fish, shoal }
import ./forest { Forest, Seed }
import ./journal { Journal }
import ./sonar { Sonar }
import ./things { Point, Thing }

// She moves in steps of at most this long, so that a slow frame can't carry her through a root.
const step_ms = 25

const bite_range = 42.0

// Losing this much speed at once is a bump, and anything less is a brush.
const bump_speed = 90.0

// Something that makes a sound.
pub type Event = clicked(List<Echo>) | caught | bumped

pub data Swim { forest: Forest, dolphin: Dolphin, fish: List<Fish>, sonar: Sonar, journal: Journal }

pub fn Swim.new(seed: Seed) -> Swim { Swim.through(Forest(seed)) }

pub fn Swim.through(take woods: Forest) -> Swim {
  Swim {
    dolphin: Dolphin(forest.start),
    fish: woods.pools.flat_map(pool => shoal(pool)),
    sonar: Sonar(),
    journal: Journal { path: [forest.start] },
    forest: woods,
  }
}

pub fn Swim.has_arrived(self) -> Bool { @dolphin.position.x >= forest.length }

pub fn Swim.meters_to_river(self) -> Int {
  ((forest.length - @dolphin.position.x) / 100.0).ceil().to_int_clamped(0, 999)
}

// A click is only sent at the very end, so that its sound can be started at its `sent_at`.
pub fn Swim.advance(edit self, ms: u8, steering: Steering, pace: Pace) -> List<Event> {
  var events = List<Event>()
  for done in 0..Int(ms) by step_ms {
    events.append(@move(F64(min(Int(ms) - done, step_ms)) / 1000.0, steering))
  }

  for echo in @sonar.listen(ms) { @journal.note_echo(echo) }
  if @sonar.is_ready() { events.push(:clicked(@click(pace))) }
  events
}

fn Swim.surroundings(self) -> List<Thing> { @forest.things + @fish.map(one => one.thing()) }

fn Swim.click(edit self, pace: Pace) -> List<Echo> {
  proved require @sonar.is_ready()
  claim every echo in result { is_true_echo(echo, old @surroundings()) }

  @sonar.send(pace, Point.nearest(@dolphin.brow()), to_tenths(@dolphin.facing()), @surroundings())
}

fn Swim.move(edit self, seconds: F64, steering: Steering) -> List<Event> {
  var events = List<Event>()
  if @dolphin.swim(seconds, steering, @forest.things) > bump_speed {
    @journal.bumps.push(@dolphin.position)
    events.push(:bumped)
  }

  @journal.note_position(@dolphin.position)
  beak = @dolphin.beak()
  for edit one in @fish { one.swim(seconds, beak) }

  if @fish.find_where(one => one.position.distance_to(beak) < bite_range) is some(index) {
    @journal.catches.push(@fish.remove(index).position)
    events.push(:caught)
  }

  events
}

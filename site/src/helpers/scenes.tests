// Sets up things and swims for a test, and lets time pass in them, with no page.
import ../clicks { Echo, Pace }
import ../dolphin { Steering }
import ../forest { Forest, Seed }
import ../leg { Leg }
import ../swim { Event, Swim }
import ../things { Kind, Point, Thing }
import ../vector { Vector }

pub fn disc(kind: Kind, x: Int, y: Int, radius: Int = 30) -> Thing {
  Thing { kind, center: Point { x, y }, radius }
}

pub const ahead = Steering { thrust: 1.0 }

pub fn from_start(x: F64, y: F64) -> Vector { forest.start + Vector { x, y } }

pub fn among(things: List<Thing>, pools: List<Vector> = []) -> Swim {
  Swim.through(Forest.of(things, pools))
}

pub fn on_leg(leg: Leg, things: List<Thing> = []) -> Swim {
  Swim.through(Forest.of(things, []), leg: leg)
}

pub fn play(
  edit swim: Swim,
  seconds: Int,
  steering: Steering,
  pace: Pace = :steady,
) -> List<Event> {
  var events = List<Event>()
  for _ in 0..seconds * 20 { events.append(swim.advance(50, steering, pace)) }

  events
}

pub fn idle_until(edit swim: Swim, ms: Int) {
  while swim.sonar.now < ms and not swim.is_spent() {
    _ = swim.advance(u8(min(ms - swim.sonar.now, 100)), Steering {}, :slow)
  }
}

pub fn left_ms(swim: Swim) -> Int { swim.strength?.left_ms else panic("a free swim") }

pub fn first_echoes(take swim: Swim, pace: Pace = :steady) -> List<Echo> {
  [:clicked(echoes)] = swim.advance(0, Steering {}, pace) else panic("not one click")
  echoes
}

// She has sent her first Steady click, and has heard all of it. Its last echo is back by 480 ms,
// and the next click leaves at 500. That takes three frames, since a click leaves at the end of
// one, and none can be longer than 255 ms.
pub fn after_one_click(seed: Seed) -> Swim {
  var swim = Swim(seed)
  for ms in [0, 250, 240] { _ = swim.advance(u8(ms), Steering {}, :steady) }

  swim
}

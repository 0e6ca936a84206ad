// A test pilot who knows the forest, and only does what a person could do with the keys.
import ../dolphin { Steering }
import ../forest { Forest, Seed }
import ../leg { Leg }
import ../swim { Swim }
import ../vector { turn_between }

pub fn follow_channel(swim: Swim) -> Steering {
  (points, here) = (swim.forest.channels[0], swim.dolphin.position)
  nearest = points.min_by(point => point.distance_to(here)) else panic("no channel")
  goal = points.first_where(point => point.x > nearest.x and point.distance_to(nearest) > 170.0)
  turn = turn_between(swim.dolphin.heading, ((goal else nearest) - here).angle())
  Steering {
    thrust: if turn.abs() < 0.6 { 1.0 } else { 0.0 },
    turn: if turn.abs() < 0.15 { 0.0 } else { turn.sign() },
  }
}

// A swim across open water that has reached the river after `ms`, which is a multiple of 100. She
// waits at the start for all but 31.1 s of that.
pub fn crossing(leg: Leg?, seed: Seed, ms: Int) -> Swim {
  var swim = Swim.through(Forest.of([], [], seed: seed), leg: leg)
  for done in 0..ms by 100 {
    expect not swim.has_arrived()
    _ = swim.advance(100, Steering { thrust: if ms - done <= 31_100 { 1.0 } else { 0.0 } }, :slow)
  }

  expect swim.has_arrived()
  swim
}

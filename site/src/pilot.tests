// A test pilot who knows the forest, and only does what a person could do with the keys.
import ./dolphin { Steering }
import ./swim { Swim }
import ./vector { turn_between }

pub fn follow_channel(swim: Swim) -> Steering {
  (points, here) = (swim.forest.channels[0], swim.dolphin.position)
  nearest = points.min_by(point => point.distance_to(here)) else panic("no channel")
  goal = points.first_where(point => point.x > nearest.x and point.distance_to(nearest) > 170.0)
  turn = turn_between(swim.dolphin.heading, ((goal else nearest) - here).angle())
  Steering {
    thrust: if turn.abs() < 0.6 { 1.0 } else { 0.0 },
    turn: if turn.abs() < 0.15 { 0.0 } else { turn.sign() },
  }
}

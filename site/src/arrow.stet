// The arrow that points to a fish when she's tiring. Like the marks, it only shows what she has
// heard, so it goes by where a fish last answered her and never by where it is now.
import ./swim { Swim }
import ./things { Point }

// `angle` and `meters` lead from her neck to `target`.
pub data Arrow { target: Point, angle: F64, meters: Int }

pub fn Arrow.of(swim: Swim) -> Arrow? {
  // It shows just when she's on a journey, has 20 s or less, and has heard a fish that's uncaught.
  spec is_tiring = swim.leg is not none and swim.strength is some(left) and left.left_ms <= 20_000
  claim (result is not none) == (is_tiring and any one in swim.fish { one.last_heard is not none })

  // It points to where one of those was last heard, and none was last heard nearer.
  claim if result is some(arrow) {
    (any one in swim.fish { one.last_heard == arrow.target }) and every one in swim.fish {
      if one.last_heard is some(place) {
        not (swim.dolphin.position.distance_to(place.vector())
          < swim.dolphin.position.distance_to(arrow.target.vector()))
      }
    }
  }

  strength = try swim.strength
  if not strength.is_low() { return none }
  here = swim.dolphin.position
  places = swim.fish.filter_map(one => one.last_heard)
  target = try places.min_by(place => here.distance_to(place.vector()))
  way = target.vector() - here
  Arrow { target, angle: way.angle(), meters: (way.length() / 100.0).ceil().to_int_clamped() }
}

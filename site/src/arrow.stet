// The arrow that points to a fish when she's tiring. Like the marks, it only shows what she has
// heard, so it goes by where a fish last answered her and never by where it is now.
import ./swim { Swim }
import ./things { Point }

// `angle` and `meters` lead from her neck to `target`.
pub data Arrow { target: Point, angle: F64, meters: Int }

pub fn Arrow.of(swim: Swim) -> Arrow? {
  strength = try swim.strength
  if not strength.is_low() { return none }
  here = swim.dolphin.position
  places = swim.fish.filter_map(one => one.last_heard)
  target = try places.min_by(place => here.distance_to(place.vector()))
  way = target.vector() - here
  Arrow { target, angle: way.angle(), meters: (way.length() / 100.0).ceil().to_int_clamped() }
}

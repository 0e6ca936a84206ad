// How she swims and turns her head. Speeds are in centimeters or radians a second.
import math { pi }
import ./things { Point, Thing }
import ./vector { Vector, polar, turn_between }

// A river dolphin's neck bones aren't fused, so she can look square to either side.
pub const widest_look = pi / 2.0

// Her head and shoulders are a disc of this size, which is the part of her that bumps into things.
pub const body_radius = 50.0
pub const joint_gap = 18.0

const top_speed = 270.0
const backing_speed = 120.0
const turn_speed = 1.9

// `thrust` and `turn` run from -1 to 1. `look` is the angle that she wants between head and body.
pub data Steering { thrust: F64 = 0.0, turn: F64 = 0.0, look: F64 = 0.0 }

// `position` is her neck, and `spine` has the joints from there to her tail. `stroke` is the phase
// of her tail's beat.
pub data Dolphin {
  position: Vector,
  spine: List<Vector>,
  velocity: Vector = Vector {},
  heading: F64 = 0.0,
  neck: F64 = 0.0,
  stroke: F64 = 0.0,
}

pub fn Dolphin.new(position: Vector) -> Dolphin {
  Dolphin { position, spine: List.filled_by(10, i => position - Vector { x: F64(i) * joint_gap }) }
}

pub fn Dolphin.facing(self) -> F64 { @heading + @neck }

// Her clicks leave from the bulge of her forehead. That's inside her disc, so it's never in a
// trunk.
pub fn Dolphin.brow(self) -> Vector { @position + polar(@facing(), 28.0) }
pub fn Dolphin.beak(self) -> Vector { @position + polar(@facing(), 62.0) }

// Returns the speed that she lost by running into something.
pub fn Dolphin.swim(edit self, seconds: F64, steering: Steering, things: [Thing]) -> F64 {
  // She never moves more than a centimeter into the wood or mud that's within two meters of her.
  claim identical(@position, old @position) or every thing in things {
    if thing.kind is :trunk | :root | :log | :bank
        and thing.is_near(Point.nearest(old @position), 200) {
      thing.gap_to(@position) > 49.0
    }
  }

  here = Point.nearest(@position)
  nearby = things.filter(thing => thing.is_near(here, 200))
  @neck += (steering.look.clamp(-widest_look, widest_look) - @neck) * easing(seconds, 14.0)
  @heading += steering.turn * turn_speed * seconds

  speed = steering.thrust * if steering.thrust > 0.0 { top_speed } else { backing_speed }
  is_in_leaves = nearby.any(thing => thing.kind == :leaf and thing.gap_to(@position) < 25.0)
  wanted = polar(@heading, if is_in_leaves { speed * 0.55 } else { speed })
  @velocity += (wanted - @velocity) * easing(seconds, 3.0)

  speed_before = @velocity.length()
  @slide(seconds, nearby.filter(thing => thing.kind.is_solid))
  @trail_spine(seconds)
  @stroke += seconds * (2.0 + @velocity.length() / 40.0)
  speed_before - @velocity.length()
}

// The share of a gap that's closed in this time, whatever the frame rate.
pub fn easing(seconds: F64, rate: F64) -> F64 { 1.0 - (-seconds * rate).exp() }

// Moves her on, sliding along whatever she touches. She stops where a gap is too narrow for her.
fn Dolphin.slide(edit self, seconds: F64, solids: [Thing]) {
  claim identical(@position, old @position)
    or every thing in solids { thing.gap_to(@position) > 49.0 }

  var next = @position + @velocity * seconds
  for _ in 0..4 {
    nearest = solids.min_by(thing => thing.gap_to(next)) else break
    overlap = body_radius - nearest.gap_to(next)
    if overlap <= 0.0 { break }
    outward = (next - nearest.center.vector()).with_length(1.0)
    next += outward * overlap
    @velocity -= outward * min(@velocity.x * outward.x + @velocity.y * outward.y, 0.0)
  }

  if solids.all(thing => thing.gap_to(next) > body_radius - 1.0) {
    @position = next
  } else {
    @velocity = Vector {}
  }
}

// Each joint is pulled after the one in front, and can only bend so far before it springs back.
fn Dolphin.trail_spine(edit self, seconds: F64) {
  @spine[0] = @position
  var angle = @heading
  for i in 1..@spine.size {
    bend = turn_between(angle, (@spine[i - 1] - @spine[i]).angle()).clamp(-0.11, 0.11)
    angle += bend * (1.0 - easing(seconds, 9.0))
    @spine[i] = @spine[i - 1] - polar(angle, joint_gap)
  }
}

// Follows one thin ray of sound to the first surface in its way.
import ./things { Point, Thing }
import ./vector { Vector }

// A ray's direction is a vector of about this length, which keeps all of the arithmetic whole.
const unit = 1000

type Component = Int where -unit <= it <= unit

// Centimeters along a ray.
pub type Distance = Int where 0 <= it <= 2000

pub data Ray { origin: Point, dx: Component, dy: Component }
pub data Hit { thing: Thing, distance: Distance }

pub fn Ray.new(origin: Point, angle: F64) -> Ray {
  Ray { origin, dx: component(angle.cos()), dy: component(angle.sin()) }
}

fn component(share: F64) -> Component { (share * F64(unit)).round().to_int_clamped(-unit, unit) }

pub fn Ray.position_at(self, distance: F64) -> Vector {
  @origin.vector() + Vector { x: F64(@dx), y: F64(@dy) } * (distance / F64(unit))
}

// Whether the point this far along the ray is in the thing. All the rules about echoes rest on
// this.
pub spec fn touches(ray: Ray, distance: Int, thing: Thing) -> Bool {
  x = ray.origin.x * unit + ray.dx * distance - thing.center.x * unit
  y = ray.origin.y * unit + ray.dy * distance - thing.center.y * unit
  x * x + y * y <= thing.radius * unit * thing.radius * unit
}

// Whether the ray stays out of the thing at every centimeter short of `end`.
pub spec fn misses(ray: Ray, end: Int, thing: Thing) -> Bool {
  every distance in 0..end { not touches(ray, distance, thing) }
}

pub fn first_hit(ray: Ray, reach: Distance, things: [Thing]) -> Hit? {
  claim if result is some(hit) {
    things.has(hit.thing) and hit.distance <= reach and touches(ray, hit.distance, hit.thing)
  }

  claim every thing in things { misses(ray, result?.distance else (reach + 1), thing) }

  var nearest: Hit? = none
  for thing in things {
    distance = entry(ray, reach, thing) else continue
    if distance < (nearest?.distance else (reach + 1)) { nearest = Hit { thing, distance } }
  }

  nearest
}

// A thing that isn't near a ray's origin can't be hit, so it's safe to leave out of a search.
pub proof fn only_near_things_are_touched(
  ray: Ray,
  distance: Distance,
  reach: Distance,
  thing: Thing,
) {
  require distance <= reach, not thing.is_near(ray.origin, reach)
  claim not touches(ray, distance, thing)

  spec x = (ray.origin.x - thing.center.x) * unit + ray.dx * distance
  spec y = (ray.origin.y - thing.center.y) * unit + ray.dy * distance
  outside_the_square(x, y, thing.radius * unit)
}

proof fn outside_the_square(x: Int, y: Int, radius: Int) {
  require radius >= 0, x.abs() > radius or y.abs() > radius
  claim x * x + y * y > radius * radius
}

// How far the ray goes before it enters the thing, if it does so within reach.
fn entry(ray: Ray, reach: Distance, thing: Thing) -> Distance? {
  claim if result is some(distance) { distance <= reach and touches(ray, distance, thing) }
  claim misses(ray, result else (reach + 1), thing)

  // Along the ray, the depth is a parabola. So it's enough to look at its peak, and go back from
  // there to the surface.
  slope =
    unit * ((thing.center.x - ray.origin.x) * ray.dx + (thing.center.y - ray.origin.y) * ray.dy)
  bend = ray.dx * ray.dx + ray.dy * ray.dy
  deepest = peak(slope, bend, reach)
  prove every d in 0..=reach {
    depth(ray, d, thing) == depth(ray, 0, thing) + parabola(slope, bend, d)
  }

  prove every d in 0..=reach { touches(ray, d, thing) == (depth(ray, d, thing) >= 0) }
  if depth(ray, deepest, thing) < 0 { return none }

  var distance = deepest
  while distance > 0 and depth(ray, distance - 1, thing) >= 0 { distance -= 1 }

  distance
}

// This is positive inside the thing, zero on its surface and negative outside.
fn depth(ray: Ray, distance: Distance, thing: Thing) -> Int {
  x = (ray.origin.x - thing.center.x) * unit + ray.dx * distance
  y = (ray.origin.y - thing.center.y) * unit + ray.dy * distance
  thing.radius * thing.radius * unit * unit - x * x - y * y
}

spec fn parabola(slope: Int, bend: Int, at: Int) -> Int { 2 * slope * at - bend * at * at }

// Where the parabola is highest, from 0 to `reach`. It only rises on the way there.
fn peak(slope: Int, bend: Int, reach: Distance) -> Distance {
  require bend > 0 or (bend == 0 and slope == 0)
  claim result <= reach
  claim every far in 0..=result {
    every near in 0..far { parabola(slope, bend, near) <= parabola(slope, bend, far) }
  } by {
    rises(slope, bend, near, far, result)
  }

  claim every far in result + 1..=reach {
    parabola(slope, bend, far) <= parabola(slope, bend, result)
  }

  if slope <= 0 { return 0 }
  min((2 * slope + bend) / (2 * bend), reach)
}

proof fn rises(slope: Int, bend: Int, near: Int, far: Int, top: Int) {
  require bend >= 0, near < far <= top, bend * (2 * top - 1) <= 2 * slope
  claim parabola(slope, bend, near) <= parabola(slope, bend, far)
}

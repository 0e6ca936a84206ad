// What there is in the water. Everything is made of discs that are measured in whole centimeters,
// so that what a click hits can be worked out exactly.
import ./vector { Vector }

pub type Coordinate = Int where -20_000 <= it <= 20_000
pub type Radius = Int where 1 <= it <= 1000

pub data Point { x: Coordinate, y: Coordinate }

pub fn Point.nearest(position: Vector) -> Point {
  Point { x: whole_centimeters(position.x), y: whole_centimeters(position.y) }
}

fn whole_centimeters(length: F64) -> Coordinate {
  length.round().to_int(-20_000, 20_000) else panic("a position is far outside the forest")
}

pub fn Point.vector(self) -> Vector { Vector { x: F64(@x), y: F64(@y) } }

// What an echo sounds like.
pub type Voice = knock | hiss | chirp | thud

pub table Kind | voice: Voice | is_solid: Bool {
  trunk        | :knock       | true
  root         | :knock       | true
  log          | :knock       | true
  bank         | :thud        | true
  leaf         | :hiss        | false
  fish         | :chirp       | false
}

pub data Thing { kind: Kind, center: Point, radius: Radius }

pub fn Thing.new(kind: Kind, center: Vector, radius: F64) -> Thing {
  Thing { kind, center: Point.nearest(center), radius: radius.round().to_int_clamped(1, 1000) }
}

// How much water lies between its surface and `position`. It's negative inside the thing.
pub fn Thing.gap_to(self, position: Vector) -> F64 {
  @center.vector().distance_to(position) - F64(@radius)
}

pub fn Thing.covers(self, point: Point) -> Bool {
  (x, y) = (point.x - @center.x, point.y - @center.y)
  x * x + y * y <= @radius * @radius
}

// A quick test that lets through everything within `reach` of the point, and a little more.
pub fn Thing.is_near(self, point: Point, reach: Coordinate) -> Bool {
  (@center.x - point.x).abs() <= reach + @radius and (@center.y - point.y).abs() <= reach + @radius
}

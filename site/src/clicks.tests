import ./helpers/scenes { disc }
import ./vector { Vector, polar }

fn click(pace: Pace, facing: i32 = 0, number: Size = 0) -> Click {
  Click { number, sent_at: 1000, pace, origin: Point { x: 0, y: 0 }, facing }
}

test "bark that's ten meters ahead answers after 400 ms" {
  [echo] = click(:slow).echoes([disc(:trunk, 1030, 0, 30)]) else panic("not one echo")
  expect (echo.bearing, echo.distance, echo.arrives_at()) == (0, 1000, 1400)
}

test "the rays cover the whole beam evenly" {
  (pace, count) = each((Pace.slow, 30), (Pace.steady, 60), (Pace.quick, 90), (Pace.buzz, 120))
  bearings = click(pace, number: each(0..9)).bearings()
  expect bearings.size == count
  for i in 1..count { expect bearings[i] - bearings[i - 1] == 720 / count }
}

test "a trunk at her side is only heard once she turns her head to it" {
  things = [disc(:trunk, 0, 500, 20)]
  expect click(:slow).echoes(things).is_empty()
  expect click(:slow, facing: 660).echoes(things).map(echo => echo.bearing) == [240]
  expect click(:slow, facing: to_tenths(-1.2)).echoes(things).is_empty()
}

test "a fish behind a trunk returns nothing" {
  (fish, trunk) = (disc(:fish, 350, 0, 20), disc(:trunk, 200, 0, 30))
  sent = click(each(Pace.slow, Pace.steady, Pace.quick, Pace.buzz), number: each(0..8))
  expect sent.echoes([fish]).any(echo => echo.source == fish)
  expect sent.echoes([fish, trunk]).all(echo => echo.source == trunk)
}

test "a buzz finds a twig that a slow click misses, but not a trunk at five meters" {
  (twig, trunk) = (disc(:root, 300, 6, 4), disc(:trunk, 520, -150, 30))
  expect Set.of(click(:slow).echoes([twig, trunk]).map(echo => echo.source)) == Set.of([trunk])
  expect Set.of(click(:buzz).echoes([twig, trunk]).map(echo => echo.source)) == Set.of([twig])
}

// This uses plain trigonometry, so it also checks the rays that the proofs take as given.
test "an echo leads to its source's surface" (facing: u16, places: List<(i8, i8, u8)>) {
  things = places
    .map(((x, y, size)) => disc(:trunk, Int(x) * 9, Int(y) * 9, Int(size) + 1))
    .filter(thing => thing.gap_to(Vector {}) > 0.0)
  for echo in click(:steady, facing: i32(facing)).echoes(things) {
    degrees = F64(Int(facing) + echo.bearing) / 10.0
    expect echo.source.gap_to(polar(degrees.to_radians(), F64(echo.distance))).abs() < 2.0
  }
}

import ./helpers/scenes { disc }

const east = Ray { origin: Point { x: 0, y: 0 }, dx: 1000, dy: 0 }

test "a ray stops at the near side of a trunk" {
  expect entry(east, 2000, disc(:trunk, 500, 0, 50)) == 450
  expect entry(east, 2000, disc(:trunk, 500, 30, 50)) == 460
}

test "a ray can graze a trunk, and misses one that's beside it or behind it" {
  expect entry(east, 2000, disc(:trunk, 500, 50, 50)) == 500
  expect entry(east, 2000, disc(:trunk, 500, 51, 50)) is none
  expect entry(east, 2000, disc(:trunk, -500, 0, 50)) is none
}

test "a ray goes as far as its reach and no farther" {
  expect entry(east, 450, disc(:trunk, 500, 0, 50)) == 450
  expect entry(east, 449, disc(:trunk, 500, 0, 50)) is none
}

// That's why a swim leaves a leaf or a fish that lies on her brow out of what a click can meet.
test "a ray that starts inside a thing meets it at once" {
  expect entry(east, 2000, disc(:leaf, -5, 0, 15)) == 0
}

test "the nearest surface wins, even when its center is the farther one" {
  (giant, fish) = (disc(:trunk, 600, 0, 200), disc(:fish, 450, 0, 15))
  things = each([giant, fish], [fish, giant])
  expect first_hit(east, 2000, things) == Hit { thing: giant, distance: 400 }
}

test "a ray that's aimed at a trunk lands on its bark, at any angle" {
  angle = F64(each(0..72) * 5 + 1).to_radians()
  trunk = Thing(:trunk, Vector { x: angle.cos(), y: angle.sin() } * 1500.0, 40.0)
  ray = Ray(east.origin, angle)
  distance = entry(ray, 2000, trunk) else panic("it missed")
  expect (distance - 1460).abs() <= 2
  expect -1.01 <= trunk.gap_to(ray.position_at(F64(distance))) <= 0.001
}

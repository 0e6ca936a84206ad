import random
import ../helpers/pilot
import ../helpers/scenes { ahead, among, from_start, play }
import ../things { Kind }
import ../vector

test "a pilot with the keys reaches the river" {
  set_time_limit(120s)
  var swim = Swim(each(1, 2, 3, 77_777))
  while not swim.has_arrived() and swim.sonar.now < 120_000 {
    _ = swim.advance(100, pilot.follow_channel(swim), :slow)
  }

  expect swim.has_arrived() and swim.meters_to_river() == 0
  expect swim.journal.catches.size + swim.fish.size == 24
}

test "the banks keep her in" {
  var swim = among(Forest(each(1, 2)).things.filter(thing => thing.kind == :bank))
  swim.dolphin.heading = each(1.6, 1.9, 3.1, 4.4, 4.7)
  _ = play(edit swim, 20, ahead)
  expect swim.dolphin.position.x > 0.0 and 0.0 < swim.dolphin.position.y < forest.width
}

test "running into a trunk and pushing on is one bump" {
  var swim = among([Thing(:trunk, from_start(600.0, 0.0), 50.0)])
  expect play(edit swim, 8, ahead).count(event => event is :bumped) == 1
  expect swim.journal.bumps.size == 1
  expect swim.journal.meters_swum().is_near(5.0, 0.25)
  expect swim.meters_to_river() == 78
}

test "every kind of wood, and mud, stops her, even when frames are slow" {
  wall = Thing(
    each(Kind.trunk, Kind.root, Kind.log, Kind.bank),
    from_start(600.0, 0.0),
    each(8.0, 400.0),
  )
  var swim = among([wall])
  for _ in 0..20 { _ = swim.advance(255, ahead, :slow) }

  expect swim.dolphin.position.x.is_near(F64(wall.center.x - wall.radius) - 50.0, 0.1)
}

test "however she blunders through a forest, she never clicks from inside wood or mud" {
  set_time_limit(120s)
  seed = each(1, 2, 3)
  var swim = Swim(seed), rng = random.new(seed), steering = ahead
  solids = swim.forest.things.filter(thing => thing.kind != :leaf)
  while not swim.has_arrived() and swim.sonar.now < 90_000 {
    if rng.chance(0.1) {
      steering = Steering {
        thrust: if rng.chance(0.8) { 1.0 } else { -1.0 },
        turn: F64(rng.below(3) - 1),
        look: 4.0 * rng.float() - 2.0,
      }
    }

    _ = swim.advance(u8(rng.below(256)), steering, :buzz)
    expect solids.all(thing => thing.gap_to(swim.dolphin.position) > 49.0)
    expect solids.all(thing => thing.gap_to(swim.dolphin.brow()) > 20.0)
  }

  expect swim.journal.bumps.size > 3
}

test "fish chirp, keep to their pool, and can be chased down" {
  pool = from_start(600.0, 0.0)
  var swim = among([], pools: [pool])
  _ = play(edit swim, 3, Steering {})
  expect swim.sonar.marks.any(mark => mark.voice == :chirp)
  for _ in 0..1200 {
    prey = swim.fish.first() else break
    turn =
      vector.turn_between(swim.dolphin.heading, (prey.position - swim.dolphin.position).angle())
    _ = swim.advance(
      50,
      Steering { thrust: if turn.abs() < 0.6 { 1.0 } else { 0.0 }, turn: turn.sign(), look: turn },
      :buzz,
    )
    expect swim.fish.all(one => one.position.distance_to(pool) + 16.0 < forest.pool_radius)
  }

  expect swim.journal.catches.size == 3
}

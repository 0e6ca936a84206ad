import ./pilot
import ./vector { Vector }

const ahead = Steering { thrust: 1.0 }

fn from_start(x: F64, y: F64) -> Vector { forest.start + Vector { x, y } }

fn among(things: List<Thing>, pools: List<Vector> = []) -> Swim {
  Swim.through(Forest { seed: 1, things, channels: [], pools })
}

fn play(edit swim: Swim, seconds: Int, steering: Steering, pace: Pace = :steady) -> List<Event> {
  var events = List<Event>()
  for _ in 0..seconds * 20 { events.append(swim.advance(50, steering, pace)) }

  events
}

test "a pilot with the keys reaches the river" {
  set_time_limit(120s)
  var swim = Swim(each(1, 2, 3, 77_777))
  while not swim.has_arrived() and swim.sonar.now < 120_000 {
    _ = swim.advance(100, pilot.follow_channel(swim), :slow)
  }

  expect swim.has_arrived() and swim.meters_to_river() == 0
  expect swim.journal.catches.size + swim.fish.size == 24
}

test "the banks keep her in" {
  var swim = among(Forest(each(1, 2)).things.filter(thing => thing.kind == :bank))
  swim.dolphin.heading = each(1.6, 1.9, 3.1, 4.4, 4.7)
  _ = play(edit swim, 20, ahead)
  expect swim.dolphin.position.x > 0.0 and 0.0 < swim.dolphin.position.y < forest.width
}

test "switching to a buzz waits until the slow click has been heard out" {
  var swim = among([])
  _ = swim.advance(0, Steering {}, :slow)
  for _ in 0..74 { expect swim.advance(10, Steering {}, :buzz).is_empty() }

  expect swim.advance(10, Steering {}, :buzz).size == 1
  expect swim.advance(170, Steering {}, :buzz).size == 1
}

test "she hears where her head points, and a hidden tree isn't counted as heard" {
  (beside, hidden) =
    (Thing(:trunk, from_start(0.0, 400.0), 60.0), Thing(:trunk, from_start(0.0, 700.0), 30.0))
  var swim = among([hidden, beside])
  _ = play(edit swim, 2, Steering {})
  expect swim.sonar.marks.is_empty() and swim.journal.marks.is_empty()
  _ = play(edit swim, 4, Steering { look: 2.0 })
  expect swim.journal.trees_heard == Set.of([beside])
  expect swim.sonar.marks.map(mark => mark.distance).min() == 400 - 60 - 28
}

test "running into a trunk and pushing on is one bump" {
  var swim = among([Thing(:trunk, from_start(600.0, 0.0), 50.0)])
  expect play(edit swim, 8, ahead).count(event => event is :bumped) == 1
  expect swim.journal.bumps.size == 1
  expect swim.journal.meters_swum().is_near(5.0, 0.25)
  expect swim.meters_to_river() == 78
}

test "fish chirp, keep to their pool, and can be chased down" {
  pool = from_start(600.0, 0.0)
  var swim = among([], pools: [pool])
  _ = play(edit swim, 3, Steering {})
  expect swim.sonar.marks.any(mark => mark.voice == :chirp)
  for _ in 0..1200 {
    prey = swim.fish.first() else break
    turn =
      vector.turn_between(swim.dolphin.heading, (prey.position - swim.dolphin.position).angle())
    _ = swim.advance(
      50,
      Steering { thrust: if turn.abs() < 0.6 { 1.0 } else { 0.0 }, turn: turn.sign(), look: turn },
      :buzz,
    )
    expect swim.fish.all(one => one.position.distance_to(pool) + 16.0 < forest.pool_radius)
  }

  expect swim.journal.catches.size == 3
}

import ../helpers/pilot
import ../helpers/scenes { among, first_echoes, from_start, play }
import ../things { Kind }
import ../vector { Vector, polar }

test "switching to a buzz waits until the slow click has been heard out" {
  var swim = among([])
  _ = swim.advance(0, Steering {}, :slow)
  for _ in 0..74 { expect swim.advance(10, Steering {}, :buzz).is_empty() }

  expect swim.advance(10, Steering {}, :buzz).size == 1
  expect swim.advance(170, Steering {}, :buzz).size == 1
}

test "she hears where her head points, and a hidden tree isn't counted as heard" {
  (beside, hidden) =
    (Thing(:trunk, from_start(0.0, 400.0), 60.0), Thing(:trunk, from_start(0.0, 700.0), 30.0))
  var swim = among([hidden, beside])
  _ = play(edit swim, 2, Steering {})
  expect swim.sonar.marks.is_empty() and swim.journal.marks.is_empty()
  _ = play(edit swim, 4, Steering { look: 2.0 })
  expect swim.journal.trees_heard == Set.of([beside])
  expect swim.sonar.marks.map(mark => mark.distance).min() == 400 - 60 - 28
}

test "every kind of thing answers, and hides the trunk and the fish behind it" {
  screen = Thing(
    each(Kind.trunk, Kind.root, Kind.log, Kind.bank, Kind.leaf),
    from_start(200.0, 0.0),
    100.0,
  )
  (trunk, pool) = (Thing(:trunk, from_start(1000.0, 0.0), 200.0), from_start(600.0, 0.0))
  expect Set.of(first_echoes(among([trunk], pools: [pool])).map(echo => echo.source.kind)).size == 2
  expect Set.of(first_echoes(among([trunk, screen], pools: [pool])).map(echo => echo.source))
    == Set.of([screen])
}

test "a leaf that lies on her brow doesn't answer, and she hears the trunk ahead" {
  // Her brow is 28 cm ahead of the start, so it's in the leaf, or just on its edge.
  leaf = Thing(:leaf, from_start(each(13.0, 20.0, 28.0, 43.0), 0.0), 15.0)
  trunk = Thing(:trunk, from_start(300.0, 0.0), 50.0)
  expect first_echoes(among([leaf, trunk])) == first_echoes(among([trunk]))
}

// A model of a ray in plain trigonometry, which shares no geometry with the code. It gives the
// distance to the first disc, with each one `margin` wider than it is.
fn first_surface(from: Vector, angle: F64, discs: [(Vector, F64)], margin: F64) -> F64 {
  (cos, sin) = (angle.cos(), angle.sin())
  var nearest = 1e9
  for (center, radius) in discs {
    (x, y) = (center.x - from.x, center.y - from.y)
    (along, aside) = (x * cos + y * sin, y * cos - x * sin)
    if aside.abs() > radius + margin { continue }
    half_chord = ((radius + margin).powi(2) - aside * aside).sqrt()
    if along + half_chord >= 0.0 { nearest = min(nearest, max(along - half_chord, 0.0)) }
  }

  nearest
}

// The discs within reach, without the leaves and fish that are nearer to her brow than `clearance`.
fn discs_around(swim: Swim, brow: Vector, reach: F64, clearance: F64) -> List<(Vector, F64)> {
  all = swim.forest.things.map(thing => (thing.kind, thing.center.vector(), F64(thing.radius)))
    + swim.fish.map(one => (Kind.fish, one.position, 16.0))
  all.filter_map(((kind, center, radius)) => {
    gap = center.distance_to(brow) - radius
    if gap >= reach + 5.0 or (kind is :leaf | :fish and gap < clearance) { return none }
    some((center, radius))
  })
}

// Rounding to whole numbers moves the far end of a ray by less than five centimeters.
fn check_against_model(swim: Swim, echoes: [Echo]) {
  click = swim.sonar.click else panic("no click")
  (facing, reach) = (swim.dolphin.heading + swim.dolphin.neck, F64(click.pace.reach))
  brow = swim.dolphin.position + polar(facing, 28.0)

  // A leaf or a fish on her brow is brushed aside. Within 1.5 cm of its edge, rounding decides.
  (possible, certain) =
    (discs_around(swim, brow, reach, -1.5), discs_around(swim, brow, reach, 1.5))
  for bearing in click.bearings() {
    angle = facing + (F64(bearing) / 10.0).to_radians()
    (earliest, latest) =
      (first_surface(brow, angle, possible, 5.0), first_surface(brow, angle, certain, -5.0))
    if echoes.first_where(echo => echo.bearing == bearing) is some(echo) {
      expect earliest <= F64(echo.distance) <= latest
      expect Mark.of(echo).position().distance_to(brow + polar(angle, F64(echo.distance))) < 5.0
    } else {
      expect latest > reach
    }
  }
}

test "all the way through a forest, her echoes and marks agree with plain trigonometry" {
  set_time_limit(120s)
  var swim = Swim(each(1, 404)), kinds = Set<Kind>()
  while not swim.has_arrived() and swim.sonar.now < 120_000 {
    steering = Steering {
      ..pilot.follow_channel(swim),
      look: 2.0 * (F64(swim.sonar.now) / 700.0).sin(),
    }

    for event in swim.advance(100, steering, Pace.all[swim.sonar.clicks_sent() % 4]) {
      :clicked(echoes) = event else continue
      check_against_model(swim, echoes)
      for echo in echoes { _ = kinds.add(echo.source.kind) }
    }
  }

  expect swim.has_arrived() and kinds.size == 6
}

test "the journal follows her path, and keeps a mark by every one that she has heard" {
  var swim = Swim(1), heard = Set<Mark>(), path = [forest.start].list()
  for _ in 0..400 {
    _ = swim.advance(25, Steering { ..pilot.follow_channel(swim), look: 0.5 }, :steady)
    if swim.dolphin.position.distance_to(path[path.size - 1]) >= 25.0 {
      path.push(swim.dolphin.position)
    }

    for mark in swim.sonar.marks { _ = heard.add(mark) }
  }

  expect swim.journal.path == path and path.size > 50
  kept = swim.journal.marks.values().map(mark => mark.position())
  expect heard.size > 300
  for mark in heard {
    place = mark.position()
    expect kept.any(other => other.distance_to(place) < 18.0)
  }
}

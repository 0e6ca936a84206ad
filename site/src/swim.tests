import random
import ./helpers/pilot
import ./helpers/scenes {
  ahead, among, first_echoes, from_start, idle_until, left_ms, on_leg, play,
}
import ./things { Kind }
import ./vector { Vector, polar }

test "a pilot with the keys reaches the river" {
  set_time_limit(120s)
  var swim = Swim(each(1, 2, 3, 77_777))
  while not swim.has_arrived() and swim.sonar.now < 120_000 {
    _ = swim.advance(100, pilot.follow_channel(swim), :slow)
  }

  expect swim.has_arrived() and swim.meters_to_river() == 0
  expect swim.journal.catches.size + swim.fish.size == 24
}

test "the banks keep her in" {
  var swim = among(Forest(each(1, 2)).things.filter(thing => thing.kind == :bank))
  swim.dolphin.heading = each(1.6, 1.9, 3.1, 4.4, 4.7)
  _ = play(edit swim, 20, ahead)
  expect swim.dolphin.position.x > 0.0 and 0.0 < swim.dolphin.position.y < forest.width
}

test "switching to a buzz waits until the slow click has been heard out" {
  var swim = among([])
  _ = swim.advance(0, Steering {}, :slow)
  for _ in 0..74 { expect swim.advance(10, Steering {}, :buzz).is_empty() }

  expect swim.advance(10, Steering {}, :buzz).size == 1
  expect swim.advance(170, Steering {}, :buzz).size == 1
}

test "she hears where her head points, and a hidden tree isn't counted as heard" {
  (beside, hidden) =
    (Thing(:trunk, from_start(0.0, 400.0), 60.0), Thing(:trunk, from_start(0.0, 700.0), 30.0))
  var swim = among([hidden, beside])
  _ = play(edit swim, 2, Steering {})
  expect swim.sonar.marks.is_empty() and swim.journal.marks.is_empty()
  _ = play(edit swim, 4, Steering { look: 2.0 })
  expect swim.journal.trees_heard == Set.of([beside])
  expect swim.sonar.marks.map(mark => mark.distance).min() == 400 - 60 - 28
}

test "running into a trunk and pushing on is one bump" {
  var swim = among([Thing(:trunk, from_start(600.0, 0.0), 50.0)])
  expect play(edit swim, 8, ahead).count(event => event is :bumped) == 1
  expect swim.journal.bumps.size == 1
  expect swim.journal.meters_swum().is_near(5.0, 0.25)
  expect swim.meters_to_river() == 78
}

test "fish chirp, keep to their pool, and can be chased down" {
  pool = from_start(600.0, 0.0)
  var swim = among([], pools: [pool])
  _ = play(edit swim, 3, Steering {})
  expect swim.sonar.marks.any(mark => mark.voice == :chirp)
  for _ in 0..1200 {
    prey = swim.fish.first() else break
    turn =
      vector.turn_between(swim.dolphin.heading, (prey.position - swim.dolphin.position).angle())
    _ = swim.advance(
      50,
      Steering { thrust: if turn.abs() < 0.6 { 1.0 } else { 0.0 }, turn: turn.sign(), look: turn },
      :buzz,
    )
    expect swim.fish.all(one => one.position.distance_to(pool) + 16.0 < forest.pool_radius)
  }

  expect swim.journal.catches.size == 3
}

test "every kind of thing answers, and hides the trunk and the fish behind it" {
  screen = Thing(
    each(Kind.trunk, Kind.root, Kind.log, Kind.bank, Kind.leaf),
    from_start(200.0, 0.0),
    100.0,
  )
  (trunk, pool) = (Thing(:trunk, from_start(1000.0, 0.0), 200.0), from_start(600.0, 0.0))
  expect Set.of(first_echoes(among([trunk], pools: [pool])).map(echo => echo.source.kind)).size == 2
  expect Set.of(first_echoes(among([trunk, screen], pools: [pool])).map(echo => echo.source))
    == Set.of([screen])
}

test "a leaf that lies on her brow doesn't answer, and she hears the trunk ahead" {
  // Her brow is 28 cm ahead of the start, so it's in the leaf, or just on its edge.
  leaf = Thing(:leaf, from_start(each(13.0, 20.0, 28.0, 43.0), 0.0), 15.0)
  trunk = Thing(:trunk, from_start(300.0, 0.0), 50.0)
  expect first_echoes(among([leaf, trunk])) == first_echoes(among([trunk]))
}

// A model of a ray in plain trigonometry, which shares no geometry with the code. It gives the
// distance to the first disc, with each one `margin` wider than it is.
fn first_surface(from: Vector, angle: F64, discs: [(Vector, F64)], margin: F64) -> F64 {
  (cos, sin) = (angle.cos(), angle.sin())
  var nearest = 1e9
  for (center, radius) in discs {
    (x, y) = (center.x - from.x, center.y - from.y)
    (along, aside) = (x * cos + y * sin, y * cos - x * sin)
    if aside.abs() > radius + margin { continue }
    half_chord = ((radius + margin).powi(2) - aside * aside).sqrt()
    if along + half_chord >= 0.0 { nearest = min(nearest, max(along - half_chord, 0.0)) }
  }

  nearest
}

// The discs within reach, without the leaves and fish that are nearer to her brow than `clearance`.
fn discs_around(swim: Swim, brow: Vector, reach: F64, clearance: F64) -> List<(Vector, F64)> {
  all = swim.forest.things.map(thing => (thing.kind, thing.center.vector(), F64(thing.radius)))
    + swim.fish.map(one => (Kind.fish, one.position, 16.0))
  all.filter_map(((kind, center, radius)) => {
    gap = center.distance_to(brow) - radius
    if gap >= reach + 5.0 or (kind is :leaf | :fish and gap < clearance) { return none }
    some((center, radius))
  })
}

// Rounding to whole numbers moves the far end of a ray by less than five centimeters.
fn check_against_model(swim: Swim, echoes: [Echo]) {
  click = swim.sonar.click else panic("no click")
  (facing, reach) = (swim.dolphin.heading + swim.dolphin.neck, F64(click.pace.reach))
  brow = swim.dolphin.position + polar(facing, 28.0)

  // A leaf or a fish on her brow is brushed aside. Within 1.5 cm of its edge, rounding decides.
  (possible, certain) =
    (discs_around(swim, brow, reach, -1.5), discs_around(swim, brow, reach, 1.5))
  for bearing in click.bearings() {
    angle = facing + (F64(bearing) / 10.0).to_radians()
    (earliest, latest) =
      (first_surface(brow, angle, possible, 5.0), first_surface(brow, angle, certain, -5.0))
    if echoes.first_where(echo => echo.bearing == bearing) is some(echo) {
      expect earliest <= F64(echo.distance) <= latest
      expect Mark.of(echo).position().distance_to(brow + polar(angle, F64(echo.distance))) < 5.0
    } else {
      expect latest > reach
    }
  }
}

test "all the way through a forest, her echoes and marks agree with plain trigonometry" {
  set_time_limit(120s)
  var swim = Swim(each(1, 404)), kinds = Set<Kind>()
  while not swim.has_arrived() and swim.sonar.now < 120_000 {
    steering = Steering {
      ..pilot.follow_channel(swim),
      look: 2.0 * (F64(swim.sonar.now) / 700.0).sin(),
    }

    for event in swim.advance(100, steering, Pace.all[swim.sonar.clicks_sent() % 4]) {
      :clicked(echoes) = event else continue
      check_against_model(swim, echoes)
      for echo in echoes { _ = kinds.add(echo.source.kind) }
    }
  }

  expect swim.has_arrived() and kinds.size == 6
}

test "the journal follows her path, and keeps a mark by every one that she has heard" {
  var swim = Swim(1), heard = Set<Mark>(), path = [forest.start].list()
  for _ in 0..400 {
    _ = swim.advance(25, Steering { ..pilot.follow_channel(swim), look: 0.5 }, :steady)
    if swim.dolphin.position.distance_to(path[path.size - 1]) >= 25.0 {
      path.push(swim.dolphin.position)
    }

    for mark in swim.sonar.marks { _ = heard.add(mark) }
  }

  expect swim.journal.path == path and path.size > 50
  kept = swim.journal.marks.values().map(mark => mark.position())
  expect heard.size > 300
  for mark in heard {
    place = mark.position()
    expect kept.any(other => other.distance_to(place) < 18.0)
  }
}

test "every kind of wood, and mud, stops her, even when frames are slow" {
  wall = Thing(
    each(Kind.trunk, Kind.root, Kind.log, Kind.bank),
    from_start(600.0, 0.0),
    each(8.0, 400.0),
  )
  var swim = among([wall])
  for _ in 0..20 { _ = swim.advance(255, ahead, :slow) }

  expect swim.dolphin.position.x.is_near(F64(wall.center.x - wall.radius) - 50.0, 0.1)
}

test "however she blunders through a forest, she never clicks from inside wood or mud" {
  set_time_limit(120s)
  seed = each(1, 2, 3)
  var swim = Swim(seed), rng = random.new(seed), steering = ahead
  solids = swim.forest.things.filter(thing => thing.kind != :leaf)
  while not swim.has_arrived() and swim.sonar.now < 90_000 {
    if rng.chance(0.1) {
      steering = Steering {
        thrust: if rng.chance(0.8) { 1.0 } else { -1.0 },
        turn: F64(rng.below(3) - 1),
        look: 4.0 * rng.float() - 2.0,
      }
    }

    _ = swim.advance(u8(rng.below(256)), steering, :buzz)
    expect solids.all(thing => thing.gap_to(swim.dolphin.position) > 49.0)
    expect solids.all(thing => thing.gap_to(swim.dolphin.brow()) > 20.0)
  }

  expect swim.journal.bumps.size > 3
}

// After this, she has a trunk to run into, or a fish at her beak, in the next millisecond.
const post = Thing(:trunk, from_start(100.0, 0.0), 50.0)
pub fn rush(edit swim: Swim) { swim.dolphin.velocity = Vector { x: 270.0 } }

fn feed(edit swim: Swim) {
  beak = swim.dolphin.beak()
  swim.fish.push(Fish { pool: beak, position: beak, whim: 0.0, curl: 0.0 })
}

// Its whim just balances the pull of its pool, so it holds still until she comes close.
pub fn add_still_fish(edit swim: Swim, degrees: F64, distance: F64) {
  whim = degrees.to_radians()
  position = forest.start + polar(whim, distance)
  swim.fish.push(Fish { pool: position - polar(whim, 200.0), position, whim, curl: 0.0 })
}

pub fn forget_fish(edit swim: Swim) {
  for edit one in swim.fish { one = Fish { ..one, at_click: none, last_heard: none } }
}

fn happen_at(edit swim: Swim, ms: Int, event: Event) {
  idle_until(edit swim, ms - 1)
  if event is :bumped { rush(edit swim) } else { feed(edit swim) }
  expect swim.advance(1, Steering {}, :slow).has(event)
}

test "a fish restores 15 s up to full, and a bump costs 5 s down to zero" {
  var swim = on_leg(:third, things: [post])
  happen_at(edit swim, 10_000, :caught)
  expect left_ms(swim) == 140_000
  happen_at(edit swim, 20_000, :bumped)
  expect left_ms(swim) == 125_000
  happen_at(edit swim, 30_000, :caught)
  expect left_ms(swim) == 130_000
  happen_at(edit swim, 148_000, :caught)
  expect left_ms(swim) == 27_000
  expect not play(edit swim, 6, Steering {}).has(:heartbeat)
  expect play(edit swim, 4, Steering {}).count(event => event is :heartbeat) == 4
  happen_at(edit swim, 172_000, :bumped)
  expect left_ms(swim) == 0 and swim.is_spent() and not swim.has_arrived()
}

test "she stops at the very moment that her strength runs out, and clicks no more" {
  var swim = on_leg(:fifth)
  idle_until(edit swim, 99_990)
  rush(edit swim)
  _ = swim.advance(255, ahead, :buzz)
  expect swim.sonar.now == 100_000 and swim.is_spent()
  expect (swim.dolphin.position.x - forest.start.x).is_near(2.7, 0.01)
  spent = copy swim
  expect play(edit swim, 2, ahead).is_empty() and swim == spent
}

test "a fish comes too late at zero, even in the step that takes her there" {
  var swim = on_leg(:fifth, things: [post])
  is_bump = each(true, false)
  idle_until(edit swim, if is_bump { 97_000 } else { 99_990 })
  if is_bump { rush(edit swim) }
  feed(edit swim)
  _ = swim.advance(100, Steering {}, :slow)
  expect swim.is_spent() and swim.journal.catches.is_empty()
}

test "she can reach the river with her last millisecond, and not with one more" {
  (short, has_arrived) = each((2.6, true), (2.8, false))
  var swim = on_leg(:fifth)
  idle_until(edit swim, 99_990)
  swim.dolphin.position.x = forest.length - short
  rush(edit swim)
  _ = swim.advance(100, ahead, :slow)
  expect swim.is_spent() and swim.has_arrived() == has_arrived
}

test "a free swim never runs out" {
  var swim = among([])
  idle_until(edit swim, 600_000)
  expect swim.sonar.now == 600_000 and swim.strength is none
}

test "however she blunders about, her strength agrees with a plain count" {
  set_time_limit(120s)
  seed = each(1, 2, 3)
  var swim = Swim.through(Forest(seed), leg: :fifth), rng = random.new(seed), steering = ahead
  var count = 100_000
  while count > 0 and not swim.has_arrived() {
    if rng.chance(0.01) {
      steering = Steering { thrust: 1.0, turn: F64(rng.below(3) - 1) }
    }

    if rng.chance(0.0005) { feed(edit swim) }
    ms = rng.below(26)
    events = swim.advance(u8(ms), steering, :buzz)
    count -= ms
    if events.has(:bumped) { count -= 5000 }
    if events.has(:caught) { count = min(count + 15_000, 100_000) }
    expect left_ms(swim) == max(count, 0)
  }

  expect swim.journal.bumps.size > 1 and swim.journal.catches.size > 1
}

// A thin trunk that one ray of her first Slow click meets at exactly this distance.
fn trunk_at(bearing: Int, distance: Int) -> Thing {
  angle = (F64(bearing) / 10.0).to_radians()
  candidates = List.filled_by(20, i => {
    Thing(:trunk, from_start(28.0, 0.0) + polar(angle, F64(distance) + F64(i) / 2.0), 6.0)
  })

  candidates.first_where(trunk => {
    first_echoes(among([trunk]), pace: :slow).map(echo => echo.distance) == [distance]
  }) else panic("no such trunk")
}

fn marked(swim: Swim) -> List<Int> { swim.sight().marks.map(mark => Int(mark.distance)) }

test "on leg 4, echoes from beyond 5 m are heard and mapped, but leave no mark" {
  trunks = [trunk_at(-225, 400), trunk_at(-105, 500), trunk_at(135, 501), trunk_at(255, 1200)]
  var murky = on_leg(:fourth, things: trunks), free = among(trunks)
  expect first_echoes(murky, pace: :slow) == first_echoes(free, pace: :slow)
  expect first_echoes(murky, pace: :slow).map(echo => echo.arrives_at()) == [160, 200, 200, 480]
  for ms in [0, 250, 250] {
    expect murky.advance(u8(ms), Steering {}, :slow) == free.advance(u8(ms), Steering {}, :slow)
  }

  expect marked(murky) == [400, 500] and marked(free) == [400, 500, 501, 1200]
  expect murky.journal.trees_heard == Set.of(trunks) and murky.journal.marks.size == 4

  // As she comes nearer, only a new click can mark the third.
  _ = play(edit murky, 1, ahead, pace: :buzz)
  marks = murky.sight().marks
  expect marks.count(mark => mark.click.number == 1) == 2
  expect marks.any(mark => trunks[2].gap_to(mark.position()) < 2.0)
}

test "a leg sounds and is mapped just as a free swim is, and only has fewer marks" {
  set_time_limit(120s)
  (leg, limit) = each(
    (Leg.first, 1800),
    (Leg.second, 1000),
    (Leg.third, 700),
    (Leg.fourth, 500),
    (Leg.fifth, 300),
  )
  var free = Swim(42)
  var murky = Swim.through(free.forest, leg: leg)
  while not free.has_arrived() {
    (steering, pace) = (pilot.follow_channel(free), Pace.all[free.sonar.clicks_sent() % 4])
    expect murky.advance(100, steering, pace) == free.advance(100, steering, pace)
    expect murky.sight().marks == free.sonar.marks.filter(mark => mark.distance <= limit)
  }

  expect murky.journal == free.journal and free.sight().marks == free.sonar.marks
}

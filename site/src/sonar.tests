const here = Point { x: 0, y: 0 }

// A fish two meters off to the right of the beam, and a wall of bark about 11 meters ahead.
const fish = Thing { kind: :fish, center: Point { x: 200, y: 100 }, radius: 20 }
const trunk = Thing { kind: :trunk, center: Point { x: 1200, y: 0 }, radius: 100 }

fn voices(sonar: Sonar) -> Set<Voice> { Set.of(sonar.marks.map(mark => mark.voice)) }

test "marks appear as their echoes arrive, nearest first, and then fade" {
  var sonar = Sonar()
  _ = sonar.send(:slow, here, 0, [trunk, fish])
  _ = sonar.listen(79)
  expect sonar.marks.is_empty()
  _ = sonar.listen(360)
  expect voices(sonar) == Set.of([Voice.chirp])
  _ = sonar.listen(61)
  expect voices(sonar) == Set.of([Voice.chirp, Voice.knock])
  _ = sonar.listen(5700)
  expect voices(sonar) == Set.of([Voice.knock])
  _ = sonar.listen(300)
  expect sonar.marks.is_empty()
}

test "a mark lies on the near side of its source" {
  var sonar = Sonar()
  _ = sonar.send(:steady, here, 0, [trunk])
  _ = sonar.listen(500)
  expect sonar.marks.size == 8
  for mark in sonar.marks {
    expect trunk.gap_to(mark.position()).abs() <= 1.0 and mark.position().x < 1200.0
  }
}

test "however the pace changes, a click's echoes are all heard once before the next" (
  steps: List<(Pace, u8)>,
) {
  var sonar = Sonar()
  for (pace, gap) in steps {
    sent = sonar.send(pace, here, 0, [trunk, fish])
    var heard = List<Echo>()
    while not sonar.is_ready() { heard.append(sonar.listen(u16(gap) + 10)) }

    expect heard.sorted_by(echo => echo.bearing) == sent
  }

  expect sonar.clicks_sent() == steps.size
}

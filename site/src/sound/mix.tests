import ../clicks { Click, Pace }
import ../helpers/scenes { disc }
import ../things { Kind, Point, Thing }

const here = Point { x: 0, y: 0 }

fn clip_of(things: [Thing], pace: Pace = :slow) -> Clip {
  click = Click { number: 0, sent_at: 5000, pace, origin: here, facing: 0 }
  click_with(click.echoes(things), Orchestra())
}

// These skip the first 10 ms, which is the click itself.
fn onset_ms(ear: [F32]) -> F64? {
  ear[320..].find_where(sample => sample != 0.0).map(i => 10.0 + F64(i) / 32.0)
}

fn peak(ear: [F32]) -> F32 { ear[320..].map(sample => sample.abs()).max() else 0.0 }

// How often the wave rises through zero, in each 10 ms of an echo from five meters.
fn rises(kind: Kind, radius: Int = 30) -> List<Int> {
  ear = clip_of([disc(kind, 500 + radius, 0, radius)]).left
  List.filled_by(5, part => {
    var count = 0
    for i in 6400 + part * 320..6720 + part * 320 {
      if ear[i] < 0.0 <= ear[i + 1] { count += 1 }
    }

    count
  })
}

fn pitch(kind: Kind, radius: Int) -> Int { rises(kind, radius).sum() * 20 }

test "open water returns silence" {
  clip = clip_of([])
  expect clip.left[..320].any(sample => sample > 0.1)
  expect onset_ms(clip.left) is none and onset_ms(clip.right) is none
}

test "an echo sounds 40 ms later for each meter, out to the end of her reach" {
  meters = each(1, 7, 18)
  clip = clip_of([disc(each(Kind.trunk, Kind.leaf, Kind.fish, Kind.bank), meters * 100 + 30, 0)])
  expect (onset_ms(clip.left) else 0.0).is_near(F64(meters * 40), 0.1)
  expect peak(clip.left) > 0.02
}

test "an echo is louder and sooner in the ear on its own side" {
  y = each(200, -200)
  clip = clip_of([disc(:trunk, 400, y)])
  (near, far) = if y > 0 { (clip.right, clip.left) } else { (clip.left, clip.right) }
  expect peak(near) > 2.0 * peak(far)
  expect 0.3 < (onset_ms(far) else 0.0) - (onset_ms(near) else 0.0) < 0.6
}

test "a far trunk is quieter, and a fish behind a trunk adds nothing" {
  trunk = disc(:trunk, 300, 0)
  expect peak(clip_of([disc(:trunk, 1500, 0)]).left) < peak(clip_of([trunk]).left) / 2.0
  expect clip_of([trunk, disc(:fish, 600, 0)]) == clip_of([trunk])
}

test "mud is lowest, then thick wood, thin wood, fish and leaves" {
  expect pitch(:bank, 300)
    < pitch(:trunk, 90)
    < pitch(:trunk, 20)
    < pitch(:fish, 16)
    < pitch(:leaf, 12)
}

test "a wall that fills the beam doesn't overload the speakers, and one at the edge of reach fits the clip" {
  wall = each(disc(:bank, 420, 0, 400), disc(:leaf, 0, 0), disc(:bank, 1537, -1116, 100))
  clip = clip_of([wall], pace: each(Pace.slow, Pace.buzz))
  expect (clip.left + clip.right).all(sample => sample.abs() < 0.8)
}

// When each sound starts that has 10 ms of silence before it.
fn starts_ms(ear: [F32]) -> List<Int> {
  var starts = List<Int>(), last_sound = 0
  for i, sample in ear {
    if sample == 0.0 { continue }
    if i - last_sound > 320 { starts.push(i / 32) }
    last_sound = i
  }

  starts
}

fn loudest(ear: [F32], from_ms: Int) -> F32 { peak(ear[(from_ms - 10) * 32..(from_ms + 100) * 32]) }

test "in a clip of several things, each has its own delay and side" {
  kinds = [Kind.trunk, Kind.fish, Kind.leaf, Kind.bank, Kind.root, Kind.log]
  first = each(0..6)

  // Their near sides are 2, 8 and 14 meters off, at 24° to her left, 24° right and 12° left.
  clip = clip_of([
    disc(kinds[first], 192, -85, 10),
    disc(kinds[(first + 1) % 6], 740, 329, 10),
    disc(kinds[(first + 2) % 6], 1379, -293, 10),
  ])

  expect starts_ms(clip.left) == [80, 320, 560] and starts_ms(clip.right) == [80, 320, 560]
  expect loudest(clip.left, 80) > 2.0 * loudest(clip.right, 80)
  expect loudest(clip.right, 320) > 2.0 * loudest(clip.left, 320)
  expect loudest(clip.left, 560) > 1.3 * loudest(clip.right, 560) > 0.03
}

test "the latest echo that a click can have fits its clip, at either edge of the beam" {
  click = Click { number: 0, sent_at: 0, pace: Pace.all[each(0..4)], origin: here, facing: 0 }
  source = disc(Kind.all[each(0..6)], 0, 0, 1000)
  echo = Echo { click, bearing: each(-360, 360), distance: click.pace.reach, source }
  clip = click_with([echo], Orchestra())
  expect starts_ms(clip.left) == [click.pace.reach * 40 / 100]
  expect starts_ms(clip.right) == starts_ms(clip.left)
}

test "all wood knocks on one short note, a chirp slides up, and a hiss has no note" {
  knock = rises(:trunk)
  expect knock.all(count => 5 <= count <= 7) and rises(:root) == knock and rises(:log) == knock
  ear = clip_of([disc(:trunk, 530, 0)]).left
  expect loudest(ear, 250) < loudest(ear, 200) / 8.0

  chirp = rises(:fish)
  for i in 1..5 { expect 18 <= chirp[i - 1] < chirp[i] <= 30 }

  hiss = rises(:leaf)
  expect hiss.all(count => count > 60) and Set.of(hiss).size > 2
}

test "an echo's side goes by her head, wherever she is and whichever way it points" {
  (facing, x, y) = each((900, 2800, 1400), (1800, 2600, 800), (2700, 3200, 600))
  click = Click {
    number: 0,
    sent_at: 70,
    pace: :slow,
    origin: Point { x: 3000, y: 1000 },
    facing: i32(facing),
  }

  expect click_with(click.echoes([disc(:trunk, x, y)]), Orchestra())
    == clip_of([disc(:trunk, 400, 200)])
}

test "a heartbeat is two slow throbs, deeper than the deepest echo" {
  beat = synth.heartbeat()
  expect starts_ms(beat) == [240] and beat.size < 1000 * 32
  for start in [0, 240] {
    throb = beat[start * 32..(start + 160) * 32]
    expect peak(throb) > 0.15 and throb[..320].all(sample => sample.abs() < 0.02)
    var count = 0
    for i in 1..throb.size {
      if throb[i - 1] < 0.0 <= throb[i] { count += 1 }
    }

    expect count * 1000 / 160 < pitch(:bank, 300) * 2 / 3
  }
}

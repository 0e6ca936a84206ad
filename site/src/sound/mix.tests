import ../clicks { Click, Pace }
import ../things { Kind, Point, Thing }

const here = Point { x: 0, y: 0 }

fn clip_of(things: [Thing], pace: Pace = :slow) -> Clip {
  click = Click { number: 0, sent_at: 5000, pace, origin: here, facing: 0 }
  click_with(click.echoes(things), Orchestra())
}

fn disc(kind: Kind, x: Int, y: Int, radius: Int = 30) -> Thing {
  Thing { kind, center: Point { x, y }, radius }
}

// These skip the first 10 ms, which is the click itself.
fn onset_ms(ear: [F32]) -> F64? {
  ear[320..].find_where(sample => sample != 0.0).map(i => 10.0 + F64(i) / 32.0)
}

fn peak(ear: [F32]) -> F32 { ear[320..].map(sample => sample.abs()).max() else 0.0 }

// How often the wave rises through zero, in the 50 ms after an echo from five meters.
fn pitch(kind: Kind, radius: Int) -> Int {
  ear = clip_of([disc(kind, 500 + radius, 0, radius)]).left
  var rises = 0
  for i in 6400..8000 {
    if ear[i] < 0.0 <= ear[i + 1] { rises += 1 }
  }

  rises * 20
}

test "open water returns silence" {
  clip = clip_of([])
  expect clip.left[..320].any(sample => sample > 0.1)
  expect onset_ms(clip.left) is none and onset_ms(clip.right) is none
}

test "an echo sounds 40 ms later for each meter, out to the end of her reach" {
  meters = each(1, 7, 18)
  clip = clip_of([disc(each(Kind.trunk, Kind.leaf, Kind.fish, Kind.bank), meters * 100 + 30, 0)])
  expect (onset_ms(clip.left) else 0.0).is_near(F64(meters * 40), 0.1)
  expect peak(clip.left) > 0.02
}

test "an echo is louder and sooner in the ear on its own side" {
  y = each(200, -200)
  clip = clip_of([disc(:trunk, 400, y)])
  (near, far) = if y > 0 { (clip.right, clip.left) } else { (clip.left, clip.right) }
  expect peak(near) > 2.0 * peak(far)
  expect 0.3 < (onset_ms(far) else 0.0) - (onset_ms(near) else 0.0) < 0.6
}

test "a far trunk is quieter, and a fish behind a trunk adds nothing" {
  trunk = disc(:trunk, 300, 0)
  expect peak(clip_of([disc(:trunk, 1500, 0)]).left) < peak(clip_of([trunk]).left) / 2.0
  expect clip_of([trunk, disc(:fish, 600, 0)]) == clip_of([trunk])
}

test "mud is lowest, then thick wood, thin wood, fish and leaves" {
  expect pitch(:bank, 300)
    < pitch(:trunk, 90)
    < pitch(:trunk, 20)
    < pitch(:fish, 16)
    < pitch(:leaf, 12)
}

test "a wall that fills the beam doesn't overload the speakers, and one at the edge of reach fits the clip" {
  wall = each(disc(:bank, 420, 0, 400), disc(:leaf, 0, 0), disc(:bank, 1537, -1116, 100))
  clip = clip_of([wall], pace: each(Pace.slow, Pace.buzz))
  expect (clip.left + clip.right).all(sample => sample.abs() < 0.8)
}

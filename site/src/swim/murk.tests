import test_tabs { wait }
import ../helpers/listener { SilentSpeaker }
import ../helpers/page { continue_at, laptop, open_page }
import ../helpers/pilot
import ../helpers/pixels { color_at_start }
import ../helpers/scenes { after_one_click, ahead, among, first_echoes, from_start, on_leg, play }
import ../sound/mix
import ../sound/speaker { Speaker }
import ../sound/synth { Orchestra }
import ../vector { Vector, polar }

// A thin trunk that one ray of her first Slow click meets at exactly this distance.
fn trunk_at(bearing: Int, distance: Int) -> Thing {
  angle = (F64(bearing) / 10.0).to_radians()
  candidates = List.filled_by(20, i => {
    Thing(:trunk, from_start(28.0, 0.0) + polar(angle, F64(distance) + F64(i) / 2.0), 6.0)
  })

  candidates.first_where(trunk => {
    first_echoes(among([trunk]), pace: :slow).map(echo => echo.distance) == [distance]
  }) else panic("no such trunk")
}

fn marked(swim: Swim) -> List<Int> { swim.sight().marks.map(mark => Int(mark.distance)) }

test "on leg 4, echoes from beyond 5 m are heard and mapped, but leave no mark" {
  trunks = [trunk_at(-225, 400), trunk_at(-105, 500), trunk_at(135, 501), trunk_at(255, 1200)]
  var murky = on_leg(:fourth, things: trunks), free = among(trunks)
  expect first_echoes(murky, pace: :slow) == first_echoes(free, pace: :slow)
  expect first_echoes(murky, pace: :slow).map(echo => echo.arrives_at()) == [160, 200, 200, 480]
  for ms in [0, 250, 250] {
    expect murky.advance(u8(ms), Steering {}, :slow) == free.advance(u8(ms), Steering {}, :slow)
  }

  expect marked(murky) == [400, 500] and marked(free) == [400, 500, 501, 1200]
  expect murky.journal.trees_heard == Set.of(trunks) and murky.journal.marks.size == 4

  // As she comes nearer, only a new click can mark the third.
  _ = play(edit murky, 1, ahead, pace: :buzz)
  marks = murky.sight().marks
  expect marks.count(mark => mark.click.number == 1) == 2
  expect marks.any(mark => trunks[2].gap_to(mark.position()) < 2.0)
}

test "a leg sounds and is mapped just as a free swim is, and only has fewer marks" {
  set_time_limit(120s)
  (leg, limit) = each(
    (Leg.first, 1800),
    (Leg.second, 1000),
    (Leg.third, 700),
    (Leg.fourth, 500),
    (Leg.fifth, 300),
  )
  var free = Swim(42)
  var murky = Swim.through(free.forest, leg: leg)
  while not free.has_arrived() {
    (steering, pace) = (pilot.follow_channel(free), Pace.all[free.sonar.clicks_sent() % 4])
    expect murky.advance(100, steering, pace) == free.advance(100, steering, pace)
    expect murky.sight().marks == free.sonar.marks.filter(mark => mark.distance <= limit)
  }

  expect murky.journal == free.journal and free.sight().marks == free.sonar.marks
}

test "on leg 4, nothing on the water tells of an echo from beyond the line at 5 m"
    with test_tabs, Speaker = SilentSpeaker {} {
  set_time_limit(3m)
  twin = after_one_click(42)
  brow = twin.dolphin.brow()
  near = twin.sonar.marks.filter(mark => mark.distance <= 500)
  far = twin.sonar.marks.filter(mark => 530 < mark.distance < 1100)
  expect near.size > 0 and far.size > 10
  is_murky = each(true, false)
  tab = open_page(laptop, "/?forest=42", frame_rate: 20)
  if is_murky { continue_at(tab, :fourth, first: 39) } else { tab.press_in("Dive in", "enter") }
  wait(450ms)
  for mark in near { expect color_at_start(tab, mark.position()).a > 100 }
  for mark in far[..10] {
    if not is_murky {
      expect color_at_start(tab, mark.position()).a > 100
      continue
    }

    // Neither a mark nor a shadow in the wave sets its side of the beam apart from the other.
    for place in [mark.position(), brow + (mark.position() - brow).with_length(1080.0)] {
      mirrored = Vector { x: place.x, y: 2.0 * brow.y - place.y }
      expect (color_at_start(tab, place).a - color_at_start(tab, mirrored).a).abs() <= 2
    }
  }

  line = List.filled_by(12, i => color_at_start(tab, brow + polar(F64(i) * 0.01, 500.0)).a)
  expect line.any(opacity => opacity > 70) == is_murky and line.any(opacity => opacity < 50)
  expect Speaker.play.calls[0].args.clip == mix.click_with(first_echoes(Swim(42)), Orchestra())
}

import test_tabs { wait }
import ./clicks { Pace }
import ./forest
import ./helpers/listener { SilentSpeaker }
import ./helpers/page { dive, laptop }
import ./helpers/pixels { Twins, color_at_start, taught_color }
import ./helpers/scenes { after_one_click }
import ./sound/speaker { Speaker }
import ./things { Voice }

with test_tabs, Speaker = SilentSpeaker {}

test "a knock is drawn where and when it's heard, and trees that weren't heard aren't drawn" {
  set_time_limit(2m)
  twin = after_one_click(1)
  knock = twin.sonar.marks.first_where(mark => mark.voice == :knock and 800 < mark.distance < 1100)
    else panic("there's no wood at that distance")
  tab = dive(laptop)
  wait(300ms)
  expect color_at_start(tab, knock.position()).a < 60
  wait(150ms)
  amber = color_at_start(tab, knock.position())
  expect amber.a > 150 and amber.r > amber.g > amber.b

  unheard = twin.forest.things.filter(thing => {
    thing.kind == :trunk
      and thing.center.x > 700
      and thing.gap_to(forest.start) < 1200.0
      and not twin.journal.trees_heard.has(thing)
  })

  expect unheard.size > 10
  for tree in unheard {
    center = tree.center.vector()
    expect color_at_start(tab, center + (forest.start - center).with_length(F64(tree.radius))).a
      < 60
  }

  // After the click itself, the clip is silent until the nearest surface answers.
  nearest = twin.sonar.marks.map(mark => mark.distance).min() else 0
  silence = Speaker.play.calls[0].args.clip.left[320..].find_where(sample => sample != 0.0) else 0
  expect 10 + silence / 32 == nearest * 40 / 100
}

test "after she has swum and turned, marks are drawn where they were heard, and nowhere else" {
  set_time_limit(3m)
  (turn, pace, pixel_ratio) = each(("d", Pace.steady, 1.0), ("a", Pace.quick, 2.0))
  var twins = Twins(1, pace: pace, pixel_ratio: pixel_ratio)
  twins.hold(["w"], 500)
  twins.hold([turn], 600)
  twins.hold([], 2500)
  (marks, here) = (twins.twin.sonar.marks, twins.twin.dolphin.position)

  // Those from before the turn have to stay where they were in the forest.
  clear = marks.filter(mark => mark.distance > 450 and twins.shows(mark.position()))
  expect clear.size > 100 and clear[0].click.facing == 0
  for i in 0..clear.size by clear.size / 25 { expect twins.color_at(clear[i].position()).a > 50 }

  places = marks.map(mark => mark.position())
  unheard = twins.twin.forest.things
    .map(thing => {
      center = thing.center.vector()
      center + (here - center).with_length(F64(thing.radius))
    })
    .filter(
      place => twins.shows(place)
        and place.distance_to(here) > 300.0
        and places.all(heard => heard.distance_to(place) > 60.0)
    )
  expect unheard.size > 40
  for i in 0..unheard.size by unheard.size / 40 { expect twins.color_at(unheard[i]).a < 50 }
}

test "each voice's marks have the color that the title teaches" {
  set_time_limit(3m)
  var twins = Twins(27, pixel_ratio: 2.0)
  twins.hold([], 1000)
  for voice in [Voice.knock, Voice.hiss, Voice.chirp] { check_color(twins, voice) }

  // The nearest mud is behind her.
  twins.hold(["d"], 1600)
  twins.hold([], 2400)
  check_color(twins, :thud)
}

fn check_color(twins: Twins, voice: Voice) {
  (r, g, b) = taught_color(voice)
  drawn = twins.color_at(twins.lone_mark(voice, _ => true).position())
  expect (drawn.r - r).abs() < 20 and (drawn.g - g).abs() < 20 and (drawn.b - b).abs() < 20
}

test "marks fade steadily, and are almost gone before they vanish" {
  set_time_limit(3m)
  var twins = Twins(27, pixel_ratio: 2.0)

  // She looks away to the right at once, so only her first click marks the left of its beam.
  twins.hold(["e"], 500)
  places = [Voice.knock, Voice.hiss, Voice.chirp].map(voice => {
    twins.lone_mark(voice, mark => mark.bearing < 0 and mark.distance > 600).position()
  })

  var before = places.map(place => twins.color_at(place).a)
  expect before.all(opacity => opacity > 150)
  for _ in 0..5 {
    twins.hold(["e"], 1100)
    now = places.map(place => twins.color_at(place).a)
    for i in 0..3 { expect now[i] < before[i] }
    before = now
  }

  expect 0 < before[0] < 25 and 0 < before[1] < 25 and before[2] < 25
  twins.hold(["e"], 500)
  expect places.all(place => twins.color_at(place).a == 0)

  // The fish that chirped are still there, and nothing shows it.
  shoal = twins.twin.fish[..3]
  expect shoal.all(one => twins.shows(one.position) and twins.color_at(one.position).a == 0)
}

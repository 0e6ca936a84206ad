import test_tabs { BrowserTab, TestColor, css, open_tab, wait }
import ./dolphin { Steering }
import ./forest
import ./player { SilentSpeaker }
import ./sound/speaker { Speaker }
import ./swim { Swim }

with test_tabs, Speaker = SilentSpeaker {}

// At the start she's drawn at (640, 600), facing up the screen, whose top is 13.4 meters away.
fn color_at(tab: BrowserTab, place: Vector) -> TestColor {
  offset = (place - forest.start) * (600.0 / 1340.0)
  tab.color_at(css("#water"), 640.0 + offset.y, 600.0 - offset.x)
}

test "a knock is drawn where and when it's heard, and trees that weren't heard aren't drawn" {
  set_time_limit(2m)
  var twin = Swim(1)
  for ms in [0, 250, 240] { _ = twin.advance(u8(ms), Steering {}, :steady) }

  knock = twin.sonar.marks.first_where(mark => mark.voice == :knock and 800 < mark.distance < 1100)
    else panic("there's no wood at that distance")
  tab = open_tab("/?forest=1")
  tab.set_frame_rate(20)
  tab.press("enter")
  wait(300ms)
  expect color_at(tab, knock.position()).a < 60
  wait(150ms)
  amber = color_at(tab, knock.position())
  expect amber.a > 150 and amber.r > amber.g > amber.b

  unheard = twin.forest.things.filter(thing => {
    thing.kind == :trunk
      and thing.center.x > 700
      and thing.gap_to(forest.start) < 1200.0
      and not twin.journal.trees_heard.has(thing)
  })

  expect unheard.size > 10
  for tree in unheard {
    center = tree.center.vector()
    expect color_at(tab, center + (forest.start - center).with_length(F64(tree.radius))).a < 60
  }

  // After the click itself, the clip is silent until the nearest surface answers.
  nearest = twin.sonar.marks.map(mark => mark.distance).min() else 0
  silence = Speaker.play.calls[0].args.clip.left[320..].find_where(sample => sample != 0.0) else 0
  expect 10 + silence / 32 == nearest * 40 / 100
}

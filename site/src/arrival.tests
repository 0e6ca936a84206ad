import test_tabs { BrowserTab, css, open_tab, wait }
import ./dolphin { Steering }
import ./pilot
import ./player { check_zoom_buttons, color_on, river }
import ./swim { Swim }
import ./vector { Vector }

with test_tabs

fn keys_for(steering: Steering) -> List<Text> {
  var keys = List<Text>()
  if steering.thrust > 0.0 { keys.push("w") }
  if steering.turn != 0.0 {
    keys.push(if steering.turn > 0.0 { "d" } else { "a" })
  }

  keys
}

// The pilot swims a twin of the page's swim, and presses the same keys on the page, frame by frame.
fn swim_to_the_river() -> (BrowserTab, Swim) {
  tab = open_tab("/?forest=1")
  tab.set_frame_rate(20)
  wait(250ms)
  tab.press("enter")
  var twin = Swim(1), held = List<Text>()

  // A test's step is followed by a frame that takes no time, in which she sends her first click.
  _ = twin.advance(0, Steering {}, :steady)
  while not twin.has_arrived() {
    steering = pilot.follow_channel(twin)
    keys = keys_for(steering)
    for key in held {
      if not keys.has(key) { tab.key_up(key) }
    }

    for key in keys {
      if not held.has(key) { tab.key_down(key) }
    }

    held = keys
    for _ in 0..2 {
      if not twin.has_arrived() { _ = twin.advance(50, steering, :steady) }
    }

    wait(100ms)
    if twin.sonar.now % 5000 == 0 {
      expect tab.texts(css(".caught")) == ["{24 - twin.fish.size} caught"]
    }
  }

  (tab, twin)
}

fn check_route(tab: BrowserTab, twin: Swim) {
  points = twin.journal.path.map(point => "{point.x.to_fixed(0)},{point.y.to_fixed(0)}")
  expect tab.attribute(css(".path"), "points") == points.join(" ")
  expect tab.count(css(".catch")) == twin.journal.catches.size and twin.journal.catches.size > 0
  expect tab.count(css(".bump")) == twin.journal.bumps.size
}

fn check_figures(tab: BrowserTab, twin: Swim) {
  trunks = twin.forest.things.filter(thing => thing.kind == :trunk)
  expect 83.0 < twin.journal.meters_swum() < 2.7 * F64(twin.sonar.now) / 1000.0
  expect tab.texts(css("dl > div")) == [
    "Time 0:{twin.sonar.now / 1000}",
    "Clicks {twin.sonar.now / 500 + 1}",
    "Trees heard {twin.journal.trees_heard.size} of {trunks.size}",
    "Path {twin.journal.meters_swum().to_fixed(0)} m",
    "Fish caught {24 - twin.fish.size} of 24",
    "Bumps {twin.journal.bumps.size}",
  ]
}

fn check_layers(tab: BrowserTab, twin: Swim) {
  expect tab.bounding_box(css(".frame")).height > 500.0
  giants = twin.forest.things.filter(thing => thing.kind == :trunk and thing.radius > 85)
  for giant in giants {
    expect color_on(tab, "#forest", giant.center.vector()).g > 130
  }

  tab.click("What she heard")
  expect tab.attribute(css(".faded"), "id") == "forest"
  for mark in twin.journal.marks.values()[..5] {
    expect color_on(tab, "#heard", mark.position()).a > 200
  }

  unheard = giants.filter(giant => not twin.journal.trees_heard.has(giant))
  expect unheard.size > 0
  for giant in unheard {
    expect color_on(tab, "#heard", giant.center.vector() - Vector { x: F64(giant.radius) }).a == 0
  }
}

test "reaching the river reveals the forest, her path and what she heard" {
  set_time_limit(10m)
  (tab, twin) = swim_to_the_river()
  expect tab.is_visible("She found the river")
  check_route(tab, twin)
  check_figures(tab, twin)
  check_layers(tab, twin)
  check_zoom_buttons(tab)
  tab.resize(390, 760)
  check_zoom_buttons(tab)
  upright = tab.bounding_box(css(".paper"))
  expect upright.height > 400.0 and upright.width < 390.0
  expect not tab.overflows_horizontally(css(".arrival"))
  tab.click("Share this forest")
  expect (tab.copied() else "").ends_with("/?forest=1")

  // The key that was held as she arrived doesn't carry over.
  tab.click("Swim it again")
  wait(1s)
  expect river(tab) == "83 m to the river" and not tab.is_visible(css("#forest"))
}

expect clock(125_900) == "2:05"

import test_tabs { BrowserTab, css, wait }
import ./helpers/layout { check_end_screen, check_zoom_buttons, phones }
import ./helpers/page {
  color_on, dive, figures, keep, laptop, open_page, phone, river, touch_screen,
}
import ./helpers/player { EndScreen, reach, swim_leg, swim_to_the_river }
import ./leg { Leg }
import ./swim { Swim }
import ./vector { Vector }

with test_tabs

fn check_route(tab: BrowserTab, twin: Swim) {
  points = twin.journal.path.map(point => "{point.x.to_fixed(0)},{point.y.to_fixed(0)}")
  expect tab.attribute(css(".path"), "points") == points.join(" ")
  expect tab.count(css(".catch")) == twin.journal.catches.size and twin.journal.catches.size > 0
  expect tab.count(css(".bump")) == twin.journal.bumps.size
}

fn check_figures(tab: BrowserTab, twin: Swim) {
  trunks = twin.forest.things.filter(thing => thing.kind == :trunk)
  expect 83.0 < twin.journal.meters_swum() < 2.7 * F64(twin.sonar.now) / 1000.0
  expect figures(tab) == [
    "Time 0:{twin.sonar.now / 1000}",
    "Clicks {twin.sonar.now / 500 + 1}",
    "Trees heard {twin.journal.trees_heard.size} of {trunks.size}",
    "Path {twin.journal.meters_swum().to_fixed(0)} m",
    "Fish caught {24 - twin.fish.size} of 24",
    "Bumps {twin.journal.bumps.size}",
  ]
}

fn check_layers(tab: BrowserTab, twin: Swim) {
  expect tab.bounding_box(css(".frame")).height > 500.0
  giants = twin.forest.things.filter(thing => thing.kind == :trunk and thing.radius > 85)
  for giant in giants {
    expect color_on(tab, "#forest", giant.center.vector()).g > 130
  }

  tab.click("What she heard")
  expect tab.attribute(css(".faded"), "id") == "forest"
  for mark in twin.journal.marks.values()[..5] {
    expect color_on(tab, "#heard", mark.position()).a > 200
  }

  unheard = giants.filter(giant => not twin.journal.trees_heard.has(giant))
  expect unheard.size > 0
  for giant in unheard {
    expect color_on(tab, "#heard", giant.center.vector() - Vector { x: F64(giant.radius) }).a == 0
  }
}

test "reaching the river reveals the forest, her path and what she heard" {
  set_time_limit(10m)
  tab = dive(laptop)
  expect tab.texts(css(".caught")) == ["0 caught"]
  twin = swim_to_the_river(tab, Swim(1), frame_ms: 50, lets_go: false)
  expect tab.is_visible("She found the river")
  wait(1s)
  check_route(tab, twin)
  check_figures(tab, twin)
  check_layers(tab, twin)
  check_zoom_buttons(tab)
  tab.resize(390, 760)
  check_zoom_buttons(tab)
  upright = tab.bounding_box(css(".paper"))
  expect upright.height > 400.0 and upright.width < 390.0
  expect not tab.overflows_horizontally(css(".arrival"))
  tab.click("Share this forest")
  expect (tab.copied() else "").ends_with("/?forest=1")

  // The key that was held as she arrived doesn't carry over.
  tab.click("Swim it again")
  wait(1s)
  expect river(tab) == "83 m to the river" and not tab.is_visible(css("#forest"))
}

test "a whole journey leads from forest to forest, and ends with its times" {
  set_time_limit(15m)
  tab = open_page(phone, "/?forest=99998")
  tab.click("Begin a journey")
  var expected = List<Text>(), total = 0
  for i, seed in [99_998, 99_999, 1, 2, 3] {
    seconds = swim_leg(tab, Leg.all[i], seed).sonar.now / 1000
    expected.push("Leg {i + 1} 0:{seconds}")
    total += seconds
    check_end_screen(tab)
    expect tab.is_visible(css("#forest"))
    if i == 4 { break }
    expect figures(tab)[0] == "Time 0:{seconds}"
    expect tab.texts(css("footer button"))
      == ["Back to the title", "Share this forest", "Next forest"]
    tab.click("Next forest")
  }

  for label in ["Total", "Best"] {
    expected.push("{label} {total / 60}:{(total % 60).zero_pad(2)}")
  }

  expect figures(tab) == expected
  expect tab.texts(css("footer button")) == ["Back to the title"]
}

test "if she reaches the river in the very frame that her strength runs out, she has arrived" {
  set_time_limit(5m)
  tab = open_page(phone)
  keep(tab, 1, [61, 70, 55, 80])
  tab.click("Continue: leg 5 of 5")
  expect swim_leg(tab, :fifth, 5, idle_ms: 61_500).is_spent()
  expect tab.texts(css("h1")) == ["Her journey is over"]
  expect figures(tab)[4..] == ["Leg 5 1:40", "Total 6:06", "Best 6:06"]
}

test "on a sideways phone, leg 1 ends with the next forest in view" {
  set_time_limit(5m)
  tab = open_page(touch_screen(844, 290))
  reach(tab, :leg_one)
  check_end_screen(tab, may_scroll: true)
}

test "on any phone, every end screen has its heading, its buttons and its map in view" {
  set_time_limit(5m)
  ending = EndScreen.all[each(0..EndScreen.all.size)]
  tab = open_page(phone)

  // A leg's screen is at its fullest when it also says that the browser won't save.
  tab.set_storage_full(true)
  reach(tab, ending)
  expect tab.is_visible(css(".unsaved")) == (ending is :leg_one | :leg_five)
  for (width, height) in phones {
    tab.resize(width, height)
    check_end_screen(tab, may_scroll: true)
    map = tab.bounding_box(css(".paper"))
    expect max(map.width, map.height) >= 200.0
  }
}

expect clock(125) == "2:05"

import test_tabs { BrowserTab, becomes_true, css, wait }
import ./forest { Forest }
import ./helpers/layout { check_end_screen, check_zoom_buttons, phones }
import ./helpers/page { color_on, continue_at, dive, laptop, open_page, phone, river, strength, touch_screen }
import ./helpers/player { swim_leg, swim_to_the_river }
import ./leg { Leg }
import ./swim { Swim }
import ./vector { Vector }

with test_tabs

fn check_route(tab: BrowserTab, twin: Swim) {
  points = twin.journal.path.map(point => "{point.x.to_fixed(0)},{point.y.to_fixed(0)}")
  expect tab.attribute(css(".path"), "points") == points.join(" ")
  expect tab.count(css(".catch")) == twin.journal.catches.size and twin.journal.catches.size > 0
  expect tab.count(css(".bump")) == twin.journal.bumps.size
}

fn check_figures(tab: BrowserTab, twin: Swim) {
  trunks = twin.forest.things.filter(thing => thing.kind == :trunk)
  expect 83.0 < twin.journal.meters_swum() < 2.7 * F64(twin.sonar.now) / 1000.0
  expect tab.texts(css("dl > div")) == [
    "Time 0:{twin.sonar.now / 1000}",
    "Clicks {twin.sonar.now / 500 + 1}",
    "Trees heard {twin.journal.trees_heard.size} of {trunks.size}",
    "Path {twin.journal.meters_swum().to_fixed(0)} m",
    "Fish caught {24 - twin.fish.size} of 24",
    "Bumps {twin.journal.bumps.size}",
  ]
}

fn check_layers(tab: BrowserTab, twin: Swim) {
  expect tab.bounding_box(css(".frame")).height > 500.0
  giants = twin.forest.things.filter(thing => thing.kind == :trunk and thing.radius > 85)
  for giant in giants {
    expect color_on(tab, "#forest", giant.center.vector()).g > 130
  }

  tab.click("What she heard")
  expect tab.attribute(css(".faded"), "id") == "forest"
  for mark in twin.journal.marks.values()[..5] {
    expect color_on(tab, "#heard", mark.position()).a > 200
  }

  unheard = giants.filter(giant => not twin.journal.trees_heard.has(giant))
  expect unheard.size > 0
  for giant in unheard {
    expect color_on(tab, "#heard", giant.center.vector() - Vector { x: F64(giant.radius) }).a == 0
  }
}

test "reaching the river reveals the forest, her path and what she heard" {
  set_time_limit(10m)
  tab = dive(laptop)
  expect tab.texts(css(".caught")) == ["0 caught"]
  twin = swim_to_the_river(tab, Swim(1), frame_ms: 50, lets_go: false)
  expect tab.is_visible("She found the river")
  wait(1s)
  check_route(tab, twin)
  check_figures(tab, twin)
  check_layers(tab, twin)
  check_zoom_buttons(tab)
  tab.resize(390, 760)
  check_zoom_buttons(tab)
  upright = tab.bounding_box(css(".paper"))
  expect upright.height > 400.0 and upright.width < 390.0
  expect not tab.overflows_horizontally(css(".arrival"))
  tab.click("Share this forest")
  expect (tab.copied() else "").ends_with("/?forest=1")

  // The key that was held as she arrived doesn't carry over.
  tab.click("Swim it again")
  wait(1s)
  expect river(tab) == "83 m to the river" and not tab.is_visible(css("#forest"))
}

test "a whole journey leads from forest to forest, and ends with its times" {
  set_time_limit(15m)
  tab = open_page(phone, "/?forest=99998")
  tab.click("Begin a journey")
  var figures = List<Text>(), total = 0
  for i, seed in [99_998, 99_999, 1, 2, 3] {
    seconds = swim_leg(tab, Leg.all[i], seed).sonar.now / 1000
    figures.push("Leg {i + 1} 0:{seconds}")
    total += seconds
    check_end_screen(tab)
    expect tab.is_visible(css("#forest"))
    if i == 4 { break }
    expect tab.texts(css("dl > div"))[0] == "Time 0:{seconds}"
    expect tab.texts(css("footer button"))
      == ["Back to the title", "Share this forest", "Next forest"]
    tab.click("Next forest")
  }

  for label in ["Total", "Best"] {
    figures.push("{label} {total / 60}:{(total % 60).zero_pad(2)}")
  }

  expect tab.texts(css("dl > div")) == figures
  expect tab.texts(css("footer button")) == ["Back to the title"]
}

// The press comes at once, and again after 0.3 s and 0.9 s. This returns at 1.5 s.
fn press_three_times(press: fn()) {
  for gap in [300ms, 600ms, 600ms] {
    press()
    wait(gap)
  }
}

fn tap_where_buzz_was(tab: BrowserTab) {
  tab.finger_down(css("main"), 313.0, 724.0)
  tab.finger_up()
}

test "presses in the first second don't throw away the end of a journey" {
  set_time_limit(5m)
  (is_touch, is_reduced) = each((true, false), (false, false), (true, true))
  tab = open_page(if is_touch { phone } else { laptop })
  tab.set_reduced_motion(is_reduced)
  continue_at(tab, :fifth)
  _ = swim_to_the_river(tab, Swim.through(Forest(5), leg: :fifth))
  press_three_times(() => if is_touch {
    tap_where_buzz_was(tab)
  } else {
    tab.click("Back to the title")
  })

  expect tab.is_visible("Her journey is over") and tab.is_visible(css("#forest"))
  expect tab.texts(css("dt"))[..5] == ["Leg 1", "Leg 2", "Leg 3", "Leg 4", "Leg 5"]
  if is_touch { tab.tap("Back to the title") } else { tab.click("Back to the title") }
  expect tab.is_visible("Dive in")
}

test "a finger that lands in the first second of her rest does nothing, though it lifts later" {
  set_time_limit(5m)
  tab = open_page(phone)
  continue_at(tab, :fifth)
  wait(100_500ms)
  tab.finger_down("Try again", 15.0, 15.0)
  wait(700ms)
  tab.finger_up()
  expect tab.is_visible("She needs to rest")
  tab.tap("Try again")
  expect strength(tab) == "100 s" and tab.has_text(css(".leg"), "Leg 5 of 5")
}

type Ending = free_swim | leg_one | leg_five | rest

// This returns in the very frame that the end screen opens.
fn reach(tab: BrowserTab, ending: Ending) {
  match ending {
    :free_swim => {
      tab.click("Dive in")
      _ = swim_to_the_river(tab, Swim(1))
    }
    :leg_one => {
      tab.click("Begin a journey")
      _ = swim_to_the_river(tab, Swim.through(Forest(1), leg: :first))
    }
    :leg_five => {
      continue_at(tab, :fifth)
      _ = swim_to_the_river(tab, Swim.through(Forest(5), leg: :fifth))
    }
    :rest => {
      continue_at(tab, :fifth)
      wait(100s)
    }
  }
}

fn middles(tab: BrowserTab, parts: Str) -> List<(F64, F64)> {
  tab.bounding_boxes(css(parts)).map(box => (box.x + box.width / 2.0, box.y + box.height / 2.0))
}

test "on every end screen, no press that begins in the first second does anything" {
  set_time_limit(5m)
  ending = Ending.all[each(0..Ending.all.size)]
  tab = open_page(phone)
  reach(tab, ending)
  (main, shown, map) = (css("main"), tab.screen(), tab.bounding_box(css(".paper")))
  for gap in [300ms, 600ms, 99ms] {
    tap_where_buzz_was(tab)
    expect tab.screen() == shown
    wait(gap)
  }

  for (x, y) in middles(tab, ".arrival :is(button, .frame)") {
    tab.finger_down(main, x, y)
    tab.finger_up()
    expect tab.screen() == shown
    tab.point_at(main, x, y)
    tab.double_click(main)
    expect tab.screen() == shown
  }

  // These are held past the second, while a later finger comes and goes.
  buttons = middles(tab, "footer button")
  tab.point_at(main, buttons[0].0, buttons[0].1)
  tab.pointer_down()
  for i, (x, y) in buttons { tab.finger_down(main, x, y, finger: i + 2) }

  wait(1ms)
  tab.tap(css("h1"))
  tab.pointer_up()
  for i in 0..buttons.size { tab.finger_up(finger: i + 2) }

  expect tab.screen() == shown and tab.bounding_box(css(".paper")) == map and tab.copied() is none

  // From now on, the first press works.
  tab.tap("Zoom in")
  expect becomes_true(1s, () => tab.bounding_box(css(".paper")).width == map.width * 2.0)
  if ending != :rest {
    tab.tap("What she heard")
    expect tab.attribute(css(".faded"), "id") == "forest"
  }

  tab.tap("Back to the title")
  expect tab.is_visible("Dive in")
}

test "a press that began in the swim does nothing on its end screen" {
  set_time_limit(5m)
  tab = open_page(phone)
  continue_at(tab, :fifth)
  wait(99_900ms)

  // "Try again" opens over both Buzz and the water beside it.
  x = each(313.0, 245.0)
  tab.finger_down(css("main"), x, 724.0)
  wait(1200ms)
  button = tab.bounding_box("Try again")
  expect button.x < x < button.x + button.width and button.y < 724.0 < button.y + button.height
  tab.finger_up()
  expect tab.is_visible("She needs to rest")
}

test "on a sideways phone, leg 1 ends with the next forest in view" {
  set_time_limit(5m)
  tab = open_page(touch_screen(844, 290))
  reach(tab, :leg_one)
  check_end_screen(tab, may_scroll: true)
}

test "on any phone, every end screen has its heading, its buttons and its map in view" {
  set_time_limit(5m)
  ending = Ending.all[each(0..Ending.all.size)]
  tab = open_page(phone)

  // A leg's screen is at its fullest when it also says that the browser won't save.
  tab.set_storage_full(true)
  reach(tab, ending)
  expect tab.is_visible(css(".unsaved")) == (ending is :leg_one | :leg_five)
  for (width, height) in phones {
    tab.resize(width, height)
    check_end_screen(tab, may_scroll: true)
    map = tab.bounding_box(css(".paper"))
    expect max(map.width, map.height) >= 200.0
  }
}

expect clock(125) == "2:05"

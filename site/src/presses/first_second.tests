import test_tabs { BrowserTab, becomes_true, css, wait }
import ../helpers/page { continue_at, keep, laptop, open_page, phone, strength }
import ../helpers/player { EndScreen, reach }

with test_tabs

// The press comes at once, and again after 0.3 s and 0.9 s. This returns at 1.5 s.
fn press_three_times(press: fn()) {
  for gap in [300ms, 600ms, 600ms] {
    press()
    wait(gap)
  }
}

fn tap_where_buzz_was(tab: BrowserTab) {
  tab.finger_down(css("main"), 313.0, 724.0)
  tab.finger_up()
}

test "presses in the first second don't throw away the end of a journey" {
  set_time_limit(5m)
  (is_touch, is_reduced) = each((true, false), (false, false), (true, true))
  tab = open_page(if is_touch { phone } else { laptop })
  tab.set_reduced_motion(is_reduced)
  reach(tab, :leg_five)
  press_three_times(() => if is_touch {
    tap_where_buzz_was(tab)
  } else {
    tab.click("Back to the title")
  })

  expect tab.is_visible("Her journey is over") and tab.is_visible(css("#forest"))
  expect tab.texts(css("dt"))[..5] == ["Leg 1", "Leg 2", "Leg 3", "Leg 4", "Leg 5"]
  if is_touch { tab.tap("Back to the title") } else { tab.click("Back to the title") }
  expect tab.is_visible("Dive in")
}

test "a finger that lands in the first second of her rest does nothing, though it lifts later" {
  set_time_limit(5m)
  tab = open_page(phone)
  continue_at(tab, :fifth)
  wait(100_500ms)
  tab.finger_down("Try again", 15.0, 15.0)
  wait(700ms)
  tab.finger_up()
  expect tab.is_visible("She needs to rest")
  tab.tap("Try again")
  expect strength(tab) == "100 s" and tab.has_text(css(".leg"), "Leg 5 of 5")
}

fn middles(tab: BrowserTab, parts: Str) -> List<(F64, F64)> {
  tab.bounding_boxes(css(parts)).map(box => (box.x + box.width / 2.0, box.y + box.height / 2.0))
}

test "on every end screen, no press that begins in the first second does anything" {
  set_time_limit(5m)
  ending = EndScreen.all[each(0..EndScreen.all.size)]
  tab = open_page(phone)
  reach(tab, ending)
  (main, shown, map) = (css("main"), tab.screen(), tab.bounding_box(css(".paper")))
  for gap in [300ms, 600ms, 99ms] {
    tap_where_buzz_was(tab)
    expect tab.screen() == shown
    wait(gap)
  }

  for (x, y) in middles(tab, ".arrival :is(button, .frame)") {
    tab.finger_down(main, x, y)
    tab.finger_up()
    expect tab.screen() == shown
    tab.point_at(main, x, y)
    tab.double_click(main)
    expect tab.screen() == shown
  }

  // These are held past the second, while a later finger comes and goes.
  buttons = middles(tab, "footer button")
  tab.point_at(main, buttons[0].0, buttons[0].1)
  tab.pointer_down()
  for i, (x, y) in buttons { tab.finger_down(main, x, y, finger: i + 2) }

  wait(1ms)
  tab.tap(css("h1"))
  tab.pointer_up()
  for i in 0..buttons.size { tab.finger_up(finger: i + 2) }

  expect tab.screen() == shown and tab.bounding_box(css(".paper")) == map and tab.copied() is none

  // From now on, the first press works.
  tab.tap("Zoom in")
  expect becomes_true(1s, () => tab.bounding_box(css(".paper")).width == map.width * 2.0)
  if ending != :rest {
    tab.tap("What she heard")
    expect tab.attribute(css(".faded"), "id") == "forest"
  }

  tab.tap("Back to the title")
  expect tab.is_visible("Dive in")
}

test "a press that began in the swim does nothing on its end screen" {
  set_time_limit(5m)
  tab = open_page(phone)
  continue_at(tab, :fifth)
  wait(99_900ms)

  // "Try again" opens over both Buzz and the water beside it.
  x = each(313.0, 245.0)
  tab.finger_down(css("main"), x, 724.0)
  wait(1200ms)
  button = tab.bounding_box("Try again")
  expect button.x < x < button.x + button.width and button.y < 724.0 < button.y + button.height
  tab.finger_up()
  expect tab.is_visible("She needs to rest")
}

test "keys work in the first second, once the focus has left the heading" {
  set_time_limit(5m)
  tab = open_page(laptop)
  keep(tab, 1, [61, 70, 55, 80])
  tab.click("Continue: leg 5 of 5")
  wait(99_900ms)
  expect not tab.is_visible("She needs to rest")
  wait(100ms)
  tab.press("enter")
  expect tab.is_visible("She needs to rest")
  tab.press_in("Try again", "enter")
  expect strength(tab) == "100 s" and tab.has_text(css(".leg"), "Leg 5 of 5")
}

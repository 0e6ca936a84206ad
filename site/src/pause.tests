import test_tabs { css, wait }
import ./helpers/layout { check_fit, is_inside, phones }
import ./helpers/listener { SilentSpeaker, clips_in }
import ./helpers/page {
  choose_from_menu, chosen_pace, dive, keep, laptop, open_page, phone, river, strength,
  touch_screen,
}
import ./sound/speaker { Speaker }

with test_tabs, Speaker = SilentSpeaker {}

test "a pause holds the swim and its sound, and lets go of the keys" {
  set_time_limit(2m)
  tab = dive(laptop)
  tab.key_down("w")
  match each("escape", "button", "away") {
    "escape" => tab.press("escape")
    "button" => tab.click("Pause")
    else => {
      tab.hide()
      tab.show()
    }
  }

  expect Speaker.hold.calls.size == 1 and clips_in(1s) == 0
  tab.click("Swim on")
  expect Speaker.turn_on.calls.size == 2 and clips_in(1s) == 2
  expect river(tab) == "83 m to the river"
}

test "holding Escape down leaves her paused" {
  tab = dive(laptop)
  tab.key_down("escape")
  tab.key_repeat("escape")
  expect tab.is_visible("Coming up for air")
  tab.key_up("escape")
  tab.press("escape")
  expect not tab.is_visible("Coming up for air")
}

test "a key that's held as the pause menu opens or closes does nothing more" {
  set_time_limit(3m)
  (key, is_opening) = (each("escape", "enter", "space"), each(true, false))
  tab = dive(laptop)
  tab.focus("Pause")
  if not is_opening { tab.click("Pause") }

  // Some of these keys open or close it themselves, and the mouse does it for the rest.
  tab.key_down(key)
  if tab.is_visible("Coming up for air") != is_opening {
    tab.click(if is_opening { "Pause" } else { "Swim on" })
  }

  for _ in 0..3 {
    tab.key_repeat(key)
    expect tab.is_visible("Coming up for air") == is_opening
  }

  tab.key_up(key)
  expect tab.is_visible("Coming up for air") == is_opening
}

test "M and 1 to 4 work in the pause menu, and leave it open" {
  (key, pace) = each(("1", "Slow"), ("2", "Steady"), ("3", "Quick"), ("4", "Buzz"))
  tab = dive(laptop)
  tab.press(if key == "1" { "2" } else { "1" })
  tab.press("escape")
  tab.press("m")
  tab.press(key)
  expect tab.is_visible("Coming up for air")
  tab.press("enter")
  expect Speaker.set_muted.calls.map(call => call.args.is_muted) == [true]
  expect tab.is_visible("Unmute") and chosen_pace(tab) == [pace]
}

test "starting over keeps the forest, and drops the echoes of the last swim" {
  tab = dive(laptop)
  tab.key_down("w")
  wait(1s)
  choose_from_menu(tab, "Start over")
  expect river(tab) == "83 m to the river" and tab.address() == "/?forest=1"
  expect Speaker.drop_clips.calls.size == 2
  choose_from_menu(tab, "New forest")
  expect tab.address() != "/?forest=1" and tab.address().starts_with("/?forest=")
}

test "the pace outlasts a pause, mute outlasts a swim, and a new forest outlasts the title" {
  set_time_limit(2m)
  tab = dive(laptop, frame_rate: 10)
  tab.press("4")
  tab.press("m")
  choose_from_menu(tab, "Swim on")
  expect chosen_pace(tab) == ["Buzz"]
  choose_from_menu(tab, "Start over")
  expect chosen_pace(tab) == ["Steady"] and tab.is_visible("Unmute")
  expect Speaker.set_muted.calls.map(call => call.args.is_muted) == [true]
  choose_from_menu(tab, "New forest")
  new_forest = tab.address()
  choose_from_menu(tab, "Back to the title")
  tab.click("Begin a journey")
  expect tab.has_text(css(".leg"), "Leg 1 of 5")
  expect tab.address() == new_forest and new_forest != "/?forest=1"
}

test "a leg can start over but not change its forest, and a free swim after it has no bar" {
  set_time_limit(2m)
  tab = open_page(phone, "/?forest=42")
  tab.click("Begin a journey")
  tab.key_down("w")
  wait(2s)
  tab.press("escape")
  expect tab.texts(css("dialog .row button")) == ["Swim on", "Start over", "Back to the title"]
  check_fit(tab, "dialog :is(h2, p, dl), dialog .row button, .toast")
  tab.click("Start over")
  expect strength(tab) == "180 s" and river(tab) == "83 m to the river"
  choose_from_menu(tab, "Back to the title")
  tab.click("Dive in")
  expect river(tab) == "83 m to the river" and tab.count(css(".gauge, progress")) == 0
  tab.press("escape")
  expect tab.is_visible("New forest")
}

test "on a sideways phone, the menu opens with its heading in view" {
  tab = dive(touch_screen(760, 390), frame_rate: 10)
  tab.tap("Pause")
  wait(500ms)
  check_fit(tab, "dialog h2, dialog .row button")
}

test "on any phone, the menu opens with its heading and buttons in view, and clear of a hint" {
  set_time_limit(3m)
  tab = open_page(phone)
  keep(tab, 1, [50])
  tab.tap(each("Dive in", "Continue: leg 2 of 5"))
  for (width, height) in phones {
    tab.resize(width, height)
    tab.tap("Pause")
    wait(300ms)
    check_fit(tab, "dialog h2, dialog .row button, .toast")
    expect tab.is_visible(css(".toast"))
    menu = tab.bounding_box(css("dialog"))
    expect tab.bounding_boxes(css("dialog h2, dialog .row button")).all(box => is_inside(box, menu))
    tab.tap("Swim on")
  }
}

import test_tabs { css, wait }
import ./helpers/fingers { rest_a_finger, resting_places, tap_with_other_thumb }
import ./helpers/listener { SilentSpeaker }
import ./helpers/page { continue_at, dive, open_page, phone, river }
import ./sound/speaker { Speaker }

with test_tabs, Speaker = SilentSpeaker {}

test "one thumb swims while the other turns her head, until the touch is interrupted" {
  tab = dive(phone)
  water = css("#water")
  expect not tab.bounding_box(css(".stick")).overlaps(tab.bounding_box(css(".paces")))
  tab.finger_down(css(".stick"), 66.0, 10.0)
  tab.finger_down(water, 370.0, 460.0, finger: 2)
  wait(1s)
  expect river(tab) == "82 m to the river"
  expect tab.color_at(water, 345.0, 470.0).a > tab.color_at(water, 45.0, 470.0).a
  tab.cancel_touch()

  // One second of swimming carries her 2.7 meters in all.
  wait(2s)
  expect river(tab) == "81 m to the river"
}

test "as she turns right, the compass swings left" {
  tab = dive(phone)
  tab.finger_down(css(".stick"), 122.0, 66.0)
  wait(500ms)
  tab.finger_up()
  wait(3s)
  expect (tab.attribute(css(".compass"), "style") else "").contains("-54deg")
}

test "a second finger that brushes the stick doesn't stop her" {
  tab = dive(phone)
  tab.finger_down(css(".stick"), 66.0, 10.0)
  tab.finger_down(css(".stick"), 66.0, 110.0, finger: 2)
  tab.finger_up(finger: 2)
  wait(1s)
  expect river(tab) == "82 m to the river"
}

test "of two fingers on the stick, the first steers until it lifts, and then the second does" {
  tab = dive(phone, frame_rate: 10)
  tab.finger_down(css(".stick"), 66.0, 10.0)
  tab.finger_down(css(".stick"), 66.0, 122.0, finger: 2)
  wait(1s)
  expect river(tab) == "82 m to the river"
  tab.finger_up()
  wait(3s)
  expect river(tab) == "84 m to the river"
}

test "wherever another finger comes or goes, the stick swims her" {
  set_time_limit(3m)
  (place, slides) = (resting_places[each(0..resting_places.size)], each(false, true))
  (is_first, lifts) = (each(true, false), each(true, false))

  // While two fingers are on the stick, it can only follow one.
  if place == resting_places[0] and is_first and not lifts { return }
  tab = open_page(phone)
  tab.tap("Begin a journey")
  if is_first { rest_a_finger(tab, place, slides) }
  tab.finger_down(css(".stick"), 66.0, 56.0, finger: 2)
  if not is_first { rest_a_finger(tab, place, slides) }
  tab.finger_move(css(".stick"), 66.0, 10.0, finger: 2)
  if lifts { tab.finger_up() }
  wait(1s)
  expect river(tab) == "82 m to the river"
  tab.finger_up(finger: 2)
  if not lifts { tab.finger_up() }
  wait(3s)
  expect river(tab) == "81 m to the river"
}

test "a finger that's left over from the title or the pause menu doesn't stop the stick" {
  set_time_limit(3m)
  (is_paused, place) = (each(true, false), each((86.0, 674.0), (195.0, 380.0)))
  tab = open_page(phone)
  if is_paused {
    tab.tap("Dive in")
    tab.tap("Pause")
  }

  rest_a_finger(tab, place, each(false, true))
  tap_with_other_thumb(tab, if is_paused { "Swim on" } else { "Dive in" })
  tab.finger_down(css(".stick"), 66.0, 56.0, finger: 2)
  tab.finger_move(css(".stick"), 66.0, 10.0, finger: 2)
  wait(1s)
  expect river(tab) == "82 m to the river"
}

test "a thumb that's held or lifted during a pause leaves the stick working" {
  set_time_limit(2m)
  tab = dive(phone, frame_rate: 10)
  tab.finger_down(css(".stick"), 66.0, 66.0)
  tap_with_other_thumb(tab, "Pause")
  lifts = each(true, false)
  if lifts { tab.finger_up() }
  tap_with_other_thumb(tab, "Swim on")
  if lifts { tab.finger_down(css(".stick"), 66.0, 66.0) }
  tab.finger_move(css(".stick"), 66.0, 10.0)
  wait(1s)
  expect river(tab) == "82 m to the river"
}

test "a thumb that's held through an end screen has to be put down again" {
  set_time_limit(5m)
  tab = open_page(phone)
  continue_at(tab, :fifth)
  tab.finger_down(css(".stick"), 66.0, 66.0)
  wait(101s)
  tap_with_other_thumb(tab, "Try again")
  tab.finger_move(css(".stick"), 66.0, 10.0)
  wait(1s)
  expect river(tab) == "83 m to the river"
  tab.finger_up()
  tab.finger_down(css(".stick"), 66.0, 10.0)
  wait(1s)
  expect river(tab) == "82 m to the river"
}

test "a mouse can drag the stick too" {
  tab = dive(phone)
  tab.point_at(css(".stick"), 66.0, 66.0)
  tab.pointer_down()
  tab.point_at(css(".stick"), 66.0, -20.0)
  wait(1s)
  tab.pointer_up()
  tab.point_at(css(".stick"), 66.0, 10.0)
  wait(2s)
  expect river(tab) == "81 m to the river"
}

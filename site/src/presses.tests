import test_tabs { BrowserTab, css, wait }
import ./helpers/page { dive, keep, open_page, phone, river, tap_with_other_thumb }

with test_tabs

// A phone's stick, its water and a button. On the title and in the pause menu, these are whatever
// lies there instead.
const places = [(86.0, 674.0), (195.0, 60.0), (313.0, 724.0)]

// A thumb is seldom still, and a browser takes one that moves for the start of a scroll.
fn rest_a_finger(tab: BrowserTab, place: (F64, F64), slides: Bool) {
  front = css(if tab.is_visible(css("dialog")) { "dialog" } else { "main" })
  box = tab.bounding_box(front)
  tab.finger_down(front, place.0 - box.x, place.1 - box.y)
  if slides {
    tab.finger_move(front, place.0 - box.x, place.1 - box.y - 30.0)
  }
}

test "wherever another finger is, one tap starts, pauses, resumes or leaves a swim" {
  set_time_limit(3m)
  (place, slides) = (places[each(0..places.size)], each(false, true))
  tab = open_page(phone)
  keep(tab, 1, [50])
  steps = [
    ("Continue: leg 2 of 5", "Leg 2 of 5"),
    ("Pause", "Swim on"),
    ("Swim on", "[Pause]"),
    ("Pause", "Swim on"),
    ("Start over", "[Pause]"),
    ("Pause", "Swim on"),
    ("Back to the title", "[Dive in]"),
    ("Begin a journey", "Begin another journey?"),
    ("Keep it", "[Dive in]"),
    ("Dive in", "[Pause]"),
    ("Pause", "Swim on"),
    ("New forest", "[Pause]"),
    ("Pause", "Swim on"),
    ("Back to the title", "[Dive in]"),
    ("Begin a journey", "Begin another journey?"),
    ("Begin again", "Leg 1 of 5"),
  ]
  for (label, shown) in steps {
    expect not tab.screen().contains(shown)
    rest_a_finger(tab, place, slides)
    tap_with_other_thumb(tab, label)
    expect tab.screen().contains(shown)
    tab.cancel_touch()
  }
}

test "wherever another finger comes or goes, the stick swims her" {
  set_time_limit(3m)
  (place, slides) = (places[each(0..places.size)], each(false, true))
  (is_first, lifts) = (each(true, false), each(true, false))

  // While two fingers are on the stick, it can only follow one.
  if place == places[0] and is_first and not lifts { return }
  tab = open_page(phone)
  tab.tap("Begin a journey")
  if is_first { rest_a_finger(tab, place, slides) }
  tab.finger_down(css(".stick"), 66.0, 56.0, finger: 2)
  if not is_first { rest_a_finger(tab, place, slides) }
  tab.finger_move(css(".stick"), 66.0, 10.0, finger: 2)
  if lifts { tab.finger_up() }
  wait(1s)
  expect river(tab) == "82 m to the river"
  tab.finger_up(finger: 2)
  if not lifts { tab.finger_up() }
  wait(3s)
  expect river(tab) == "81 m to the river"
}

test "a finger that's left over from the title or the pause menu doesn't stop the stick" {
  set_time_limit(3m)
  (is_paused, place) = (each(true, false), each((86.0, 674.0), (195.0, 380.0)))
  tab = open_page(phone)
  if is_paused {
    tab.tap("Dive in")
    tab.tap("Pause")
  }

  rest_a_finger(tab, place, each(false, true))
  tap_with_other_thumb(tab, if is_paused { "Swim on" } else { "Dive in" })
  tab.finger_down(css(".stick"), 66.0, 56.0, finger: 2)
  tab.finger_move(css(".stick"), 66.0, 10.0, finger: 2)
  wait(1s)
  expect river(tab) == "82 m to the river"
}

test "a thumb that's held or lifted during a pause leaves the stick working" {
  set_time_limit(2m)
  tab = dive(phone, frame_rate: 10)
  tab.finger_down(css(".stick"), 66.0, 66.0)
  tap_with_other_thumb(tab, "Pause")
  lifts = each(true, false)
  if lifts { tab.finger_up() }
  tap_with_other_thumb(tab, "Swim on")
  if lifts { tab.finger_down(css(".stick"), 66.0, 66.0) }
  tab.finger_move(css(".stick"), 66.0, 10.0)
  wait(1s)
  expect river(tab) == "82 m to the river"
}

test "a finger that scrolls, or is interrupted, presses nothing" {
  set_time_limit(2m)
  tab = open_page(phone)
  if each(false, true) { tab.finger_down(css("main"), 195.0, 60.0, finger: 2) }
  tab.finger_down("Dive in", 40.0, 45.0)
  if each(false, true) {
    tab.cancel_touch()
  } else {
    tab.finger_move("Dive in", 40.0, 5.0)
    tab.finger_up()
  }

  expect tab.is_visible("Dive in")
}

test "a finger that's left on a button doesn't press it through a question" {
  set_time_limit(2m)
  tab = open_page(phone)
  keep(tab, 1, [50])
  tab.finger_down("Dive in", 15.0, 15.0)
  tap_with_other_thumb(tab, "Begin a journey")
  tab.finger_up()
  tab.tap("Keep it")
  expect tab.is_visible("Dive in")
}

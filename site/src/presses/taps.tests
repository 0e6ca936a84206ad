import test_tabs { BrowserTab, css, wait }
import ../helpers/fingers { rest_a_finger, resting_places, tap_with_other_thumb }
import ../helpers/listener { SilentSpeaker }
import ../helpers/page { chosen_pace, dive, keep, open_page, phone, river, strength }
import ../helpers/player { swim_leg }
import ../sound/speaker { Speaker }

with test_tabs

test "wherever another finger is, one tap starts, pauses, resumes or leaves a swim" {
  set_time_limit(3m)
  (place, slides) = (resting_places[each(0..resting_places.size)], each(false, true))
  tab = open_page(phone)
  keep(tab, 1, [50])
  steps = [
    ("Continue: leg 2 of 5", "Leg 2 of 5"),
    ("Pause", "Swim on"),
    ("Swim on", "[Pause]"),
    ("Pause", "Swim on"),
    ("Start over", "[Pause]"),
    ("Pause", "Swim on"),
    ("Back to the title", "[Dive in]"),
    ("Begin a journey", "Begin another journey?"),
    ("Keep it", "[Dive in]"),
    ("Dive in", "[Pause]"),
    ("Pause", "Swim on"),
    ("New forest", "[Pause]"),
    ("Pause", "Swim on"),
    ("Back to the title", "[Dive in]"),
    ("Begin a journey", "Begin another journey?"),
    ("Begin again", "Leg 1 of 5"),
  ]
  for (label, shown) in steps {
    expect not tab.screen().contains(shown)
    rest_a_finger(tab, place, slides)
    tap_with_other_thumb(tab, label)
    expect tab.screen().contains(shown)
    tab.cancel_touch()
  }
}

test "the other thumb can change her pace while the stick is held" {
  tab = dive(phone)
  tab.finger_down(css(".stick"), 66.0, 10.0)
  tap_with_other_thumb(tab, "Quick")
  expect chosen_pace(tab) == ["Quick"]
}

// What the page shows after each button of the swim is pressed in turn.
fn screens_after(tab: BrowserTab, press: fn(Str)) -> List<Text> {
  labels = ["Slow", "Quick", "Buzz", "Steady", "Mute", "Pause"]
  expect tab.count(css(".hud button")) == labels.size
  var screens = List<Text>()
  for label in labels {
    press(label)
    screens.push(tab.screen())
  }

  screens
}

test "a tap on any button does what one click does, wherever the other thumb is" {
  set_time_limit(2m)
  with_mouse = dive(phone)
  clicked = screens_after(with_mouse, label => with_mouse.click(label))
  with_mouse.close()
  expect Set.of(clicked).size == clicked.size

  tab = dive(phone)
  if each(none, some(".stick"), some("#water")) is some(held) {
    tab.finger_down(css(held), 66.0, 30.0)
  }

  expect screens_after(tab, label => tap_with_other_thumb(tab, label)) == clicked
}

test "with a thumb on the stick, each button of the pause menu answers one tap"
    with Speaker = SilentSpeaker {} {
  set_time_limit(2m)
  label = each("Swim on", "Start over", "New forest", "Back to the title")
  tab = dive(phone)
  tab.finger_down(css(".stick"), 66.0, 10.0)
  wait(1s)
  tap_with_other_thumb(tab, "Pause")
  tap_with_other_thumb(tab, label)
  expect not tab.is_visible("Coming up for air")
  expect (tab.address() == "/?forest=1") == (label != "New forest")
  if label == "Back to the title" { tap_with_other_thumb(tab, "Dive in") }
  expect (river(tab) == "82 m to the river") == (label == "Swim on")
  clicks = Speaker.play.calls.size
  wait(1s)
  expect Speaker.play.calls.size == clicks + 2
}

test "after a leg that ends with a thumb on the stick, the next forest takes one tap" {
  set_time_limit(5m)
  tab = open_page(phone)
  tab.tap("Begin a journey")
  tab.finger_down(css(".stick"), 66.0, 66.0)
  _ = swim_leg(tab, :first, 1)
  wait(1s)
  tap_with_other_thumb(tab, "Next forest")
  expect tab.address() == "/?forest=2" and strength(tab) == "160 s"
}

test "a finger that scrolls, or is interrupted, presses nothing" {
  set_time_limit(2m)
  tab = open_page(phone)
  if each(false, true) { tab.finger_down(css("main"), 195.0, 60.0, finger: 2) }
  tab.finger_down("Dive in", 40.0, 45.0)
  if each(false, true) {
    tab.cancel_touch()
  } else {
    tab.finger_move("Dive in", 40.0, 5.0)
    tab.finger_up()
  }

  expect tab.is_visible("Dive in")
}

fn slide_right(tab: BrowserTab, label: Str, pixels: F64) {
  tab.finger_down(label, 15.0, 15.0)
  tab.finger_move(label, 15.0 + pixels, 15.0)
  tab.finger_up()
}

test "a finger may slide 15 pixels and still press, and farther on the swim's own buttons" {
  set_time_limit(2m)
  tab = open_page(phone)
  slide_right(tab, "Dive in", 16.0)
  expect tab.is_visible("Dive in")
  slide_right(tab, "Dive in", 15.0)
  expect river(tab) == "83 m to the river"
  slide_right(tab, "Quick", 40.0)
  expect chosen_pace(tab) == ["Quick"]
}

test "a finger that's left on a button doesn't press it through a question" {
  set_time_limit(2m)
  tab = open_page(phone)
  keep(tab, 1, [50])
  tab.finger_down("Dive in", 15.0, 15.0)
  tap_with_other_thumb(tab, "Begin a journey")
  tab.finger_up()
  tab.tap("Keep it")
  expect tab.is_visible("Dive in")
}

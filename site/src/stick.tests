import test_tabs { BrowserTab, css, wait }
import ./helpers/listener { SilentSpeaker }
import ./helpers/page { dive, open_page, phone, river, strength, tap_with_other_thumb }
import ./helpers/player { swim_leg }
import ./sound/speaker { Speaker }

with test_tabs, Speaker = SilentSpeaker {}

test "one thumb swims while the other turns her head, until the touch is interrupted" {
  tab = dive(phone)
  water = css("#water")
  expect not tab.bounding_box(css(".stick")).overlaps(tab.bounding_box(css(".paces")))
  tab.finger_down(css(".stick"), 66.0, 10.0)
  tab.finger_down(water, 370.0, 460.0, finger: 2)
  wait(1s)
  expect river(tab) == "82 m to the river"
  expect tab.color_at(water, 345.0, 470.0).a > tab.color_at(water, 45.0, 470.0).a
  tab.cancel_touch()

  // One second of swimming carries her 2.7 meters in all.
  wait(2s)
  expect river(tab) == "81 m to the river"
}

test "as she turns right, the compass swings left" {
  tab = dive(phone)
  tab.finger_down(css(".stick"), 122.0, 66.0)
  wait(500ms)
  tab.finger_up()
  wait(3s)
  expect (tab.attribute(css(".compass"), "style") else "").contains("-54deg")
}

test "the other thumb can change her pace while the stick is held" {
  tab = dive(phone)
  tab.finger_down(css(".stick"), 66.0, 10.0)
  tap_with_other_thumb(tab, "Quick")
  expect tab.texts(css(".paces [aria-pressed=true] b")) == ["Quick"]
}

// What the page shows after each button of the swim is pressed in turn.
fn screens_after(tab: BrowserTab, press: fn(Str)) -> List<Text> {
  labels = ["Slow", "Quick", "Buzz", "Steady", "Mute", "Pause"]
  expect tab.count(css(".hud button")) == labels.size
  var screens = List<Text>()
  for label in labels {
    press(label)
    screens.push(tab.screen())
  }

  screens
}

test "a tap on any button does what one click does, wherever the other thumb is" {
  set_time_limit(2m)
  with_mouse = dive(phone)
  clicked = screens_after(with_mouse, label => with_mouse.click(label))
  with_mouse.close()
  expect Set.of(clicked).size == clicked.size

  tab = dive(phone)
  if each(none, some(".stick"), some("#water")) is some(held) {
    tab.finger_down(css(held), 66.0, 30.0)
  }

  expect screens_after(tab, label => tap_with_other_thumb(tab, label)) == clicked
}

test "with a thumb on the stick, each button of the pause menu answers one tap" {
  set_time_limit(2m)
  label = each("Swim on", "Start over", "New forest", "Back to the title")
  tab = dive(phone)
  tab.finger_down(css(".stick"), 66.0, 10.0)
  wait(1s)
  tap_with_other_thumb(tab, "Pause")
  tap_with_other_thumb(tab, label)
  expect not tab.is_visible("Coming up for air")
  expect (tab.address() == "/?forest=1") == (label != "New forest")
  if label == "Back to the title" { tap_with_other_thumb(tab, "Dive in") }
  expect (river(tab) == "82 m to the river") == (label == "Swim on")
  clicks = Speaker.play.calls.size
  wait(1s)
  expect Speaker.play.calls.size == clicks + 2
}

test "after a leg that ends with a thumb on the stick, the next forest takes one tap" {
  set_time_limit(5m)
  tab = open_page(phone)
  tab.tap("Begin a journey")
  tab.finger_down(css(".stick"), 66.0, 66.0)
  _ = swim_leg(tab, :first, 1)
  wait(1s)
  tap_with_other_thumb(tab, "Next forest")
  expect tab.address() == "/?forest=2" and strength(tab) == "160 s"
}

test "a second finger that brushes the stick doesn't stop her" {
  tab = dive(phone)
  tab.finger_down(css(".stick"), 66.0, 10.0)
  tab.finger_down(css(".stick"), 66.0, 110.0, finger: 2)
  tab.finger_up(finger: 2)
  wait(1s)
  expect river(tab) == "82 m to the river"
}

test "a mouse can drag the stick too" {
  tab = dive(phone)
  tab.point_at(css(".stick"), 66.0, 66.0)
  tab.pointer_down()
  tab.point_at(css(".stick"), 66.0, -20.0)
  wait(1s)
  tab.pointer_up()
  tab.point_at(css(".stick"), 66.0, 10.0)
  wait(2s)
  expect river(tab) == "81 m to the river"
}

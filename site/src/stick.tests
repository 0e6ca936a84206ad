import test_tabs { BrowserTab, css, open_blank_tab, wait }
import ./player { river }

with test_tabs

fn dive_on_a_phone() -> BrowserTab {
  tab = open_blank_tab()
  tab.add_touch_screen()
  tab.resize(390, 760)
  tab.visit("/?forest=1")
  tab.set_frame_rate(20)
  tab.tap("Dive in")
  tab
}

test "one thumb swims while the other turns her head, until the touch is interrupted" {
  tab = dive_on_a_phone()
  water = css("#water")
  expect not tab.bounding_box(css(".stick")).overlaps(tab.bounding_box(css(".paces")))
  tab.finger_down(css(".stick"), 66.0, 10.0)
  tab.finger_down(water, 370.0, 460.0, finger: 2)
  wait(1s)
  expect river(tab) == "82 m to the river"
  expect tab.color_at(water, 345.0, 470.0).a > tab.color_at(water, 45.0, 470.0).a
  tab.cancel_touch()

  // One second of swimming carries her 2.7 meters in all.
  wait(2s)
  expect river(tab) == "81 m to the river"
}

test "as she turns right, the compass swings left" {
  tab = dive_on_a_phone()
  tab.finger_down(css(".stick"), 122.0, 66.0)
  wait(500ms)
  tab.finger_up()
  wait(3s)
  expect (tab.attribute(css(".compass"), "style") else "").contains("-54deg")
}

// A browser doesn't make a click of a tap while another finger is down.
fn tap_with_other_thumb(tab: BrowserTab, label: Str) {
  tab.finger_down(label, 15.0, 15.0, finger: 2)
  tab.finger_up(finger: 2)
}

test "the other thumb can change her pace while the stick is held" {
  tab = dive_on_a_phone()
  tab.finger_down(css(".stick"), 66.0, 10.0)
  tap_with_other_thumb(tab, "Quick")
  expect tab.texts(css(".paces [aria-pressed=true] b")) == ["Quick"]
}

// What the page shows after each button of the swim is pressed in turn.
fn screens_after(tab: BrowserTab, press: fn(Str)) -> List<Text> {
  labels = ["Slow", "Quick", "Buzz", "Steady", "Mute", "Pause"]
  expect tab.count(css(".hud button")) == labels.size
  var screens = List<Text>()
  for label in labels {
    press(label)
    screens.push(tab.screen())
  }

  screens
}

test "a tap on any button does what one click does, wherever the other thumb is" {
  set_time_limit(2m)
  with_mouse = dive_on_a_phone()
  clicked = screens_after(with_mouse, label => with_mouse.click(label))
  with_mouse.close()
  expect Set.of(clicked).size == clicked.size

  tab = dive_on_a_phone()
  if each(none, some(".stick"), some("#water")) is some(held) {
    tab.finger_down(css(held), 66.0, 30.0)
  }

  expect screens_after(tab, label => tap_with_other_thumb(tab, label)) == clicked
}

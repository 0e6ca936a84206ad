// Helpers for the page tests.
import test_tabs { BoundingBox, BrowserTab, TestColor, css, open_blank_tab, open_tab, wait }
import ./dolphin { Steering }
import ./forest { Forest, Seed }
import ./leg { Leg }
import ./pilot
import ./sound/mix { Clip }
import ./sound/speaker { Speaker }
import ./swim { Swim }
import ./vector { Vector }

pub data SilentSpeaker {}

pub SilentSpeaker is Speaker {
  fn turn_on(self) {}
  fn play(self, _clip: Clip) {}
  fn hold(self) {}
  fn drop_clips(self) {}
  fn set_muted(self, _is_muted: Bool) {}
  fn place_river(self, _level: F64, _side: F64) {}
}

pub fn dive() -> BrowserTab {
  tab = open_tab("/?forest=1")
  tab.set_frame_rate(20)
  tab.click("Dive in")
  tab
}

pub const phones = [
  (760, 390), (667, 331), (844, 290), (640, 280), (568, 320), (932, 430), (390, 760), (360, 640),
  (320, 568),
]

// Ten frames a second are the fewest at which the swim keeps up with the clock.
pub fn open_phone(address: Str) -> BrowserTab {
  tab = open_blank_tab()
  tab.add_touch_screen()
  tab.resize(390, 760)
  tab.visit(address)
  tab.set_frame_rate(10)
  wait(500ms)
  tab
}

// A browser doesn't make a click of a tap while another finger is down.
pub fn tap_with_other_thumb(tab: BrowserTab, label: Str) {
  tab.finger_down(label, 15.0, 15.0, finger: 2)
  tab.finger_up(finger: 2)
}

pub fn strength(tab: BrowserTab) -> Text { tab.texts(css(".strength b")).join("") }
pub fn river(tab: BrowserTab) -> Text { tab.texts(css(".river")).join("") }

// The map shows 103.4 by 47 meters, starting half a meter outside the forest's corner.
pub fn color_on(tab: BrowserTab, layer: Str, place: Vector) -> TestColor {
  scale = tab.bounding_box(css(".paper")).width / 10_340.0
  tab.color_at(css(layer), (place.x + 50.0) * scale, (place.y + 50.0) * scale)
}

pub fn is_inside(inner: BoundingBox, outer: BoundingBox) -> Bool {
  outer.x <= inner.x
    and outer.y <= inner.y
    and inner.x + inner.width <= outer.x + outer.width
    and inner.y + inner.height <= outer.y + outer.height
}

// None of these parts is cut off by the screen, or overlaps another.
pub fn check_fit(tab: BrowserTab, parts: Str) {
  (screen, boxes) = (tab.bounding_box(css("main")), tab.bounding_boxes(css(parts)))
  expect not tab.overflows_horizontally(css(parts))
  for i, box in boxes {
    expect is_inside(box, screen)
    for earlier in boxes[..i] { expect not box.overlaps(earlier) }
  }
}

pub fn check_zoom_buttons(tab: BrowserTab) {
  buttons = tab.bounding_boxes(css(".frame button"))
  expect buttons.size == 3
  for frame in [".frame", ".paper"] {
    expect buttons.all(button => is_inside(button, tab.bounding_box(css(frame))))
  }
}

fn keys_for(steering: Steering) -> List<Text> {
  var keys = List<Text>()
  if steering.thrust > 0.0 { keys.push("w") }
  if steering.turn != 0.0 {
    keys.push(if steering.turn > 0.0 { "d" } else { "a" })
  }

  keys
}

// The pilot swims a twin of the swim that the page has just started, and presses the same keys on
// the page, frame by frame.
pub fn swim_to_the_river(
  tab: BrowserTab,
  take twin: Swim,
  frame_ms: u8 = 100,
  lets_go: Bool = true,
) -> Swim {
  var held = List<Text>()

  // A test's step is followed by a frame that takes no time, in which she sends her first click.
  _ = twin.advance(0, Steering {}, :steady)
  while not twin.has_arrived() {
    steering = pilot.follow_channel(twin)
    keys = keys_for(steering)
    for key in held {
      if not keys.has(key) { tab.key_up(key) }
    }

    for key in keys {
      if not held.has(key) { tab.key_down(key) }
    }

    // Each step of a test is slow, so there's one wait for as long as these keys are held.
    held = keys
    var time = 0ms
    loop {
      for _ in 0..100 / frame_ms {
        if not twin.has_arrived() { _ = twin.advance(frame_ms, steering, :steady) }
      }

      time += 100ms
      if twin.has_arrived()
          or twin.sonar.now % 5000 == 0
          or pilot.follow_channel(twin) != steering {
        break
      }
    }

    wait(time)
    if twin.sonar.now % 5000 == 0 and not twin.has_arrived() {
      expect tab.texts(css(".caught b")) == ["{24 - twin.fish.size}"]
      expect strength(tab) == (twin.strength.map(left => "{left.seconds()} s") else "")
    }
  }

  if lets_go {
    for key in held { tab.key_up(key) }
  }

  twin
}

pub fn swim_leg(tab: BrowserTab, leg: Leg, seed: Seed, idle_ms: Int = 0) -> Swim {
  expect tab.address() == "/?forest={seed}" and tab.has_text(css(".leg"), "Leg {leg.number} of 5")
  expect strength(tab) == "{200 - 20 * leg.number} s"
  var twin = Swim.through(Forest(seed), leg: leg)
  for ms in [0].list() + List.filled(idle_ms / 100, 100) {
    _ = twin.advance(u8(ms), Steering {}, :steady)
  }

  wait(Duration.from_ms(idle_ms))
  arrived = swim_to_the_river(tab, twin)

  // An end screen takes no press in its first second.
  wait(1s)
  arrived
}

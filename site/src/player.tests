// Helpers for the page tests.
import test_tabs { BoundingBox, BrowserTab, TestColor, css, open_blank_tab, open_tab, wait }
import ./sound/mix { Clip }
import ./sound/speaker { Speaker }
import ./vector { Vector }

pub data SilentSpeaker {}

pub SilentSpeaker is Speaker {
  fn turn_on(self) {}
  fn play(self, _clip: Clip) {}
  fn hold(self) {}
  fn drop_clips(self) {}
  fn set_muted(self, _is_muted: Bool) {}
  fn place_river(self, _level: F64, _side: F64) {}
}

pub fn dive() -> BrowserTab {
  tab = open_tab("/?forest=1")
  tab.set_frame_rate(20)
  tab.click("Dive in")
  tab
}

// Ten frames a second are the fewest at which the swim keeps up with the clock.
pub fn open_phone(address: Str) -> BrowserTab {
  tab = open_blank_tab()
  tab.add_touch_screen()
  tab.resize(390, 760)
  tab.visit(address)
  tab.set_frame_rate(10)
  wait(500ms)
  tab
}

pub fn strength(tab: BrowserTab) -> Text { tab.texts(css(".strength b")).join("") }
pub fn river(tab: BrowserTab) -> Text { tab.texts(css(".river")).join("") }

// The map shows 103.4 by 47 meters, starting half a meter outside the forest's corner.
pub fn color_on(tab: BrowserTab, layer: Str, place: Vector) -> TestColor {
  scale = tab.bounding_box(css(".paper")).width / 10_340.0
  tab.color_at(css(layer), (place.x + 50.0) * scale, (place.y + 50.0) * scale)
}

fn is_inside(inner: BoundingBox, outer: BoundingBox) -> Bool {
  outer.x <= inner.x
    and outer.y <= inner.y
    and inner.x + inner.width <= outer.x + outer.width
    and inner.y + inner.height <= outer.y + outer.height
}

// None of these parts is cut off by a phone's screen, or overlaps another.
pub fn check_fit(tab: BrowserTab, parts: Str) {
  boxes = tab.bounding_boxes(css(parts))
  expect not tab.overflows_horizontally(css(parts))
  for i, box in boxes {
    expect is_inside(box, BoundingBox { x: 0.0, y: 0.0, width: 390.0, height: 760.0 })
    for earlier in boxes[..i] { expect not box.overlaps(earlier) }
  }
}

pub fn check_zoom_buttons(tab: BrowserTab) {
  buttons = tab.bounding_boxes(css(".frame button"))
  expect buttons.size == 3
  for frame in [".frame", ".paper"] {
    expect buttons.all(button => is_inside(button, tab.bounding_box(css(frame))))
  }
}

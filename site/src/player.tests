// Helpers for the page tests.
import test_tabs { BoundingBox, BrowserTab, css, open_tab }
import ./sound/mix { Clip }
import ./sound/speaker { Speaker }

pub data SilentSpeaker {}

pub SilentSpeaker is Speaker {
  fn turn_on(self) {}
  fn play(self, _clip: Clip) {}
  fn hold(self) {}
  fn drop_clips(self) {}
  fn set_muted(self, _is_muted: Bool) {}
  fn place_river(self, _level: F64, _side: F64) {}
}

pub fn dive() -> BrowserTab {
  tab = open_tab("/?forest=1")
  tab.set_frame_rate(20)
  tab.click("Dive in")
  tab
}

pub fn river(tab: BrowserTab) -> Text { tab.texts(css(".river")).join("") }

pub fn is_inside(inner: BoundingBox, outer: BoundingBox) -> Bool {
  outer.x <= inner.x
    and outer.y <= inner.y
    and inner.x + inner.width <= outer.x + outer.width
    and inner.y + inner.height <= outer.y + outer.height
}

pub fn check_zoom_buttons(tab: BrowserTab) {
  buttons = tab.bounding_boxes(css(".frame button"))
  expect buttons.size == 3
  for frame in [".frame", ".paper"] {
    expect buttons.all(button => is_inside(button, tab.bounding_box(css(frame))))
  }
}

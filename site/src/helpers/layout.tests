// Checks of where things are on the screen.
import test_tabs { BoundingBox, BrowserTab, css }

pub const phones = [
  (760, 390), (667, 331), (844, 290), (640, 280), (568, 320), (932, 430), (390, 760), (360, 640),
  (320, 568),
]

pub fn is_inside(inner: BoundingBox, outer: BoundingBox) -> Bool {
  outer.x <= inner.x
    and outer.y <= inner.y
    and inner.x + inner.width <= outer.x + outer.width
    and inner.y + inner.height <= outer.y + outer.height
}

// None of these parts is cut off by the screen, or overlaps another.
pub fn check_fit(tab: BrowserTab, parts: Str) {
  (screen, boxes) = (tab.bounding_box(css("main")), tab.bounding_boxes(css(parts)))
  expect not tab.overflows_horizontally(css(parts))
  for i, box in boxes {
    expect is_inside(box, screen)
    for earlier in boxes[..i] { expect not box.overlaps(earlier) }
  }
}

pub fn check_zoom_buttons(tab: BrowserTab) {
  buttons = tab.bounding_boxes(css(".frame button"))
  expect buttons.size == 3
  for frame in [".frame", ".paper"] {
    expect buttons.all(button => is_inside(button, tab.bounding_box(css(frame))))
  }
}

// On a sideways phone the figures may scroll, and then only their box has to be in view.
pub fn check_end_screen(tab: BrowserTab, may_scroll: Bool = false) {
  figures = if may_scroll { "dl" } else { "dt, dd" }
  check_fit(tab, ".arrival :is(h1, p, [role=tab], .frame, {figures}, footer button)")
  check_zoom_buttons(tab)
}

const her_upright = BoundingBox { x: 165.0, y: 440.0, width: 60.0, height: 105.0 }

pub fn check_title(tab: BrowserTab, dolphin: BoundingBox = her_upright) {
  parts = ".title :is(h1, p, button, .row > small)"
  check_fit(tab, parts)
  expect tab.bounding_boxes(css(parts)).all(box => not box.overlaps(dolphin))
}

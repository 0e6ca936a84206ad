// Two fingers on a phone.
import test_tabs { BrowserTab, css }

// A browser doesn't make a click of a tap while another finger is down.
pub fn tap_with_other_thumb(tab: BrowserTab, label: Str) {
  tab.finger_down(label, 15.0, 15.0, finger: 2)
  tab.finger_up(finger: 2)
}

// A phone's stick, its water and a button. On the title and in the pause menu, these are whatever
// lies there instead.
pub const resting_places = [(86.0, 674.0), (195.0, 60.0), (313.0, 724.0)]

// A thumb is seldom still, and a browser takes one that moves for the start of a scroll.
pub fn rest_a_finger(tab: BrowserTab, place: (F64, F64), slides: Bool) {
  front = css(if tab.is_visible(css("dialog")) { "dialog" } else { "main" })
  box = tab.bounding_box(front)
  tab.finger_down(front, place.0 - box.x, place.1 - box.y)
  if slides {
    tab.finger_move(front, place.0 - box.x, place.1 - box.y - 30.0)
  }
}

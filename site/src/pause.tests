import test_tabs { css, wait }
import ./helpers/layout { check_fit, is_inside, phones }
import ./helpers/page { dive, keep, open_page, phone, touch_screen }

with test_tabs

test "on a sideways phone, the menu opens with its heading in view" {
  tab = dive(touch_screen(760, 390), frame_rate: 10)
  tab.tap("Pause")
  wait(500ms)
  check_fit(tab, "dialog h2, dialog .row button")
}

test "on any phone, the menu opens with its heading and buttons in view, and clear of a hint" {
  set_time_limit(3m)
  tab = open_page(phone)
  keep(tab, 1, [50])
  tab.tap(each("Dive in", "Continue: leg 2 of 5"))
  for (width, height) in phones {
    tab.resize(width, height)
    tab.tap("Pause")
    wait(300ms)
    check_fit(tab, "dialog h2, dialog .row button, .toast")
    expect tab.is_visible(css(".toast"))
    menu = tab.bounding_box(css("dialog"))
    expect tab.bounding_boxes(css("dialog h2, dialog .row button")).all(box => is_inside(box, menu))
    tab.tap("Swim on")
  }
}

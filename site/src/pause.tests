import test_tabs { css, wait }
import ./player { check_fit, is_inside, open_phone, phones }

with test_tabs

test "on a sideways phone, the menu opens with its heading in view" {
  tab = open_phone("/?forest=1")
  tab.resize(760, 390)
  tab.tap("Dive in")
  tab.tap("Pause")
  wait(500ms)
  check_fit(tab, "dialog h2, dialog .row button")
}

test "on any phone, the menu opens with its heading and buttons in view, and clear of a hint" {
  set_time_limit(3m)
  tab = open_phone("/?forest=1")
  tab.store(:local, "journey", `{"journey":{"first":1,"times":[50]}}`)
  tab.tap(each("Dive in", "Continue: leg 2 of 5"))
  for (width, height) in phones {
    tab.resize(width, height)
    tab.tap("Pause")
    wait(300ms)
    check_fit(tab, "dialog h2, dialog .row button, .toast")
    expect tab.is_visible(css(".toast"))
    menu = tab.bounding_box(css("dialog"))
    expect tab.bounding_boxes(css("dialog h2, dialog .row button")).all(box => is_inside(box, menu))
    tab.tap("Swim on")
  }
}

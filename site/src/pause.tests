import test_tabs { wait }
import ./player { check_fit, open_phone }

with test_tabs

test "on a sideways phone, the menu opens with its heading in view" {
  tab = open_phone("/?forest=1")
  tab.resize(760, 390)
  tab.tap("Dive in")
  tab.tap("Pause")
  wait(500ms)
  check_fit(tab, "dialog h2, dialog .row button")
}

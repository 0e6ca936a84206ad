import test_tabs { css, open_tab, wait }

with test_tabs

test "the beam swings to the side that the pointer is on" {
  tab = open_tab("/")
  water = css("#water")
  tab.point_at(water, 1100.0, 590.0)
  wait(1s)
  expect tab.color_at(water, 840.0, 600.0).a > tab.color_at(water, 440.0, 600.0).a
  tab.point_at(water, 100.0, 590.0)
  wait(1s)
  expect tab.color_at(water, 840.0, 600.0).a < tab.color_at(water, 440.0, 600.0).a
}

// The page as a whole.
import test_tabs { css, wait }
import ./helpers/page { dive, laptop, open_page }
import ./helpers/pixels { taught_color }

with test_tabs

test "a link with a bad forest number gets a good one" {
  tab = open_page(laptop, "/?forest={each("0", "100000", "oak")}")
  tab.click("Dive in")
  expect 1 <= (tab.address().strip_prefix("/?forest=")?.to_int() else 0) <= 99_999
}

// These two have the real speaker. A reload pauses her, and a page that's unloading can't call a
// test's fake.
test "random presses don't break the page" {
  set_time_limit(3m)
  dive(laptop).run_random_steps(25)
}

test "a reload in the middle of a swim goes back to the title" {
  tab = dive(laptop)
  wait(1s)
  tab.reload()
  expect tab.is_visible("Dive in")
}

test "the stylesheets are given the color that the title teaches for a fish" {
  (r, g, b) = taught_color(:chirp)
  expect open_page(laptop).attribute(css("main"), "style")
    == "--fish: #{r.hex(2)}{g.hex(2)}{b.hex(2)}ff;"
}

import test_tabs { css, wait }
import ./helpers/layout { check_end_screen, check_fit }
import ./helpers/listener { SilentSpeaker }
import ./helpers/page { color_on, open_page, phone, strength }
import ./helpers/scenes { after_one_click }
import ./sound/mix { Clip }
import ./sound/synth

with test_tabs, Speaker = SilentSpeaker {}

fn heartbeats() -> Int {
  beat = Clip.centered(synth.heartbeat())
  Speaker.play.calls.count(call => call.args.clip == beat)
}

test "left alone on a journey, she runs out of strength, rests and may try again" {
  set_time_limit(10m)
  tab = open_page(phone, "/?forest=42")
  tab.click("Begin a journey")
  expect strength(tab) == "180 s" and tab.has_text(css(".leg"), "Leg 1 of 5")
  wait(1s)
  check_fit(tab, ".hud p, .hud button, .stick, .toast")
  wait(29s)
  expect strength(tab) == "150 s" and tab.attribute(css("progress"), "value") == "150000"
  tab.press("escape")
  wait(1m)
  tab.click("Swim on")
  expect strength(tab) == "150 s"
  wait(129_900ms)
  expect strength(tab) == "21 s" and tab.count(css(".low")) == 0 and heartbeats() == 0
  wait(100ms)
  expect strength(tab) == "20 s" and tab.count(css(".low")) == 1 and heartbeats() == 1
  wait(19_900ms)
  expect strength(tab) == "1 s"
  clips = Speaker.play.calls.size
  wait(100ms)
  expect tab.is_visible("Her strength ran out 83 m from the river.")
  wait(5s)
  expect Speaker.play.calls.size == clips and heartbeats() == 20

  // The map has what she heard, and nothing leads to the rest.
  check_end_screen(tab)
  expect tab.count(css(".frame canvas")) == 1 and tab.count(css("#heard")) == 1
  expect tab.texts(css("header button, footer button")) == ["Back to the title", "Try again"]
  tab.resize(1280, 800)
  twin = after_one_click(42)
  for mark in twin.sonar.marks[..5] { expect color_on(tab, "#heard", mark.position()).a > 200 }

  tab.click("Try again")
  expect strength(tab) == "180 s" and tab.has_text(css(".leg"), "Leg 1 of 5")
  expect tab.address() == "/?forest=42" and tab.count(css(".low")) == 0
  wait(2s)
  expect heartbeats() == 20
}

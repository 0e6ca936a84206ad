import random
import test_tabs { css, wait }
import ../helpers/layout { check_end_screen, check_fit }
import ../helpers/listener { SilentSpeaker }
import ../helpers/page { color_on, open_page, phone, strength }
import ../helpers/scenes {
  after_one_click, ahead, among, from_start, idle_until, left_ms, on_leg, play,
}
import ../sound/mix { Clip }
import ../sound/speaker { Speaker }
import ../sound/synth

// She's just touching this at the start, so that she bumps it as soon as she rushes.
const post = Thing(:trunk, from_start(100.0, 0.0), 50.0)

fn happen_at(edit swim: Swim, ms: Int, event: Event) {
  idle_until(edit swim, ms - 1)
  if event is :bumped { rush(edit swim) } else { feed(edit swim) }
  expect swim.advance(1, Steering {}, :slow).has(event)
}

test "a fish restores 15 s up to full, and a bump costs 5 s down to zero" {
  var swim = on_leg(:third, things: [post])
  happen_at(edit swim, 10_000, :caught)
  expect left_ms(swim) == 140_000
  happen_at(edit swim, 20_000, :bumped)
  expect left_ms(swim) == 125_000
  happen_at(edit swim, 30_000, :caught)
  expect left_ms(swim) == 130_000
  happen_at(edit swim, 148_000, :caught)
  expect left_ms(swim) == 27_000
  expect not play(edit swim, 6, Steering {}).has(:heartbeat)
  expect play(edit swim, 4, Steering {}).count(event => event is :heartbeat) == 4
  happen_at(edit swim, 172_000, :bumped)
  expect left_ms(swim) == 0 and swim.is_spent() and not swim.has_arrived()
}

test "she stops at the very moment that her strength runs out, and clicks no more" {
  var swim = on_leg(:fifth)
  idle_until(edit swim, 99_990)
  rush(edit swim)
  _ = swim.advance(255, ahead, :buzz)
  expect swim.sonar.now == 100_000 and swim.is_spent()
  expect (swim.dolphin.position.x - forest.start.x).is_near(2.7, 0.01)
  spent = copy swim
  expect play(edit swim, 2, ahead).is_empty() and swim == spent
}

test "a fish comes too late at zero, even in the step that takes her there" {
  var swim = on_leg(:fifth, things: [post])
  is_bump = each(true, false)
  idle_until(edit swim, if is_bump { 97_000 } else { 99_990 })
  if is_bump { rush(edit swim) }
  feed(edit swim)
  _ = swim.advance(100, Steering {}, :slow)
  expect swim.is_spent() and swim.journal.catches.is_empty()
}

test "she can reach the river with her last millisecond, and not with one more" {
  (short, has_arrived) = each((2.6, true), (2.8, false))
  var swim = on_leg(:fifth)
  idle_until(edit swim, 99_990)
  swim.dolphin.position.x = forest.length - short
  rush(edit swim)
  _ = swim.advance(100, ahead, :slow)
  expect swim.is_spent() and swim.has_arrived() == has_arrived
}

test "a free swim never runs out" {
  var swim = among([])
  idle_until(edit swim, 600_000)
  expect swim.sonar.now == 600_000 and swim.strength is none
}

test "however she blunders about, her strength agrees with a plain count" {
  set_time_limit(120s)
  seed = each(1, 2, 3)
  var swim = Swim.through(Forest(seed), leg: :fifth), rng = random.new(seed), steering = ahead
  var count = 100_000
  while count > 0 and not swim.has_arrived() {
    if rng.chance(0.01) {
      steering = Steering { thrust: 1.0, turn: F64(rng.below(3) - 1) }
    }

    if rng.chance(0.0005) { feed(edit swim) }
    ms = rng.below(26)
    events = swim.advance(u8(ms), steering, :buzz)
    count -= ms
    if events.has(:bumped) { count -= 5000 }
    if events.has(:caught) { count = min(count + 15_000, 100_000) }
    expect left_ms(swim) == max(count, 0)
  }

  expect swim.journal.bumps.size > 1 and swim.journal.catches.size > 1
}

fn heartbeats() -> Int {
  beat = Clip.centered(synth.heartbeat())
  Speaker.play.calls.count(call => call.args.clip == beat)
}

test "left alone on a journey, she runs out of strength, rests and may try again"
    with test_tabs, Speaker = SilentSpeaker {} {
  set_time_limit(10m)
  tab = open_page(phone, "/?forest=42")
  tab.click("Begin a journey")
  expect strength(tab) == "180 s" and tab.has_text(css(".leg"), "Leg 1 of 5")
  wait(1s)
  check_fit(tab, ".hud p, .hud button, .stick, .toast")
  wait(29s)
  expect strength(tab) == "150 s" and tab.attribute(css("progress"), "value") == "150000"
  tab.press("escape")
  wait(1m)
  tab.click("Swim on")
  expect strength(tab) == "150 s"
  wait(129_900ms)
  expect strength(tab) == "21 s" and tab.count(css(".low")) == 0 and heartbeats() == 0
  wait(100ms)
  expect strength(tab) == "20 s" and tab.count(css(".low")) == 1 and heartbeats() == 1
  wait(19_900ms)
  expect strength(tab) == "1 s"
  clips = Speaker.play.calls.size
  wait(100ms)
  expect tab.is_visible("Her strength ran out 83 m from the river.")
  wait(5s)
  expect Speaker.play.calls.size == clips and heartbeats() == 20

  // The map has what she heard, and nothing leads to the rest.
  check_end_screen(tab)
  expect tab.count(css(".frame canvas")) == 1 and tab.count(css("#heard")) == 1
  expect tab.texts(css("header button, footer button")) == ["Back to the title", "Try again"]
  tab.resize(1280, 800)
  twin = after_one_click(42)
  for mark in twin.sonar.marks[..5] { expect color_on(tab, "#heard", mark.position()).a > 200 }

  tab.click("Try again")
  expect strength(tab) == "180 s" and tab.has_text(css(".leg"), "Leg 1 of 5")
  expect tab.address() == "/?forest=42" and tab.count(css(".low")) == 0
  wait(2s)
  expect heartbeats() == 20
}

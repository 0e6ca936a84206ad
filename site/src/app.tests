import test_tabs { css, wait }
import ./clicks { Click }
import ./helpers/page { SilentSpeaker, dive, laptop, open_page, river }
import ./sound/mix
import ./sound/synth { Orchestra }
import ./things { Kind, Point, Thing }

with test_tabs, Speaker = SilentSpeaker {}

test "the beam swings to the side that the pointer is on" {
  tab = dive(laptop)
  water = css("#water")
  wait(1s)
  tab.point_at(water, 1100.0, 590.0)
  wait(1s)
  expect tab.color_at(water, 840.0, 600.0).a > tab.color_at(water, 440.0, 600.0).a
  tab.point_at(water, 100.0, 590.0)
  wait(1s)
  expect tab.color_at(water, 840.0, 600.0).a < tab.color_at(water, 440.0, 600.0).a
}

test "after Q or E, she looks straight ahead, though the pointer was left to one side" {
  set_time_limit(2m)
  tab = dive(laptop)
  wait(1s)
  tab.point_at(css("#water"), 1100.0, 590.0)
  tab.press(each("q", "e"))
  wait(1s)
  expect river_side().abs() < 0.01
}

// Until her body turns, this is 0 if she looks ahead, and 0.8 if she looks square to her left.
fn river_side() -> F64 {
  calls = Speaker.place_river.calls
  calls[calls.size - 1].args.side
}

test "her head goes by the pointer or the keys, whichever turned it last" {
  set_time_limit(3m)
  tab = dive(laptop)
  tab.press("4")
  wait(1s)

  // Each of the pointer's sides, Q and E comes after each of the others. W doesn't turn her head.
  for step in "<>qe<q<e>eq><w".chars {
    before = river_side()
    match step {
      '<' => tab.point_at(css("#water"), 100.0, 599.0)
      '>' => tab.point_at(css("#water"), 1100.0, 599.0)
      else => tab.press("{step}")
    }

    wait(700ms)
    expected = match step {
      '<' => 0.8
      '>' => -0.8
      'w' => before
      else => 0.0
    }

    expect river_side().is_near(expected, 0.01)
  }
}

test "the title is silent until a sample is asked for" {
  tab = open_page(laptop, "/")
  wait(1s)
  expect Speaker.play.calls.is_empty()
  tab.click("Fish chirp")
  tab.click("Leaves hiss")
  expect Speaker.play.calls.size == 2
  expect Speaker.play.calls[0].args.clip != Speaker.play.calls[1].args.clip
}

test "each button on the title has the color and the sound of the thing that it names" {
  (label, kind, class) = each(
    ("Trunks knock", Kind.trunk, "knock"),
    ("Leaves hiss", Kind.leaf, "hiss"),
    ("Fish chirp", Kind.fish, "chirp"),
    ("Mud thuds", Kind.bank, "thud"),
  )
  tab = open_page(laptop, "/")
  expect tab.name_of(css(".sample.{class}")) == label
  tab.click(label)
  click = Click { number: 0, sent_at: 0, pace: :steady, origin: Point { x: 0, y: 0 }, facing: 0 }
  things = [Point { x: 380, y: -200 }, Point { x: 730, y: 390 }].map(center => Thing {
    kind,
    center,
    radius: 30,
  })

  expect Speaker.play.calls[0].args.clip == mix.click_with(click.echoes(things), Orchestra())
}

test "when she looks to the right, the river is in her left ear" {
  tab = dive(laptop)
  tab.key_down("e")
  wait(1200ms)
  expect Speaker.play.calls.size == 3
  expect Speaker.place_river.calls[2].args.side < -0.7
}

fn clips_in(time: Duration) -> Int {
  before = Speaker.play.calls.size
  wait(time)
  Speaker.play.calls.size - before
}

test "a held key swims her toward the river" {
  tab = dive(laptop)
  expect river(tab) == "83 m to the river"
  tab.key_down(each("w", "up"))
  wait(1s)
  expect river(tab) == "82 m to the river"
}

test "the other keys back her up, turn her and turn her head" {
  set_time_limit(2m)
  (back, turn, compass) = each(("s", "left", "54deg"), ("down", "right", "-54deg"))
  tab = dive(laptop)
  tab.key_down(back)
  tab.key_down("q")
  wait(1500ms)
  expect river(tab) == "85 m to the river"
  expect Speaker.place_river.calls[2].args.side > 0.7
  tab.key_up(back)
  tab.key_down(turn)
  wait(500ms)
  tab.key_up(turn)
  wait(2s)
  expect (tab.attribute(css(".compass"), "style") else "").contains(" {compass}")
}

test "the pace follows its keys and buttons, and Space buzzes only while it's held" {
  set_time_limit(2m)
  tab = dive(laptop)
  chosen = css(".paces [aria-pressed=true] b")
  tab.press("1")
  wait(1s)
  expect tab.texts(chosen) == ["Slow"] and clips_in(1500ms) == 2
  tab.click("Quick")
  wait(1s)
  expect tab.texts(chosen) == ["Quick"] and clips_in(1500ms) == 5
  tab.press("2")
  tab.key_down("space")
  expect tab.texts(chosen) == ["Buzz"]
  tab.key_up("space")
  expect tab.texts(chosen) == ["Steady"]
  expect tab.texts(css(".paces small")) == ["18 m", "12 m", "7 m", "4 m"]
}

test "a pause holds the swim and its sound, and lets go of the keys" {
  set_time_limit(2m)
  tab = dive(laptop)
  tab.key_down("w")
  match each("escape", "button", "away") {
    "escape" => tab.press("escape")
    "button" => tab.click("Pause")
    else => {
      tab.hide()
      tab.show()
    }
  }

  expect Speaker.hold.calls.size == 1 and clips_in(1s) == 0
  tab.click("Swim on")
  expect Speaker.turn_on.calls.size == 2 and clips_in(1s) == 2
  expect river(tab) == "83 m to the river"
}

test "starting over keeps the forest, and drops the echoes of the last swim" {
  tab = dive(laptop)
  tab.key_down("w")
  wait(1s)
  tab.press("escape")
  tab.click("Start over")
  expect river(tab) == "83 m to the river" and tab.address() == "/?forest=1"
  expect Speaker.drop_clips.calls.size == 2
  tab.press("escape")
  tab.click("New forest")
  expect tab.address() != "/?forest=1" and tab.address().starts_with("/?forest=")
}

test "a link with a bad forest number gets a good one" {
  tab = open_page(laptop, "/?forest={each("0", "100000", "oak")}")
  tab.click("Dive in")
  expect 1 <= (tab.address().strip_prefix("/?forest=")?.to_int() else 0) <= 99_999
}

test "the sound can be turned off and on again" {
  tab = dive(laptop)
  tab.press("m")
  tab.click("Unmute")
  expect Speaker.set_muted.calls.map(call => call.args.is_muted) == [true, false]
}

test "the first hint shows as she dives, and swimming blindly ahead ends in a bump" {
  set_time_limit(2m)
  tab = dive(laptop)
  expect tab.has_text(css(".toast"), "Swing her head") and tab.count(css(".bumping")) == 0
  tab.key_down("w")
  wait(7s)
  expect tab.count(css(".bumping")) == 1
}

test "letting go of one forward key leaves the other held, and Command lets go of both" {
  tab = dive(laptop)
  tab.key_down("w")
  tab.key_down("up")
  tab.key_up("w")
  wait(1s)
  tab.press("meta+k")
  wait(2s)
  expect river(tab) == "81 m to the river"
}

test "holding Escape down leaves her paused" {
  tab = dive(laptop)
  tab.key_down("escape")
  tab.key_repeat("escape")
  expect tab.is_visible("Coming up for air")
  tab.key_up("escape")
  tab.press("escape")
  expect not tab.is_visible("Coming up for air")
}

test "a key that's held as the pause menu opens or closes does nothing more" {
  set_time_limit(3m)
  (key, is_opening) = (each("escape", "enter", "space"), each(true, false))
  tab = dive(laptop)
  tab.focus("Pause")
  if not is_opening { tab.click("Pause") }

  // Some of these keys open or close it themselves, and the mouse does it for the rest.
  tab.key_down(key)
  if tab.is_visible("Coming up for air") != is_opening {
    tab.click(if is_opening { "Pause" } else { "Swim on" })
  }

  for _ in 0..3 {
    tab.key_repeat(key)
    expect tab.is_visible("Coming up for air") == is_opening
  }

  tab.key_up(key)
  expect tab.is_visible("Coming up for air") == is_opening
}

test "M and 1 to 4 work in the pause menu, and leave it open" {
  (key, pace) = each(("1", "Slow"), ("2", "Steady"), ("3", "Quick"), ("4", "Buzz"))
  tab = dive(laptop)
  tab.press(if key == "1" { "2" } else { "1" })
  tab.press("escape")
  tab.press("m")
  tab.press(key)
  expect tab.is_visible("Coming up for air")
  tab.press("enter")
  expect Speaker.set_muted.calls.map(call => call.args.is_muted) == [true]
  expect tab.is_visible("Unmute") and tab.texts(css(".paces [aria-pressed=true] b")) == [pace]
}

test "back at the title nothing is left of the swim, and a held Enter doesn't dive in again" {
  set_time_limit(2m)
  tab = dive(laptop)
  wait(1s)
  expect tab.is_visible(css(".toast"))
  tab.press("escape")
  tab.focus("Back to the title")
  tab.key_down("enter")
  tab.key_repeat("enter")
  tab.key_up("enter")
  expect tab.is_visible("Dive in") and not tab.is_visible(css(".toast"))
  expect Speaker.drop_clips.calls.size == 2 and clips_in(1s) == 0
  tab.press("enter")
  expect river(tab) == "83 m to the river" and tab.address() == "/?forest=1"
}

test "if she was muted, the title can turn the sound on for its samples" {
  tab = dive(laptop)
  tab.press("m")
  tab.press("escape")
  tab.click("Back to the title")
  tab.click("Unmute")
  expect Speaker.set_muted.calls.map(call => call.args.is_muted) == [true, false]
  expect not tab.is_visible("Unmute")
}

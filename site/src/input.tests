// The keys and the pointer, during a swim.
import test_tabs { css, wait }
import ./helpers/listener { SilentSpeaker, clips_in, river_side }
import ./helpers/page { chosen_pace, dive, laptop, river }
import ./sound/speaker { Speaker }

with test_tabs, Speaker = SilentSpeaker {}

test "a held key swims her toward the river" {
  tab = dive(laptop)
  expect river(tab) == "83 m to the river"
  tab.key_down(each("w", "up"))
  wait(1s)
  expect river(tab) == "82 m to the river"
}

test "the other keys back her up, turn her and turn her head" {
  set_time_limit(2m)
  (back, turn, compass) = each(("s", "left", "54deg"), ("down", "right", "-54deg"))
  tab = dive(laptop)
  tab.key_down(back)
  tab.key_down("q")
  wait(1500ms)
  expect river(tab) == "85 m to the river"
  expect Speaker.place_river.calls[2].args.side > 0.7
  tab.key_up(back)
  tab.key_down(turn)
  wait(500ms)
  tab.key_up(turn)
  wait(2s)
  expect (tab.attribute(css(".compass"), "style") else "").contains(" {compass}")
}

test "letting go of one forward key leaves the other held, and Command lets go of both" {
  tab = dive(laptop)
  tab.key_down("w")
  tab.key_down("up")
  tab.key_up("w")
  wait(1s)
  tab.press("meta+k")
  wait(2s)
  expect river(tab) == "81 m to the river"
}

test "the beam swings to the side that the pointer is on" {
  tab = dive(laptop)
  water = css("#water")
  wait(1s)
  tab.point_at(water, 1100.0, 590.0)
  wait(1s)
  expect tab.color_at(water, 840.0, 600.0).a > tab.color_at(water, 440.0, 600.0).a
  tab.point_at(water, 100.0, 590.0)
  wait(1s)
  expect tab.color_at(water, 840.0, 600.0).a < tab.color_at(water, 440.0, 600.0).a
}

test "after Q or E, she looks straight ahead, though the pointer was left to one side" {
  set_time_limit(2m)
  tab = dive(laptop)
  wait(1s)
  tab.point_at(css("#water"), 1100.0, 590.0)
  tab.press(each("q", "e"))
  wait(1s)
  expect river_side().abs() < 0.01
}

test "her head goes by the pointer or the keys, whichever turned it last" {
  set_time_limit(3m)
  tab = dive(laptop)
  tab.press("4")
  wait(1s)

  // Each of the pointer's sides, Q and E comes after each of the others. W doesn't turn her head.
  for step in "<>qe<q<e>eq><w".chars {
    before = river_side()
    match step {
      '<' => tab.point_at(css("#water"), 100.0, 599.0)
      '>' => tab.point_at(css("#water"), 1100.0, 599.0)
      else => tab.press("{step}")
    }

    wait(700ms)
    expected = match step {
      '<' => 0.8
      '>' => -0.8
      'w' => before
      else => 0.0
    }

    expect river_side().is_near(expected, 0.01)
  }
}

test "the pace follows its keys and buttons, and Space buzzes only while it's held" {
  set_time_limit(2m)
  tab = dive(laptop)
  tab.press("1")
  wait(1s)
  expect chosen_pace(tab) == ["Slow"] and clips_in(1500ms) == 2
  tab.click("Quick")
  wait(1s)
  expect chosen_pace(tab) == ["Quick"] and clips_in(1500ms) == 5
  tab.press("2")
  tab.key_down("space")
  expect chosen_pace(tab) == ["Buzz"]
  tab.key_up("space")
  expect chosen_pace(tab) == ["Steady"]
  expect tab.texts(css(".paces small")) == ["18 m", "12 m", "7 m", "4 m"]
}

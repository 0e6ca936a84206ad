import test_tabs { BrowserTab, css, open_tab, wait }
import ./sound/mix { Clip }

type SilentSpeaker {}

SilentSpeaker is Speaker {
  fn turn_on(self) {}
  fn play(self, _clip: Clip) {}
  fn place_river(self, _level: F64, _side: F64) {}
}

fn dive() -> BrowserTab {
  tab = open_tab("/?forest=1")
  tab.set_frame_rate(20)
  tab.click("Dive in")
  tab
}

test "the beam swings to the side that the pointer is on" with test_tabs {
  tab = dive()
  water = css("#water")
  wait(1s)
  tab.point_at(water, 1100.0, 590.0)
  wait(1s)
  expect tab.color_at(water, 840.0, 600.0).a > tab.color_at(water, 440.0, 600.0).a
  tab.point_at(water, 100.0, 590.0)
  wait(1s)
  expect tab.color_at(water, 840.0, 600.0).a < tab.color_at(water, 440.0, 600.0).a
}

test "the title is silent until a sample is asked for" with test_tabs, Speaker = SilentSpeaker {} {
  tab = open_tab("/")
  wait(1s)
  expect Speaker.play.calls.is_empty()
  tab.click("Fish chirp")
  tab.click("Leaves hiss")
  expect Speaker.play.calls.size == 2
  expect Speaker.play.calls[0].args.clip != Speaker.play.calls[1].args.clip
}

test "when she looks to the right, the river is in her left ear"
    with test_tabs, Speaker = SilentSpeaker {} {
  tab = dive()
  tab.key_down("e")
  wait(1200ms)
  expect Speaker.play.calls.size == 3
  expect Speaker.place_river.calls[2].args.side < -0.7
}

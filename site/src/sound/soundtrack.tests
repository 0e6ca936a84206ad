import test_tabs { wait }
import ../helpers/listener { SilentSpeaker }
import ../helpers/page { dive, laptop }

with test_tabs, Speaker = SilentSpeaker {}

test "when she looks to the right, the river is in her left ear" {
  tab = dive(laptop)
  tab.key_down("e")
  wait(1200ms)
  expect Speaker.play.calls.size == 3
  expect Speaker.place_river.calls[2].args.side < -0.7
}

test "the sound can be turned off and on again" {
  tab = dive(laptop)
  tab.press("m")
  tab.click("Unmute")
  expect Speaker.set_muted.calls.map(call => call.args.is_muted) == [true, false]
}

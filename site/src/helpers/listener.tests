// Stands in for the speaker, and says what was sent to it.
import test_tabs { wait }
import ../sound/mix { Clip }
import ../sound/speaker { Speaker }

pub data SilentSpeaker {}

pub SilentSpeaker is Speaker {
  fn turn_on(self) {}
  fn play(self, _clip: Clip) {}
  fn hold(self) {}
  fn drop_clips(self) {}
  fn set_muted(self, _is_muted: Bool) {}
  fn place_river(self, _level: F64, _side: F64) {}
}

pub fn clips_in(time: Duration) -> Int {
  before = Speaker.play.calls.size
  wait(time)
  Speaker.play.calls.size - before
}

// Until her body turns, this is 0 if she looks ahead, and 0.8 if she looks square to her left.
pub fn river_side() -> F64 {
  calls = Speaker.place_river.calls
  calls[calls.size - 1].args.side
}

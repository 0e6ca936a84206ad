// The swim that's on the screen, the view of it, and what one frame does to them.
import ./address
import ./camera { Camera, Screen }
import ./clicks { Pace }
import ./forest { Seed }
import ./hints/hints
import ./input
import ./sound/soundtrack
import ./sound/speaker { Speaker }
import ./swim { Swim }

pub var swim = Swim(address.seed() else random_seed())
pub var camera = Camera(@swim.dolphin, :steady)
var chosen_pace = Pace.steady

pub live pace = if input.is_buzzing { Pace.buzz } else { @chosen_pace }

pub fn random_seed() -> Seed { 1 + Random.below(99_999) }

pub fn choose_pace(choice: Pace) { @chosen_pace = choice }

// Nothing is left of the last swim, not even the echoes that were on their way.
pub fn reset(take fresh: Swim) {
  @swim = fresh
  @chosen_pace = :steady
  @camera = Camera(@swim.dolphin, :steady)
  Speaker.drop_clips()
}

// One frame behind the title.
pub fn idle(ms: u8) { @swim.look_around(ms) }

// One frame of the swim.
pub fn play(ms: u8, screen: Screen) {
  // All that happens in a frame is sounded in that frame, and nothing else is.
  claim Swim.advance.calls.size == 1 and soundtrack.play.calls.size == 1
  claim before soundtrack.play(sounded, _) {
    last Swim.advance returned events and identical(sounded, events)
  }

  look = input.pointer.map(pixel => @camera.look_toward(pixel, screen, @swim.dolphin)) else 0.0
  events = @swim.advance(ms, input.steering(look), @pace)
  soundtrack.play(events, @swim)
  @camera.follow(@swim.dolphin, @pace, F64(ms) / 1000.0)
  hints.show_any_due(@swim, ms)
}

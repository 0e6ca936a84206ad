// The page's state: the swim that's under way, and the view of it.
import ./camera { Camera, Screen }
import ./clicks { Pace }
import ./input
import ./swim { Swim }

pub var swim = Swim(1)
pub var camera = Camera(@swim.dolphin, :steady)

pub live pace = if input.is_buzzing { Pace.buzz } else { Pace.steady }

pub fn advance(ms: u8, screen: Screen) {
  look = input.pointer.map(pixel => @camera.look_toward(pixel, screen, @swim.dolphin)) else 0.0
  _ = @swim.advance(ms, input.steering(look), @pace)
  @camera.follow(@swim.dolphin, @pace, F64(ms) / 1000.0)
}

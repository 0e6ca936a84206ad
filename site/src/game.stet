// The page's state: the swim that's under way, and the view of it.
import router
import ./camera { Camera, Screen }
import ./clicks { Pace }
import ./dolphin { Steering }
import ./forest { Seed }
import ./input
import ./sound/soundtrack
import ./sound/speaker { Speaker }
import ./swim { Swim }

pub type Phase = title | swimming

pub var phase = Phase.title
pub var swim = Swim(seed_in_address() else random_seed())
pub var camera = Camera(@swim.dolphin, :steady)

pub live pace = if input.is_buzzing { Pace.buzz } else { Pace.steady }

fn seed_in_address() -> Seed? { Seed.of(try (try router.query("forest")).to_int()) }
fn random_seed() -> Seed { 1 + Random.below(99_999) }

// Starts a fresh swim through the present forest.
pub fn dive() {
  @swim = Swim.through(@swim.forest)
  @camera = Camera(@swim.dolphin, @pace)
  @phase = :swimming
  Speaker.turn_on()
}

pub fn advance(ms: u8, screen: Screen) {
  match @phase {
    // Behind the title, she looks from side to side by herself.
    :title =>
      _ = @swim.advance(ms, Steering { look: (F64(@swim.sonar.now) / 900.0).sin() }, :steady)
    :swimming => play(ms, screen)
  }
}

fn play(ms: u8, screen: Screen) {
  look = input.pointer.map(pixel => @camera.look_toward(pixel, screen, @swim.dolphin)) else 0.0
  events = @swim.advance(ms, input.steering(look), @pace)
  for event in events { soundtrack.play(event, @swim) }

  @camera.follow(@swim.dolphin, @pace, F64(ms) / 1000.0)
}

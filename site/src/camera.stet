// The view from above and behind her. It turns with her body, so that the left of the screen is her
// left, and it closes in as her clicks' reach gets shorter.
import math { pi }
import ./clicks { Pace }
import ./dolphin { Dolphin, easing }
import ./vector { Vector, turn_between }

// `heading` is the direction that's up the screen, and `span` is how far it shows that way.
pub data Camera { focus: Vector, heading: F64, span: F64 }

pub fn Camera.new(dolphin: Dolphin, pace: Pace) -> Camera {
  Camera { focus: dolphin.position, heading: dolphin.heading, span: span_for(pace) }
}

fn span_for(pace: Pace) -> F64 { F64(pace.reach) * 0.9 + 260.0 }

pub fn Camera.follow(edit self, dolphin: Dolphin, pace: Pace, seconds: F64) {
  @focus = dolphin.position
  @heading += (dolphin.heading - @heading) * easing(seconds, 3.0)
  @span += (span_for(pace) - @span) * easing(seconds, 2.5)
}

// The window's size in pixels, and the place in it where she's drawn.
pub data Screen { size: Vector, anchor: Vector }

pub fn Screen.new(size: Vector) -> Screen {
  Screen {
    size,
    anchor: Vector { x: size.x * 0.5, y: size.y * if size.x > size.y { 0.75 } else { 0.62 } },
  }
}

// Pixels to a centimeter.
pub fn Camera.scale(self, screen: Screen) -> F64 { screen.anchor.y / @span }

// How far the forest is turned when it's drawn.
pub fn Camera.rotation(self) -> F64 { -pi / 2.0 - @heading }

// The angle that her neck needs, for her head to point at this pixel.
pub fn Camera.look_toward(self, pixel: Vector, screen: Screen, dolphin: Dolphin) -> F64 {
  turn_between(dolphin.heading, (pixel - screen.anchor).angle() - @rotation())
}

test "a pointer up and to the right turns her head to the right, whichever way she swims" {
  dolphin = Dolphin { ..Dolphin(Vector {}), heading: each(0.0, 2.0, -9.0) }
  screen = Screen(Vector { x: 1000.0, y: 800.0 })
  look = Camera(dolphin, :slow).look_toward(Vector { x: 700.0, y: 400.0 }, screen, dolphin)
  expect look.is_near(pi / 4.0, 1e-9)
}

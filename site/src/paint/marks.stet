// Paints the mark that an echo leaves.
import browser
import math { pi }
import ../clicks { to_radians }
import ../sonar { Mark, mark_life_ms }
import ../vector { Vector }
import ./colors { ink_of }
import ./pen { Pen, fill_disc, fill_oval, stroke_line, stroke_ring }

// On the map, a mark is a plain dot that doesn't fade.
pub fn paint_remembered(pen: Pen, mark: Mark) {
  pen.fill_style = ink_of(mark.voice)
  for (radius, opacity) in [(26.0, 0.07), (9.0, 0.85)] {
    pen.global_alpha = opacity
    fill_disc(pen, mark.position(), radius)
  }
}

// A mark flares as it's heard and then fades. It's about as wide as its ray, so a far or a slow
// click leaves a coarse one, and each voice has its own shape as well as its own color.
pub fn paint(pen: Pen, mark: Mark, age_ms: F64) {
  position = mark.position()
  flare = (-age_ms / 260.0).exp()
  strength = 0.6 * (1.0 - age_ms / F64(mark_life_ms)) + 0.4 * flare
  size = 2.0 + F64(mark.distance) * to_radians(mark.click.pace.ray_spacing) * 0.5
  across = to_radians(Int(mark.click.facing) + mark.bearing) + pi / 2.0
  pen.fill_style = ink_of(mark.voice)
  if flare > 0.08 { paint_flare(pen, mark, size, flare) }
  pen.global_alpha = strength
  match mark.voice {
    :knock => fill_oval(pen, position, size, 0.8 + size * 0.3, across)
    :thud => fill_oval(pen, position, size * 1.2, 1.2 + size * 0.45, across)
    :hiss => fill_oval(
      pen,
      position,
      1.5 + size * 0.7,
      0.6 + size * 0.26,
      F64(mark.distance + mark.bearing),
    )
    :chirp => paint_chirp(pen, position, strength, flare)
  }
}

// A new mark has a halo, and a thread that leads back to where she heard it from.
fn paint_flare(pen: Pen, mark: Mark, size: F64, flare: F64) {
  position = mark.position()
  pen.global_alpha = 0.055 * flare
  for share in [1.7, 2.7] { fill_disc(pen, position, size * share) }

  pen.global_alpha = 0.013 * min(size, 10.0) * flare
  pen.stroke_style = ink_of(mark.voice)
  pen.line_width = size * 0.25
  stroke_line(pen, [mark.click.origin.vector(), position])
}

// A fish soon moves on, so its mark dims sooner than the others.
fn paint_chirp(pen: Pen, position: Vector, strength: F64, flare: F64) {
  pen.global_alpha = strength * strength
  fill_disc(pen, position, 3.0 + 5.0 * flare)
  pen.global_alpha = 0.7 * flare
  pen.stroke_style = ink_of(:chirp)
  pen.line_width = 1.5
  stroke_ring(pen, position, 42.0 - 34.0 * flare)
}

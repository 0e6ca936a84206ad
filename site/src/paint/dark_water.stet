// Paints what she knows as she swims: herself, her click and its marks. It's never given the
// forest, and a Sonar keeps its unheard echoes private.
import browser
import math { pi }
import ../camera { Camera, Screen }
import ../clicks { Click, half_beam, sound_speed, to_radians }
import ../dolphin { Dolphin }
import ../sonar { Mark, Sonar, mark_life_ms }
import ../things { Voice }
import ../vector { Vector, polar }
import ./boto
import ./pen { Pen, fill_disc, fill_glow, fill_oval, stroke_line, stroke_ring, trace_line }

const sound_rgb = "255 190 170"

table color_of(voice: Voice) -> Str {
  :knock => "#ffb055"
  :hiss  => "#6fe08a"
  :chirp => "#7fd8ff"
  :thud  => "#b08ae0"
}

// `wake` is the last stretch of her path.
pub fn paint(
  pen: Pen,
  screen: Screen,
  camera: Camera,
  dolphin: Dolphin,
  wake: [Vector],
  sonar: Sonar,
) {
  pen.clear_rect(0, 0, screen.size.x, screen.size.y)
  pen.save()
  pen.translate(screen.anchor.x, screen.anchor.y)
  pen.rotate(camera.rotation())
  pen.scale(camera.scale(screen), camera.scale(screen))
  pen.translate(-camera.focus.x, -camera.focus.y)

  fill_glow(pen, dolphin.spine[2], 420.0, "190 96 50", 0.3)
  if sonar.click is some(click) {
    paint_beam(pen, dolphin, F64(click.pace.reach))
    paint_wave(pen, click, sonar)
  }

  paint_wake(pen, wake)
  for mark in sonar.marks { paint_mark(pen, mark, F64(sonar.now - mark.heard_at())) }

  pen.global_alpha = 1
  boto.paint(pen, dolphin)
  pen.restore()
}

// Where her next click will go.
fn paint_beam(pen: Pen, dolphin: Dolphin, reach: F64) {
  (brow, spread) = (dolphin.brow(), to_radians(half_beam))
  light = pen.create_radial_gradient(brow.x, brow.y, 0, brow.x, brow.y, reach)
  light.add_color_stop(0, "rgb({sound_rgb} / 0.08)")
  light.add_color_stop(1, "rgb({sound_rgb} / 0.01)")
  pen.fill_style = light
  trace_line(pen, [brow])
  pen.arc(brow.x, brow.y, reach, dolphin.facing() - spread, dolphin.facing() + spread)
  pen.fill()
}

// The wave's front is as far off as the echoes that are arriving now. Each ray stops where its echo
// came from, which leaves a shadow behind whatever she hears.
fn paint_wave(pen: Pen, click: Click, sonar: Sonar) {
  (origin, reach) = (click.origin.vector(), F64(click.pace.reach))
  front = min(F64((sonar.now - click.sent_at) * sound_speed) / 2.0, reach)
  stops = Map.of(
    sonar.marks.filter(mark => mark.click.number == click.number),
    mark => (mark.bearing, F64(mark.distance)),
  )
  half_ray = to_radians(click.pace.ray_spacing) / 2.0
  trace_line(pen, [origin])
  for bearing in click.bearings() {
    angle = to_radians(Int(click.facing) + bearing)
    pen.arc(origin.x, origin.y, stops.get(bearing) else front, angle - half_ray, angle + half_ray)
  }

  // Faster clicks are fainter, so that a buzz doesn't flash.
  strength = (1.0 - (front / reach).powi(3)) * (0.04 + reach / 12_000.0)
  light = pen.create_radial_gradient(origin.x, origin.y, 0, origin.x, origin.y, front)
  for (place, share) in [(0.2, 0.0), (0.88, 0.45), (0.98, 1.0), (1.0, 0.0)] {
    light.add_color_stop(place, "rgb({sound_rgb} / {strength * share})")
  }

  pen.fill_style = light
  pen.fill()
}

fn paint_wake(pen: Pen, wake: [Vector]) {
  pen.fill_style = "#f2a0ae"
  for i, point in wake {
    pen.global_alpha = 0.25 * F64(i) / F64(wake.size)
    fill_disc(pen, point, 2.0)
  }
}

// A mark flares as it's heard and then fades. It's about as wide as its ray, so a far or a slow
// click leaves a coarse one, and each voice has its own shape as well as its own color.
fn paint_mark(pen: Pen, mark: Mark, age_ms: F64) {
  position = mark.position()
  flare = (-age_ms / 260.0).exp()
  strength = 0.6 * (1.0 - age_ms / F64(mark_life_ms)) + 0.4 * flare
  size = 2.0 + F64(mark.distance) * to_radians(mark.click.pace.ray_spacing) * 0.5
  across = to_radians(Int(mark.click.facing) + mark.bearing) + pi / 2.0
  pen.fill_style = color_of(mark.voice)
  if flare > 0.08 { paint_flare(pen, mark, size, flare) }
  pen.global_alpha = strength
  match mark.voice {
    :knock => fill_oval(pen, position, size, 0.8 + size * 0.3, across)
    :thud => fill_oval(pen, position, size * 1.2, 1.2 + size * 0.45, across)
    :hiss => fill_oval(
      pen,
      position,
      1.5 + size * 0.7,
      0.6 + size * 0.26,
      F64(mark.distance + mark.bearing),
    )
    :chirp => paint_chirp(pen, position, strength, flare)
  }
}

// A new mark has a halo, and a thread that leads back to where she heard it from.
fn paint_flare(pen: Pen, mark: Mark, size: F64, flare: F64) {
  position = mark.position()
  pen.global_alpha = 0.055 * flare
  for share in [1.7, 2.7] { fill_disc(pen, position, size * share) }

  pen.global_alpha = 0.013 * min(size, 10.0) * flare
  pen.stroke_style = color_of(mark.voice)
  pen.line_width = size * 0.25
  stroke_line(pen, [mark.click.origin.vector(), position])
}

// A fish soon moves on, so its mark dims sooner than the others.
fn paint_chirp(pen: Pen, position: Vector, strength: F64, flare: F64) {
  pen.global_alpha = strength * strength
  fill_disc(pen, position, 3.0 + 5.0 * flare)
  pen.global_alpha = 0.7 * flare
  pen.stroke_style = color_of(:chirp)
  pen.line_width = 1.5
  stroke_ring(pen, position, 42.0 - 34.0 * flare)
}

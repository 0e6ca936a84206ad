// Paints what she knows as she swims: herself, her click and its marks. It's never given the
// forest, and a Sonar keeps its unheard echoes private.
import browser
import ../camera { Camera, Screen }
import ../clicks { Click, Pace, half_beam, sound_speed, to_radians }
import ../dolphin { Dolphin }
import ../sonar { Sonar }
import ../vector { Vector, polar }
import ./boto
import ./marks
import ./pen { Pen, fill_disc, fill_glow, trace_line }

const sound_rgb = "255 190 170"

// `wake` is the last stretch of her path.
pub fn paint(
  pen: Pen,
  screen: Screen,
  camera: Camera,
  dolphin: Dolphin,
  wake: [Vector],
  sonar: Sonar,
) {
  pen.clear_rect(0, 0, screen.size.x, screen.size.y)
  pen.save()
  pen.translate(screen.anchor.x, screen.anchor.y)
  pen.rotate(camera.rotation())
  pen.scale(camera.scale(screen), camera.scale(screen))
  pen.translate(-camera.focus.x, -camera.focus.y)

  fill_glow(pen, dolphin.spine[2], 420.0, "190 96 50", 0.3)
  paint_beam(pen, dolphin, F64((sonar.click?.pace else Pace.steady).reach))
  if sonar.click is some(click) { paint_wave(pen, click, sonar) }
  paint_wake(pen, wake)
  for mark in sonar.marks { marks.paint(pen, mark, F64(sonar.now - mark.heard_at())) }

  pen.global_alpha = 1
  boto.paint(pen, dolphin)
  pen.restore()
}

// Where her next click will go.
fn paint_beam(pen: Pen, dolphin: Dolphin, reach: F64) {
  (brow, spread) = (dolphin.brow(), to_radians(half_beam))
  light = pen.create_radial_gradient(brow.x, brow.y, 0, brow.x, brow.y, reach)
  light.add_color_stop(0, "rgb({sound_rgb} / 0.08)")
  light.add_color_stop(1, "rgb({sound_rgb} / 0.01)")
  pen.fill_style = light
  trace_line(pen, [brow])
  pen.arc(brow.x, brow.y, reach, dolphin.facing() - spread, dolphin.facing() + spread)
  pen.fill()
}

// The wave's front is as far off as the echoes that are arriving now. Each ray stops where its echo
// came from, which leaves a shadow behind whatever she hears.
fn paint_wave(pen: Pen, click: Click, sonar: Sonar) {
  (origin, reach) = (click.origin.vector(), F64(click.pace.reach))
  front = min(F64((sonar.now - click.sent_at) * sound_speed) / 2.0, reach)
  stops = Map.of(
    sonar.marks.filter(mark => mark.click.number == click.number),
    mark => (mark.bearing, F64(mark.distance)),
  )
  half_ray = to_radians(click.pace.ray_spacing) / 2.0
  trace_line(pen, [origin])
  for bearing in click.bearings() {
    angle = to_radians(Int(click.facing) + bearing)
    pen.arc(origin.x, origin.y, stops.get(bearing) else front, angle - half_ray, angle + half_ray)
  }

  // Faster clicks are fainter, so that a buzz doesn't flash.
  strength = (1.0 - (front / reach).powi(3)) * (0.04 + reach / 12_000.0)
  light = pen.create_radial_gradient(origin.x, origin.y, 0, origin.x, origin.y, front)
  for (place, share) in [(0.2, 0.0), (0.88, 0.45), (0.98, 1.0), (1.0, 0.0)] {
    light.add_color_stop(place, "rgb({sound_rgb} / {strength * share})")
  }

  pen.fill_style = light
  pen.fill()
}

fn paint_wake(pen: Pen, wake: [Vector]) {
  pen.fill_style = "#f2a0ae"
  for i, point in wake {
    pen.global_alpha = 0.25 * F64(i) / F64(wake.size)
    fill_disc(pen, point, 2.0)
  }
}

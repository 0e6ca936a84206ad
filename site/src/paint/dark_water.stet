// Paints what she knows as she swims: herself, her click and its marks. It's never given the
// forest, an unheard echo or one that the murk hides.
import browser
import ../camera { Camera, Screen }
import ../clicks { Click, Pace, half_beam, sound_speed, to_radians }
import ../dolphin { Dolphin }
import ../swim { Sight }
import ../vector { Vector, polar }
import ./boto
import ./marks
import ./pen { Pen, fill_disc, fill_glow, trace_line }

const sound_rgb = "255 190 170"

// `wake` is the last stretch of her path.
pub fn paint(
  pen: Pen,
  screen: Screen,
  camera: Camera,
  dolphin: Dolphin,
  wake: [Vector],
  sight: Sight,
) {
  pen.clear_rect(0, 0, screen.size.x, screen.size.y)
  pen.save()
  pen.translate(screen.anchor.x, screen.anchor.y)
  pen.rotate(camera.rotation())
  pen.scale(camera.scale(screen), camera.scale(screen))
  pen.translate(-camera.focus.x, -camera.focus.y)

  fill_glow(pen, dolphin.spine[2], 420.0, "190 96 50", 0.3)
  paint_beam(pen, dolphin, F64((sight.click?.pace else Pace.steady).reach))
  if sight.limit is some(limit) { paint_limit(pen, dolphin, F64(limit), camera.scale(screen)) }
  if sight.click is some(click) { paint_wave(pen, click, sight) }
  paint_wake(pen, wake)
  for mark in sight.marks { marks.paint(pen, mark, F64(sight.now - mark.heard_at())) }

  pen.global_alpha = 1
  boto.paint(pen, dolphin)
  pen.restore()
}

// Where her next click will go.
fn paint_beam(pen: Pen, dolphin: Dolphin, reach: F64) {
  (brow, spread) = (dolphin.brow(), to_radians(half_beam))
  light = pen.create_radial_gradient(brow.x, brow.y, 0, brow.x, brow.y, reach)
  light.add_color_stop(0, "rgb({sound_rgb} / 0.08)")
  light.add_color_stop(1, "rgb({sound_rgb} / 0.01)")
  pen.fill_style = light
  trace_line(pen, [brow])
  pen.arc(brow.x, brow.y, reach, dolphin.facing() - spread, dolphin.facing() + spread)
  pen.fill()
}

// A dashed line across her beam, where marks stop. It's as thick on the screen at any `scale`.
fn paint_limit(pen: Pen, dolphin: Dolphin, limit: F64, scale: F64) {
  (brow, spread) = (dolphin.brow(), to_radians(half_beam))
  pen.save()
  pen.stroke_style = "rgb({sound_rgb} / 0.4)"
  pen.line_width = 1.5 / scale
  pen.set_line_dash([6.0 / scale, 6.0 / scale])
  pen.begin_path()
  pen.arc(brow.x, brow.y, limit, dolphin.facing() - spread, dolphin.facing() + spread)
  pen.stroke()
  pen.restore()
}

// The wave's front is as far off as the echoes that are arriving now. Each ray stops where its echo
// came from, which leaves a shadow behind whatever she hears. It fades out where marks stop, or
// its shadows would stand in for them.
fn paint_wave(pen: Pen, click: Click, sight: Sight) {
  (origin, reach) = (click.origin.vector(), F64(click.pace.reach))
  end = min(reach, F64(sight.limit else click.pace.reach))
  front = min(F64((sight.now - click.sent_at) * sound_speed) / 2.0, end)
  stops = Map.of(
    sight.marks.filter(mark => mark.click.number == click.number),
    mark => (mark.bearing, F64(mark.distance)),
  )
  half_ray = to_radians(click.pace.ray_spacing) / 2.0
  trace_line(pen, [origin])
  for bearing in click.bearings() {
    angle = to_radians(Int(click.facing) + bearing)
    pen.arc(origin.x, origin.y, stops.get(bearing) else front, angle - half_ray, angle + half_ray)
  }

  // Faster clicks are fainter, so that a buzz doesn't flash.
  strength = (1.0 - (front / end).powi(3)) * (0.04 + reach / 12_000.0)
  light = pen.create_radial_gradient(origin.x, origin.y, 0, origin.x, origin.y, front)
  for (place, share) in [(0.2, 0.0), (0.88, 0.45), (0.98, 1.0), (1.0, 0.0)] {
    light.add_color_stop(place, "rgb({sound_rgb} / {strength * share})")
  }

  pen.fill_style = light
  pen.fill()
}

fn paint_wake(pen: Pen, wake: [Vector]) {
  pen.fill_style = "#f2a0ae"
  for i, point in wake {
    pen.global_alpha = 0.25 * F64(i) / F64(wake.size)
    fill_disc(pen, point, 2.0)
  }
}

// Shapes that the other files in this folder share.
import browser
import math { tau }
import ../vector { Vector }

pub type Pen = CanvasRenderingContext2D

// Adds a circle to the current path.
pub fn add_disc(pen: Pen, center: Vector, radius: F64) {
  pen.move_to(center.x + radius, center.y)
  pen.arc(center.x, center.y, radius, 0, tau)
}

pub fn fill_disc(pen: Pen, center: Vector, radius: F64) {
  pen.begin_path()
  add_disc(pen, center, radius)
  pen.fill()
}

pub fn stroke_ring(pen: Pen, center: Vector, radius: F64) {
  pen.begin_path()
  add_disc(pen, center, radius)
  pen.stroke()
}

pub fn fill_oval(pen: Pen, center: Vector, half_length: F64, half_width: F64, angle: F64) {
  pen.begin_path()
  pen.ellipse(center.x, center.y, half_length, half_width, angle, 0, tau)
  pen.fill()
}

pub fn trace_line(pen: Pen, points: [Vector]) {
  pen.begin_path()
  for point in points { pen.line_to(point.x, point.y) }
}

pub fn stroke_line(pen: Pen, points: [Vector]) {
  trace_line(pen, points)
  pen.stroke()
}

// Fills a closed outline, with its corners rounded off.
pub fn fill_smooth(pen: Pen, corners: [Vector]) {
  var previous = corners.last() else return
  pen.begin_path()
  for i in 0..=corners.size {
    corner = corners[i % corners.size]
    middle = (previous + corner) / 2.0
    if i == 0 {
      pen.move_to(middle.x, middle.y)
    } else {
      pen.quadratic_curve_to(previous.x, previous.y, middle.x, middle.y)
    }

    previous = corner
  }

  pen.fill()
}

// A pool of light. `rgb` is a color's three numbers, as in "255 200 0".
pub fn fill_glow(pen: Pen, center: Vector, radius: F64, rgb: Str, strength: F64) {
  light = pen.create_radial_gradient(center.x, center.y, 0, center.x, center.y, radius)
  light.add_color_stop(0, "rgb({rgb} / {strength})")
  light.add_color_stop(0.45, "rgb({rgb} / {strength * 0.33})")
  light.add_color_stop(1, "rgb({rgb} / 0)")
  pen.fill_style = light
  fill_disc(pen, center, radius)
}

// Draws with the origin at `position`, and the x axis along `angle`.
pub fn placed(pen: Pen, position: Vector, angle: F64, draw: fn()) {
  pen.save()
  pen.translate(position.x, position.y)
  pen.rotate(angle)
  draw()
  pen.restore()
}

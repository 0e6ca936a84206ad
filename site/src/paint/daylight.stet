// Paints the whole forest at sunrise. Everything in the water is drawn from the very discs that her
// clicks met, and the light, the treetops and the river are scenery.
import browser
import math { tau }
import random { Rng }
import ../dolphin { Dolphin }
import ../forest { between }
import ../swim { Swim }
import ../things { Kind, Thing }
import ../vector { Vector, polar }
import ./boto
import ./pen { Pen, fill_disc, fill_glow, fill_oval, placed, stroke_line, stroke_ring, trace_line }

// The part of the world that the map shows.
pub const corner = Vector { x: -50.0, y: -50.0 }
pub const size = Vector { x: 10_340.0, y: 4700.0 }

// The direction of the sun, which is low over the river.
const sun = -0.35

pub fn paint(pen: Pen, swim: Swim) {
  // Nothing else draws what she hasn't heard.
  proved require swim.dolphin.position.x >= 9000.0

  var rng = random.new(swim.forest.seed)
  things = swim.forest.things
  trunks = of_kind(things, :trunk)
  paint_flood(pen, edit rng)
  paint_river(pen, edit rng)
  for trunk in trunks { paint_shadow(pen, trunk) }
  for trunk in trunks {
    paint_foliage(pen, edit rng, trunk.center.vector(), 60.0 + F64(trunk.radius) * 2.4, 0.3)
  }

  paint_wood(pen, of_kind(things, :log), "#6b4526", "#a3733f")
  paint_wood(pen, of_kind(things, :root), "#7d552e", "#b98b52")
  paint_wood(pen, trunks, "#8d6236", "#dcb578")
  for trunk in trunks { paint_rings(pen, trunk) }
  for leaf in of_kind(things, :leaf) { paint_leaf(pen, edit rng, leaf) }

  paint_land(pen, edit rng, of_kind(things, :bank))
  paint_animals(pen, swim)
}

fn of_kind(things: [Thing], kind: Kind) -> List<Thing> {
  things.filter(thing => thing.kind == kind)
}

// The flood is the color of strong tea, and dappled with sun.
fn paint_flood(pen: Pen, edit rng: Rng) {
  tea = pen.create_linear_gradient(0, 0, forest.length, 0)
  tea.add_color_stop(0, "#101a14")
  tea.add_color_stop(0.6, "#261d0e")
  tea.add_color_stop(1, "#4a2a10")
  pen.fill_style = tea
  pen.fill_rect(corner.x, corner.y, size.x, size.y)
  for _ in 0..70 {
    center = Vector { x: forest.length * rng.float().sqrt(), y: forest.width * rng.float() }
    fill_glow(pen, center, between(edit rng, 250.0, 800.0), "230 140 40", 0.16)
  }
}

// The river is pale with silt, and curls into the dark water along its edge.
fn paint_river(pen: Pen, edit rng: Rng) {
  far = corner + size
  pen.fill_style = "rgb(226 172 104 / 0.2)"
  for layer in 0..11 {
    trace_line(
      pen,
      current(forest.length - 40.0 + F64(layer) * 55.0, F64(layer) * 0.9)
        + [far, Vector { x: far.x, y: corner.y }],
    )
    pen.fill()
  }

  pen.stroke_style = "rgb(255 240 205 / 0.3)"
  for _ in 0..110 {
    (x, first) = (between(edit rng, forest.length + 150.0, far.x), rng.below(96))
    pen.line_width = between(edit rng, 3.0, 9.0)
    stroke_line(pen, current(x, x / 300.0)[first..first + 4 + rng.below(10)])
  }
}

// A wavy line down the whole map.
fn current(x: F64, phase: F64) -> List<Vector> {
  List.filled_by(110, i => {
    y = corner.y + F64(i) * 50.0
    Vector { x: x + 45.0 * (y / 330.0 + phase).sin() + 16.0 * (y / 130.0 - phase).sin(), y }
  })
}

fn paint_shadow(pen: Pen, trunk: Thing) {
  foot = trunk.center.vector()
  tip = foot - polar(sun, 200.0 + F64(trunk.radius) * 9.0)
  shade = pen.create_linear_gradient(foot.x, foot.y, tip.x, tip.y)
  shade.add_color_stop(0, "rgb(4 6 4 / 0.6)")
  shade.add_color_stop(1, "rgb(4 6 4 / 0)")
  pen.stroke_style = shade
  pen.line_width = trunk.radius * 2
  stroke_line(pen, [foot, tip])
}

// A treetop, which is yellower on its sunny side.
fn paint_foliage(pen: Pen, edit rng: Rng, center: Vector, radius: F64, opacity: F64) {
  for _ in 0..(radius * radius / 650.0).to_int_clamped() {
    (angle, share) = (tau * rng.float(), rng.float().sqrt())
    light = (angle - sun).cos() * share + rng.float()
    pen.fill_style = "hsl({128.0 - 26.0 * light} 45% {20.0 + 9.0 * light}% / {opacity})"
    fill_oval(
      pen,
      center + polar(angle, radius * share),
      between(edit rng, 26.0, 46.0),
      20.0,
      angle,
    )
  }
}

fn paint_wood(pen: Pen, discs: [Thing], bark: Str, heart: Str) {
  pen.fill_style = bark
  for disc in discs { fill_disc(pen, disc.center.vector(), F64(disc.radius)) }

  pen.fill_style = heart
  for disc in discs {
    radius = F64(disc.radius)
    fill_disc(pen, disc.center.vector() + polar(sun, radius * 0.15), radius * 0.72)
  }
}

fn paint_rings(pen: Pen, trunk: Thing) {
  center = trunk.center.vector() + polar(sun, F64(trunk.radius) * 0.15)
  pen.line_width = 3
  pen.stroke_style = "#b58a50"
  for radius in 6..trunk.radius * 2 / 3 by 11 { stroke_ring(pen, center, F64(radius)) }
}

fn paint_leaf(pen: Pen, edit rng: Rng, leaf: Thing) {
  radius = F64(leaf.radius)
  pen.fill_style = "hsl({between(edit rng, 85.0, 140.0)} 42% {between(edit rng, 38.0, 58.0)}%)"
  fill_oval(pen, leaf.center.vector(), radius * 1.5, radius * 0.8, tau * rng.float())
}

fn paint_land(pen: Pen, edit rng: Rng, mounds: [Thing]) {
  pen.fill_style = "#59432c"
  for mound in mounds { fill_disc(pen, mound.center.vector(), F64(mound.radius)) }

  pen.fill_style = "#10230f"
  for mound in mounds {
    fill_disc(pen, mound.center.vector(), F64(mound.radius) - 60.0)
  }

  for mound in mounds {
    paint_foliage(pen, edit rng, mound.center.vector(), F64(mound.radius) - 70.0, 0.9)
  }
}

// Two of her pod have come to meet her.
fn paint_animals(pen: Pen, swim: Swim) {
  pen.fill_style = "#bfe6f5"
  for fish in swim.fish {
    fill_oval(pen, fish.position, 24.0, 8.0, fish.velocity.angle())
  }

  for (x, y, angle) in [(330.0, -170.0, 2.4), (400.0, 130.0, 3.6)] {
    placed(
      pen,
      swim.dolphin.position + Vector { x, y },
      angle,
      () => paint_dolphin(pen, Dolphin(Vector {})),
    )
  }

  paint_dolphin(pen, swim.dolphin)
}

fn paint_dolphin(pen: Pen, dolphin: Dolphin) {
  fill_glow(pen, dolphin.spine[3], 260.0, "50 20 10", 0.55)
  boto.paint(pen, dolphin)
}

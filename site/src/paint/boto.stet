// Paints a boto, the Amazon's pink dolphin, as seen from above.
import browser
import math { pi }
import ../dolphin { Dolphin }
import ../vector { Vector, polar }
import ./pen { Pen, fill_disc, fill_oval, fill_smooth, placed }

// How far the joints of her head are from her neck, starting at the tip of her beak.
const head_joints = [72.0, 56.0, 39.0, 33.0, 19.0]

// Half her width at each joint of her head, and then of her spine.
const girths = [3.4, 3.5, 4.6, 12.0, 17.0, 18.0, 22.5, 25.0, 24.5, 22.0, 18.0, 13.5, 9.0, 6.0, 4.0]

// The right halves of her fins, each facing along x.
const flipper = [
  (8.0, 14.0), (4.0, 36.0), (-14.0, 56.0), (-36.0, 62.0), (-26.0, 42.0), (-14.0, 28.0),
  (-14.0, 14.0),
]

const fluke = [
  (14.0, -2.0), (6.0, 10.0), (-6.0, 28.0), (-26.0, 42.0), (-19.0, 20.0), (-19.0, 4.0),
  (-10.0, -3.0),
]

// She's painted several times, narrower and paler each time, which makes her look round.
const coats: List<(F64, Text)> = [
  (1.0, "#cf6f85"), (0.86, "#e5899b"), (0.68, "#f2a0ae"), (0.44, "#f9b7c0"),
]

pub fn paint(pen: Pen, dolphin: Dolphin) {
  spine = swaying_spine(dolphin)
  pen.fill_style = "#d67a8e"
  paint_fins(pen, spine, 1, flipper, 0.12 * (dolphin.stroke * 0.5).sin())
  paint_fins(pen, spine, spine.size - 1, fluke, 0.16 * dolphin.stroke.sin())
  body = head_joints.map(length => dolphin.position + polar(dolphin.facing(), length)) + spine
  for (share, color) in coats {
    pen.fill_style = color
    fill_smooth(pen, flank(body, share) + flank(body, -share).reversed())
  }

  // A boto has a low ridge where other dolphins have a fin.
  pen.fill_style = "#e08a9c"
  fill_oval(pen, spine[5], 27.0, 2.2, angle_at(spine, 5))
  placed(pen, dolphin.position, dolphin.facing(), () => paint_face(pen))
}

fn swaying_spine(dolphin: Dolphin) -> List<Vector> {
  List.filled_by(dolphin.spine.size, i => {
    sway = (dolphin.stroke - F64(i) * 0.5).sin() * F64(i * i) * 0.07
    dolphin.spine[i] + polar(angle_at(dolphin.spine, i) + pi / 2.0, sway)
  })
}

fn angle_at(spine: [Vector], joint: Int) -> F64 {
  (spine[max(joint - 1, 0)] - spine[min(joint + 1, spine.size - 1)]).angle()
}

// One side of her body. A negative `share` gives the left.
fn flank(body: [Vector], share: F64) -> List<Vector> {
  List.filled_by(body.size, i => body[i] + polar(angle_at(body, i) + pi / 2.0, girths[i] * share))
}

fn outline(half: [(F64, F64)], share: F64) -> List<Vector> {
  half.map(((x, y)) => Vector { x, y: y * share })
}

fn paint_fins(pen: Pen, spine: [Vector], joint: Int, fin: [(F64, F64)], sweep: F64) {
  for side in [1.0, -1.0] {
    placed(
      pen,
      spine[joint],
      angle_at(spine, joint) + sweep * side,
      () => fill_smooth(pen, outline(fin, side)),
    )
  }
}

fn paint_face(pen: Pen) {
  pen.fill_style = "#fdcdd2"
  fill_oval(pen, Vector { x: 24.0 }, 9.0, 7.0, 0.0)
  pen.fill_style = "#b85f76"
  fill_oval(pen, Vector { x: 10.0 }, 1.4, 3.2, 0.0)
  pen.fill_style = "#3b1822"
  for y in [-13.5, 13.5] { fill_disc(pen, Vector { x: 22.0, y }, 1.6) }
}

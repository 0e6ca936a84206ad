// Grows a flooded forest from a number. Two winding channels are laid out first, and nothing solid
// is planted in them, so there's always a way to the river.
import math { pi, tau }
import random { Rng }
import ./things { Kind, Thing }
import ./vector { Vector, polar }

// The main river begins at x = length.
pub const length = 9000.0
pub const width = 4600.0
pub const start = Vector { x: 700.0, y: 2300.0 }

pub const pool_radius = 230.0
const channel_radius = 95.0
const jam_places = [2200.0, 3700.0, 5200.0, 6700.0, 8100.0]

pub type Seed = Int where 1 <= it <= 99_999

// `pools` has the centers of the clearings where fish live. They lie along the channels.
pub type Forest {
  pub readonly seed: Seed,
  pub readonly things: List<Thing>,
  pub readonly channels: List<List<Vector>>,
  pub readonly pools: List<Vector>,
}
  // No wood comes within 95 cm of the points that mark out a channel, and she needs only 50.
  claim every thing in @things {
    if thing.kind is :trunk | :root | :log {
      every points in @channels {
        every point in points { not (thing.gap_to(point) < 95.0) }
      }
    }
  }

pub fn Forest.new(seed: Seed) -> Forest {
  var rng = random.new(seed)
  channels: List<List<Vector>> = [channel(edit rng), channel(edit rng)]
  var forest = Forest { seed, things: banks(edit rng), pools: pools(edit rng, channels), channels }
  for x in jam_places { forest.add_log_jam(edit rng, x) }
  for _ in 0..40 { forest.add_giant(edit rng, anywhere(edit rng)) }
  for _ in 0..800 {
    _ = forest.add_tree(anywhere(edit rng), 18.0 + 42.0 * rng.float().powi(2))
  }

  for _ in 0..36 { forest.add_bush(edit rng, anywhere(edit rng)) }

  forest
}

// A forest that's laid out by hand, with no channels, for tests.
pub fn Forest.of(take things: List<Thing>, take pools: List<Vector>, seed: Seed = 1) -> Forest {
  Forest { seed, things, channels: [], pools }
}

pub fn between(edit rng: Rng, low: F64, high: F64) -> F64 { low + (high - low) * rng.float() }

fn anywhere(edit rng: Rng) -> Vector {
  Vector { x: between(edit rng, 200.0, length - 150.0), y: between(edit rng, 0.0, width) }
}

// A line of closely spaced points, from the start to the river.
fn channel(edit rng: Rng) -> List<Vector> {
  var points = List<Vector>(), from = start
  while from.x < length + 200.0 {
    y = between(edit rng, max(from.y - 1100.0, 650.0), min(from.y + 1100.0, width - 650.0))
    for step in 0..40 {
      share = F64(step) / 40.0
      points.push(
        from + Vector { x: 950.0 * share, y: (y - from.y) * (1.0 - (pi * share).cos()) / 2.0 }
      )
    }

    from = Vector { x: from.x + 950.0, y }
  }

  points
}

// The first pool is within earshot of the start, and the rest take turns between the channels.
fn pools(edit rng: Rng, channels: [List<Vector>]) -> List<Vector> {
  var centers = List<Vector>()
  for i in 0..8 { centers.push(channels[i % 2][28 + i * 41 + rng.below(8)]) }

  centers
}

// Dry land closes in every side but the river's.
fn banks(edit rng: Rng) -> List<Thing> {
  claim every thing in result { thing.kind == :bank }

  (east, south) = (Vector { x: 1.0 }, Vector { y: 1.0 })
  shore(edit rng, Vector {}, east * length, south)
    + shore(edit rng, south * width, east * length, south * -1.0)
    + shore(edit rng, Vector {}, south * width, east)
}

fn shore(edit rng: Rng, from: Vector, along: Vector, toward_water: Vector) -> List<Thing> {
  claim every thing in result { thing.kind == :bank }

  phase = tau * rng.float()
  var mounds = List<Thing>()
  for step in 0..=40 {
    offset = along * (F64(step) / 40.0)
    bulge = 110.0 * (phase + offset.length() / 430.0).sin() - 130.0
    mounds.push(Thing(:bank, from + offset + toward_water * bulge, between(edit rng, 320.0, 400.0)))
  }

  mounds
}

// Whether a solid thing here would narrow a channel, a pool or the clearing where she starts.
fn Forest.is_in_the_way(self, thing: Thing) -> Bool {
  thing.gap_to(start) < 250.0
    or @pools.any(pool => thing.gap_to(pool) < pool_radius)
    or @channels.any(points => points.any(point => thing.gap_to(point) < channel_radius))
}

// Returns false if there's no room for it.
fn Forest.add_tree(edit self, center: Vector, radius: F64) -> Bool {
  trunk = Thing(:trunk, center, radius)
  if @is_in_the_way(trunk) or @things.any(other => other.gap_to(center) < radius + 15.0) {
    return false
  }

  @things.push(trunk)
  true
}

// A great tree, with buttress roots that spread out like fins.
fn Forest.add_giant(edit self, edit rng: Rng, center: Vector) {
  radius = between(edit rng, 65.0, 100.0)
  if not @add_tree(center, radius) { return }
  first_angle = tau * rng.float()
  for i in 0..5 {
    angle = first_angle + tau * F64(i) / 5.0 + between(edit rng, -0.3, 0.3)
    tip = center + polar(angle, radius * between(edit rng, 1.9, 2.7))
    for disc in limb(:root, center + polar(angle, radius), tip, 24.0, 8.0) {
      if @is_in_the_way(disc) { break }
      @things.push(disc)
    }
  }
}

// Fallen trees lie end to end from one bank to the other, with a few missing.
fn Forest.add_log_jam(edit self, edit rng: Rng, x: F64) {
  var from = Vector { x }
  while from.y < width {
    to = Vector {
      x: x + between(edit rng, -380.0, 380.0),
      y: from.y + between(edit rng, 380.0, 640.0),
    }

    if rng.chance(0.85) { @add_log(edit rng, from, to + (to - from).with_length(90.0)) }
    from = to
  }
}

// A log is broken where a channel crosses it, and leaves often hide the gap.
fn Forest.add_log(edit self, edit rng: Rng, from: Vector, to: Vector) {
  var gap = List<Vector>()
  for disc in limb(:log, from, to, 36.0, 22.0) {
    if @is_in_the_way(disc) { gap.push(disc.center.vector()) } else { @things.push(disc) }
  }

  if gap.get(gap.size / 2) is some(middle) and rng.chance(0.45) { @add_bush(edit rng, middle) }
}

fn Forest.add_bush(edit self, edit rng: Rng, center: Vector) {
  if center.distance_to(start) < 450.0 { return }
  spread = between(edit rng, 110.0, 170.0)
  for _ in 0..44 {
    position = center + polar(tau * rng.float(), spread * rng.float().sqrt())
    @things.push(Thing(:leaf, position, between(edit rng, 9.0, 16.0)))
  }
}

// A tapering row of discs that overlap, so that no sound slips between them.
fn limb(kind: Kind, from: Vector, to: Vector, first_radius: F64, last_radius: F64) -> List<Thing> {
  var discs = List<Thing>(), share = 0.0
  while share <= 1.0 {
    radius = first_radius + (last_radius - first_radius) * share
    discs.push(Thing(kind, from + (to - from) * share, radius))
    share += 0.6 * radius / from.distance_to(to)
  }

  discs
}

// Fish mill about in the pools, and dart away when she comes close.
import math { tau }
import ./dolphin { easing }
import ./forest { pool_radius }
import ./things { Point, Thing }
import ./vector { Vector, polar }

const radius = 16.0
const shoal_size = 3
const fright_range = 260.0

// `whim` is the way that it feels like going, which turns by `curl` each second.
pub data Fish { pool: Vector, position: Vector, velocity: Vector = Vector {}, whim: F64, curl: F64 }

pub fn shoal(pool: Vector) -> List<Fish> {
  List.filled_by(shoal_size, i => {
    angle = pool.y + tau * F64(i) / F64(shoal_size)
    Fish { pool, position: pool + polar(angle, 100.0), whim: angle, curl: 0.8 * F64(i) - 0.5 }
  })
}

pub fn Fish.thing(self) -> Thing {
  claim result.kind == :fish and result.center == Point.nearest(@position) and result.radius == 16

  Thing(:fish, @position, radius)
}

// It never leaves its pool, where nothing solid grows.
pub fn Fish.swim(edit self, seconds: F64, hunter: Vector) {
  @whim += @curl * seconds
  away = @position - hunter
  flight = away.with_length(260.0 * max(0.0, 1.0 - away.length() / fright_range))
  wanted = polar(@whim, 60.0) + (@pool - @position) * 0.3 + flight
  @velocity += (wanted - @velocity) * easing(seconds, 5.0)
  @position =
    @pool + (@position + @velocity * seconds - @pool).limited_to(pool_radius - radius - 2.0)
}

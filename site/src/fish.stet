// Fish mill about in the pools, and dart away when she comes close.
import math { tau }
import ./clicks { Echo }
import ./dolphin { easing }
import ./forest { pool_radius }
import ./things { Point, Thing }
import ./vector { Vector, polar }

const radius = 16.0
const shoal_size = 3
const fright_range = 260.0

// `whim` is the way that it feels like going, which turns by `curl` each second. It moves while
// an echo is on its way, so `at_click` has where it was at her latest click. `last_heard` is where
// its latest echo to reach her came from.
pub data Fish {
  pool: Vector,
  position: Vector,
  velocity: Vector = Vector {},
  whim: F64,
  curl: F64,
  at_click: Point? = none,
  last_heard: Point? = none,
}

pub fn shoal(pool: Vector) -> List<Fish> {
  List.filled_by(shoal_size, i => {
    angle = pool.y + tau * F64(i) / F64(shoal_size)
    Fish { pool, position: pool + polar(angle, 100.0), whim: angle, curl: 0.8 * F64(i) - 0.5 }
  })
}

pub fn Fish.thing(self) -> Thing {
  claim result.kind == :fish and result.center == Point.nearest(@position) and result.radius == 16

  Thing(:fish, @position, radius)
}

// It never leaves its pool, where nothing solid grows.
pub fn Fish.swim(edit self, seconds: F64, hunter: Vector) {
  @whim += @curl * seconds
  away = @position - hunter
  flight = away.with_length(260.0 * max(0.0, 1.0 - away.length() / fright_range))
  wanted = polar(@whim, 60.0) + (@pool - @position) * 0.3 + flight
  @velocity += (wanted - @velocity) * easing(seconds, 5.0)
  @position =
    @pool + (@position + @velocity * seconds - @pool).limited_to(pool_radius - radius - 2.0)
}

pub fn note_click(edit fish: [Fish]) {
  claim every i, one in fish {
    identical(one, Fish { ..(old fish)[i], at_click: one.thing().center })
  }

  for edit one in fish { one.at_click = one.thing().center }
}

// `echoes` are those of the latest click that have just arrived.
pub fn note_echoes(edit fish: [Fish], echoes: [Echo]) {
  // A fish that has answered is remembered where the click found it, and nothing else changes.
  claim every i, one in fish {
    before = (old fish)[i]
    has_answered = any echo in echoes {
      echo.source.kind == :fish and echo.source.center == before.at_click
    }

    identical(one, Fish {
      ..before,
      last_heard: if has_answered { before.at_click } else { before.last_heard },
    })
  }

  for edit one in fish {
    if echoes.any(echo => echo.source.kind == :fish and echo.source.center == one.at_click) {
      one.last_heard = one.at_click
    }
  }
}

// One click, and the echoes that it gets.
import ./rays { Distance, Ray, first_hit, misses, touches }
import ./things { Point, Thing }

// In centimeters a millisecond. That's 30 times slower than in a real river, so that a person can
// tell the echoes apart.
pub const sound_speed = 5

// Angles in this file are whole tenths of a degree. The beam spreads this far to each side.
pub const half_beam = 360

// How fast she clicks. She only listens until the next click, so a faster pace has a shorter reach,
// and in return its rays are closer together.
pub table Pace | label: Str | interval_ms: Int | reach: Distance | ray_spacing: Int {
  slow         | "Slow"     | 750              | 1800            | 24
  steady       | "Steady"   | 500              | 1200            | 12
  quick        | "Quick"    | 300              | 700             | 8
  buzz         | "Buzz"     | 170              | 400             | 6
}

// `facing` is the way that her head pointed.
pub data Click { number: Size, sent_at: Size, pace: Pace, origin: Point, facing: i32 }

// `bearing` is measured from the way that her head pointed, and is positive to her right.
pub data Echo { click: Click, bearing: Bearing, distance: Distance, source: Thing }

pub type Bearing = Int where -half_beam <= it <= half_beam

pub fn to_radians(tenths: Int) -> F64 { (F64(tenths) / 10.0).to_radians() }

pub fn to_tenths(radians: F64) -> i32 {
  i32((radians.to_degrees() * 10.0).round().floor_mod(3600.0).to_int_clamped(0, 3599))
}

// When she stops listening to this click, and may send another.
pub fn Click.ends_at(self) -> Int {
  claim result - @sent_at == @pace.interval_ms

  @sent_at + @pace.interval_ms
}

// The rays shift a little with each click, so that a second look fills the gaps of the first.
pub fn Click.bearings(self) -> List<Bearing> {
  // They fill a beam of 72°, and are as close together as the pace says.
  claim result.size * @pace.ray_spacing == 720
  claim every bearing in result { -360 <= bearing < 360 }
  claim every i, bearing in result { bearing == result[0] + i * @pace.ray_spacing }

  spacing = @pace.ray_spacing
  shift = @number * 5 % 8 * spacing / 8
  var bearings = List<Bearing>()
  var bearing = shift - half_beam
  while bearing < half_beam {
    invariant bearing == shift - half_beam + bearings.size * spacing

    bearings.push(bearing)
    bearing += spacing
  }

  bearings
}

pub fn Click.ray(self, bearing: Bearing) -> Ray { Ray(@origin, to_radians(Int(@facing) + bearing)) }

// The time that sound takes to go there and back, in milliseconds.
pub fn round_trip(distance: Distance) -> Int {
  claim result * sound_speed <= 2 * distance < (result + 1) * sound_speed

  2 * distance / sound_speed
}

pub fn Echo.arrives_at(self) -> Int {
  // At 50 m/s, each meter to the surface is 40 ms there and back.
  claim result - @click.sent_at == @distance * 40 / 100

  @click.sent_at + round_trip(@distance)
}

// The echo's bearing and distance lead to its source, which is really there, and nothing at all is
// in the way.
pub spec fn is_true_echo(echo: Echo, things: [Thing]) -> Bool {
  ray = echo.click.ray(echo.bearing)
  things.has(echo.source)
    and touches(ray, echo.distance, echo.source)
    and every thing in things { misses(ray, echo.distance, thing) }
}

pub fn Click.echoes(self, things: [Thing]) -> List<Echo> {
  claim every echo in result { echo.click == self and is_true_echo(echo, things) }
  claim every echo in result { echo.arrives_at() < @ends_at() }

  // Each echo is on one of the click's rays and within its reach, and no ray answers twice.
  claim every echo in result {
    @bearings().has(echo.bearing) and echo.distance <= @pace.reach
  }

  claim every later in 0..result.size {
    every earlier in 0..later { result[earlier].bearing < result[later].bearing }
  }

  // Silence can be trusted too. A ray that brings nothing back has only open water in reach.
  claim every bearing in @bearings() {
    (any echo in result { echo.bearing == bearing })
      or every thing in things { misses(@ray(bearing), @pace.reach + 1, thing) }
  }

  nearby = things.filter(thing => thing.is_near(@origin, @pace.reach))
  var echoes = List<Echo>()
  bearings = @bearings()
  for done, bearing in bearings {
    invariant every earlier in bearings[..done] {
      (any echo in echoes { echo.bearing == earlier })
        or every thing in things { misses(@ray(earlier), @pace.reach + 1, thing) }
    }

    ray = @ray(bearing)
    prove every thing in things {
      every distance in 0..=@pace.reach {
        if not thing.is_near(@origin, @pace.reach) { not touches(ray, distance, thing) }
      }
    } by {
      rays.only_near_things_are_touched(ray, distance, @pace.reach, thing)
    }

    hit = first_hit(ray, @pace.reach, nearby) else continue
    echoes.push(Echo { click: self, bearing, distance: hit.distance, source: hit.thing })
  }

  echoes
}

// Faster clicking gives finer detail over a shorter range.
claim every a: Pace {
  every b: Pace {
    if a.interval_ms < b.interval_ms { a.reach < b.reach and a.ray_spacing < b.ray_spacing }
  }
}

// This says without `is_true_echo` that a thing behind another returns nothing. No echo comes from
// beyond a point where its ray is in something.
pub proof fn nothing_is_heard_through(click: Click, things: [Thing], screen: Thing, at: Distance) {
  require things.has(screen)
  claim every echo in click.echoes(things) {
    if touches(click.ray(echo.bearing), at, screen) { echo.distance <= at }
  }
}

// What the browser keeps between visits, and the only ways in which that changes.
import json { Json }
import ./forest { Seed }
import ./journey { Journey }
import ./swim { Swim }

// `best` is the lowest total of any completed journey, in seconds.
pub type Kept { pub readonly journey: Journey? = none, pub readonly best: Size? = none }
  claim if @journey is some(journey) { journey.times.size < 5 }
  // The best total is never lost, and never gets worse.
  claim every method {
    if (old @best) is some(before) { @best is some(after) and after <= before }
  }

pub Kept is Json

pub fn Kept.new() -> Kept { Kept {} }

pub data WouldLose { journey: Journey }

// `given_up` is the journey that the player has agreed to lose. Another tab may have gone on with
// it since, and then that isn't enough.
pub fn Kept.begin(edit self, first: Seed, given_up: Journey?) {
  claim fails
    == ((old @journey) is some(journey) and journey.times.size > 0 and given_up != journey)
  claim if fails { identical(self, old self) }
  claim if succeeds {
    @journey is some(journey) and journey.first == first and journey.times.is_empty()
  }

  claim @best == old @best

  if @journey is some(journey) and not journey.times.is_empty() and given_up != journey {
    fail WouldLose { journey }
  }

  @journey = Journey(first)
}

// If the swim finishes the leg that the kept journey awaits, this returns the journey with that
// leg.
pub fn Kept.finish_leg(edit self, swim: Swim) -> Journey? {
  claim (result is not none) == ((old @journey) is some(before) and before.is_advanced_by(swim))
  claim if result is none { identical(self, old self) }
  claim if result is some(after) {
    (old @journey) is some(before) and after.is_one_leg_past(before, swim)
  }

  // A completed journey leaves only the best total.
  claim if result is some(after) {
    if after.times.size < 5 {
      @journey == after and @best == old @best
    } else {
      @journey is none and @best == min(after.total(), (old @best) else after.total())
    }
  }

  var journey = try @journey
  if not journey.finish_leg(swim) { return none }
  if journey.leg() is none {
    @best = min(journey.total(), @best else journey.total())
    @journey = none
  } else {
    @journey = journey
  }

  journey
}

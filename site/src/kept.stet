// What the browser keeps between visits, and the only ways in which that changes.
import json { Json }
import ./forest { Seed }
import ./journey { Journey }
import ./swim { Swim }

// `best` is the lowest total of any completed journey, in seconds.
pub type Kept { pub readonly journey: Journey? = none, pub readonly best: Size? = none }
  claim if @journey is some(journey) { journey.times.size < 5 }
  // The best total is never lost, and never gets worse.
  claim every method {
    if (old @best) is some(before) { @best is some(after) and after <= before }
  }

pub Kept is Json

pub fn Kept.new() -> Kept { Kept {} }

pub data WouldLose { journey: Journey }

// `given_up` is the journey that the player has agreed to lose. Another tab may have gone on with
// it since, and then that isn't enough.
pub fn Kept.begin(edit self, first: Seed, given_up: Journey?) {
  claim fails
    == ((old @journey) is some(journey) and journey.times.size > 0 and given_up != journey)
  claim if fails { identical(self, old self) }
  claim if succeeds {
    @journey is some(journey) and journey.first == first and journey.times.is_empty()
  }

  claim @best == old @best

  if @journey is some(journey) and not journey.times.is_empty() and given_up != journey {
    fail WouldLose { journey }
  }

  @journey = Journey(first)
}

// If the swim finishes the leg that the kept journey awaits, this returns the journey with that
// leg.
pub fn Kept.finish_leg(edit self, swim: Swim) -> Journey? {
  claim (result is not none) == ((old @journey) is some(before) and before.is_advanced_by(swim))
  claim if result is none { identical(self, old self) }
  claim if result is some(after) {
    (old @journey) is some(before) and after.is_one_leg_past(before, swim)
  }

  // A completed journey leaves only the best total.
  claim if result is some(after) {
    if after.times.size < 5 {
      @journey == after and @best == old @best
    } else {
      @journey is none and @best == min(after.total(), (old @best) else after.total())
    }
  }

  var journey = try @journey
  if not journey.finish_leg(swim) { return none }
  if journey.leg() is none {
    @best = min(journey.total(), @best else journey.total())
    @journey = none
  } else {
    @journey = journey
  }

  journey
}

// A save that the browser refused: what it held then, and what this tab wanted it to hold.
pub data RefusedSave { held: Kept, wanted: Kept }

// Makes a refused save again, over whatever other tabs have saved since.
pub fn Kept.retry(edit self, refused: RefusedSave) {
  spec is_untouched = (old @journey) == refused.held.journey
  claim if is_untouched { @journey == refused.wanted.journey }

  // No leg that another tab has saved is lost or changed.
  claim if not is_untouched and (old @journey) is some(theirs) {
    every leg, time in theirs.times {
      @journey is some(after) and after.first == theirs.first and after.times.get(leg) == time
    }
  }

  // This tab's legs are saved too, unless the kept journey is another one with a finished leg, or
  // this one may have been completed.
  claim if refused.wanted.journey is some(ours) {
    spec is_taken =
      (old @journey) is some(theirs) and theirs.first != ours.first and theirs.times.size > 0
    spec is_over = (old @journey) is none
      and (old @best) is not none
      and refused.held.journey?.first == ours.first
    spec saved_legs = (old @journey)?.times.size else 0
    if not is_taken and not is_over {
      @journey is some(after)
        and after.first == ours.first
        and after.times.size >= ours.times.size
        and every leg in saved_legs..ours.times.size { after.times[leg] == ours.times[leg] }
    }
  }

  claim if refused.wanted.best is some(total) {
    @best == min(total, (old @best) else total)
  } else {
    @best == old @best
  }

  had_best = @best is not none
  if refused.wanted.best is some(total) { @best = min(total, @best else total) }
  if @journey == refused.held.journey {
    @journey = refused.wanted.journey
    return
  }

  ours = refused.wanted.journey else return
  if edit @journey is some(theirs) {
    if theirs.first == ours.first {
      theirs.catch_up(ours)
    } else if theirs.times.is_empty() {
      theirs = ours
    }
  } else {
    // A journey that's completed leaves a best total, and storage that's cleared leaves nothing.
    is_completed = had_best and refused.held.journey?.first == ours.first
    if not is_completed { @journey = ours }
  }
}

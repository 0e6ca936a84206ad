// The journey that this tab is swimming. It's usually the kept one, which saves.stet has, but
// another tab may take that further or replace it. This tab then goes on with its own.
import widgets/dialog
import ./forest { Seed }
import ./journey { Journey }
import ./saves
import ./swim { Swim }

var own_journey: Journey? = none
var was_leg_passed_over = false

// What she has finished, once she has reached the river.
pub type Finished = free_swim | leg_of(Journey) | all_of(Journey)

pub live finished: Finished = match @own_journey {
  none => :free_swim
  some(journey) if journey.leg() is none => :all_of(journey)
  some(journey) => :leg_of(journey)
}

pub fn take_up(take journey: Journey) { @own_journey = journey }
pub fn leave() { @own_journey = none }

// Keeps a new journey, and first asks if that would lose a finished leg. It returns false if the
// player would rather keep the old one.
pub fn try_to_begin(first: Seed) -> Bool {
  // Another tab may finish a leg while the question is open, and then it's asked again.
  var given_up: Journey? = none
  while saves.begin(first, given_up) is :would_lose(at_stake) {
    is_agreed = await dialog.confirm(
      "Begin another journey?",
      detail: "The one under way would be lost, with {at_stake.times.size.with_noun("finished leg", "finished legs")}.",
      accept: "Begin again",
      decline: "Keep it",
      is_destructive: true,
    )
    if not is_agreed { return false }
    given_up = at_stake
  }

  true
}

pub fn finish_leg(swim: Swim) {
  outcome = saves.finish_leg(swim)
  @was_leg_passed_over = outcome is :passed_over
  match outcome {
    // The kept journey may have other times for the earlier legs, and those are what count.
    :added_to(kept) => @own_journey = kept
    :passed_over => if edit @own_journey is some(journey) { _ = journey.finish_leg(swim) }
  }
}

// If the leg that she has just finished wasn't saved, this says why.
pub view UnsavedLegNotice() {
  if @was_leg_passed_over {
    <saves.Notice text="This leg wasn't saved, as the kept journey has changed."/>
  } else {
    <saves.RefusedSaveNotice/>
  }
}

// Which screen the page is on, and every way from one to another.
import widgets/dialog
import ./address
import ./camera { Screen }
import ./forest { Forest }
import ./hints/hints
import ./input
import ./journey { Journey }
import ./saves
import ./scene
import ./sound/soundtrack
import ./sound/speaker { Speaker }
import ./swim { Swim }

pub type Phase = title | swimming | paused | arrived | resting

pub var phase = Phase.title

// The journey that this tab is swimming. Another tab may have taken the kept one further, and then
// a leg that she finishes here is passed over.
pub var journey: Journey? = none
pub var is_passed_over = false

// Starts a free swim through the present forest.
pub fn dive() { start(Swim.through(scene.swim.forest)) }

pub fn dive_into_new_forest() { start(Swim(scene.random_seed())) }
pub fn start_over() { start(Swim.through(scene.swim.forest, leg: scene.swim.leg)) }

pub action begin_journey() {
  skip if running

  // Another tab may finish a leg while the question is open, and then it's asked again.
  first = scene.swim.forest.seed
  var given_up: Journey? = none
  while saves.begin(first, given_up) is some(at_stake) {
    is_agreed = await dialog.confirm(
      "Begin another journey?",
      detail: "The one under way would be lost, with {at_stake.times.size.with_noun("finished leg", "finished legs")}.",
      accept: "Begin again",
      decline: "Keep it",
      is_destructive: true,
    )
    if not is_agreed { return }
    given_up = at_stake
  }

  swim_on(Journey(first))
}

// Starts the leg that this journey awaits.
pub fn swim_on(take next: Journey) {
  leg = next.leg() else panic("the journey is complete")
  start(Swim.through(Forest(next.seed()), leg: leg))
  @journey = next
}

fn start(take fresh: Swim) {
  scene.reset(fresh)
  hints.start_swim()
  address.set_seed(scene.swim.forest.seed)
  resume()
}

pub fn pause() {
  if @phase != :swimming { return }
  @phase = :paused
  input.release_all()
  Speaker.hold()
}

pub fn resume() {
  @phase = :swimming
  Speaker.turn_on()
}

// A key that's let go in another window is never reported, and she'd swim on by herself.
task pause_when_away {
  loop {
    await Window.wait_for(["blur", "visibilitychange"])
    pause()
  }
}

pub fn advance(ms: u8, screen: Screen) {
  match @phase {
    :title => scene.idle(ms)
    :swimming => {
      scene.play(ms, screen)

      // She has arrived even if that took the last of her strength.
      if scene.swim.has_arrived() { arrive() } else if scene.swim.is_spent() { end_swim(:resting) }
    }
    :paused | :arrived | :resting => {}
  }
}

fn arrive() {
  if scene.swim.leg is not none { finish_leg() }
  soundtrack.celebrate()
  end_swim(:arrived)
}

// The kept journey may have other times than this tab's for earlier legs, and those are what count.
fn finish_leg() {
  kept = saves.finish_leg(scene.swim)
  @is_passed_over = kept is none
  if kept is not none {
    @journey = kept
  } else if edit @journey is some(journey) {
    _ = journey.finish_leg(scene.swim)
  }
}

pub fn return_to_title() {
  scene.reset(Swim.through(scene.swim.forest))
  @journey = none
  end_swim(:title)

  // The river has to die away now, or a pause would hold it until a sample is played.
  Speaker.turn_on()
}

// Every way to an end screen or the title goes through here.
fn end_swim(next: Phase) {
  @phase = next
  hints.dismiss()
  soundtrack.hush_river()

  // The way to the title is through a pause or an end screen, which has let go of the controls. A
  // stick that has moved since then stays tilted, which is a known fault in README.md.
  if next != :title { input.release_all() }
}

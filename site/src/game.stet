// Which screen the page is on, and every way from one to another.
import ./address
import ./camera { Screen }
import ./forest { Forest }
import ./hints/hints
import ./input
import ./journey { Journey }
import ./progress
import ./scene
import ./sound/soundtrack
import ./sound/speaker { Speaker }
import ./swim { Swim }

pub type Phase = title | swimming | paused | arrived | resting

pub var phase = Phase.title

// Starts a free swim through the present forest.
pub fn dive() { start(Swim.through(scene.swim.forest)) }

pub fn dive_into_new_forest() { start(Swim(scene.random_seed())) }
pub fn start_over() { start(Swim.through(scene.swim.forest, leg: scene.swim.leg)) }

pub action begin_journey() {
  skip if running

  first = scene.swim.forest.seed
  if await progress.try_to_begin(first) { swim_on(Journey(first)) }
}

// Starts the leg that this journey awaits.
pub fn swim_on(take next: Journey) {
  leg = next.leg() else panic("the journey is complete")
  start(Swim.through(Forest(next.seed()), leg: leg))
  progress.take_up(next)
}

fn start(take fresh: Swim) {
  scene.reset(fresh)
  hints.start_swim()
  address.set_seed(scene.swim.forest.seed)
  resume()
}

pub fn pause() {
  if @phase != :swimming { return }
  @phase = :paused
  input.release_all()
  Speaker.hold()
}

pub fn resume() {
  @phase = :swimming
  Speaker.turn_on()
}

// A key that's let go in another window is never reported, and she'd swim on by herself.
task pause_when_away {
  loop {
    await Window.wait_for(["blur", "visibilitychange"])
    pause()
  }
}

pub fn advance(ms: u8, screen: Screen) {
  match @phase {
    :title => scene.idle(ms)
    :swimming => {
      scene.play(ms, screen)

      // She has arrived even if that took the last of her strength.
      if scene.swim.has_arrived() { arrive() } else if scene.swim.is_spent() { end_swim(:resting) }
    }
    :paused | :arrived | :resting => {}
  }
}

fn arrive() {
  if scene.swim.leg is not none { progress.finish_leg(scene.swim) }
  soundtrack.celebrate()
  end_swim(:arrived)
}

pub fn return_to_title() {
  scene.reset(Swim.through(scene.swim.forest))
  progress.leave()
  end_swim(:title)

  // The river has to die away now, or a pause would hold it until a sample is played.
  Speaker.turn_on()
}

// Every way to an end screen or the title goes through here.
fn end_swim(next: Phase) {
  @phase = next
  hints.dismiss()
  soundtrack.hush_river()

  // The way to the title is through a pause or an end screen, which has let go of the controls. A
  // stick that has moved since then stays tilted, which is a known fault in README.md.
  if next != :title { input.release_all() }
}

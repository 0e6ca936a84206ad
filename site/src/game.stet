// The page's state: the swim that's under way, and the view of it.
import router
import widgets/dialog
import ./camera { Camera, Screen }
import ./clicks { Pace }
import ./forest { Forest, Seed }
import ./hints/hints
import ./input
import ./journey { Journey }
import ./saves
import ./sound/soundtrack
import ./sound/speaker { Speaker }
import ./swim { Swim }

pub type Phase = title | swimming | paused | arrived | resting

pub var phase = Phase.title
pub var swim = Swim(seed_in_address() else random_seed())
pub var camera = Camera(@swim.dolphin, :steady)
pub var is_muted = false
var chosen_pace = Pace.steady

// The journey that this tab is swimming. Another tab may have taken the kept one further, and then
// a leg that she finishes here is passed over.
pub var journey: Journey? = none
pub var is_passed_over = false

pub live pace = if input.is_buzzing { Pace.buzz } else { @chosen_pace }

fn seed_in_address() -> Seed? { Seed.of(try (try router.query("forest")).to_int()) }
fn random_seed() -> Seed { 1 + Random.below(99_999) }

// Starts a free swim through the present forest.
pub fn dive() { start(Swim.through(@swim.forest)) }

pub fn dive_into_new_forest() { start(Swim(random_seed())) }
pub fn start_over() { start(Swim.through(@swim.forest, leg: @swim.leg)) }

pub action begin_journey() {
  skip if running

  // Another tab may finish a leg while the question is open, and then it's asked again.
  first = @swim.forest.seed
  var given_up: Journey? = none
  while saves.begin(first, given_up) is some(at_stake) {
    is_agreed = await dialog.confirm(
      "Begin another journey?",
      detail: "The one under way would be lost, with {at_stake.times.size.with_noun("finished leg", "finished legs")}.",
      accept: "Begin again",
      decline: "Keep it",
      is_destructive: true,
    )
    if not is_agreed { return }
    given_up = at_stake
  }

  swim_on(Journey(first))
}

// Starts the leg that this journey awaits.
pub fn swim_on(take next: Journey) {
  leg = next.leg() else panic("the journey is complete")
  start(Swim.through(Forest(next.seed()), leg: leg))
  @journey = next
}

// The forest's number goes in the address, for sharing.
fn start(take fresh: Swim) {
  reset(fresh)
  hints.start_swim()
  router.replace("?forest={@swim.forest.seed}")
  resume()
}

fn reset(take fresh: Swim) {
  @swim = fresh
  @chosen_pace = :steady
  @camera = Camera(@swim.dolphin, :steady)
  Speaker.drop_clips()
}

pub fn return_to_title() {
  hints.dismiss()
  reset(Swim.through(@swim.forest))
  @journey = none
  @phase = :title

  // The river has to die away now, or a pause would hold it until a sample is played.
  soundtrack.hush_river()
  Speaker.turn_on()
}

pub fn pause() {
  if @phase != :swimming { return }
  @phase = :paused
  input.release_all()
  Speaker.hold()
}

pub fn resume() {
  @phase = :swimming
  Speaker.turn_on()
}

// A key that's let go in another window is never reported, and she'd swim on by herself.
task pause_when_away {
  loop {
    await Window.wait_for(["blur", "visibilitychange"])
    pause()
  }
}

pub fn choose_pace(choice: Pace) { @chosen_pace = choice }

pub fn toggle_sound() {
  @is_muted = not @is_muted
  Speaker.set_muted(@is_muted)
}

pub fn advance(ms: u8, screen: Screen) {
  match @phase {
    :title => @swim.look_around(ms)
    :swimming => {
      play(ms, screen)
      if @swim.has_arrived() { arrive() } else if @swim.is_spent() { rest() }
    }
    :paused | :arrived | :resting => {}
  }
}

fn play(ms: u8, screen: Screen) {
  // All that happens in a frame is sounded in that frame, and nothing else is.
  claim Swim.advance.calls.size == 1 and soundtrack.play.calls.size == 1
  claim before soundtrack.play(sounded, _) {
    last Swim.advance returned events and identical(sounded, events)
  }

  look = input.pointer.map(pixel => @camera.look_toward(pixel, screen, @swim.dolphin)) else 0.0
  events = @swim.advance(ms, input.steering(look), @pace)
  soundtrack.play(events, @swim)
  @camera.follow(@swim.dolphin, @pace, F64(ms) / 1000.0)
  hints.show_any_due(@swim, ms)
}

fn arrive() {
  if @swim.leg is not none { finish_leg() }
  @phase = :arrived
  hints.dismiss()
  input.release_all()
  soundtrack.celebrate()
}

// The kept journey may have other times than this tab's for earlier legs, and those are what count.
fn finish_leg() {
  kept = saves.finish_leg(@swim)
  @is_passed_over = kept is none
  if kept is not none {
    @journey = kept
  } else if edit @journey is some(journey) {
    _ = journey.finish_leg(@swim)
  }
}

fn rest() {
  @phase = :resting
  hints.dismiss()
  input.release_all()
  soundtrack.hush_river()
}

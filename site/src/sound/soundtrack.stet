// Decides what's heard as things happen, and whether the sound is on.
import ../clicks { Click }
import ../forest
import ../swim { Event, Swim }
import ../things { Kind, Point, Thing }
import ./mix { Clip }
import ./speaker { Speaker }
import ./synth { Orchestra }

var orchestra = Orchestra()
pub var is_muted = false

pub fn toggle_mute() {
  @is_muted = not @is_muted
  Speaker.set_muted(@is_muted)
}

pub fn play(events: [Event], swim: Swim) {
  claim play_one.calls.size == events.size
  claim every event in events { play_one(event, _) called }

  for event in events { play_one(event, swim) }
}

fn play_one(event: Event, swim: Swim) {
  // A click is played once, mixed with all of its own echoes and no others.
  claim Speaker.play.calls.size == 1
  claim before Speaker.play(clip) {
    match event {
      :clicked(echoes) => identical(clip, mix.click_with(echoes, @orchestra))
      :caught => identical(clip, Clip.centered(synth.gulp()))
      :bumped => identical(clip, Clip.centered(synth.bump()))
      :heartbeat => identical(clip, Clip.centered(synth.heartbeat()))
    }
  }

  match event {
    :clicked(echoes) => Speaker.play(mix.click_with(echoes, @orchestra))
    :caught => Speaker.play(Clip.centered(synth.gulp()))
    :bumped => Speaker.play(Clip.centered(synth.bump()))
    :heartbeat => Speaker.play(Clip.centered(synth.heartbeat()))
  }

  // The river's rumble grows as she nears it, and is loudest when she faces it.
  facing = swim.dolphin.facing()
  nearness = 0.25 + 0.75 * (swim.dolphin.position.x / forest.length).powi(2)
  Speaker.place_river(nearness * (0.7 + 0.3 * facing.cos()), -0.8 * facing.sin())
}

// Plays one click, with a thing of this kind four meters off to the left and another twice as far
// to the right.
pub fn demonstrate(kind: Kind) {
  click = Click { number: 0, sent_at: 0, pace: :steady, origin: Point { x: 0, y: 0 }, facing: 0 }
  things = [Point { x: 380, y: -200 }, Point { x: 730, y: 390 }].map(center => Thing {
    kind,
    center,
    radius: 30,
  })

  Speaker.turn_on()
  Speaker.play(mix.click_with(click.echoes(things), @orchestra))
}

pub fn celebrate() { Speaker.play(Clip.centered(synth.sunrise())) }
pub fn hush_river() { Speaker.place_river(0.0, 0.0) }

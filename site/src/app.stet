// Swim a river dolphin through a flooded forest, by ear.
import browser
import widgets/dialog { ConfirmDialog }
import ./arrival { Arrival, Rest }
import ./commands
import ./game
import ./hints/hints { Hints }
import ./hud { Hud }
import ./input
import ./paint/colors { color_of }
import ./pause { PauseMenu }
import ./presses/first_second
import ./presses/taps
import ./progress
import ./saves
import ./scene
import ./sonar
import ./sound/soundtrack
import ./sound/speaker { Speaker, WebAudio }
import ./swim
import ./title { Title }
import ./water { Water }

with Speaker = WebAudio {}

// No other code can play a clip, which might be taken for an echo.
claim never uses Speaker.play except [soundtrack.play, soundtrack.demonstrate, soundtrack.celebrate]
claim never uses soundtrack.play except [scene.play]

// Only a click can leave marks. Swim.advance reports each one, and scene.play sounds what it
// reports.
claim never uses sonar.Sonar.send except [swim.Swim.advance]
claim never uses swim.Swim.advance except [scene.play]

// What's kept only changes by the rules in kept.stet, and only the code that asks may begin a
// journey.
claim never uses Storage.set except [saves.begin, saves.finish_leg]
claim never uses saves.begin except [progress.try_to_begin]

view Page() {
  <main
    class="dark"
    style.--fish="{color_of(:chirp)}"
    on.keydown={handle_swim_key(event)}
    on.keyup={input.release_key(event)}
    on.mount={
      first_second.listen(element)
      taps.listen(element)
    }
  >
    <Water/>
    match game.phase {
      :title => <Title/>
      :swimming | :paused => <Hud/>
      :arrived => <Arrival/>
      :resting => <Rest/>
    }
    if game.phase == :paused { <PauseMenu/> }
    <ConfirmDialog/>
    <Hints/>
  </main>
}

fn handle_swim_key(event: KeyEvent) {
  if game.phase != :swimming { return }
  input.hold_key(event)
  commands.run_for(event)
}

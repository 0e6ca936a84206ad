// Swim a river dolphin through a flooded forest, by ear.
import ./game
import ./input
import ./sound/speaker { Speaker, WebAudio }
import ./title { Title }
import ./water { Water }

with Speaker = WebAudio {}

view Page() {
  <main
    class="dark"
    on.keydown={if game.phase == :swimming { input.press(event) }}
    on.keyup={input.release(event)}
  >
    <Water/>
    if game.phase == :title { <Title/> }
  </main>
}

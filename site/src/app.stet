// Swim a river dolphin through a flooded forest, by ear.
import widgets/toasts { ToastList }
import ./arrival { Arrival }
import ./commands
import ./game
import ./hud { Hud }
import ./input
import ./pause { PauseMenu }
import ./sound/speaker { Speaker, WebAudio }
import ./title { Title }
import ./water { Water }

with Speaker = WebAudio {}

view Page() {
  <main class="dark" on.keydown={press(event)} on.keyup={input.release(event)}>
    <Water/>
    match game.phase {
      :title => <Title/>
      :swimming | :paused => <Hud/>
      :arrived => <Arrival/>
    }
    if game.phase == :paused { <PauseMenu/> }
    <ToastList/>
  </main>
}

fn press(event: KeyEvent) {
  if game.phase != :swimming { return }
  input.press(event)
  commands.press(event)
}

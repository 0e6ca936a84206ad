// Swim a river dolphin through a flooded forest, by ear.
import ./input
import ./water { Water }

view Page() {
  <main class="dark" on.keydown={input.press(event)} on.keyup={input.release(event)}>
    <Water/>
  </main>
}

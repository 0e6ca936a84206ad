// The menu that shows while the swim is paused.
import widgets/dialog { Dialog }
import widgets/shortcuts
import ./commands
import ./game
import ./scene

pub view PauseMenu() {
  <Dialog
    class="pause"
    aria-label="Paused"
    on.close={game.resume()}
    on.keydown={handle_menu_key(event)}
  >
    <h2>"Coming up for air"</h2>
    <div class="help">
      <p>
        "Swim with W, A, S and D, or the arrow keys. Turn her head with the pointer, or with Q and E. Hold Space for a buzz."
      </p>
      <shortcuts.Sheet commands={commands.all}/>
    </div>
    <div class="row">
      <button class="primary" autofocus on.click={game.resume()}>"Swim on"</button>
      <button on.click={game.start_over()}>"Start over"</button>
      if scene.swim.leg is none {
        <button on.click={game.dive_into_new_forest()}>"New forest"</button>
      }
      <button on.click={game.return_to_title()}>"Back to the title"</button>
    </div>
  </Dialog>
}

fn handle_menu_key(event: KeyEvent) {
  // A key that's still held from the swim would close the menu as soon as it repeats.
  if event.repeat and event.key is "Escape" | " " { event.prevent_default() }

  // Escape is left to the dialog, which it closes.
  if event.key != "Escape" { commands.run_for(event) }
}

// The menu that shows while the swim is paused.
import widgets/dialog { Dialog }
import widgets/shortcuts
import ./commands
import ./game

pub view PauseMenu() {
  <Dialog aria-label="Paused" on.close={game.resume()}>
    <h2>"Coming up for air"</h2>
    <p>
      "Swim with W, A, S and D, or the arrow keys. Turn her head with the pointer, or with Q and E. Hold Space for a buzz."
    </p>
    <shortcuts.Sheet commands={commands.all}/>
    <div class="row">
      <button class="primary" autofocus on.click={game.resume()}>"Swim on"</button>
      <button on.click={game.dive()}>"Start over"</button>
      <button on.click={game.dive_into_new_forest()}>"New forest"</button>
    </div>
  </Dialog>
}

// The last screen, where the forest is revealed.
import ./game
import ./map { ForestMap }

pub view Arrival() {
  <section class="arrival">
    <header>
      // The heading takes the focus, so that a key that's still held can't press a button.
      <h1 tabindex="-1" autofocus>"She found the river"</h1>
    </header>
    <div class="map"><ForestMap/></div>
    <footer>
      <div class="row">
        <button on.click={game.dive()}>"Swim it again"</button>
        <button class="primary" on.click={game.dive_into_new_forest()}>"New forest"</button>
      </div>
    </footer>
  </section>
}

// The screens that end a swim. The forest is only revealed if she has reached the river.
import browser
import widgets/tabs
import widgets/toasts
import ./game
import ./map { ForestMap, Layer }

pub view Arrival() {
  var shown = Layer.forest

  <section class="arrival">
    <header>
      // The heading takes the focus, so that a key that's still held can't press a button.
      <h1 tabindex="-1" autofocus>"She found the river"</h1>
      <tabs.Tabs
        id="layers"
        aria-label="What the map shows"
        items={Layer.all}
        selected={@shown}
        on.select={@shown = value}
      >
        view label(layer) { {layer.label} }
      </tabs.Tabs>
    </header>
    <tabs.Panel id="layers" class="map"><ForestMap shown={@shown}/></tabs.Panel>
    <footer>
      <Figures/>
      <div class="row">
        <button class="ghost" on.click={game.return_to_title()}>"Back to the title"</button>
        <button class="ghost" on.click={await share()}>"Share this forest"</button>
        <button on.click={game.dive()}>"Swim it again"</button>
        <button class="primary" on.click={game.dive_into_new_forest()}>"New forest"</button>
      </div>
    </footer>
  </section>
}

pub view Rest() {
  <section class="arrival resting">
    <header>
      <h1 tabindex="-1" autofocus>"She needs to rest"</h1>
      <p>"Her strength ran out " <b>"{game.swim.meters_to_river()} m"</b> " from the river."</p>
    </header>
    <div class="map"><ForestMap shown={:heard}/></div>
    <footer>
      <p>"The map has her path, and what she heard."</p>
      <div class="row">
        <button class="ghost" on.click={game.return_to_title()}>"Back to the title"</button>
        <button class="primary" on.click={game.start_over()}>"Try again"</button>
      </div>
    </footer>
  </section>
}

view Figures() {
  live trees = game.swim.forest.things.count(thing => thing.kind == :trunk)
  live caught = game.swim.journal.catches.size

  <dl>
    <div><dt>"Time"</dt><dd>{clock(game.swim.sonar.now)}</dd></div>
    <div><dt>"Clicks"</dt><dd>{game.swim.sonar.clicks_sent().with_commas()}</dd></div>
    <div><dt>"Trees heard"</dt><dd>"{game.swim.journal.trees_heard.size} of {@trees}"</dd></div>
    <div class="swum">
      <dt>"Path"</dt><dd>"{game.swim.journal.meters_swum().to_fixed(0)} m"</dd>
    </div>
    <div class="fish">
      <dt>"Fish caught"</dt><dd>"{@caught} of {@caught + game.swim.fish.size}"</dd>
    </div>
    <div class="bumps"><dt>"Bumps"</dt><dd>{game.swim.journal.bumps.size}</dd></div>
  </dl>
}

fn clock(ms: Size) -> Text { "{ms / 60_000}:{(ms / 1000 % 60).zero_pad(2)}" }

fn share() {
  if await Clipboard.write(window.location.href) {
    toasts.show("A link to this forest has been copied.")
  } else {
    toasts.show("This browser wouldn't copy the link. It's the one in the address bar.")
  }
}

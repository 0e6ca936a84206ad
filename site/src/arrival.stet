// The screens that end a swim. The forest is only revealed if she has reached the river.
import browser
import widgets/tabs
import widgets/toasts
import ./game
import ./journey { Journey }
import ./map { ForestMap, Layer }
import ./progress
import ./saves
import ./scene

pub view Arrival() {
  match progress.finished {
    :free_swim => <EndOfFreeSwim/>
    :leg_of(journey) => <EndOfLeg journey={journey}/>
    :all_of(journey) => <EndOfJourney journey={journey}/>
  }
}

view EndOfFreeSwim() {
  <Sunrise heading="She found the river">
    <Figures/>
    <div class="row">
      <button class="ghost" on.click={game.return_to_title()}>"Back to the title"</button>
      <button class="ghost" on.click={await share()}>"Share this forest"</button>
      <button on.click={game.dive()}>"Swim it again"</button>
      <button class="primary" on.click={game.dive_into_new_forest()}>"New forest"</button>
    </div>
  </Sunrise>
}

view EndOfLeg(journey: Journey) {
  <Sunrise heading="She found the river">
    <progress.UnsavedLegNotice/>
    <Figures/>
    <div class="row">
      <button class="ghost" on.click={game.return_to_title()}>"Back to the title"</button>
      <button class="ghost" on.click={await share()}>"Share this forest"</button>
      <button class="primary" on.click={game.swim_on(journey)}>"Next forest"</button>
    </div>
  </Sunrise>
}

view EndOfJourney(journey: Journey) {
  <Sunrise heading="Her journey is over">
    <progress.UnsavedLegNotice/>
    <Times journey={journey}/>
    <div class="row">
      <button class="primary" on.click={game.return_to_title()}>"Back to the title"</button>
    </div>
  </Sunrise>
}

// The map of the whole forest, with `children` below it.
view Sunrise(heading: Str, children: view()) {
  var shown = Layer.forest

  <section class="arrival">
    <header>
      // The heading takes the focus, so that a key that's still held can't press a button.
      <h1 tabindex="-1" autofocus>{heading}</h1>
      <tabs.Tabs
        id="layers"
        aria-label="What the map shows"
        items={Layer.all}
        selected={@shown}
        on.select={@shown = value}
      >
        view label(layer) { {layer.label} }
      </tabs.Tabs>
    </header>
    <tabs.Panel id="layers" class="map"><ForestMap shown={@shown}/></tabs.Panel>
    <footer>children()</footer>
  </section>
}

pub view Rest() {
  <section class="arrival resting">
    <header>
      <h1 tabindex="-1" autofocus>"She needs to rest"</h1>
      <p>"Her strength ran out " <b>"{scene.swim.meters_to_river()} m"</b> " from the river."</p>
    </header>
    <div class="map"><ForestMap shown={:heard}/></div>
    <footer>
      <p>"The map has her path, and what she heard."</p>
      <div class="row">
        <button class="ghost" on.click={game.return_to_title()}>"Back to the title"</button>
        <button class="primary" on.click={game.start_over()}>"Try again"</button>
      </div>
    </footer>
  </section>
}

view Figures() {
  live trees = scene.swim.forest.things.count(thing => thing.kind == :trunk)
  live caught = scene.swim.journal.catches.size

  <dl>
    <div><dt>"Time"</dt><dd>{clock(scene.swim.sonar.now / 1000)}</dd></div>
    <div><dt>"Clicks"</dt><dd>{scene.swim.sonar.clicks_sent().with_commas()}</dd></div>
    <div><dt>"Trees heard"</dt><dd>"{scene.swim.journal.trees_heard.size} of {@trees}"</dd></div>
    <div class="swum">
      <dt>"Path"</dt><dd>"{scene.swim.journal.meters_swum().to_fixed(0)} m"</dd>
    </div>
    <div class="fish">
      <dt>"Fish caught"</dt><dd>"{@caught} of {@caught + scene.swim.fish.size}"</dd>
    </div>
    <div class="bumps"><dt>"Bumps"</dt><dd>{scene.swim.journal.bumps.size}</dd></div>
  </dl>
}

view Times(journey: Journey) {
  <dl class="times">
    for i, time in journey.times key i {
      <div><dt>"Leg {i + 1}"</dt><dd>{clock(time)}</dd></div>
    }
    <div class="total"><dt>"Total"</dt><dd>{clock(journey.total())}</dd></div>
    if saves.best is some(best) { <div><dt>"Best"</dt><dd>{clock(best)}</dd></div> }
  </dl>
}

fn clock(seconds: Size) -> Text { "{seconds / 60}:{(seconds % 60).zero_pad(2)}" }

fn share() {
  if await Clipboard.write(window.location.href) {
    toasts.show("A link to this forest has been copied.")
  } else {
    toasts.show("This browser wouldn't copy the link. It's the one in the address bar.")
  }
}

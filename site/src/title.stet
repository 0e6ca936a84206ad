// The first screen, which teaches the sounds and the controls.
import icons { Icon }
import ./game
import ./leg { Leg }
import ./paint/colors { color_of }
import ./saves
import ./sound/soundtrack
import ./things { Kind }

pub view Title() {
  // An Enter that's still held from "Back to the title" would dive straight in again.
  <section class="title" on.keydown.enter={if event.repeat { event.prevent_default() }}>
    <h1>"Clicks " <i>"in the"</i> " Flooded Forest"</h1>
    <p class="lead">
      "The Amazon has risen into the trees, and the water is too dark to see through. Find the main river by ear."
    </p>
    <div class="voices" role="group" aria-label="Hear each echo">
      <Sample kind={:trunk} name="Trunks knock" advice="Go around"/>
      <Sample kind={:leaf} name="Leaves hiss" advice="Push through"/>
      <Sample kind={:fish} name="Fish chirp" advice="Give chase"/>
      <Sample kind={:bank} name="Mud thuds" advice="Turn back"/>
    </div>
    <p class="how for-touch">"Swim with the stick, and touch the water to turn her head."</p>
    <p class="how for-keys">
      "Swim with "
      <kbd>"W"</kbd> <kbd>"A"</kbd> <kbd>"S"</kbd> <kbd>"D"</kbd>
      " or the arrow keys, and turn her head with the pointer."
    </p>
    <div class="starts">
      <saves.RefusedSaveNotice/>
      if saves.kept_journey is some(journey) and journey.leg() is some(leg) {
        <button class="start" on.click={game.swim_on(journey)}>
          "Continue: leg {leg.number} of {Leg.all.size}"
        </button>
      }
      <div class="row">
        <button class="primary start" autofocus on.click={game.dive()}>"Dive in"</button>
        <button class="start" on.click={game.begin_journey()}>"Begin a journey"</button>
      </div>
      <div class="row">
        if soundtrack.is_muted {
          <button class="ghost" on.click={soundtrack.toggle_mute()}>
            <Icon name={icons.volume_x}/>"Unmute"
          </button>
        } else {
          <small><Icon name={icons.headphones}/>" Best with headphones"</small>
        }
      </div>
    </div>
  </section>
}

view Sample(kind: Kind, name: Str, advice: Str) {
  <button
    class="plain sample"
    style.color="{color_of(kind.voice)}"
    aria-label={name}
    on.click={soundtrack.demonstrate(kind)}
  >
    <Icon name={icons.volume_2}/>
    <span>{name} <small>{advice}</small></span>
  </button>
}

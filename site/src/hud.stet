// The figures and buttons round the edge of the water.
import icons { Icon }
import viewport
import widgets/tooltips { Tooltips }
import ./arrow { Arrow }
import ./camera { Screen }
import ./clicks { Pace }
import ./game
import ./leg { Leg, Strength }
import ./paint/colors { color_of }
import ./saves
import ./scene
import ./sound/soundtrack
import ./stick { Stick }
import ./vector { Vector }

// The arrow keeps this many centimeters to the right of her neck, clear of her beak and her tail.
const arrow_gap = 110.0

pub view Hud() {
  live meters = scene.swim.meters_to_river()
  live caught = scene.swim.journal.catches.size
  live bumps = scene.swim.journal.bumps.size
  live compass = (-scene.camera.heading).to_degrees().round()
  live sound_label = if soundtrack.is_muted { "Unmute" } else { "Mute" }

  // A new key replaces the element, which plays its glow again.
  if @caught > 0 {
    <div class="glow catching" style.--tint="{color_of(:chirp).with_alpha(56)}" key={@caught}></div>
  }
  if @bumps > 0 { <div class="glow bumping" key={@bumps}></div> }
  if Arrow.of(scene.swim) is some(arrow) { <FishArrow arrow={arrow}/> }
  <div class="hud">
    <p class="caught">
      <Icon name={icons.fish_symbol}/> <b>{@caught}</b> <span class="wide-only">" caught"</span>
    </p>
    <p class="river">
      <span class="compass" style.rotate="{@compass}deg"><Icon name={icons.navigation_2}/></span>
      <b>"{@meters} m"</b> " to the river"
    </p>
    <div class="buttons">
      <button
        class="ghost icon"
        aria-label={@sound_label}
        data-tip={@sound_label}
        data-tip-keys="M"
        on.click={soundtrack.toggle_mute()}
      >
        <Icon name={if soundtrack.is_muted { icons.volume_x } else { icons.volume_2 }}/>
      </button>
      <button
        class="ghost icon"
        aria-label="Pause"
        data-tip="Pause"
        data-tip-keys="Esc"
        on.click={game.pause()}
      >
        <Icon name={icons.pause}/>
      </button>
    </div>
    if scene.swim.leg is some(leg) and scene.swim.strength is some(strength) {
      <Gauge leg={leg} strength={strength}/>
    }
    <Paces/>
  </div>
  <Stick/>
  <Tooltips/>
}

view Gauge(leg: Leg, strength: Strength) {
  <div class="gauge" class.low={strength.is_low()}>
    <p class="strength">
      <Icon name={if strength.is_low() { icons.heart_pulse } else { icons.heart }}/>
      <progress aria-label="Strength" max={strength.full_ms} value={strength.left_ms}></progress>
      <b>"{strength.seconds()} s"</b>
    </p>
    <p class="leg">"Leg {leg.number} of {Leg.all.size} · Marks stop at {leg.mark_limit / 100} m"</p>
    <saves.RefusedSaveNotice/>
  </div>
}

view FishArrow(arrow: Arrow) {
  screen = Screen(Vector { x: F64(viewport.width), y: F64(viewport.height) })
  left = (screen.anchor.x + arrow_gap * scene.camera.scale(screen)).round()
  degrees = vector.turn_between(scene.camera.heading, arrow.angle).to_degrees().round()

  <p
    class="fish-arrow"
    style.color="{color_of(:chirp)}"
    style.left="{left}px"
    style.top="{screen.anchor.y}px"
  >
    <span class="needle" style.rotate="{degrees}deg"><Icon name={icons.arrow_up}/></span>
    "Fish {arrow.meters} m"
  </p>
}

view Paces() {
  <div class="paces" role="group" aria-label="How fast she clicks, and how far she hears">
    <span class="wide-only">"Click rate and reach"</span>
    for pace in Pace.all {
      <button
        class="plain"
        aria-label={pace.label}
        aria-pressed={pace == scene.pace}
        on.click={scene.choose_pace(pace)}
      >
        <kbd class="for-keys">{Int(pace) + 1}</kbd>
        <b>{pace.label}</b>
        <small>"{pace.reach / 100} m"</small>
      </button>
    }
  </div>
}

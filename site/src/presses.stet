// Which touches press a button.
import browser
import ./vector { Vector }

// A finger that goes further than this many pixels is scrolling, or has thought better of it.
const tap_reach = 15.0

// Where each finger that's down landed.
var landings = Map<Int, Vector>()

// A browser makes no click of a tap while another finger is down. So the page makes the click
// itself, for every button, whether it's ours or a widget's.
pub fn click_on_taps(page: HTMLElement) {
  page.on_touchstart(event => land(event), passive: true)
  page.on_touchend(event => lift(event))
}

fn place_of(touch: Touch) -> Vector { Vector { x: touch.client_x, y: touch.client_y } }

fn land(event: TouchEvent) {
  down = event.touches.map(touch => touch.identifier)
  @landings.retain((finger, _) => down.has(finger))
  for touch in event.changed_touches { @landings[touch.identifier] = place_of(touch) }
}

fn lift(event: TouchEvent) {
  for touch in event.changed_touches {
    landing = @landings.swap_remove(touch.identifier) else continue
    button = touch.target.as<Element>()?.closest("button") else continue

    // In the thick of a swim, a finger that slides is still meant as a press.
    if landing.distance_to(place_of(touch)) > tap_reach and not button.matches(".hud *") {
      continue
    }

    if button.matches(":has(:modal) :not(:modal *)") { continue }
    event.prevent_default()
    press(button)
  }
}

action press(button: HTMLElement) {
  overlap if running

  await button.click()
}

// Makes the click of each tap on a button, since a browser makes none while another finger is down.
import browser
import ../vector { Vector }
import ./first_second

// A finger that goes further than this many pixels is scrolling, or has thought better of it.
const tap_reach = 15.0

// This matches whatever is outside a dialog while one is open. The browser keeps its own clicks
// from getting there, but not the page's, so a finger from before the dialog would press through
// it.
const behind_a_dialog = ":has(:modal) :not(:modal *)"

// Where each finger landed, for those that may still make a tap.
var landings = Map<Int, Vector>()

// These hear every touch before anything on the page does, whether it's ours or a widget's.
pub fn listen(page: HTMLElement) {
  page.on_touchstart(event => note_landings(event), capture: true)
  page.on_touchend(event => click_tapped_buttons(event), capture: true)
}

fn note_landings(event: TouchEvent) {
  // No end is heard of a touch whose element has gone, and its number is used again.
  down = event.touches.map(touch => touch.identifier)
  new = event.changed_touches.map(touch => touch.identifier)
  @landings.retain((finger, _) => down.has(finger) and not new.has(finger))

  // A finger that lands too early on an end screen makes no tap, however late it lifts.
  if first_second.is_running { return }
  for touch in event.changed_touches { @landings[touch.identifier] = place_of(touch) }
}

fn click_tapped_buttons(event: TouchEvent) {
  for touch in event.changed_touches {
    landing = @landings.swap_remove(touch.identifier) else continue
    button = touch.target.as<Element>()?.closest("button") else continue

    // In the thick of a swim, a finger that slides is still meant as a press.
    if landing.distance_to(place_of(touch)) > tap_reach and not button.matches(".hud *") {
      continue
    }

    if button.matches(behind_a_dialog) { continue }

    // Otherwise the browser would click it too, if this is the only finger.
    event.prevent_default()
    click(button)
  }
}

fn place_of(touch: Touch) -> Vector { Vector { x: touch.client_x, y: touch.client_y } }

action click(button: HTMLElement) {
  overlap if running

  await button.click()
}

// Which presses of a finger or the mouse count.
import browser
import ./game
import ./vector { Vector }

// A finger that goes further than this many pixels is scrolling, or has thought better of it.
const tap_reach = 15.0

// The pointers whose presses count, and where each such finger landed.
var pointers = Set<Int>()
var landings = Map<Int, Vector>()

var is_too_soon = false
var ignores_click = false

// A press that begins before an end screen has shown for a second may be meant for the swim.
task first_second {
  run while game.phase is :arrived | :resting

  on_exit(() => @is_too_soon = false)
  @is_too_soon = true
  @pointers = Set()

  // The map may be slow to paint, and nothing shows until it has been.
  await next_draw()
  await sleep(1s)
  @is_too_soon = false
}

// These hear every press before anything on the page does, whether it's ours or a widget's.
pub fn listen(page: HTMLElement) {
  page.on_pointerdown(event => begin(event, event.pointer_id), capture: true)
  page.on_pointerup(
    event => @ignores_click = not @pointers.swap_remove(event.pointer_id),
    capture: true,
  )
  page.on_click(event => vet_click(event), capture: true)
  page.on_dblclick(event => vet_click(event), capture: true)
  page.on_touchstart(event => land(event), capture: true)
  page.on_touchend(event => lift(event), capture: true)
}

fn ignore(event: Event) {
  event.stop_propagation()
  if event.cancelable { event.prevent_default() }
}

fn begin(event: Event, pointer: Int) {
  @ignores_click = @is_too_soon
  if @is_too_soon { ignore(event) } else { @pointers.add(pointer) }
}

// A click that's made by a key, or by `lift`, has a count of 0.
fn vet_click(event: MouseEvent) {
  if event.detail > 0 and (@is_too_soon or @ignores_click) { ignore(event) }
}

fn place_of(touch: Touch) -> Vector { Vector { x: touch.client_x, y: touch.client_y } }

fn land(event: TouchEvent) {
  // No end is heard of a touch whose element has gone, and its number is used again.
  down = event.touches.map(touch => touch.identifier)
  new = event.changed_touches.map(touch => touch.identifier)
  @landings.retain((finger, _) => down.has(finger) and not new.has(finger))
  if @is_too_soon { return ignore(event) }
  for touch in event.changed_touches { @landings[touch.identifier] = place_of(touch) }
}

// A browser makes no click of a tap while another finger is down, so the page makes it.
fn lift(event: TouchEvent) {
  for touch in event.changed_touches {
    landing = @landings.swap_remove(touch.identifier) else continue
    button = touch.target.as<Element>()?.closest("button") else continue

    // In the thick of a swim, a finger that slides is still meant as a press.
    if landing.distance_to(place_of(touch)) > tap_reach and not button.matches(".hud *") {
      continue
    }

    if button.matches(":has(:modal) :not(:modal *)") { continue }
    event.prevent_default()
    press(button)
  }
}

action press(button: HTMLElement) {
  overlap if running

  await button.click()
}

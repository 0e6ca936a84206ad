// Ignores any press, by finger or mouse, that begins before an end screen has shown for a second.
// It may have been meant for the swim, and would throw away the map.
import browser
import ../game

pub var is_running = false

// The fingers and the mouse that are down, and that weren't put down too early.
var timely_pointers = Set<Int>()

// A click doesn't say when its press began, so this has that for the pointer that was last put down
// or lifted.
var was_last_press_early = false

task count_off {
  run while game.phase is :arrived | :resting

  on_exit(() => @is_running = false)
  @is_running = true

  // Any that's down already was put down during the swim.
  @timely_pointers = Set()

  // The map may be slow to paint, and nothing shows until it has been.
  await next_draw()
  await sleep(1s)
  @is_running = false
}

// These hear every press before anything on the page does, whether it's ours or a widget's.
pub fn listen(page: HTMLElement) {
  page.on_pointerdown(event => note_down(event, event.pointer_id), capture: true)
  page.on_pointerup(event => note_up(event.pointer_id), capture: true)
  page.on_touchstart(event => if @is_running { ignore(event) }, capture: true)
  page.on_click(event => ignore_if_early(event), capture: true)
  page.on_dblclick(event => ignore_if_early(event), capture: true)
}

fn note_down(event: Event, pointer: Int) {
  @was_last_press_early = @is_running
  if @is_running { ignore(event) } else { @timely_pointers.add(pointer) }
}

fn note_up(pointer: Int) {
  @was_last_press_early = not @timely_pointers.swap_remove(pointer)
}

// A click that's made by a key, or by taps.stet, has a count of 0, and is never too early.
fn ignore_if_early(click: MouseEvent) {
  if click.detail > 0 and (@is_running or @was_last_press_early) { ignore(click) }
}

fn ignore(event: Event) {
  event.stop_propagation()
  if event.cancelable { event.prevent_default() }
}

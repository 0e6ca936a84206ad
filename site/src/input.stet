// The keys that are held, and where the pointer and the thumb stick are.
import ./dolphin { Steering, widest_look }
import ./vector { Vector }

type Control = forward | backward | left | right | look_left | look_right | buzz

// Keys go by their place on the keyboard, so that they work in any layout and with Caps Lock on.
table control_of(code: Str) -> Control? {
  "KeyW" or "ArrowUp"    => :forward
  "KeyS" or "ArrowDown"  => :backward
  "KeyA" or "ArrowLeft"  => :left
  "KeyD" or "ArrowRight" => :right
  "KeyQ"                 => :look_left
  "KeyE"                 => :look_right
  "Space"                => :buzz
  else                   => none
}

var held_keys = Map<Text, Control>()
pub var pointer: Vector? = none
pub var stick = Vector {}

pub live is_buzzing = is_held(:buzz)

pub fn hold_key(event: KeyEvent) {
  // A Mac doesn't report keys that are let go while Command is down.
  if event.meta { release_all() }
  if event.ctrl or event.meta or event.alt { return }
  control = control_of(event.code) else return
  @held_keys[event.code] = control
  event.prevent_default()

  // The keys keep her head until the pointer moves again, or they could never point it ahead.
  if control is :look_left | :look_right { @pointer = none }
}

pub fn release_key(event: KeyEvent) {
  if @held_keys.swap_remove(event.code) is not none { event.prevent_default() }
}

pub fn release_all() {
  @held_keys = Map()
  @stick = Vector {}
}

pub fn tilt_stick(tilt: Vector) {
  @stick = Vector { x: tilt.x.clamp(-1.0, 1.0), y: tilt.y.clamp(-1.0, 1.0) }
}

pub fn point(event: PointerEvent) { @pointer = Vector { x: event.x, y: event.y } }

// When a finger lifts, she looks straight ahead again.
pub fn stop_pointing(event: PointerEvent) {
  if event.touch { @pointer = none }
}

// `pointer_look` is where the pointer would turn her head, if no key overrides it.
pub fn steering(pointer_look: F64) -> Steering {
  look = axis(:look_left, :look_right)
  Steering {
    thrust: (axis(:backward, :forward) - @stick.y).clamp(-1.0, 1.0),
    turn: (axis(:left, :right) + @stick.x * @stick.x.abs()).clamp(-1.0, 1.0),
    look: if look == 0.0 { pointer_look } else { look * widest_look * 0.75 },
  }
}

fn is_held(control: Control) -> Bool { @held_keys.any((_, held) => held == control) }

fn axis(negative: Control, positive: Control) -> F64 {
  (if is_held(positive) { 1.0 } else { 0.0 }) - (if is_held(negative) { 1.0 } else { 0.0 })
}

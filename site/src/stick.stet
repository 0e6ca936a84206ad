// A thumb stick, which takes the place of the keys on a touch screen.
import browser
import ./input
import ./vector { Vector }

pub view Stick() {
  var thumb: Int? = none
  var is_dragged = false

  // Fingers go by touch events, as a browser sends no pointer events once any finger has begun to
  // scroll.
  fn follow_fingers(stick: HTMLElement) {
    stick.on_touchstart(event => steer(stick, event))
    stick.on_touchmove(event => steer(stick, event))
    stick.on_touchend(event => steer(stick, event))
    stick.on_touchcancel(event => steer(stick, event))
  }

  // A finger steers until it lifts, and then any other that's on the stick takes over.
  fn steer(stick: HTMLElement, event: TouchEvent) {
    // Otherwise a browser would hold back small moves, in case they're part of a tap.
    if event.cancelable { event.prevent_default() }
    (fingers, last) = (event.target_touches, @thumb)
    finger = fingers.first_where(touch => touch.identifier == last) else fingers.first()
    @thumb = finger?.identifier
    touch = finger else return input.tilt_stick(Vector {})
    box = stick.get_bounding_client_rect()
    tilt((touch.client_x - box.x) / box.width, (touch.client_y - box.y) / box.height)
  }

  fn drag(event: PointerEvent) {
    if @is_dragged and not event.touch { tilt(event.x / event.width, event.y / event.height) }
  }

  fn let_go(event: PointerEvent) {
    if event.touch { return }
    @is_dragged = false
    input.tilt_stick(Vector {})
  }

  <div
    class="stick"
    on.mount={follow_fingers(element)}
    on.pointerdown={
      if not event.touch { @is_dragged = true }
      drag(event)
    }
    on.pointermove={drag(event)}
    on.pointerup={let_go(event)}
    on.pointercancel={let_go(event)}
  >
    <div style.translate="{input.stick.x * 60.0}% {input.stick.y * 60.0}%"></div>
  </div>
}

// `across` and `down` run from 0 to 1 over the stick.
fn tilt(across: F64, down: F64) {
  input.tilt_stick(Vector { x: across - 0.5, y: down - 0.5 } * 3.0)
}

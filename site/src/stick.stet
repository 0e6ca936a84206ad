// A thumb stick, which takes the place of the keys on a touch screen.
import ./input
import ./vector { Vector }

pub view Stick() {
  var finger: Int? = none

  fn follow(event: PointerEvent) {
    if @finger != event.id { return }
    offset = Vector { x: event.x / event.width - 0.5, y: event.y / event.height - 0.5 }
    input.tilt_stick(offset * 3.0)
  }

  fn let_go(event: PointerEvent) {
    if @finger != event.id { return }
    @finger = none
    input.tilt_stick(Vector {})
  }

  <div
    class="stick"
    on.pointerdown={
      @finger = event.id
      follow(event)
    }
    on.pointermove={follow(event)}
    on.pointerup={let_go(event)}
    on.pointercancel={let_go(event)}
  >
    <div style.translate="{input.stick.x * 60.0}% {input.stick.y * 60.0}%"></div>
  </div>
}

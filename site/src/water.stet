// The canvas that she swims on, and the loop that runs each frame.
import browser
import ./camera { Screen }
import ./game
import ./input
import ./paint/dark_water
import ./paint/pen { Pen }
import ./scene
import ./vector { Vector }

const wake_size = 60

pub view Water() {
  <canvas
    id="water"
    role="img"
    aria-label="A pink dolphin in dark water, among the marks of what she has heard"
    on.pointerdown={input.point(event)}
    on.pointermove={input.point(event)}
    on.pointerup={input.stop_pointing(event)}
    on.pointercancel={input.stop_pointing(event)}
    on.contextmenu.prevent={}
    on.mount={await animate(element)}
  ></canvas>
}

fn animate(canvas: HTMLCanvasElement) {
  pen = canvas.get_context("2d") else return
  var last_frame = (await Window.next_frame()).round()
  loop {
    now = (await Window.next_frame()).round()
    (width, height) = Window.size()
    screen = Screen(Vector { x: F64(width), y: F64(height) })

    // A hidden tab gets no frames, so a long gap counts as a short one.
    game.advance(u8((now - last_frame).to_int_clamped(0, 100)), screen)
    last_frame = now
    if game.phase is not :arrived | :resting { paint(pen, screen) }
  }
}

fn paint(pen: Pen, screen: Screen) {
  fit(pen, screen.size)
  path = scene.swim.journal.path
  wake = path[max(path.size - wake_size, 0)..]
  dark_water.paint(pen, screen, scene.camera, scene.swim.dolphin, wake, scene.swim.sight())
}

fn fit(pen: Pen, size: Vector) {
  ratio = min(window.device_pixel_ratio, 2.0)
  (width, height) = ((size.x * ratio).to_int_clamped(), (size.y * ratio).to_int_clamped())
  canvas = pen.canvas
  if canvas.width != width or canvas.height != height {
    canvas.width = width
    canvas.height = height
  }

  pen.set_transform(ratio, 0, 0, ratio, 0, 0)
}

// The map of the forest, with the path that she took.
import browser
import extra/zoomable { Zoomable }
import ./forest
import ./paint/daylight { corner, size }
import ./paint/marks
import ./scene
import ./vector

const pixels_across = 3960
const pixels_down = 1800

pub table Layer | label: Str {
  forest        | "The forest"
  heard         | "What she heard"
}

pub view ForestMap(shown: Layer) {
  <div class="frame">
    <Zoomable label="Map of the forest" most={5.0} wheel_zooms>
      <div class="paper"><div class="upright"><Layers shown={shown}/></div></div>
    </Zoomable>
  </div>
}

view Layers(shown: Layer) {
  // The map opens close up on her, turned as the water was, and map.css then pulls it back.
  live across = (scene.swim.dolphin.position.x - corner.x) / size.x * 100.0
  live down = (scene.swim.dolphin.position.y - corner.y) / size.y * 100.0
  live turn = vector.turn_between(0.0, scene.camera.rotation())

  <div
    class="layers"
    style.transform-origin="{@across}% {@down}%"
    style.transform="translate({50.0 - @across}%, {75.0 - @down}%) rotate({@turn}rad) scale(4)"
  >
    for layer in Layer.all {
      if layer == :forest and not scene.swim.has_arrived() { continue }
      <canvas
        id={layer.name}
        class.faded={layer != shown}
        width={pixels_across}
        height={pixels_down}
        on.mount={paint(element, layer)}
      ></canvas>
    }
    <Route/>
  </div>
}

fn paint(canvas: HTMLCanvasElement, layer: Layer) {
  pen = canvas.get_context("2d") else return
  scale = F64(pixels_across) / size.x
  pen.set_transform(scale, 0, 0, scale, -corner.x * scale, -corner.y * scale)
  match layer {
    :forest => if scene.swim.has_arrived() { daylight.paint(pen, scene.swim) }
    :heard => for _, mark in scene.swim.journal.marks { marks.paint_remembered(pen, mark) }
  }
}

view Route() {
  live points =
    scene.swim.journal.path.map(point => "{point.x.to_fixed(0)},{point.y.to_fixed(0)}").join(" ")

  <svg viewBox="{corner.x} {corner.y} {size.x} {size.y}" role="img" aria-label="Her path">
    <polyline class="glow" points={@points} pathLength="1"/>
    <polyline class="path" points={@points} pathLength="1"/>
    <circle class="start" cx={forest.start.x} cy={forest.start.y} r="50"/>
    for i, place in scene.swim.journal.bumps key i {
      <circle class="bump" cx={place.x} cy={place.y} r="30"/>
    }
    for i, place in scene.swim.journal.catches key i {
      <circle class="catch" cx={place.x} cy={place.y} r="60"/>
    }
  </svg>
}

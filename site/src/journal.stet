// What she remembers of a swim, for the map at the end.
import ./clicks { Echo }
import ./sonar { Mark }
import ./things { Point, Thing }
import ./vector { Vector }

const path_step = 25.0

// One mark is kept for each square of this size, so the journal doesn't grow while she idles.
const square_size = 12

pub data Journal {
  path: List<Vector>,
  catches: List<Vector> = [],
  bumps: List<Vector> = [],
  trees_heard: Set<Thing> = Set(),
  marks: Map<(Int, Int), Mark> = Map(),
}

pub fn Journal.note_position(edit self, position: Vector) {
  if @path.last() is some(last) and last.distance_to(position) < path_step { return }
  @path.push(position)
}

pub fn Journal.note_echoes(edit self, echoes: [Echo]) {
  claim every tree: Thing {
    @trees_heard.has(tree)
      == ((old @trees_heard).has(tree)
        or (tree.kind == :trunk and any echo in echoes { echo.source == tree }))
  }

  claim every square, mark in @marks {
    (old @marks).get(square) == mark or any echo in echoes { mark == Mark.of(echo) }
  }

  for echo in echoes {
    if echo.source.kind == :trunk { _ = @trees_heard.add(echo.source) }
    mark = Mark.of(echo)
    point = Point.nearest(mark.position())
    @marks[(point.x / square_size, point.y / square_size)] = mark
  }
}

pub fn Journal.meters_swum(self) -> F64 {
  var total = 0.0
  for i in 1..@path.size { total += @path[i].distance_to(@path[i - 1]) }

  total / 100.0
}

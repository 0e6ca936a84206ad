// On a journey, murk keeps the farther marks off the water.
part of swim

// All that the water may show of her hearing. Marks stop at `limit`, if there is one.
pub data Sight { now: Size, click: Click?, marks: List<Mark>, limit: Distance? }

// This is the only place where murk does anything. It goes by how far the echo came, and not by
// where she is now.
pub fn Swim.sight(self) -> Sight {
  claim result.limit == @leg?.mark_limit
  claim every mark in result.marks { @sonar.marks.has(mark) }
  claim every mark in @sonar.marks {
    result.marks.has(mark) == if @leg is some(leg) { mark.distance <= leg.mark_limit } else { true }
  }

  limit = @leg?.mark_limit
  marks = @sonar.marks.filter(mark => mark.distance <= (limit else mark.distance))
  Sight { now: @sonar.now, click: @sonar.click, marks, limit }
}

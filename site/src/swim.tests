// Helpers that set a swim's fields by hand, for any test to use. They can't be in helpers/, since
// only this file has the right to do that. The swim's tests are in swim/, by subject.
import ./vector { Vector, polar }

// She's at full speed at once.
pub fn rush(edit swim: Swim) { swim.dolphin.velocity = Vector { x: 270.0 } }

// She has a fish at her beak, and catches it in the next millisecond.
pub fn feed(edit swim: Swim) {
  beak = swim.dolphin.beak()
  swim.fish.push(Fish { pool: beak, position: beak, whim: 0.0, curl: 0.0 })
}

// Its whim just balances the pull of its pool, so it holds still until she comes close.
pub fn add_still_fish(edit swim: Swim, degrees: F64, distance: F64) {
  whim = degrees.to_radians()
  position = forest.start + polar(whim, distance)
  swim.fish.push(Fish { pool: position - polar(whim, 200.0), position, whim, curl: 0.0 })
}

pub fn forget_fish(edit swim: Swim) {
  for edit one in swim.fish { one = Fish { ..one, at_click: none, last_heard: none } }
}

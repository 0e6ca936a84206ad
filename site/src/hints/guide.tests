import ../dolphin { Steering }
import ../forest { Forest }
import ../leg { Leg, bump_ms, fish_ms }
import ../things { Thing }
import ../vector { Vector }

test "a swim has each hint once, one at a time, and none about a fish that she hasn't heard" {
  leaf = Thing(:leaf, forest.start + Vector { x: 300.0 }, 15.0)
  behind = forest.start - Vector { x: 500.0 }
  var swim = Swim.through(Forest.of([leaf], [behind]))
  var guide = Guide {}, given = List<(Hint, Int)>()
  for _ in 0..300 {
    _ = swim.advance(100, Steering {}, :steady)
    if guide.next_hint(swim, 100) is some(hint) { given.push((hint, swim.sonar.now)) }
  }

  // The first hint ends at 7100, just as a click leaves, and its hiss takes a little over 100 ms.
  expect given == [(:look, 100), (:leaves, 7300)]
}

test "murk is explained first on leg 2 alone, and what it hides still gets its hint" {
  leaf = Thing(:leaf, forest.start + Vector { x: 1100.0 }, 15.0)
  var guide = Guide {}, given = List<(Int, Hint)>()
  for leg in [Leg.second, Leg.third, Leg.first, Leg.second] {
    var swim = Swim.through(Forest.of([leaf], []), leg: leg)
    guide.start_swim()
    for _ in 0..600 {
      _ = swim.advance(50, Steering {}, :steady)
      if guide.next_hint(swim, 50) is some(hint) { given.push((leg.number, hint)) }
    }

    expect swim.sight().marks.is_empty() == (leg != :first)
  }

  expect given == [(2, :murk), (2, :look), (2, :leaves), (1, :strength), (2, :murk)]
}

test "bumps and fish are explained on every try at leg 1, and in no other swim" {
  var guide = Guide {}, given = List<(Leg?, Int)>()
  legs: List<Leg?> = [:first, none, :second, :third, :fourth, :fifth, :first]
  for leg in legs {
    var swim = Swim.through(Forest.of([], []), leg: leg)
    guide.start_swim()
    for _ in 0..300 {
      _ = swim.advance(100, Steering {}, :steady)
      if guide.next_hint(swim, 100) == :strength { given.push((leg, swim.sonar.now)) }
    }
  }

  // The first time, it waits for the hint about her head.
  expect given == [(some(:first), 7100), (some(:first), 100)]
  expect Hint.strength.text.contains("costs her {bump_ms / 1000} s")
  expect Hint.strength.text.contains("restores {fish_ms / 1000} s")
}

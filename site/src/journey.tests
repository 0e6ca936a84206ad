import ./dolphin { Steering }
import ./forest { Forest }
import ./helpers/pilot { crossing }

test "a pilot swims five forests in a row, past 99999, without running out" {
  set_time_limit(120s)
  var journey = Journey(99_998), starts = List<(Int, Int)>()
  while journey.leg() is some(leg) {
    var swim = Swim.through(Forest(journey.seed()), leg: leg)
    starts.push((swim.forest.seed, swim.strength?.seconds() else 0))
    while not swim.has_arrived() and not swim.is_spent() {
      expect not journey.finish_leg(swim)
      _ = swim.advance(100, pilot.follow_channel(swim), :slow)
    }

    expect not swim.is_spent() and journey.finish_leg(swim)
  }

  expect starts == [(99_998, 180), (99_999, 160), (1, 140), (2, 120), (3, 100)]
}

test "only the awaited leg counts, once, and only if she reaches the river" {
  var journey = Journey(42)
  expect journey.finish_leg(crossing(:first, 42, 61_900))
  var spent = Swim.through(Forest.of([], [], seed: 43), leg: :second)
  while not spent.is_spent() { _ = spent.advance(255, Steering {}, :slow) }

  others = [
    spent, crossing(:first, 42, 40_000), crossing(:third, 44, 40_000),
    crossing(:second, 8, 40_000), crossing(:third, 43, 40_000), crossing(none, 43, 40_000),
  ]

  for swim in others { expect not journey.finish_leg(swim) }

  expect journey.times == [61] and journey.leg() == Leg.second and journey.seed() == 43
}

import ./helpers/pilot { crossing }
import ./leg { Leg }

// Swims a whole journey from forest 42, whose legs take these times.
fn complete(edit kept: Kept, times_ms: [Int]) -> Journey {
  kept.begin(42, none)
  var last: Journey? = none
  for i, ms in times_ms {
    last = kept.finish_leg(crossing(Leg.all[i], 42 + i, ms))
    expect json.try_decode<Kept>(json.encode(kept)) == kept
  }

  last else panic("the last leg wasn't counted")
}

test "each leg is rounded down, and only a lower total replaces the best" {
  var kept = Kept()
  journey = complete(edit kept, [61_900, 70_200, 55_000, 80_500, 92_700])
  expect journey.times == [61, 70, 55, 80, 92] and journey.total() == 358
  expect kept == Kept { best: 358 }
  expect complete(edit kept, [74_000; 5]).total() == 370 and kept == Kept { best: 358 }
  _ = complete(edit kept, [61_900, 70_200, 55_000, 80_500, 91_900])
  expect kept == Kept { best: 357 }
}

test "a leg that another tab has finished, or that's from another journey, isn't saved" {
  var kept = Kept()
  expect kept.finish_leg(crossing(:first, 42, 40_000)) is none
  kept.begin(42, none)
  for i in 0..3 {
    _ = kept.finish_leg(crossing(Leg.all[i], 42 + i, 40_000 + 1000 * i))
  }

  expect kept.finish_leg(crossing(:second, 43, 35_000)) is none
  expect kept.finish_leg(crossing(:fourth, 10, 35_000)) is none
  expect kept.journey?.times == [40, 41, 42].map(time => u32(time))
}

test "a new journey only replaces finished legs if those very legs were given up" {
  var kept = Kept { best: 300 }
  kept.begin(7, none)
  kept.begin(42, none)
  asked = kept.finish_leg(crossing(:first, 42, 40_000))
  expect kept.begin(7, none) fails WouldLose { .. }
  latest = kept.finish_leg(crossing(:second, 43, 40_000))
  expect kept.begin(7, asked) fails WouldLose { .. }
  kept.begin(7, latest)
  expect kept == Kept { journey: Journey(7), best: 300 }
}

test "data that no journey could have left is unreadable" {
  text = each(
    "nonsense",
    `{"journey":{"first":0,"times":[]}}`,
    `{"journey":{"first":42,"times":[-1]}}`,
    `{"journey":{"first":42,"times":[1,2,3,4,5]}}`,
    `{"journey":{"first":42,"times":[1,2,3,4,5,6]}}`,
    `{"best":-1}`,
  )
  expect json.try_decode<Kept>(text) is none
}

fn decoded(text: Str) -> Kept { json.try_decode<Kept>(text) else panic("unreadable: {text}") }

test "a refused leg is saved later, unless its journey has been replaced or completed" {
  refused = RefusedSave {
    held: decoded(`{"journey":{"first":42,"times":[50]}}`),
    wanted: decoded(`{"journey":{"first":42,"times":[50,60,70]}}`),
  }

  ours = `{"journey":{"first":42,"times":[50,60,70]}}`
  (held_now, expected) = each(
    (`{"journey":{"first":42,"times":[50]}}`, ours),
    (`{"journey":{"first":9,"times":[]}}`, ours),
    (`{}`, ours),
    (`{"journey":{"first":42,"times":[50,61]}}`, `{"journey":{"first":42,"times":[50,61,70]}}`),
    (`{"journey":{"first":42,"times":[1,2,3,4]}}`, `{"journey":{"first":42,"times":[1,2,3,4]}}`),
    (`{"journey":{"first":9,"times":[40]}}`, `{"journey":{"first":9,"times":[40]}}`),
    (`{"best":300}`, `{"best":300}`),
  )
  var kept = decoded(held_now)
  kept.retry(refused)
  expect kept == decoded(expected)
}

test "a refused best total is saved later, beside another tab's journey" {
  var kept = decoded(`{"journey":{"first":9,"times":[40]},"best":400}`)
  kept.retry(RefusedSave { held: Kept { best: 400 }, wanted: Kept { best: 358 } })
  expect kept == decoded(`{"journey":{"first":9,"times":[40]},"best":358}`)
}

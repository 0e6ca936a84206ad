import random
import test_tabs { BrowserTab, css, wait }
import ./dolphin { Steering }
import ./forest { Forest }
import ./helpers/layout { check_fit }
import ./helpers/listener { SilentSpeaker }
import ./helpers/page { continue_at, open_page, phone, strength }
import ./helpers/pixels { has_color_of }
import ./helpers/scenes { ahead, idle_until, left_ms, on_leg, play }
import ./hints/guide as hints { Guide }
import ./leg { Leg }
import ./sound/speaker { Speaker }
import ./swim { add_still_fish, forget_fish, rush }
import ./things { Thing }
import ./vector { Vector, turn_between }

// The arrow's whole degrees to her right, and its meters.
fn reading(swim: Swim) -> (Int, Int)? {
  arrow = try Arrow.of(swim)
  degrees = turn_between(swim.dolphin.heading, arrow.angle).to_degrees()
  some((degrees.round().to_int_clamped(), arrow.meters))
}

fn wait_until_left(edit swim: Swim, ms: Int) {
  idle_until(edit swim, swim.sonar.now + left_ms(swim) - ms)
}

// She turns on the spot, by about a tenth of a degree each millisecond.
fn turn_right(edit swim: Swim, degrees: F64) {
  goal = swim.dolphin.heading + degrees.to_radians()
  while swim.dolphin.heading < goal { _ = swim.advance(1, Steering { turn: 1.0 }, :steady) }
}

test "left alone, she gets an arrow ahead and to her right for just her last 20 s" {
  set_time_limit(120s)
  (seed, leg) = each((1, Leg.first), (46, Leg.fifth))
  var swim = Swim.through(Forest(seed), leg: leg)
  frame_ms = each(u8(16), u8(100))
  while not swim.is_spent() {
    _ = swim.advance(frame_ms, Steering {}, :steady)
    if left_ms(swim) > 20_000 {
      expect reading(swim) is none
    } else {
      expect reading(swim) is some((degrees, meters)) and 10 <= degrees <= 45 and 7 <= meters <= 11
    }

    if leg == :fifth { expect swim.sight().marks.all(mark => mark.voice != :chirp) }
  }

  expect swim.sonar.now == leg.full_ms
}

test "a free swim never has an arrow or the hint about strength, though she hears fish" {
  set_time_limit(120s)
  var swim = Swim(1), guide = Guide {}
  for _ in 0..2400 {
    _ = swim.advance(100, Steering {}, :steady)
    expect reading(swim) is none and guide.next_hint(swim, 100) != :strength
  }

  expect swim.fish.any(one => one.last_heard is not none)
}

test "on every leg it takes the nearer fish, and keeps its aim as she turns, even right away" {
  var swim = on_leg(each(Leg.all))
  add_still_fish(edit swim, -20.0, 860.0)
  add_still_fish(edit swim, 0.0, 560.0)
  wait_until_left(edit swim, 18_000)
  expect reading(swim) == (0, 6)
  turn_right(edit swim, 25.0)
  expect reading(swim) == (-25, 6)

  // She no longer hears either fish, and their marks fade.
  turn_right(edit swim, 65.0)
  wait_until_left(edit swim, 8000)
  expect swim.sonar.marks.is_empty() and reading(swim) == (-90, 6)

  // A second of swimming carries her 2.7 m, which leaves the fish 6.2 m off.
  _ = play(edit swim, 1, ahead)
  _ = play(edit swim, 3, Steering {})
  expect reading(swim) == (-116, 7)
}

test "the meters are rounded up" {
  (distance, meters) = each((500.0, 5), (501.0, 6))
  var swim = on_leg(:fifth)
  add_still_fish(edit swim, 0.0, distance)
  wait_until_left(edit swim, 20_000)
  expect reading(swim) == (0, meters)
}

// She swims straight on until she catches a fish, and this has the arrow's meters on the way.
fn chase(edit swim: Swim) -> List<Int?> {
  var meters = List<Int?>()
  while swim.journal.catches.is_empty() {
    expect not swim.is_spent()
    now = Arrow.of(swim)?.meters
    if not meters.has(now) { meters.push(now) }
    expect meters[meters.size - 1] == now
    _ = swim.advance(25, ahead, :steady)
  }

  meters
}

// She waits just so long that she has `ms` left as she catches a fish.
fn catch_with(edit swim: Swim, ms: Int) -> List<Int?> {
  var trial = copy swim
  _ = chase(edit trial)
  wait_until_left(edit swim, ms + trial.sonar.now - swim.sonar.now)
  chase(edit swim)
}

test "the distance falls as she nears a fish, and the arrow goes as she catches it" {
  var swim = on_leg(:fifth)
  add_still_fish(edit swim, 0.0, 560.0)
  expect catch_with(edit swim, 3000) == [6, 5, 4, 3, 2]
  expect left_ms(swim) == 18_000 and reading(swim) is none
  expect play(edit swim, 2, Steering {}).count(event => event is :heartbeat) == 2
  expect reading(swim) is none
}

test "a fish that takes her above 20 s puts the arrow away, until she's down to 20 s again" {
  var swim = on_leg(:fifth)
  add_still_fish(edit swim, 0.0, 560.0)
  _ = catch_with(edit swim, 12_000)
  expect left_ms(swim) == 27_000

  // The other is 5.6 m ahead of where she glides to a stop.
  var stopped = copy swim
  wait_until_left(edit stopped, 20_000)
  swim = on_leg(:fifth)
  add_still_fish(edit swim, 0.0, 560.0)
  add_still_fish(edit swim, 0.0, stopped.dolphin.position.x - forest.start.x + 560.0)
  expect catch_with(edit swim, 12_000) == [6, 5, 4, 3, 2, 1]
  expect left_ms(swim) == 27_000 and reading(swim) is none
  wait_until_left(edit swim, 20_001)
  expect reading(swim) is none
  wait_until_left(edit swim, 20_000)
  expect reading(swim) == (0, 6)
}

test "it doesn't give away a fish that's behind a trunk, outside her beam or beyond her reach" {
  trunk = Thing(:trunk, forest.start + Vector { x: 200.0 }, 40.0)
  var swim = on_leg(:fifth, things: [trunk])
  for (degrees, distance) in [(0.0, 400.0), (180.0, 300.0), (-25.0, 1900.0)] {
    add_still_fish(edit swim, degrees, distance)
  }

  wait_until_left(edit swim, 18_000)
  expect reading(swim) is none

  // A farther one that she can hear is taken, and not before its echo is back.
  add_still_fish(edit swim, 25.0, 895.0)
  clicks = swim.sonar.clicks_sent()
  while swim.sonar.marks.all(mark => mark.voice != :chirp) {
    expect reading(swim) is none
    _ = swim.advance(1, Steering {}, :steady)
  }

  expect swim.sonar.clicks_sent() == clicks + 1 and reading(swim) == (25, 9)
}

test "it follows a fish only while she hears it" {
  var swim = Swim.through(Forest.of([], [forest.start + Vector { x: 700.0 }]), leg: :fifth)
  wait_until_left(edit swim, 20_000)
  first = Arrow.of(swim)
  _ = play(edit swim, 3, Steering {})
  expect first is not none and Arrow.of(swim) != first
  turn_right(edit swim, 180.0)
  (last, fish) = (Arrow.of(swim), copy swim.fish)
  _ = play(edit swim, 10, Steering {})
  expect last is not none and Arrow.of(swim) == last and swim.fish != fish
}

test "the echo of a fish that she has just caught doesn't bring the arrow back" {
  var swim = on_leg(:fifth)
  wait_until_left(edit swim, 4000)
  while swim.sonar.now + 1 < (swim.sonar.click?.ends_at() else 0) {
    _ = swim.advance(1, Steering {}, :slow)
  }

  // It's just out of her bite as she clicks, and she's on it before the echo is back.
  add_still_fish(edit swim, 0.0, 104.2)
  expect swim.advance(1, Steering {}, :slow).any(event => event is :clicked([_, ..]))
  rush(edit swim)
  expect swim.advance(2, Steering {}, :slow).has(:caught) and swim.sonar.marks.is_empty()
  _ = play(edit swim, 1, Steering {})
  expect swim.sonar.marks.any(mark => mark.voice == :chirp)
  expect left_ms(swim) < 20_000 and reading(swim) is none
}

test "what she remembers of the fish changes nothing else in a swim" {
  set_time_limit(120s)
  seed = each(1, 27, 46)
  var swim = Swim.through(Forest(seed), leg: :fifth), rng = random.new(seed), steering = ahead
  wait_until_left(edit swim, 25_000)
  var forgetful = copy swim, arrows = 0
  while not swim.is_spent() and not swim.has_arrived() {
    if rng.chance(0.1) {
      steering = Steering { thrust: 1.0, turn: F64(rng.below(3) - 1) }
    }

    ms = u8(rng.below(101))
    expect swim.advance(ms, steering, :steady) == forgetful.advance(ms, steering, :steady)
    forget_fish(edit forgetful)
    if Arrow.of(swim) is not none { arrows += 1 }
  }

  forget_fish(edit swim)
  expect swim == forgetful and arrows > 10
}

// The arrow's degrees clockwise from the top of the screen, and the meters in its words.
fn shown_reading(tab: BrowserTab) -> (Int, Int)? {
  words = try tab.texts(css(".fish-arrow")).first()
  style = tab.attribute(css(".needle"), "style") else panic("the arrow isn't turned")
  degrees = style.cut(':').1?.trim().cut('d').0.to_int() else panic("no angle in {style}")
  meters = words.strip_prefix("Fish ")?.strip_suffix(" m")?.to_int() else panic("it says {words}")
  some((degrees, meters))
}

fn check_ahead_and_right(tab: BrowserTab) {
  expect shown_reading(tab) is some((degrees, meters)) and 10 <= degrees <= 45 and 7 <= meters <= 11
}

// Only she is painted solid, so none of her may reach the arrow's left edge.
fn check_beside_her(tab: BrowserTab, neck_x: F64, neck_y: F64) {
  check_fit(tab, ".fish-arrow, .hud p, .hud button, .stick")
  box = tab.bounding_box(css(".fish-arrow"))
  expect tab.color_at(css("#water"), neck_x, neck_y).a == 255
  expect neck_x < box.x < neck_x + 90.0 and box.y < neck_y < box.y + box.height
  for y in 0..=10 {
    expect tab.color_at(css("#water"), box.x, box.y + box.height * F64(y) / 10.0).a < 200
  }
}

test "the arrow shows beside her for her last 20 s, and not on the map or the next try"
    with test_tabs, Speaker = SilentSpeaker {} {
  set_time_limit(10m)
  tab = open_page(phone)
  tab.click("Begin a journey")
  wait(159_900ms)
  expect strength(tab) == "21 s" and shown_reading(tab) is none
  wait(100ms)
  for seconds in reverse 1..=20 {
    expect strength(tab) == "{seconds} s"
    check_ahead_and_right(tab)
    if seconds == 20 {
      // It has the color that the title teaches for a fish.
      expect has_color_of(tab, css(".fish-arrow"), :chirp)
      check_beside_her(tab, 195.0, 471.2)
      tab.resize(760, 390)
    }

    if seconds == 19 { check_beside_her(tab, 380.0, 292.5) }
    wait(1s)
  }

  expect tab.is_visible("Her strength ran out 83 m from the river.") and shown_reading(tab) is none
  wait(1s)
  tab.click("Try again")
  wait(1s)
  expect strength(tab) == "179 s" and shown_reading(tab) is none
}

test "on leg 5 and muted, the arrow stands still in a pause, and swings left as she turns right"
    with test_tabs, Speaker = SilentSpeaker {} {
  set_time_limit(10m)
  tab = open_page(phone)
  continue_at(tab, :fifth, first: 42)
  tab.press("m")
  wait(79_900ms)
  expect tab.address() == "/?forest=46" and shown_reading(tab) is none
  wait(100ms)
  check_ahead_and_right(tab)
  (before, place) = (shown_reading(tab), tab.bounding_box(css(".fish-arrow")))
  tab.press("escape")
  wait(1m)
  expect shown_reading(tab) == before and tab.bounding_box(css(".fish-arrow")) == place
  tab.click("Swim on")

  // A buzz doesn't reach the fish, so the arrow keeps to one place. Half a second turns her 54°.
  tab.press("4")
  wait(1s)
  (degrees, meters) = shown_reading(tab) else panic("no arrow")
  tab.key_down("d")
  wait(500ms)
  tab.key_up("d")
  wait(3s)
  expect shown_reading(tab) is some((turned, after))
    and degrees - turned is 54 | 55
    and after == meters

  // She's at her largest now, and the words are still level.
  check_beside_her(tab, 195.0, 471.2)
  expect tab.bounding_box(css(".fish-arrow")).height.is_near(place.height, 0.01)
}

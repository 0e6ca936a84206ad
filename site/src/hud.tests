import test_tabs { BrowserTab, becomes_true, css, wait }
import ./helpers/layout { check_fit }
import ./helpers/listener { SilentSpeaker }
import ./helpers/page {
  continue_at, dive, keep, laptop, open_page, phone, river, strength, touch_screen,
}
import ./sound/speaker { Speaker }

with test_tabs, Speaker = SilentSpeaker {}

// The arrow's degrees clockwise from the top of the screen, and the meters in its words.
fn reading(tab: BrowserTab) -> (Int, Int)? {
  words = try tab.texts(css(".fish-arrow")).first()
  style = tab.attribute(css(".needle"), "style") else panic("the arrow isn't turned")
  degrees = style.cut(':').1?.trim().cut('d').0.to_int() else panic("no angle in {style}")
  meters = words.strip_prefix("Fish ")?.strip_suffix(" m")?.to_int() else panic("it says {words}")
  some((degrees, meters))
}

fn check_ahead_and_right(tab: BrowserTab) {
  expect reading(tab) is some((degrees, meters)) and 10 <= degrees <= 45 and 7 <= meters <= 11
}

// Only she is painted solid, so none of her may reach the arrow's left edge.
fn check_beside_her(tab: BrowserTab, neck_x: F64, neck_y: F64) {
  check_fit(tab, ".fish-arrow, .hud p, .hud button, .stick")
  box = tab.bounding_box(css(".fish-arrow"))
  expect tab.color_at(css("#water"), neck_x, neck_y).a == 255
  expect neck_x < box.x < neck_x + 90.0 and box.y < neck_y < box.y + box.height
  for y in 0..=10 {
    expect tab.color_at(css("#water"), box.x, box.y + box.height * F64(y) / 10.0).a < 200
  }
}

test "the arrow shows beside her for her last 20 s, and not on the map or the next try" {
  set_time_limit(10m)
  tab = open_page(phone)
  tab.click("Begin a journey")
  wait(159_900ms)
  expect strength(tab) == "21 s" and reading(tab) is none
  wait(100ms)
  for seconds in reverse 1..=20 {
    expect strength(tab) == "{seconds} s"
    check_ahead_and_right(tab)
    if seconds == 20 {
      check_beside_her(tab, 195.0, 471.2)
      tab.resize(760, 390)
    }

    if seconds == 19 { check_beside_her(tab, 380.0, 292.5) }
    wait(1s)
  }

  expect tab.is_visible("Her strength ran out 83 m from the river.") and reading(tab) is none
  wait(1s)
  tab.click("Try again")
  wait(1s)
  expect strength(tab) == "179 s" and reading(tab) is none
}

test "on leg 5 and muted, the arrow stands still in a pause, and swings left as she turns right" {
  set_time_limit(10m)
  tab = open_page(phone)
  continue_at(tab, :fifth, first: 42)
  tab.press("m")
  wait(79_900ms)
  expect tab.address() == "/?forest=46" and reading(tab) is none
  wait(100ms)
  check_ahead_and_right(tab)
  (before, place) = (reading(tab), tab.bounding_box(css(".fish-arrow")))
  tab.press("escape")
  wait(1m)
  expect reading(tab) == before and tab.bounding_box(css(".fish-arrow")) == place
  tab.click("Swim on")

  // A buzz doesn't reach the fish, so the arrow keeps to one place. Half a second turns her 54°.
  tab.press("4")
  wait(1s)
  (degrees, meters) = reading(tab) else panic("no arrow")
  tab.key_down("d")
  wait(500ms)
  tab.key_up("d")
  wait(3s)
  expect reading(tab) is some((turned, after)) and degrees - turned is 54 | 55 and after == meters

  // She's at her largest now, and the words are still level.
  check_beside_her(tab, 195.0, 471.2)
  expect tab.bounding_box(css(".fish-arrow")).height.is_near(place.height, 0.01)
}

const hud_style: [u8] = embed "hud.css"
const title_style: [u8] = embed "title.css"

test "the arrow has the color that the title teaches for a fish" {
  (_, some(rule)) = hud_style.cut_bytes(".fish-arrow \{") else panic("the arrow has no style")
  expect rule.cut('}').0.contains(" color: #7fd8ff;")
  expect title_style.contains(".chirp \{ color: #7fd8ff; }")
}

test "on a sideways phone, the murk hint leaves the stick to her thumb" {
  set_time_limit(2m)
  (width, height) = each((667, 331), (844, 290), (640, 280), (568, 320))
  tab = open_page(touch_screen(width, height))
  continue_at(tab, :second)
  wait(500ms)
  expect tab.has_text(css(".toast"), "murky") and river(tab) == "83 m to the river"
  tab.finger_down(css("main"), 86.0, F64(height) - 130.0)
  wait(3s)
  expect river(tab).cut(' ').0.to_int() is some(meters) and meters <= 78
  check_fit(tab, ".toast, .stick, .hud button, .strength")
}

test "a hint doesn't linger under the pointer, and its × dismisses it" {
  set_time_limit(2m)
  tab = open_page(laptop)
  tab.click("Begin a journey")
  wait(500ms)
  box = tab.bounding_box(css(each(".toast", ".toast button")))
  tab.point_at(css("main"), box.x + box.width / 2.0, box.y + box.height / 2.0)
  always(
    () => tab.count(css(".toast")) <= 1,
    () => {
      wait(6s)
      expect tab.has_text(css(".toast"), "Swing her head")
      wait(1500ms)
      expect not tab.has_text(css("main"), "Swing her head")
      wait(22s)
    },
  )
  tab.press("escape")
  tab.click("Start over")
  expect becomes_true(8s, () => tab.has_text(css(".toast"), "A bump costs"))
  tab.click("Dismiss")
  expect not tab.is_visible(css(".toast"))
}

// Phones both ways up, small windows and a laptop, and each side of the sizes at which a hint
// moves.
const hint_sizes = [
  (320, 568), (360, 640), (390, 760), (390, 432), (480, 320), (480, 431), (480, 432), (568, 320),
  (639, 300), (640, 280), (640, 431), (640, 432), (667, 331), (760, 390), (844, 290), (932, 430),
  (1024, 768), (1280, 800),
]

test "at any size, a hint is whole, covers no control, and takes no press but on its ×" {
  set_time_limit(3m)
  tab = open_page(each(phone, laptop), "/?forest=4")
  keep(tab, 1, [50])
  match each("free", "murky", "refused") {
    "free" => tab.click("Dive in")
    "murky" => tab.click("Continue: leg 2 of 5")
    else => {
      tab.set_storage_full(true)
      tab.click("Begin a journey")
      tab.click("Begin again")
    }
  }

  // The hints about murk and leaves are the longest.
  expect becomes_true(30s, () => tab.texts(css(".toast")).any(hint => hint.size > 80))
  wait(500ms)
  for (width, height) in hint_sizes {
    tab.resize(width, height)
    check_fit(tab, ".toast, .stick, .hud button, .strength")
    hint = tab.bounding_box(css(".toast"))

    // This step fails if anything but the water is there.
    tab.point_at(css("#water"), hint.x + hint.width / 2.0, hint.y + hint.height / 2.0)
  }
}

test "a hint takes no finger from her head" {
  tab = dive(phone, frame_rate: 10)
  wait(500ms)
  hint = tab.bounding_box(css(".toast"))
  tab.finger_down(css("main"), hint.x + 10.0, hint.y + 10.0)
  wait(1s)
  expect (Speaker.place_river.calls.last()?.args.side else 0.0) > 0.1
}

test "the first hint shows as she dives, and swimming blindly ahead ends in a bump" {
  set_time_limit(2m)
  tab = dive(laptop)
  expect tab.has_text(css(".toast"), "Swing her head") and tab.count(css(".bumping")) == 0
  tab.key_down("w")
  wait(7s)
  expect tab.count(css(".bumping")) == 1
}

// The hints on the page. Which one is due is tested in guide.tests.
import test_tabs { becomes_true, css, wait }
import ../helpers/layout { check_fit }
import ../helpers/listener { SilentSpeaker }
import ../helpers/page {
  choose_from_menu, continue_at, dive, keep, laptop, open_page, phone, river, touch_screen,
}
import ../sound/speaker { Speaker }

with test_tabs, Speaker = SilentSpeaker {}

test "the first hint shows as she dives, and swimming blindly ahead ends in a bump" {
  set_time_limit(2m)
  tab = dive(laptop)
  expect tab.has_text(css(".toast"), "Swing her head") and tab.count(css(".bumping")) == 0
  tab.key_down("w")
  wait(7s)
  expect tab.count(css(".bumping")) == 1
}

const strength_hint = "A bump costs her 5 s of strength, and a fish restores 15 s."

test "leg 1 says what a bump costs and a fish restores, and that doesn't follow her to a free swim" {
  set_time_limit(2m)
  tab = open_page(laptop)
  tab.click("Begin a journey")
  expect becomes_true(30s, () => tab.is_visible(strength_hint))
  choose_from_menu(tab, "Back to the title")
  tab.click("Dive in")
  expect not tab.is_visible(strength_hint)
}

test "leg 2 explains the murk, and does again on another try" {
  set_time_limit(2m)
  tab = open_page(laptop)
  continue_at(tab, :second)
  expect tab.has_text(css(".toast"), "murky")
  wait(7500ms)
  expect not tab.has_text(css(".toast"), "murky")
  choose_from_menu(tab, "Start over")
  wait(7s)
  expect tab.has_text(css(".toast"), "murky")
}

test "a hint doesn't linger under the pointer, and its × dismisses it" {
  set_time_limit(2m)
  tab = open_page(laptop)
  tab.click("Begin a journey")
  wait(500ms)
  box = tab.bounding_box(css(each(".toast", ".toast button")))
  tab.point_at(css("main"), box.x + box.width / 2.0, box.y + box.height / 2.0)
  always(
    () => tab.count(css(".toast")) <= 1,
    () => {
      wait(6s)
      expect tab.has_text(css(".toast"), "Swing her head")
      wait(1500ms)
      expect not tab.has_text(css("main"), "Swing her head")
      wait(22s)
    },
  )
  choose_from_menu(tab, "Start over")
  expect becomes_true(8s, () => tab.has_text(css(".toast"), "A bump costs"))
  tab.click("Dismiss")
  expect not tab.is_visible(css(".toast"))
}

test "a hint goes after 7 s even in a pause, but the next one waits for 7 s of swimming" {
  set_time_limit(2m)
  tab = open_page(laptop)
  tab.click("Begin a journey")
  wait(1s)
  tab.press("escape")
  wait(5500ms)
  expect tab.has_text(css(".toast"), "Swing her head")
  wait(1500ms)
  expect not tab.is_visible(css(".toast"))
  tab.click("Swim on")
  wait(5500ms)
  expect not tab.is_visible(css(".toast"))
  wait(1s)
  expect tab.has_text(css(".toast"), "A bump costs her 5 s")
}

test "a hint takes no finger from her head" {
  tab = dive(phone, frame_rate: 10)
  wait(500ms)
  hint = tab.bounding_box(css(".toast"))
  tab.finger_down(css("main"), hint.x + 10.0, hint.y + 10.0)
  wait(1s)
  expect (Speaker.place_river.calls.last()?.args.side else 0.0) > 0.1
}

test "on a sideways phone, the murk hint leaves the stick to her thumb" {
  set_time_limit(2m)
  (width, height) = each((667, 331), (844, 290), (640, 280), (568, 320))
  tab = open_page(touch_screen(width, height))
  continue_at(tab, :second)
  wait(500ms)
  expect tab.has_text(css(".toast"), "murky") and river(tab) == "83 m to the river"
  tab.finger_down(css("main"), 86.0, F64(height) - 130.0)
  wait(3s)
  expect river(tab).cut(' ').0.to_int() is some(meters) and meters <= 78
  check_fit(tab, ".toast, .stick, .hud button, .strength")
}

// Phones both ways up, small windows and a laptop, and each side of the sizes at which a hint
// moves.
const hint_sizes = [
  (320, 568), (360, 640), (390, 760), (390, 432), (480, 320), (480, 431), (480, 432), (568, 320),
  (639, 300), (640, 280), (640, 431), (640, 432), (667, 331), (760, 390), (844, 290), (932, 430),
  (1024, 768), (1280, 800),
]

test "at any size, a hint is whole, covers no control, and takes no press but on its ×" {
  set_time_limit(3m)
  tab = open_page(each(phone, laptop), "/?forest=4")
  keep(tab, 1, [50])
  match each("free", "murky", "refused") {
    "free" => tab.click("Dive in")
    "murky" => tab.click("Continue: leg 2 of 5")
    else => {
      tab.set_storage_full(true)
      tab.click("Begin a journey")
      tab.click("Begin again")
    }
  }

  // The hints about murk and leaves are the longest.
  expect becomes_true(30s, () => tab.texts(css(".toast")).any(hint => hint.size > 80))
  wait(500ms)
  for (width, height) in hint_sizes {
    tab.resize(width, height)
    check_fit(tab, ".toast, .stick, .hud button, .strength")
    hint = tab.bounding_box(css(".toast"))

    // This step fails if anything but the water is there.
    tab.point_at(css("#water"), hint.x + hint.width / 2.0, hint.y + hint.height / 2.0)
  }
}

test "a hint is left out only on a screen that's under 432 pixels high and under 480 wide" {
  (width, height, shows) = each((479, 431, false), (480, 431, true), (479, 432, true))
  tab = dive(touch_screen(width, height), frame_rate: 10)
  wait(1s)
  expect tab.is_visible(css(".toast")) == shows
}

test "on a wide screen, a pause keeps the hint off the strength bar and the leg's line" {
  set_time_limit(2m)
  tab = open_page(laptop)
  continue_at(tab, :second)
  wait(1s)
  tab.press("escape")
  expect tab.has_text(css("dialog .toast"), "murky")
  for (width, height) in [(1280, 800), (1152, 700), (1024, 768)] {
    tab.resize(width, height)
    check_fit(tab, ".gauge p, dialog, .toast")
  }

  // On a phone held sideways, the menu is as high as the screen.
  tab.resize(760, 390)
  check_fit(tab, ".gauge p, .toast")
}

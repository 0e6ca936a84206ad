import json
import test_tabs { BrowserTab, css, wait }
import ./helpers/layout { check_end_screen, check_fit, check_title }
import ./helpers/page {
  choose_from_menu, continue_at, figures, keep, kept_text, laptop, offers, open_page, phone,
  strength,
}
import ./helpers/player { swim_leg, swim_to_the_river }

with test_tabs

const refusal = "This browser won't save the journey."
const passed_over = "This leg wasn't saved, as the kept journey has changed."

fn kept(tab: BrowserTab) -> Kept? { json.try_decode<Kept>(try tab.stored(:local, "journey")) }

fn times(tab: BrowserTab) -> List<Int> {
  found = kept(tab)?.journey else panic("no journey is kept")
  found.times.map(time => Int(time))
}

test "a journey outlasts a visit to another forest, a free swim and a change of mind" {
  set_time_limit(10m)
  tab = open_page(phone, "/?forest=42")
  tab.click("Begin a journey")
  first = swim_leg(tab, :first, 42)
  tab.click("Next forest")
  second = swim_leg(tab, :second, 43)
  tab.visit("/?forest=7")
  wait(500ms)
  expect offers(tab) == ["Continue: leg 3 of 5", "Dive in", "Begin a journey"]
  check_title(tab)
  saved = tab.stored(:local, "journey")
  tab.click("Dive in")
  _ = swim_to_the_river(tab, Swim(7))
  wait(1s)
  check_end_screen(tab)
  tab.click("Back to the title")
  tab.click("Begin a journey")
  tab.click("Keep it")
  expect tab.stored(:local, "journey") == saved
  expect times(tab) == [first.sonar.now / 1000, second.sonar.now / 1000]
  tab.click("Continue: leg 3 of 5")
  expect tab.address() == "/?forest=44" and strength(tab) == "140 s"
  expect tab.texts(css(".leg")) == ["Leg 3 of 5 · Marks stop at 7 m"]
}

test "beginning again asks about the legs that are kept now, even if this tab hasn't heard of them" {
  set_time_limit(2m)
  tab = open_page(phone, "/?forest=7")
  keep(tab, 42, [], best: 358)
  keep(tab, 42, [50], best: 358, is_heard: false)
  tab.click("Begin a journey")
  expect tab.has_text(css("dialog"), "1 finished leg.")
  keep(tab, 42, [50, 60], best: 358)
  tab.click("Begin again")
  expect tab.has_text(css("dialog"), "2 finished legs.") and times(tab) == [50, 60]
  tab.click("Begin again")
  expect tab.address() == "/?forest=7" and strength(tab) == "180 s"
  expect kept(tab)?.journey == Journey(7) and kept(tab)?.best == 358
}

test "holding Enter on the button that begins a journey doesn't answer its question" {
  set_time_limit(2m)
  tab = open_page(phone, "/?forest=7")
  keep(tab, 42, [50])
  tab.focus("Begin a journey")
  tab.key_down("enter")
  expect tab.is_visible("Begin another journey?")
  for _ in 0..3 { tab.key_repeat("enter") }

  tab.key_up("enter")
  expect times(tab) == [50]
}

test "of two tabs, only the one that finishes a leg first saves it" {
  set_time_limit(10m)
  late = open_page(phone)
  continue_at(late, :second, first: 42)
  late.hide()
  early = open_page(phone, "/")
  early.click("Continue: leg 2 of 5")

  // She dawdles, so that this tab's time can be told from the other's.
  second = swim_leg(early, :second, 43, idle_ms: 3000)
  early.click("Next forest")
  third = swim_leg(early, :third, 44)
  expect not early.is_visible(passed_over)
  early.close()
  late.show()
  wait(500ms)
  late.click("Swim on")
  expect swim_leg(late, :second, 43).sonar.now < second.sonar.now - 1000
  expect late.is_visible(passed_over)
  check_end_screen(late)
  late.reload()
  expect offers(late)[0] == "Continue: leg 4 of 5"
  expect times(late) == [50, second.sonar.now / 1000, third.sonar.now / 1000]
}

test "a tab that has fallen behind takes up the kept times when it finishes the awaited leg" {
  set_time_limit(10m)
  tab = open_page(phone)
  keep(tab, 1, [61, 70, 55])
  tab.click("Continue: leg 4 of 5")
  keep(tab, 1, [61, 70, 55, 80])
  _ = swim_leg(tab, :fourth, 4)
  expect figures(tab)[0] == "Time 0:44" and tab.is_visible(passed_over)
  tab.click("Next forest")
  _ = swim_leg(tab, :fifth, 5)
  expect not tab.is_visible(passed_over)
  expect figures(tab) == [
    "Leg 1 1:01", "Leg 2 1:10", "Leg 3 0:55", "Leg 4 1:20", "Leg 5 0:38", "Total 5:04", "Best 5:04",
  ]
}

test "a journey that another tab has replaced ends with its own total, which can't be the best" {
  set_time_limit(5m)
  tab = open_page(phone)
  keep(tab, 1, [61, 70, 55, 80], best: 358)
  tab.click("Continue: leg 5 of 5")
  keep(tab, 9, [50], best: 358)
  _ = swim_leg(tab, :fifth, 5)
  expect tab.is_visible(passed_over) and figures(tab)[5..] == ["Total 5:04", "Best 5:58"]
  tab.click("Back to the title")
  expect offers(tab)[0] == "Continue: leg 2 of 5"
}

test "a slower journey leaves the best total, and nothing else" {
  set_time_limit(5m)
  tab = open_page(phone, "/?forest=7")
  keep(tab, 42, [61, 70, 55, 143], best: 358)
  tab.reload()
  wait(500ms)
  tab.click("Continue: leg 5 of 5")
  expect swim_leg(tab, :fifth, 46).sonar.now / 1000 == 41
  expect figures(tab) == [
    "Leg 1 1:01", "Leg 2 1:10", "Leg 3 0:55", "Leg 4 2:23", "Leg 5 0:41", "Total 6:10", "Best 5:58",
  ]
  tab.click("Back to the title")
  expect offers(tab) == ["Dive in", "Begin a journey"]
  expect tab.stored(:local, "journey") == `{"best":358}`
}

test "with unreadable data, the title is a new player's, and a journey can be begun and kept" {
  set_time_limit(2m)
  tab = open_page(laptop, "/?forest=7")
  expected = tab.screen()
  tab.store(:local, "journey", each("nonsense", kept_text(42, [1, 2, 3, 4, 5])))
  tab.reload()
  expect tab.screen() == expected
  tab.click("Begin a journey")
  tab.visit("/?forest=8")
  tab.click("Continue: leg 1 of 5")
  expect tab.address() == "/?forest=7"
}

test "if the browser won't save, the journey plays on and the page says so" {
  set_time_limit(5m)
  tab = open_page(phone, "/?forest=42")
  tab.set_storage_full(true)
  tab.click("Begin a journey")
  expect tab.is_visible(refusal)
  check_fit(tab, ".hud p, .hud button, .stick, .toast")
  _ = swim_leg(tab, :first, 42)
  expect tab.is_visible(refusal) and not tab.is_visible(passed_over) and kept(tab) is none
  check_end_screen(tab)
  tab.click("Next forest")
  expect strength(tab) == "160 s"
  choose_from_menu(tab, "Back to the title")
  expect tab.is_visible(refusal) and offers(tab)[0] == "Continue: leg 2 of 5"
  check_title(tab)
}

// This tab's journey from forest 1 is refused. Then the storage is freed, and a second tab begins
// one from forest 9.
fn refuse_one_tab_and_begin_in_another() -> (BrowserTab, BrowserTab) {
  first = open_page(phone)
  first.set_storage_full(true)
  first.click("Begin a journey")
  expect first.is_visible(refusal)
  choose_from_menu(first, "Back to the title")
  first.set_storage_full(false)
  first.hide()
  second = open_page(phone, "/?forest=9")
  second.click("Begin a journey")
  (first, second)
}

test "a tab that was refused saves again, though another has begun a journey since" {
  set_time_limit(10m)
  (tab, other) = refuse_one_tab_and_begin_in_another()
  other.close()
  tab.show()
  wait(500ms)
  tab.click("Begin a journey")
  expect not tab.is_visible(refusal)
  _ = swim_leg(tab, :first, 1)
  tab.click("Next forest")
  _ = swim_leg(tab, :second, 2)
  expect not tab.is_visible(refusal) and not tab.is_visible(passed_over)
  tab.reload()
  tab.click("Continue: leg 3 of 5")
  expect tab.address() == "/?forest=3"
}

test "a tab that was refused asks before it loses a leg that another has finished since" {
  set_time_limit(10m)
  (tab, other) = refuse_one_tab_and_begin_in_another()
  _ = swim_leg(other, :first, 9)
  other.close()
  tab.show()
  tab.click("Begin a journey")
  expect tab.is_visible("Begin another journey?")
  tab.click("Keep it")
  expect not tab.is_visible(refusal)
  tab.reload()
  tab.click("Continue: leg 2 of 5")
  expect tab.address() == "/?forest=10"
}

test "whatever was refused or saved elsewhere, a begun journey asks about kept legs and is saved" {
  set_time_limit(5m)
  tab = open_page(laptop, "/?forest=7", frame_rate: 1)

  // What another tab leaves, whether that has a finished leg, and its best total.
  others: List<(Text?, Bool, Size?)> = [
    (kept_text(9, []), false, none),
    (kept_text(9, [50], best: 358), true, 358),
    (kept_text(7, [50, 60]), true, none),
    (`{"best":300}`, false, 300),
    ("nonsense", false, none),
  ]
  (text, has_leg, total) = others[each(0..5)]
  tab.set_storage_full(true)
  tab.click("Begin a journey")
  choose_from_menu(tab, "Back to the title")
  tab.set_storage_full(false)
  tab.store(:local, "journey", text, is_heard: each(true, false))

  // It may be refused once more, now that there's another tab's journey to lose.
  if each(false, true) {
    tab.set_storage_full(true)
    tab.click("Begin a journey")
    expect tab.is_visible("Begin another journey?") == has_leg
    if has_leg { tab.click("Keep it") } else { choose_from_menu(tab, "Back to the title") }

    tab.set_storage_full(false)
  }

  tab.click("Begin a journey")
  expect tab.is_visible("Begin another journey?") == has_leg
  if has_leg {
    expect tab.stored(:local, "journey") == text
    tab.click("Begin again")
  }

  expect kept(tab)?.journey == Journey(7) and kept(tab)?.best == total
  expect strength(tab) == "180 s" and not tab.is_visible(refusal)
}

test "whatever was refused or saved elsewhere, a leg is saved unless that would lose a kept one" {
  set_time_limit(10m)
  has_leg = each(false, true)
  tab = open_page(phone, "/?forest=42")
  tab.set_storage_full(true)
  tab.click("Begin a journey")
  tab.set_storage_full(false)
  other = if has_leg { kept_text(9, [50]) } else { kept_text(9, []) }
  tab.store(:local, "journey", other)
  seconds = swim_leg(tab, :first, 42).sonar.now / 1000
  expect tab.is_visible(passed_over) == has_leg and not tab.is_visible(refusal)
  if has_leg {
    expect tab.stored(:local, "journey") == other
  } else {
    expect kept(tab)?.journey?.first == 42 and times(tab) == [seconds]
  }
}

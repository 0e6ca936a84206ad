import test_tabs { BoundingBox, css, wait }
import ./clicks { Click }
import ./forest
import ./helpers/layout { check_title }
import ./helpers/listener { SilentSpeaker, clips_in }
import ./helpers/page {
  choose_from_menu, dive, keep, laptop, offers, open_page, river, touch_screen,
}
import ./helpers/pixels { Twins, color_at_start, has_color_of }
import ./helpers/scenes { after_one_click }
import ./sound/mix
import ./sound/speaker { Speaker }
import ./sound/synth { Orchestra }
import ./things { Point, Thing, Voice }
import ./vector { polar }

with test_tabs, Speaker = SilentSpeaker {}

test "the title is silent until a sample is asked for" {
  tab = open_page(laptop, "/")
  wait(1s)
  expect Speaker.play.calls.is_empty()
  tab.click("Fish chirp")
  tab.click("Leaves hiss")
  expect Speaker.play.calls.size == 2
  expect Speaker.play.calls[0].args.clip != Speaker.play.calls[1].args.clip
}

test "each button on the title has the color and the sound of the thing that it names" {
  (label, kind, voice) = each(
    ("Trunks knock", Kind.trunk, Voice.knock),
    ("Leaves hiss", Kind.leaf, Voice.hiss),
    ("Fish chirp", Kind.fish, Voice.chirp),
    ("Mud thuds", Kind.bank, Voice.thud),
  )
  tab = open_page(laptop, "/")
  expect has_color_of(tab, label, voice)
  tab.click(label)
  click = Click { number: 0, sent_at: 0, pace: :steady, origin: Point { x: 0, y: 0 }, facing: 0 }
  things = [Point { x: 380, y: -200 }, Point { x: 730, y: 390 }].map(center => Thing {
    kind,
    center,
    radius: 30,
  })

  expect Speaker.play.calls[0].args.clip == mix.click_with(click.echoes(things), Orchestra())
}

test "if she was muted, the title can turn the sound on for its samples" {
  tab = dive(laptop)
  tab.press("m")
  choose_from_menu(tab, "Back to the title")
  tab.click("Unmute")
  expect Speaker.set_muted.calls.map(call => call.args.is_muted) == [true, false]
  expect not tab.is_visible("Unmute")
}

test "behind the title, where nothing is heard, nothing is marked" {
  set_time_limit(2m)
  twin = after_one_click(1)
  tab = open_page(laptop, frame_rate: 20)
  wait(500ms)
  expect Speaker.play.calls.is_empty() and twin.sonar.marks.size > 10
  for mark in twin.sonar.marks { expect color_at_start(tab, mark.position()).a < 60 }

  // She's still there, and looks from side to side.
  expect color_at_start(tab, forest.start).a == 255
  (left, right) = (forest.start + polar(-1.0, 500.0), forest.start + polar(1.0, 500.0))
  expect color_at_start(tab, right).a > color_at_start(tab, left).a
  wait(3s)
  expect color_at_start(tab, right).a < color_at_start(tab, left).a
}

test "back at the title nothing is left of the swim, and a held Enter doesn't dive in again" {
  set_time_limit(2m)
  tab = dive(laptop)
  wait(1s)
  expect tab.is_visible(css(".toast"))
  tab.press("escape")
  tab.focus("Back to the title")
  tab.key_down("enter")
  tab.key_repeat("enter")
  tab.key_up("enter")
  expect tab.is_visible("Dive in") and not tab.is_visible(css(".toast"))
  expect Speaker.drop_clips.calls.size == 2 and clips_in(1s) == 0
  tab.press("enter")
  expect river(tab) == "83 m to the river" and tab.address() == "/?forest=1"
}

test "her marks don't follow her back to the title" {
  set_time_limit(2m)
  var twins = Twins(1)
  twins.hold([], 1000)
  place = twins.lone_mark(:knock, _ => true).position()
  expect twins.color_at(place).a > 150
  twins.tab.press("escape")
  twins.tab.click("Back to the title")
  expect twins.color_at(place).a < 60
}

test "on a phone held sideways, the title opens with all of it in view, and clear of her" {
  set_time_limit(2m)
  (width, height) = each((760, 390), (667, 331))
  tab = open_page(touch_screen(width, height), "/?forest=7")
  keep(tab, 1, [50])
  tab.reload()
  wait(1s)
  expect offers(tab) == ["Continue: leg 2 of 5", "Dive in", "Begin a journey"]

  // The title slides the water to the right, and her neck is drawn in the middle of that.
  neck = (F64(width) * 0.5, F64(height) * 0.75)
  expect tab.color_at(css("#water"), neck.0, neck.1).a == 255
  x = tab.bounding_box(css("#water")).x + neck.0
  check_title(tab, dolphin: BoundingBox {
    x: x - 20.0,
    y: neck.1 - 20.0,
    width: 40.0,
    height: 65.0,
  })
}

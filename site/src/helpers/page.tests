// Opens the page, and reads it back.
import test_tabs { BrowserTab, TestColor, css, open_blank_tab, wait }
import ../forest { Seed }
import ../leg { Leg }
import ../vector { Vector }

pub data Device { width: Int, height: Int, has_touch: Bool, pixel_ratio: F64 = 1.0 }

pub fn touch_screen(width: Int, height: Int) -> Device { Device { width, height, has_touch: true } }

pub const phone = touch_screen(390, 760)
pub const laptop = Device { width: 1280, height: 800, has_touch: false }

// Opens the title. Ten frames a second are the fewest at which the swim keeps up with the clock.
pub fn open_page(device: Device, address: Str = "/?forest=1", frame_rate: Int = 10) -> BrowserTab {
  tab = open_blank_tab()
  if device.has_touch { tab.add_touch_screen() }
  tab.resize(device.width, device.height, pixel_ratio: device.pixel_ratio)
  tab.visit(address)
  tab.set_frame_rate(frame_rate)

  // After this, the frames come at the new rate.
  wait(500ms)
  tab
}

// Starts a free swim. It leaves no mouse on the water, where that would turn her head.
pub fn dive(device: Device, seed: Seed = 1, frame_rate: Int = 20) -> BrowserTab {
  tab = open_page(device, "/?forest={seed}", frame_rate: frame_rate)
  if device.has_touch { tab.tap("Dive in") } else { tab.press("enter") }
  tab
}

// This is written out by hand, so that the tests fail if the page stops reading what it once saved.
pub fn kept_text(first: Seed, times: [Int], best: Int? = none) -> Text {
  journey = "\"journey\":\{\"first\":{first},\"times\":[{times.map(time => "{time}").join(",")}]}"
  if best is some(total) { "\{{journey},\"best\":{total}}" } else { "\{{journey}}" }
}

expect kept_text(42, [50, 60], best: 358) == `{"journey":{"first":42,"times":[50,60]},"best":358}`

// Keeps a journey, as another tab would. `times` has the seconds of each finished leg.
pub fn keep(tab: BrowserTab, first: Seed, times: [Int], best: Int? = none, is_heard: Bool = true) {
  tab.store(:local, "journey", kept_text(first, times, best: best), is_heard: is_heard)
}

// Goes from the title to this leg of a journey that began in forest `first`.
pub fn continue_at(tab: BrowserTab, leg: Leg, first: Seed = 1) {
  keep(tab, first, List.filled(leg.number - 1, 50))
  tab.press_in("Continue: leg {leg.number} of 5", "enter")
}

pub fn strength(tab: BrowserTab) -> Text { tab.texts(css(".strength b")).join("") }
pub fn river(tab: BrowserTab) -> Text { tab.texts(css(".river")).join("") }

// The map shows 103.4 by 47 meters, starting half a meter outside the forest's corner.
pub fn color_on(tab: BrowserTab, layer: Str, place: Vector) -> TestColor {
  scale = tab.bounding_box(css(".paper")).width / 10_340.0
  tab.color_at(css(layer), (place.x + 50.0) * scale, (place.y + 50.0) * scale)
}

pub fn offers(tab: BrowserTab) -> List<Text> { tab.texts(css(".start")) }

pub fn chosen_pace(tab: BrowserTab) -> List<Text> { tab.texts(css(".paces [aria-pressed=true] b")) }

// An end screen's figures, such as "Leg 1 1:01".
pub fn figures(tab: BrowserTab) -> List<Text> { tab.texts(css("dl > div")) }

pub fn choose_from_menu(tab: BrowserTab, label: Str) {
  tab.press("escape")
  tab.click(label)
}

// Reads the water's colors at places in the forest.
import test_tabs { BrowserTab, TestColor, css, wait }
import ../clicks { Pace }
import ../dolphin { Steering, widest_look }
import ../forest { Seed }
import ../sonar { Mark }
import ../swim { Swim }
import ../things { Voice }
import ../vector { Vector }
import ./page { Device, dive, laptop }

// At the start she's drawn at (640, 600), facing up the screen, whose top is 13.4 meters away.
pub fn color_at_start(tab: BrowserTab, place: Vector) -> TestColor {
  offset = (place - forest.start) * (600.0 / 1340.0)
  tab.color_at(css("#water"), 640.0 + offset.y, 600.0 - offset.x)
}

// The page, and a twin of its swim that's steered the same way, which says what she has heard.
pub data Twins { tab: BrowserTab, twin: Swim, pace: Pace }

pub fn Twins.new(seed: Seed, pace: Pace = :steady, pixel_ratio: F64 = 1.0) -> Twins {
  tab = dive(Device { ..laptop, pixel_ratio }, seed: seed)
  tab.click(pace.label)
  var twin = Swim(seed)
  _ = twin.advance(0, Steering {}, :steady)
  Twins { tab, twin, pace }
}

pub fn Twins.hold(edit self, keys: [Str], ms: Int) {
  steering = Steering {
    thrust: if keys.has("w") { 1.0 } else { 0.0 },
    turn: if keys.has("d") { 1.0 } else if keys.has("a") { -1.0 } else { 0.0 },
    look: if keys.has("e") { widest_look * 0.75 } else { 0.0 },
  }

  for key in keys { @tab.key_down(key) }
  wait(Duration.from_ms(ms))
  for key in keys { @tab.key_up(key) }
  for _ in 0..ms / 50 { _ = @twin.advance(50, steering, @pace) }
}

// Once the view has settled, her neck is at (640, 600), with her body facing up the screen.
fn Twins.pixel_of(self, place: Vector) -> Vector {
  span = match @pace {
    :slow => 1880.0
    :steady => 1340.0
    :quick => 890.0
    :buzz => 620.0
  }

  offset = place - @twin.dolphin.position
  (turn, length) = (offset.angle() - @twin.dolphin.heading, offset.length() * 600.0 / span)
  Vector { x: 640.0 + length * turn.sin(), y: 600.0 - length * turn.cos() }
}

pub fn Twins.color_at(self, place: Vector) -> TestColor {
  pixel = @pixel_of(place)
  @tab.color_at(css("#water"), pixel.x, pixel.y)
}

pub fn Twins.shows(self, place: Vector) -> Bool {
  pixel = @pixel_of(place)
  0.0 < pixel.x < 1279.0 and 0.0 < pixel.y < 799.0
}

// The farthest mark with this voice that has no other voice's mark close by.
pub fn Twins.lone_mark(self, voice: Voice, is_wanted: fn(Mark) -> Bool) -> Mark {
  marks = @twin.sonar.marks
  marks
      .filter(mark => mark.voice == voice and is_wanted(mark) and @shows(mark.position()))
      .filter(
        mark => marks.all(
          other => other.voice == voice or other.position().distance_to(mark.position()) > 40.0
        )
      )
      .max_by(mark => mark.distance)
    else panic("she hasn't heard a lone {voice.name}")
}

// The title teaches these colors. They're written out again here, to check paint/colors.stet.
pub table taught_color(voice: Voice) -> (Int, Int, Int) {
  :knock => (255, 176, 85)
  :hiss  => (111, 224, 138)
  :chirp => (127, 216, 255)
  :thud  => (176, 138, 224)
}

// Whether the element's own style gives it the color of this voice.
pub fn has_color_of(tab: BrowserTab, target: Str, voice: Voice) -> Bool {
  (r, g, b) = taught_color(voice)
  style = tab.attribute(target, "style") else ""
  style.split(';').list().any(rule => rule.trim() == "color: rgb({r}, {g}, {b})")
}

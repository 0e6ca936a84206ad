// Swims the page to the river.
import test_tabs { BrowserTab, css, wait }
import ../dolphin { Steering }
import ../forest { Forest, Seed }
import ../leg { Leg }
import ../swim { Swim }
import ./page { continue_at, strength }
import ./pilot

fn keys_for(steering: Steering) -> List<Text> {
  var keys = List<Text>()
  if steering.thrust > 0.0 { keys.push("w") }
  if steering.turn != 0.0 {
    keys.push(if steering.turn > 0.0 { "d" } else { "a" })
  }

  keys
}

// The pilot swims a twin of the swim that the page has just started, and presses the same keys on
// the page, frame by frame.
pub fn swim_to_the_river(
  tab: BrowserTab,
  take twin: Swim,
  frame_ms: u8 = 100,
  lets_go: Bool = true,
) -> Swim {
  var held = List<Text>()

  // A test's step is followed by a frame that takes no time, in which she sends her first click.
  _ = twin.advance(0, Steering {}, :steady)
  while not twin.has_arrived() {
    steering = pilot.follow_channel(twin)
    keys = keys_for(steering)
    for key in held {
      if not keys.has(key) { tab.key_up(key) }
    }

    for key in keys {
      if not held.has(key) { tab.key_down(key) }
    }

    // Each step of a test is slow, so there's one wait for as long as these keys are held.
    held = keys
    var time = 0ms
    loop {
      for _ in 0..100 / frame_ms {
        if not twin.has_arrived() { _ = twin.advance(frame_ms, steering, :steady) }
      }

      time += 100ms
      if twin.has_arrived()
          or twin.sonar.now % 5000 == 0
          or pilot.follow_channel(twin) != steering {
        break
      }
    }

    wait(time)
    if twin.sonar.now % 5000 == 0 and not twin.has_arrived() {
      expect tab.texts(css(".caught b")) == ["{24 - twin.fish.size}"]
      expect strength(tab) == (twin.strength.map(left => "{left.seconds()} s") else "")
    }
  }

  if lets_go {
    for key in held { tab.key_up(key) }
  }

  twin
}

pub fn swim_leg(tab: BrowserTab, leg: Leg, seed: Seed, idle_ms: Int = 0) -> Swim {
  expect tab.address() == "/?forest={seed}" and tab.has_text(css(".leg"), "Leg {leg.number} of 5")
  expect strength(tab) == "{200 - 20 * leg.number} s"
  var twin = Swim.through(Forest(seed), leg: leg)
  for ms in [0].list() + List.filled(idle_ms / 100, 100) {
    _ = twin.advance(u8(ms), Steering {}, :steady)
  }

  wait(Duration.from_ms(idle_ms))
  arrived = swim_to_the_river(tab, twin)

  // An end screen takes no press in its first second.
  wait(1s)
  arrived
}

pub type EndScreen = free_swim | leg_one | leg_five | rest

// This returns in the very frame that the end screen opens.
pub fn reach(tab: BrowserTab, ending: EndScreen) {
  match ending {
    :free_swim => {
      tab.click("Dive in")
      _ = swim_to_the_river(tab, Swim(1))
    }
    :leg_one => {
      tab.click("Begin a journey")
      _ = swim_to_the_river(tab, Swim.through(Forest(1), leg: :first))
    }
    :leg_five => {
      continue_at(tab, :fifth)
      _ = swim_to_the_river(tab, Swim.through(Forest(5), leg: :fifth))
    }
    :rest => {
      continue_at(tab, :fifth)
      wait(100s)
    }
  }
}

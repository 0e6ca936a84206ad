// The keys that are pressed once, as opposed to those that are held.
import widgets/shortcuts { Command, Listener }
import ./clicks { Pace }
import ./game
import ./scene
import ./sound/soundtrack

pub type Action = set_pace(Pace) | toggle_sound | pause

pub const all: List<Command<Action>> = [
  Command { id: :set_pace(:slow), label: "Slow clicks, far and coarse", keys: "1" },
  Command { id: :set_pace(:steady), label: "Steady clicks", keys: "2" },
  Command { id: :set_pace(:quick), label: "Quick clicks", keys: "3" },
  Command { id: :set_pace(:buzz), label: "Buzz, near and fine", keys: "4" },
  Command { id: :toggle_sound, label: "Sound on or off", keys: "m" },
  Command { id: :pause, label: "Pause", keys: "escape" },
]

var listener = Listener()

pub fn run_for(event: KeyEvent) {
  match @listener.press(event, all) else return {
    _ if event.repeat => {}
    :set_pace(pace) => scene.choose_pace(pace)
    :toggle_sound => soundtrack.toggle_mute()
    :pause => game.pause()
  }
}

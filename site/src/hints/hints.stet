// Shows each hint as a toast. guide.stet says which one is due, and hints.css where it goes.
//
// A hint's 7 s are counted on two clocks. Its toast goes by the real one, so that it doesn't stay
// through a long pause. The guide's wait for the next hint goes by the swim's, which stops in a
// pause and between swims, so that no hint is used up while she isn't swimming.
import widgets/toasts { ToastList }
import ../swim { Swim }
import ./guide { Guide, Hint, hint_ms }

var guide = Guide {}

pub fn start_swim() { @guide.start_swim() }

// This is called in each frame of a swim, with the time that the frame took.
pub fn show_any_due(swim: Swim, ms: u8) {
  if @guide.next_hint(swim, ms) is some(hint) { show(hint) }
}

pub fn dismiss() {
  show.stop()
  close_toasts()
}

// A toast's own timer would stop while the pointer is on it.
action show(hint: Hint) {
  restart if running

  // The closing takes a moment, and would otherwise catch the new toast.
  close_toasts()
  await next_draw()
  toasts.show(hint.text, duration: 0s)
  await sleep(Duration.from_ms(hint_ms))
  close_toasts()
}

// Only its own button can end a toast early.
fn close_toasts() {
  buttons = ".toast button"
  for i in reverse 0..Window.find(buttons, "").size { Window.click_match(buttons, i) }
}

// This is the page's only list of toasts, so it also has the one for "Share this forest".
pub view Hints() { <ToastList class="hints"/> }

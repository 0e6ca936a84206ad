// The browser's copy of the journey and the best total, which every tab shares.
import storage
import ./forest { Seed }
import ./journey { Journey }
import ./kept { Kept, WouldLose }
import ./swim { Swim }

// If the browser refuses a change, the slot remembers it for this tab, and tries again at the next.
live slot = storage.slot("journey", Kept(), shows_notice: false)

pub live journey = @slot.value.journey
pub live best = @slot.value.best
pub live has_failed = @slot.has_failed

// Keeps a new journey, or else returns the one whose finished legs that would lose.
pub fn begin(first: Seed, given_up: Journey?) -> Journey? {
  @slot.change(it => it.begin(first, given_up)) catch WouldLose(loss) { return loss.journey }
  none
}

pub fn finish_leg(swim: Swim) -> Journey? { @slot.change(it => it.finish_leg(swim)) }

pub view Refusal() {
  if @has_failed {
    <p class="unsaved" role="status">"This browser won't save the journey."</p>
  }
}

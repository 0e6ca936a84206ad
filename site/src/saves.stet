// The browser's copy of the journey and the best total, which every tab shares.
import storage
import ./forest { Seed }
import ./journey { Journey }
import ./kept { Kept, Refused, WouldLose }
import ./swim { Swim }

// A slot whose save has failed stops following other tabs, and can't `change` what they've saved.
// So one slot only reads, and another only sets.
live reader = storage.slot("journey", Kept(), shows_notice: false)
live writer = storage.slot("journey", Kept(), shows_notice: false)

// If the browser refuses a change, this tab remembers it, and tries again at the next.
var refused: Refused? = none

live latest = {
  var merged = @reader.value
  if @refused is some(refused) { merged.retry(refused) }
  merged
}

pub live journey = @latest.journey
pub live best = @latest.best
pub live has_failed = @refused is not none

// Keeps a new journey, or else returns the one whose finished legs that would lose.
pub fn begin(first: Seed, given_up: Journey?) -> Journey? {
  var wanted = read_latest(), at_stake: Journey? = none
  wanted.begin(first, given_up) catch WouldLose(loss) { at_stake = loss.journey }
  save(wanted)
  at_stake
}

pub fn finish_leg(swim: Swim) -> Journey? {
  var wanted = read_latest()
  advanced = wanted.finish_leg(swim)
  save(wanted)
  advanced
}

// A tab that was frozen may not have heard of another's save.
fn read_latest() -> Kept {
  @reader.read_again()
  @latest
}

fn save(wanted: Kept) {
  held = @reader.value
  @refused = none
  if wanted == held { return }
  @writer.set(wanted)
  if @writer.has_failed { @refused = Refused { held, wanted } }
  @reader.read_again()
}

pub view Refusal() {
  if @has_failed {
    <p class="unsaved" role="status">"This browser won't save the journey."</p>
  }
}

// The browser's copy of the journey and the best total, which every tab shares.
import storage
import ./forest { Seed }
import ./journey { Journey }
import ./kept { Kept, RefusedSave, WouldLose }
import ./swim { Swim }

// A slot whose save has failed stops following other tabs, and can't `change` what they've saved.
// So one slot only reads, and another only sets.
live reader = storage.slot("journey", Kept(), shows_notice: false)
live writer = storage.slot("journey", Kept(), shows_notice: false)

// If the browser refuses a save, this tab remembers it, and tries again at the next.
var refused_save: RefusedSave? = none

live latest = {
  var merged = @reader.value
  if @refused_save is some(refused) { merged.retry(refused) }
  merged
}

pub live kept_journey = @latest.journey
pub live best = @latest.best

// A new journey isn't begun if that would lose the finished legs of the kept one.
pub type BeginOutcome = begun | would_lose(Journey)

// `given_up` is the journey that the player has agreed to lose.
pub fn begin(first: Seed, given_up: Journey?) -> BeginOutcome {
  var wanted = read_latest(), outcome = BeginOutcome.begun
  wanted.begin(first, given_up) catch WouldLose(loss) { outcome = :would_lose(loss.journey) }
  save(wanted)
  outcome
}

// A leg is added to the kept journey if that awaits it, and otherwise it's passed over.
pub type LegOutcome = added_to(Journey) | passed_over

pub fn finish_leg(swim: Swim) -> LegOutcome {
  var wanted = read_latest()
  advanced = wanted.finish_leg(swim)
  save(wanted)
  if advanced is some(journey) { :added_to(journey) } else { :passed_over }
}

// A tab that was frozen may not have heard of another's save.
fn read_latest() -> Kept {
  @reader.read_again()
  @latest
}

fn save(wanted: Kept) {
  held = @reader.value
  @refused_save = none
  if wanted == held { return }
  @writer.set(wanted)
  if @writer.has_failed { @refused_save = RefusedSave { held, wanted } }
  @reader.read_again()
}

pub view RefusedSaveNotice() {
  if @refused_save is not none { <Notice text="This browser won't save the journey."/> }
}

pub view Notice(text: Str) { <p class="unsaved" role="status">{text}</p> }

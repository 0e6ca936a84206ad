// Chooses the hint that's due, going only by what she has heard or felt. Most are given once, when
// they first become useful, but those about strength and murk come on every try at their leg.
import ../swim { Swim }
import ../things { Voice }

// How long a hint shows, and how much swimming comes between it and the next.
pub const hint_ms = 7000

pub table Hint | text: Str {
  murk         | "The water is getting murky. Beyond the dashed line, echoes still sound but leave no mark."
  look         | "Swing her head from side to side. She only hears what she points at."
  strength     | "A bump costs her 5 s of strength, and a fish restores 15 s."
  fish         | "That chirp is a fish. Touch it with her beak to catch it."
  leaves       | "That hiss is only leaves. She can push through them, but they hide what's behind."
  bump         | "In a tight spot, click faster. She won't hear as far, but she'll hear every root."
}

// `quiet_ms` is how much longer she has to swim before another hint may come.
pub data Guide { given: List<Hint> = [], quiet_ms: Int = 0 }

pub fn Guide.next_hint(edit self, swim: Swim, ms: u8) -> Hint? {
  @quiet_ms = max(@quiet_ms - ms, 0)
  if @quiet_ms > 0 { return none }
  due = try Hint.all.first_where(hint => not @given.has(hint) and is_useful(hint, swim))
  @given.push(due)
  @quiet_ms = hint_ms
  due
}

// Strength is explained afresh on every try at leg 1, and murk on every try at leg 2.
pub fn Guide.start_swim(edit self) { @given.retain(hint => hint is not :strength | :murk) }

fn is_useful(hint: Hint, swim: Swim) -> Bool {
  match hint {
    :murk => swim.leg == :second
    :look => true
    :strength => swim.leg == :first
    :fish => has_just_heard(swim, :chirp)
    :leaves => has_just_heard(swim, :hiss)
    :bump => not swim.journal.bumps.is_empty()
  }
}

fn has_just_heard(swim: Swim, voice: Voice) -> Bool {
  swim.sonar.marks.any(mark => mark.voice == voice and mark.click == swim.sonar.click)
}

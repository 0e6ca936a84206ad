// What the claims of `Swim.advance` mean by her strength and her heartbeat. Strength is spent and
// restored in `Swim.move`, whose claims say exactly what one step costs.
part of swim

pub fn Swim.is_spent(self) -> Bool {
  claim result == (@strength is some(strength) and strength.left_ms == 0)

  @strength?.left_ms == 0
}

// Her strength is what `ms` of time, and the bumps and fish since `earlier`, have made it. It only
// differs from their sum if that's below zero, or if a fish has filled it up on the way.
spec fn Swim.has_paid_for(self, earlier: Swim, ms: Int) -> Bool {
  before = earlier.strength else return @strength is none
  lost = ms + 5000 * (@journal.bumps.size - earlier.journal.bumps.size)
  gained = 15_000 * (@journal.catches.size - earlier.journal.catches.size)
  sum = before.left_ms - lost + gained
  @strength is some(after)
    and min(sum, before.full_ms - lost) <= after.left_ms <= max(sum, 0)
    and ms <= before.left_ms + gained
}

// While 20 s or less remain, her heart beats each time that the seconds change.
spec fn Swim.has_beaten(self, earlier: Swim) -> Bool {
  @strength is some(after)
    and 0 < after.left_ms <= 20_000
    and after.seconds() != earlier.strength?.seconds()
}

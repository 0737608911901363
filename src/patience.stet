// How long feeders may still wait for subscribers that have stopped reading. All subscribers draw
// on one allowance, so they gain nothing by taking turns or by connecting again.

pub const pause = 10ms
pub const max_pauses = 500

// How long it takes to earn a pause back. The whole allowance takes a minute.
const recovery = 120ms

pub type Patience {
  whole_at: MonotonicTime = MonotonicTime.distant_past(),    // when every pause is earned back
  paid_until: MonotonicTime = MonotonicTime.distant_past(),  // when the latest pause ends
}

pub fn Patience.new() -> Patience { Patience {} }

// Pays for a pause that begins now, or returns false if the allowance is used up. Feeders that
// wait at the same time pay once.
pub fn Patience.spend(edit self, now: MonotonicTime) -> Bool {
  if now < @paid_until { return true }
  whole_at = max(@whole_at, now) + recovery
  if whole_at - now > recovery * max_pauses { return false }
  @whole_at = whole_at
  @paid_until = now + pause
  true
}

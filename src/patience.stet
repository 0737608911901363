// How long feeders may still wait for subscribers that have stopped reading. All subscribers draw
// on one allowance, so they gain nothing by taking turns or by connecting again.

// Feeders wait in pauses of this length, and pay for each.
pub const pause = 10ms

// The allowance is five seconds of pauses. All of it is earned back in a minute, and so one pause
// in 120 ms.
const time_to_earn_all = 1m
const time_to_earn_pause = 120ms

pub type Patience {
  whole_at: MonotonicTime = MonotonicTime.distant_past(),    // when every pause is earned back
  paid_until: MonotonicTime = MonotonicTime.distant_past(),  // when the latest pause ends
}

pub fn Patience.new() -> Patience { Patience {} }

// Pays for a pause that begins now, or returns false if the allowance is used up. Feeders that
// wait at the same time pay once.
pub fn Patience.spend(edit self, now: MonotonicTime) -> Bool {
  claim result or old @whole_at - now > 59s  // It's refused only when nearly all has been spent.

  if now < @paid_until { return true }
  whole_at = max(@whole_at, now) + time_to_earn_pause
  if whole_at - now > time_to_earn_all { return false }
  @whole_at = whole_at
  @paid_until = now + pause
  true
}

// This is only here for its claim: whenever feeders ask between `start` and `end`, the pauses that
// they're given come to at most five seconds, and five more a minute. One that begins during
// another isn't counted.
pub fn time_given(
  edit patience: Patience,
  asked_at: [MonotonicTime],
  start: MonotonicTime,
  end: MonotonicTime,
) -> Duration {
  require patience.paid_until <= start <= end
  require end + 1m < MonotonicTime.distant_future()  // The clock stops there, in 18,000 years.
  claim result <= 5s + (end - start) / 12

  var given = 0s, paused_until = start
  for now in asked_at {
    invariant paused_until == max(patience.paid_until, start)
    invariant given == 0s or (given > 0s and start + given * 12 <= patience.whole_at <= end + 1m)

    if start <= now <= end and patience.spend(now) and now >= paused_until {
      given += pause
      paused_until = now + pause
    }
  }

  given
}

// How long subscribers and kept rows may keep a batch out of memory. One shortage lasts from the
// first batch that doesn't fit until one is accepted, however many connections the feeder tries.

const time_to_make_room = 5s

// Nobody knows how much memory a batch needs until it fits. So the lag that's allowed falls from
// the greatest to nothing over this time, and the dropping stops as soon as the batch gets in.
const sweep_time = 2s

// A subscriber that's dropped may hold its memory for this long, while it's told why.
const time_to_free_memory = 500ms

// A feeder that hasn't tried its batch for this long may have given it up.
const time_to_bar_loads = 10s

pub data Sweep { began: MonotonicTime, first_lag: Size }

pub type Shortage {
  pub readonly began: MonotonicTime? = none,
  pub readonly sweep: Sweep? = none,
  pub readonly freed_at: MonotonicTime? = none,  // when those who were dropped will have gone
  pub readonly has_cleared: Bool = false,        // whether a try has left nobody behind
  has_met_load: Bool = false,
  loads_barred_until: MonotonicTime = MonotonicTime.distant_past(),
}
  // No clock starts again.
  claim every method { old @began is none or @began == old @began }
  claim every method { old @sweep is none or @sweep == old @sweep }
  claim every method {
    not old @has_cleared or (@has_cleared and @freed_at == old @freed_at)
  }

pub fn Shortage.new() -> Shortage { Shortage {} }

pub fn Shortage.begin(edit self, now: MonotonicTime) {
  claim @began == (old @began else now)

  @began = @began else now
}

pub spec fn has_same_clocks(one: Shortage, other: Shortage) -> Bool {
  one.began == other.began
    and one.sweep == other.sweep
    and one.freed_at == other.freed_at
    and one.has_cleared == other.has_cleared
}

pub spec fn is_time_up(shortage: Shortage, now: MonotonicTime) -> Bool {
  shortage.began is some(began) and now - began >= 5s
}

pub spec fn is_sweep_over(shortage: Shortage, now: MonotonicTime) -> Bool {
  is_time_up(shortage, now) and shortage.sweep is some(sweep) and now - sweep.began >= 2s
}

// Call this when a batch hasn't fitted. The first such try after the subscribers' time is up begins
// the sweep.
pub fn Shortage.record_failed_try(edit self, now: MonotonicTime, greatest_lag: Size) {
  claim @began == (old @began else now)
  claim if is_time_up(old self, now) and old @sweep is none {
    @sweep == Sweep { began: now, first_lag: greatest_lag }
  } else {
    @sweep == old @sweep
  }

  @begin(now)
  if @has_met_load { @loads_barred_until = now + time_to_bar_loads }
  if @sweep is none and @has_given_time(now) {
    @sweep = Sweep { began: now, first_lag: greatest_lag }
  }
}

fn Shortage.has_given_time(self, now: MonotonicTime) -> Bool {
  @began is some(began) and now - began >= time_to_make_room
}

// Returns the least lag for which a subscriber is to be dropped, or none while they all still have
// time.
pub fn Shortage.lag_to_drop(self, now: MonotonicTime) -> Int? {
  claim (result is not none) == (is_time_up(self, now) and @sweep is not none)
  claim if result is some(least) and @sweep is some(sweep) and sweep.began == now {
    least == sweep.first_lag
  }

  claim if is_sweep_over(self, now) { result == 0 }

  if not @has_given_time(now) { return none }
  sweep = try @sweep
  time_left = sweep_time - (now - sweep.began)
  if time_left <= 0s { 0 } else { sweep.first_lag * time_left.ms() / sweep_time.ms() }
}

pub spec fn is_memory_freed(shortage: Shortage, now: MonotonicTime) -> Bool {
  shortage.has_cleared and now >= (shortage.freed_at else now)
}

// Call this after each try's dropping.
//
// Those who are dropped come back for a snapshot, and are behind again at once. So once a try has
// left nobody behind, later drops aren't waited for.
pub fn Shortage.record_drops(
  edit self,
  now: MonotonicTime,
  has_dropped: Bool,
  is_anyone_behind: Bool,
) {
  if has_dropped and not @has_cleared { @freed_at = now + time_to_free_memory }
  if not is_anyone_behind { @has_cleared = true }
}

// Whether those who were dropped may still have their memory.
pub fn Shortage.is_waiting_for_dropped(self, now: MonotonicTime) -> Bool {
  @freed_at is some(freed_at) and now < freed_at
}

// A load that's begun again after each try could take whatever room had been made, for ever. So
// once a batch has failed after a new load, loads are barred for as long as it's being tried.
pub fn Shortage.admit_load(edit self, now: MonotonicTime) -> Bool {
  @has_met_load = @began is not none
  now >= @loads_barred_until
}

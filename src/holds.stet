// Who has kept whom waiting during a hold, which decides when its time is up and who is spared.
import ./patience { max_pauses, pause }

pub type Tally {
  pauses: Size = 0,
  held_up: Map<Int, Int> = Map(),  // in how many pauses the broker was waiting for each to read
  crowded: Size = 0,               // in how many it was working for any that are catching up
  catching_up: Set<Int> = Set(),
}

pub fn Tally.new() -> Tally { Tally {} }

pub fn Tally.add_pause(edit self, held_up: Set<Int>, catching_up: Set<Int>) {
  @pauses += 1
  for id in held_up { @held_up.increment(id) }
  if not held_up.has_all(catching_up) { @crowded += 1 }
  @catching_up = catching_up
}

fn Tally.is_crowded(self) -> Bool { @crowded * 2 > @pauses }

// It goes by pauses, so that nobody is blamed for the time that a busy broker takes. But snapshots
// mustn't stretch a hold, and nobody is blamed for them anyway.
pub fn Tally.is_time_up(self, elapsed: Duration) -> Bool {
  @pauses >= max_pauses or (@is_crowded() and elapsed >= pause * max_pauses)
}

// Snapshots and truncates, its own or others', are the broker's delay and not the subscriber's.
pub fn Tally.spares(self, id: Int) -> Bool {
  is_slow_reader = (@held_up.get(id) else 0) * 2 > @pauses
  not is_slow_reader and (@catching_up.has(id) or @is_crowded())
}

// A hold makes a batch wait for subscribers that are behind, and cuts off those that stay behind.
import shared_state
import tasks
import server/listener
import ./broker { Batch, Shared, is_duplicate }
import ./patience { pause }
import ./turns { Crowd }
import ./writes { Writes }

const hold_time = 5s
const max_pauses = hold_time.ms() / pause.ms()

pub fn is_needed(max_backlog: Size) -> Bool {
  shared_state.read(Shared, state => state.has_backlog_over(max_backlog))
}

// Subscribers have to get down to half of the limit, so that one that barely reads can't delay
// every batch.
pub fn hold(batch: Batch, max_backlog: Size) {
  // Nobody is cut off to make room for a batch that will be ignored.
  claim before cut_off_backlogs_over(_, _) { last is_duplicate(_) returned false }

  goal = max_backlog / 2
  began = Clock.monotonic()
  var tally = Tally()
  while not is_duplicate(batch) {  // Another feeder may get it in during any pause.
    if tally.is_time_up(Clock.monotonic() - began) {
      return cut_off_backlogs_over(goal, is_spared: id => tally.spares(id))
    }

    if not extend_hold(goal) {
      // Any that are still behind didn't get their whole time, so they only have to fit the limit.
      return cut_off_backlogs_over(max_backlog, is_spared: _ => false)
    }

    if tasks.sleep(pause) is not :woke { fail listener.EndReason.aborted }
    tally.add_pause(Writes.held_up(), Crowd.ids())
  }
}

fn extend_hold(limit: Int) -> Bool {
  (stalled, now) = (Writes.stalled(), Clock.monotonic())
  broker.change((state, _) => state.extend_hold(limit, stalled, now))
}

fn cut_off_backlogs_over(limit: Int, is_spared: pure fn(Int) -> Bool) {
  broker.change((state, _) => state.cut_off_backlogs_over(limit, is_spared))
}

// Who has kept whom waiting during a hold, which decides when its time is up and who is spared.
type Tally {
  pauses: Size = 0,
  held_up: Map<Int, Int> = Map(),  // in how many pauses the broker was waiting for each to read
  crowded: Size = 0,               // in how many it was working for any that are catching up
  catching_up: Set<Int> = Set(),
}

fn Tally.new() -> Tally { Tally {} }

fn Tally.add_pause(edit self, held_up: Set<Int>, catching_up: Set<Int>) {
  @pauses += 1
  for id in held_up { @held_up.increment(id) }
  if not held_up.has_all(catching_up) { @crowded += 1 }
  @catching_up = catching_up
}

fn Tally.is_crowded(self) -> Bool { @crowded * 2 > @pauses }

// It goes by pauses, so that nobody is blamed for the time that a busy broker takes. But snapshots
// mustn't stretch a hold, and nobody is blamed for them anyway.
fn Tally.is_time_up(self, elapsed: Duration) -> Bool {
  @pauses >= max_pauses or (@is_crowded() and elapsed >= hold_time)
}

// Snapshots and truncates, its own or others', are the broker's delay and not the subscriber's.
fn Tally.spares(self, id: Int) -> Bool {
  is_slow_reader = (@held_up.get(id) else 0) * 2 > @pauses
  not is_slow_reader and (@catching_up.has(id) or @is_crowded())
}

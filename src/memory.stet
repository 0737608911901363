// Judges whether a feeder's line or batch fits in memory. There are two ceilings on that:
// - The shared state, which is the waiting batches, the kept rows and unfinished loads, may take
//   70% of the limit. The server library sets that one.
// - The whole process, with the connections' own memory, may take 75%.
import runtime
import shared_state
import tasks
import server/config
import server/listener { Connection }
import ./broker { Batch, Shared, is_duplicate }
import ./trash { Trash }

// Memory is sampled every 10 ms or so, and may still show a parse or a subscriber that has ended.
const time_to_measure = 25ms

// The 70%, after a batch has been queued and `extra` bytes more have been kept. A commit can't be
// stopped, and if it went far past the limit, no task could run to free anything.
pub fn fits_in_state(extra: Int) -> Bool {
  config.has_memory_for_growth(
    extra + shared_state.read(Shared, state => state.memory_to_publish())
  )
}

// How many bytes are left below the 75%. Much nearer the limit, the runtime would stop any task
// that grew, even that of a subscriber who's up to date.
pub fn room_in_process() -> Int {
  if runtime.read(:memory) is some(used) and runtime.read(:memory_limit) is some(limit) {
    limit / 4 * 3 - used
  } else {
    Int.max_value()
  }
}

pub fn is_over_either_ceiling(extra: Int = 0) -> Bool {
  room_in_process() < extra or not fits_in_state(extra)
}

// A duplicate is never kept out, since it's ignored.
pub fn keeps_out(batch: Batch) -> Bool {
  not is_duplicate(batch)
    and is_over_either_ceiling(shared_state.read(Shared, state => state.memory_to_keep(batch)))
}

// Call this when `is_short`, before anyone pays for that. It waits for the trash and for a new
// measurement, and then looks again.
pub fn stays_short(edit connection: Connection, is_short: fn() -> Bool) -> Bool {
  wait_for_trash(edit connection, is_short)
  wait_for_measurement()
  is_short()
}

// Nobody should pay for memory that's about to be freed. So while `is_short`, this waits for the
// tables that are in the trash now.
pub fn wait_for_trash(edit connection: Connection, is_short: fn() -> Bool) {
  added = Trash.added()
  while Trash.freed() < added and is_short() {
    connection.flush()
    _ = trash.table_freed.wait_until(time_to_measure, () => Trash.freed() >= added)
    if tasks.is_canceled() { fail listener.EndReason.aborted }
  }
}

pub fn wait_for_measurement() {
  if tasks.sleep(time_to_measure) is not :woke { fail listener.EndReason.aborted }
}

// How a subscriber shares the core with the other tasks.
//
// It's catching up from the start of a snapshot or a truncate until nothing more is waiting for it.
// Thousands may be doing that at once. If they were all ready to run, the feeder and each live
// screen would get one turn in thousands, so they wait in a line.
import semaphore
import tasks
import server/listener
import ./progress { Progress }

const turn_time = 1ms  // how long `yield_now` lets a task run
const max_ready = 32

// Most of a pass through a table goes on fetching its rows from memory. Subscribers that end their
// turns at the same rows stay in step, and all but the first find them in the processor's cache.
const rows_per_step = 512

// A hold spares those that are catching up. Without an end to that, a view that's too costly ever
// to be up to date would slow the feeder for good. This is as much of the core as a hold could give
// it.
const turns_after_table = 5000

pub shared port Line = semaphore.Semaphore

pub fn new_line() -> semaphore.Semaphore { semaphore.Semaphore.new(max_ready) }

type Stage = live | in_table | after_table(turns_left: Size)

pub type Turns {
  subscriber_id: Int,
  stage: Stage = :live,
  turn_ends: MonotonicTime,
  may_end_early_at: MonotonicTime = MonotonicTime.distant_past(),
}

pub fn Turns.new(subscriber_id: Int) -> Turns {
  Turns { subscriber_id, turn_ends: Clock.monotonic() + turn_time }
}

// Even the first turn is waited for, since a truncate starts all of a table's subscribers at once.
pub fn Turns.begin_table(edit self) {
  Progress.begin_catching_up(@subscriber_id)
  @stage = :in_table
  @turn_ends = MonotonicTime.distant_past()
}

pub fn Turns.end_table(edit self) { @stage = :after_table(turns_after_table) }

pub fn Turns.reach_row(edit self, rows_done: Int) {
  if @stage is :in_table and rows_done % rows_per_step == 0 {
    @turn_ends = min(@turn_ends, @may_end_early_at)
  }
}

pub fn Turns.go_live(edit self) {
  if @stage is not :live { Progress.end_catching_up(@subscriber_id) }
  @stage = :live
}

// Lets the others run if this turn is over, and returns whether it was.
pub fn Turns.pass_if_over(edit self) -> Bool {
  if @stage is :live and not tasks.yield_now() { fail listener.EndReason.aborted }
  if Clock.monotonic() < @turn_ends { return false }
  if @stage is not :live { @wait_in_line() }
  if @stage is :after_table(turns_left) {
    if turns_left == 0 { @go_live() } else { @stage = :after_table(turns_left - 1) }
  }

  @turn_ends = Clock.monotonic() + turn_time
  true
}

// The permit covers only the wait for the core, so one that's stuck in a write holds nobody up.
fn Turns.wait_in_line(edit self) {
  began = Clock.monotonic()
  is_woken = semaphore.with_permit(Line, f: () => tasks.sleep(0s) is :woke) catch _ { false }
  if not is_woken { fail listener.EndReason.aborted }

  // Keeping in step mustn't cost a cheap view its part of the time, beside others' long turns.
  (now, count) = (Clock.monotonic(), Progress.catching_up_count())
  @may_end_early_at = now + if count > max_ready { (now - began) / count / 2 } else { turn_time }
}

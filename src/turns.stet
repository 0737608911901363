// How a subscriber shares the core with the other tasks.
//
// It's catching up from the start of a snapshot or a truncate until nothing more is waiting for it.
// Thousands may be doing that at once. If they were all ready to run, the feeder and each live
// screen would get one turn in thousands, so they wait in a line.
import semaphore
import tasks
import server/listener

const turn_time = 1ms  // how long `yield_now` lets a task run
const max_ready = 32

// A task's turn ends after about a thousand calls of `yield_now`, even if its time isn't up. So one
// call for each row would leave a cheap view with a fraction of the time that a costly one gets.
const cells_per_yield = 32

// Most of a pass through a table goes on fetching its rows from memory. Subscribers that end their
// turns at the same rows stay in step, and all but the first find them in the processor's cache. So
// a turn in a table ends early, at each multiple of this many rows.
const rows_per_step = 512

// A hold spares those that are catching up. Without an end to that, a view that's too costly ever
// to be up to date would slow the feeder for good. This is as much of the core as a hold could give
// it.
const turns_after_table = 5000

pub shared port Line = semaphore.Semaphore

pub fn new_line() -> semaphore.Semaphore { semaphore.Semaphore.new(max_ready) }

// The subscribers that are catching up.
pub shared port Crowd = Members { join, leave, ids, size }

pub type Members { subscriber_ids: Set<Int> = Set() }

pub fn new_crowd() -> Members { Members {} }

// A subscriber is in the Crowd for just as long as it has one of these, however its task ends.
pub unique type CatchingUp { subscriber_id: Int, stage: Stage } cleanup Crowd.leave(subscriber_id)

type Stage = in_table | after_table(turns_left: Size)

pub fn Members.join(edit self, subscriber_id: Int) -> CatchingUp {
  @subscriber_ids.add(subscriber_id)
  CatchingUp { subscriber_id, stage: :in_table }
}

pub fn Members.leave(edit self, subscriber_id: Int) { @subscriber_ids.swap_remove(subscriber_id) }

pub fn Members.ids(self) -> Set<Int> { @subscriber_ids }

pub fn Members.size(self) -> Size { @subscriber_ids.size }

pub type Turns {
  subscriber_id: Int,
  cells_per_row: Size,  // about how many its view looks at
  cells_since_yield: Size = 0,
  catching_up: CatchingUp? = none,
  turn_ends: MonotonicTime,
  shortest_turn_ends: MonotonicTime = MonotonicTime.distant_past(),  // No step ends it before this.
}

pub fn Turns.new(subscriber_id: Int, cells_per_row: Size) -> Turns {
  Turns { subscriber_id, cells_per_row, turn_ends: Clock.monotonic() + turn_time }
}

// Even the first turn is waited for, since a truncate starts all of a table's subscribers at once.
pub fn Turns.begin_table(edit self) {
  if edit @catching_up is some(member) {
    member.stage = :in_table
  } else {
    @catching_up = Crowd.join(@subscriber_id)
  }

  @turn_ends = MonotonicTime.distant_past()
}

pub fn Turns.end_table(edit self) {
  if edit @catching_up is some(member) { member.stage = :after_table(turns_after_table) }
}

pub fn Turns.go_live(edit self) { @catching_up = none }

// Call this before each row. It lets the others run if this turn is over, and returns whether it
// was.
pub fn Turns.reach_row(edit self, rows_done: Int) -> Bool {
  if rows_done % rows_per_step == 0 and @catching_up?.stage is some(:in_table) {
    @turn_ends = min(@turn_ends, @shortest_turn_ends)
  }

  @cells_since_yield += @cells_per_row
  if @cells_since_yield < cells_per_yield { return false }
  @cells_since_yield = 0
  @pass_if_over()
}

fn Turns.pass_if_over(edit self) -> Bool {
  if @catching_up is none and not tasks.yield_now() { fail listener.EndReason.aborted }
  if Clock.monotonic() < @turn_ends { return false }
  if @catching_up is not none { @wait_in_line() }
  if edit @catching_up is some(member) and member.stage is :after_table(turns_left) {
    if turns_left == 0 { @go_live() } else { member.stage = :after_table(turns_left - 1) }
  }

  @turn_ends = Clock.monotonic() + turn_time
  true
}

// The permit covers only the wait for the core, so one that's stuck in a write holds nobody up.
fn Turns.wait_in_line(edit self) {
  began = Clock.monotonic()
  is_woken = semaphore.with_permit(Line, f: () => tasks.sleep(0s) is :woke) catch _ { false }
  if not is_woken { fail listener.EndReason.aborted }
  now = Clock.monotonic()
  @shortest_turn_ends = now + shortest_turn(waited: now - began, crowd_size: Crowd.size())
}

// How long a turn has to last before a step may end it. A cheap view gets through a step in far
// less than a costly one's turn, so ending there every time would cost it its part of the core.
fn shortest_turn(waited: Duration, crowd_size: Size) -> Duration {
  if crowd_size <= max_ready { return turn_time }  // So few don't keep in step at all.

  // Each of the crowd had about one turn during the wait. Where their views are alike, a step takes
  // about that long, so half of it lets them all end at their steps.
  average_turn = waited / crowd_size
  average_turn / 2
}

// How long each subscriber's unfinished write has waited for it, which tells who has stopped
// reading. It's kept out of the Broker, since two more changes to that for every write would slow
// small shares down.
//
// A write also waits for its task's turn, which isn't the subscriber's doing. So the time is
// counted in ticks, and a tick counts only if the socket holds bytes that the subscriber hasn't
// taken.
import net
import tasks

// A subscriber has stopped reading if one write has waited for it this long.
pub const stall_time: Duration = 250ms

const tick_time = 10ms
const write_begun = tasks.Notify.new()

pub shared port Writes = OpenWrites { begin, finish, needs_ticks, tick, stalled, held_up }

data Write { socket: net.ConnId, waited: Duration = 0s }

fn Write.is_waiting(self) -> Bool { Net.unacked_bytes(@socket) > 0 }

fn Write.has_waited(self, time: Duration) -> Bool { @waited >= time and @is_waiting() }

pub type OpenWrites { writes: Map<Int, Write> = Map() }

pub fn new() -> OpenWrites { OpenWrites {} }

pub fn OpenWrites.begin(edit self, id: Int, socket: net.ConnId) {
  @writes[id] = Write { socket }
  write_begun.wake_all()
}

pub fn OpenWrites.finish(edit self, id: Int) { @writes.swap_remove(id) }

pub fn OpenWrites.needs_ticks(self) -> Bool { @writes.any((_, write) => write.waited < stall_time) }

pub fn OpenWrites.tick(edit self) {
  for _, edit write in @writes {
    if write.waited < stall_time and write.is_waiting() { write.waited += tick_time }
  }
}

pub fn OpenWrites.stalled(self) -> Set<Int> { @waiting_for(stall_time) }

// Any write may happen to be on its way at one tick, so it takes two to show a reader's pace.
pub fn OpenWrites.held_up(self) -> Set<Int> { @waiting_for(tick_time * 2) }

fn OpenWrites.waiting_for(self, time: Duration) -> Set<Int> {
  Set.of(@writes.filter_map((id, write) => if write.has_waited(time) { id } else { none }))
}

// Runs until it's canceled.
pub fn count_ticks() {
  while write_begun.wait_until(forever, () => Writes.needs_ticks())
      and tasks.sleep(tick_time) is :woke {
    Writes.tick()
  }
}

// When each subscriber's unfinished write began, which tells who has stopped reading. It's kept out
// of the Broker, since two more changes to that for every write would slow small shares down.

// A subscriber has stopped reading if one write to it has taken this long.
pub const stall_time = 250ms

pub shared port Writes = Unfinished { begin, finish, stalled }

pub type Unfinished { began: Map<Int, MonotonicTime> = Map() }

pub fn new() -> Unfinished { Unfinished {} }

pub fn Unfinished.begin(edit self, id: Int, now: MonotonicTime) { @began[id] = now }

pub fn Unfinished.finish(edit self, id: Int) { @began.swap_remove(id) }

pub fn Unfinished.stalled(self, now: MonotonicTime) -> Set<Int> {
  Set.of(@began.filter_map((id, start) => if now - start >= stall_time { id } else { none }))
}

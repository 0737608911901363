// Frees tables a part at a time. Rows are freed by whoever lets go of them last, and for millions
// of them that one step would stop the broker for many seconds. So whoever lets go of a table first
// adds it to the trash, which is then the last to have it.
//
// It's kept out of the Broker, which can't grow when memory is short.
import tasks
import ./rows { Part, Rows }

const table_added = tasks.Notify.new()
pub const table_freed: tasks.Notify = tasks.Notify.new()

pub shared port Trash = Bin { add, free_part, added, freed, pin, advance, unpin }

// Tables are freed in the order that they were added.
pub type Bin {
  waiting: Deque<Rows> = Deque(),
  parts_left: List<Part> = [],  // of the table that's being freed
  added_count: Int = 0,
  freed_count: Int = 0,
  pinned: Map<Int, Rows> = Map(),
  next_id: Int = 0,
}

pub fn new() -> Bin { Bin {} }

pub fn Bin.add(edit self, take discarded: Rows) {
  @waiting.push_back(discarded)
  @added_count += 1
  table_added.wake_all()
}

pub fn Bin.free_part(edit self) {
  if @parts_left.is_empty() { @parts_left = (@waiting.pop_front() else return).parts() }
  _ = @parts_left.pop()
  if not @parts_left.is_empty() { return }
  @freed_count += 1
  table_freed.wake_all()
}

pub fn Bin.added(self) -> Int { @added_count }

pub fn Bin.freed(self) -> Int { @freed_count }

// A task that has a table has one of these too, and drops them together. However the task ends,
// that adds the table to the trash.
pub unique type Pin { pub readonly id: Int } cleanup Trash.unpin(id)

pub fn Bin.pin(edit self, take in_use: Rows) -> Pin {
  @next_id += 1
  @pinned[@next_id] = in_use
  Pin { id: @next_id }
}

// The rows that were pinned are let go at once, so they should all be in `later` too.
pub fn Bin.advance(edit self, id: Int, take later: Rows) { @pinned[id] = later }

pub fn Bin.unpin(edit self, id: Int) {
  if @pinned.swap_remove(id) is some(discarded) { @add(discarded) }
}

// Runs until it's canceled.
pub fn keep_emptying() {
  while table_added.wait_until(forever, () => Trash.freed() < Trash.added()) and tasks.yield_now() {
    Trash.free_part()
  }
}

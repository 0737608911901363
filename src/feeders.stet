// Serves one feeder: it publishes each batch, once there's room, and hands each piece to a loader.
import json
import shared_state
import server/listener { Connection }
import ./broker { Batch, Shared, WrongBefore, is_duplicate }
import ./holds
import ./lines
import ./loader { Loader }
import ./memory
import ./progress { Progress }
import ./replies { Refusal }
import ./requests
import ./writes { Writes }

pub fn serve(edit connection: Connection, max_backlog: Size) {
  with_alarm(() => greet(edit connection))
  loop {
    with_alarm(() => publish_batches(edit connection, max_backlog))
    load_table(edit connection, max_backlog)
  }
}

fn greet(edit connection: Connection) {
  evict_stalled()
  connection.send(
    shared_state.read(Shared, state => replies.ready(state.last_batch, state.kept_names()))
  )
}

// A shortage of memory ends a feeder's connection, so this runs when it comes back. A subscriber
// that isn't reading won't make room, so it's given no time to.
fn evict_stalled() {
  if memory.fits_in_state(lines.memory_to_parse(lines.max_line_size)) { return }
  stalled = Writes.stalled()
  broker.change((state, tx) => state.evict_in_shortage(edit tx, stalled))
}

fn load_table(edit connection: Connection, max_backlog: Size) {
  loader.give_way_to_batches(() => {
    var table_loader = Loader()
    while table_loader.take_piece(edit connection) is :loading {
      // A batch may come between two pieces, and is answered as usual. The load goes on after a
      // duplicate, and is stale after any other.
      with_alarm(() => publish_batches(edit connection, max_backlog))
    }
  })
}

// Returns when the next line is a piece of a table.
fn publish_batches(edit connection: Connection, max_backlog: Size) {
  // Nobody is dropped for a batch that's known to be a duplicate.
  claim before relieve_shortage() { last is_duplicate(_) returned false }

  while not lines.is_piece_next(edit connection) {
    batch = lines.parse(lines.read_next(edit connection), requests.parse_batch)
    if holds.is_needed(max_backlog) or memory.keeps_out(batch) {
      make_room(edit connection, batch, max_backlog)
    }

    receipt = broker.change((state, tx) => state.publish(edit tx, batch))
    connection.send(replies.receipt(receipt, batch.number))
  }
}

fn make_room(edit connection: Connection, batch: Batch, max_backlog: Size) {
  shared_state.read(Shared, state => state.check_batch(batch))  // Nobody pays for a wrong batch.
  memory.wait_for_trash(edit connection, () => memory.keeps_out(batch))
  if holds.is_needed(max_backlog) {
    connection.flush()
    if memory.keeps_out(batch) { begin_shortage() }  // The hold is also time to make room.
    holds.hold(batch, max_backlog)
  }

  while memory.keeps_out(batch) {
    connection.flush()
    if memory.stays_short(edit connection, () => memory.keeps_out(batch))
        and not relieve_shortage() {
      fail Refusal { code: :busy, message: "the broker is short of memory" }
    }
  }
}

fn begin_shortage() {
  now = Clock.monotonic()
  broker.change((state, _) => state.begin_shortage(now))
}

fn relieve_shortage() -> Bool {
  (unfinished, now) = (Progress.unfinished(), Clock.monotonic())
  broker.change((state, tx) => state.relieve_shortage(edit tx, unfinished, now))
}

// Reading or parsing a batch may use up memory. That stops the task, and only its cleanups run.
unique type StopAlarm {} cleanup relieve_shortage()

// If `work` runs out of memory, that's a shortage. It isn't for a load, which nobody has to pay
// for.
fn with_alarm(work: fn() fails listener.EndReason | Refusal | WrongBefore | json.Error) {
  alarm = StopAlarm {}
  work() catch e {
    if e is not listener.EndReason(:full) { alarm.cancel_cleanup() }
    fail e
  }

  alarm.cancel_cleanup()
}

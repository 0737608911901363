// Serves one feeder: it reads each batch or piece of a table, acts on it, and answers.
import cores
import json
import shared_state
import tasks
import server/listener { Connection }
import ./broker { Batch, Shared, WrongBefore, is_duplicate }
import ./holds
import ./kept { Comparison, KeptTable }
import ./lines
import ./loads { Load, LoadError, Piece }
import ./memory
import ./progress { Progress }
import ./replies { Refusal }
import ./requests
import ./rows { Rows }
import ./trash { Trash }
import ./writes { Writes }

// Reading or parsing a batch may use up memory. That stops the task, and only its cleanups run.
unique type StopAlarm {} cleanup relieve_shortage()

pub fn serve(edit connection: Connection, max_backlog: Size) {
  with_alarm(() => greet(edit connection))
  loop {
    with_alarm(() => publish_batches(edit connection, max_backlog))
    load_table(edit connection, max_backlog)
  }
}

// If `work` runs out of memory, that's a shortage. It isn't for a load, which nobody has to pay
// for.
fn with_alarm(work: fn() fails listener.EndReason | Refusal | WrongBefore | json.Error) {
  alarm = StopAlarm {}
  work() catch e {
    if e is not listener.EndReason(:full) { alarm.cancel_cleanup() }
    fail e
  }

  alarm.cancel_cleanup()
}

fn greet(edit connection: Connection) {
  evict_stalled()
  connection.send(
    shared_state.read(Shared, state => replies.ready(state.last_batch, state.kept_names()))
  )
}

// Returns when the next line is a piece of a table.
fn publish_batches(edit connection: Connection, max_backlog: Size) {
  // Nobody is dropped for a batch that's known to be a duplicate.
  claim before relieve_shortage() { last is_duplicate(_) returned false }

  while not lines.is_piece_next(edit connection) {
    batch = lines.parse(lines.read_next(edit connection), requests.parse_batch)
    if holds.is_needed(max_backlog) or memory.keeps_out(batch) {
      make_room(edit connection, batch, max_backlog)
    }

    receipt = broker.change((state, tx) => state.publish(edit tx, batch))
    connection.send(replies.receipt(receipt, batch.number))
  }
}

fn make_room(edit connection: Connection, batch: Batch, max_backlog: Size) {
  shared_state.read(Shared, state => state.check_batch(batch))  // Nobody pays for a wrong batch.
  memory.wait_for_trash(edit connection, () => memory.keeps_out(batch))
  if holds.is_needed(max_backlog) {
    connection.flush()
    if memory.keeps_out(batch) { begin_shortage() }  // The hold is also time to make room.
    holds.hold(batch, max_backlog)
  }

  while memory.keeps_out(batch) {
    connection.flush()
    if memory.stays_short(edit connection, () => memory.keeps_out(batch))
        and not relieve_shortage() {
      fail Refusal { code: :busy, message: "the broker is short of memory" }
    }
  }
}

// A batch that doesn't fit ends every load at once, as it would make them stale anyway.
fn load_table(edit connection: Connection, max_backlog: Size) {
  now = Clock.monotonic()
  if not broker.change((state, _) => state.admit_load(now)) { fail LoadError.no_room }
  tries_before = failed_tries()
  tasks.cancel_when(
    () => load_pieces(edit connection, max_backlog) catch listener.EndReason(reason) {
      if tasks.is_canceled() and not listener.is_draining() { fail LoadError.no_room }
      fail reason
    },
    () => {
      _ = broker.batch_kept_out.wait_until(forever, () => failed_tries() > tries_before)
    },
  )
}

fn failed_tries() -> Int { shared_state.read(Shared, state => state.failed_tries) }

fn load_pieces(edit connection: Connection, max_backlog: Size) {
  pin = Trash.pin(Rows())
  var so_far: Load? = none, compared: Comparison? = none
  loop {
    (load, piece) = read_piece(edit connection, so_far)
    Trash.advance(pin.id, load.rows)
    so_far = load
    if memory.is_over_either_ceiling()
        and memory.stays_short(edit connection, () => memory.is_over_either_ceiling()) {
      fail LoadError.no_room
    }

    shared_state.read(Shared, state => state.check_load(load))
    compared = compare_with_kept(load, piece, compared)
    if not piece.has_more {
      broker.change((state, tx) => state.finish_load(edit tx, load, compared))
    }

    connection.send(replies.load_receipt(load, piece.has_more))
    if not piece.has_more { return }
    with_alarm(() => publish_batches(edit connection, max_backlog))
  }
}

// Only the latest piece is looked at, unless another feeder has loaded the table since `earlier`.
// Returns none if the table isn't kept.
fn compare_with_kept(load: Load, latest: Piece, earlier: Comparison?) -> Comparison? {
  loop {
    KeptTable { rows: kept_rows, load_number } = try kept_table(load)
    _pin = Trash.pin(kept_rows)
    is_within = cores.compute(() => {
      if earlier is some(so_far) and so_far.load_number == load_number {
        so_far.is_within and latest.entries.all(entry => kept_rows.has(entry.value))
      } else {
        load.rows.is_within(kept_rows)
      }
    }) else fail listener.EndReason.aborted

    if kept_table(load)?.load_number == load_number { return Comparison { load_number, is_within } }
  }
}

fn kept_table(load: Load) -> KeptTable? {
  shared_state.read(Shared, state => state.kept_table(load.table_name))
}

// Returns the next piece, and the load with that added.
fn read_piece(edit connection: Connection, so_far: Load?) -> (Load, Piece) {
  line = lines.read_next(edit connection)
  if memory.room_in_process() < lines.memory_to_parse(line.size) { memory.wait_for_measurement() }
  room = memory.room_in_process()
  lines.parse(line, bytes => {
    piece = requests.parse_piece(bytes, room)
    (loads.extend(so_far, piece), piece)
  })
}

fn begin_shortage() {
  now = Clock.monotonic()
  broker.change((state, _) => state.begin_shortage(now))
}

fn relieve_shortage() -> Bool {
  (unfinished, now) = (Progress.unfinished(), Clock.monotonic())
  broker.change((state, tx) => state.relieve_shortage(edit tx, unfinished, now))
}

// A shortage of memory ends a feeder's connection, so this runs when it comes back. A subscriber
// that isn't reading won't make room, so it's given no time to.
fn evict_stalled() {
  if memory.fits_in_state(lines.memory_to_parse(lines.max_line_size)) { return }
  stalled = Writes.stalled()
  broker.change((state, tx) => state.evict_in_shortage(edit tx, stalled))
}

// Takes one table's pieces from a feeder, and has the broker keep the table after the last.
import cores
import shared_state
import tasks
import server/listener { Connection }
import ./broker { Shared }
import ./kept { Comparison, KeptTable }
import ./lines
import ./loads { Load, LoadError, Piece }
import ./memory
import ./replies
import ./requests
import ./rows { Rows }
import ./trash { Pin, Trash }

// Runs a whole load, unless loads are barred. A batch that doesn't fit ends it at once, as that
// batch would make it stale anyway.
pub fn give_way_to_batches<E>(load_table: fn() fails E | listener.EndReason) {
  now = Clock.monotonic()
  if not broker.change((state, _) => state.admit_load(now)) { fail LoadError.no_room }
  tries_before = failed_tries()
  tasks.cancel_when(
    () => load_table() catch listener.EndReason(reason) {
      if tasks.is_canceled() and not listener.is_draining() { fail LoadError.no_room }
      fail reason
    },
    () => {
      _ = broker.batch_kept_out.wait_until(forever, () => failed_tries() > tries_before)
    },
  )
}

fn failed_tries() -> Int { shared_state.read(Shared, state => state.failed_tries) }

// `pin` holds the rows of `so_far`.
pub type Loader { pin: Pin, so_far: Load? = none, compared: Comparison? = none }

pub fn Loader.new() -> Loader { Loader { pin: Trash.pin(Rows()) } }

pub type Stage = loading | loaded

// Reads the next piece, and answers it.
pub fn Loader.take_piece(edit self, edit connection: Connection) -> Stage {
  (load, piece) = read_piece(edit connection, @so_far)
  Trash.advance(@pin.id, load.rows)
  @so_far = load
  check_room(edit connection)
  shared_state.read(Shared, state => state.check_load(load))
  compared = compare_with_kept(load, piece, @compared)
  @compared = compared
  if not piece.has_more {
    broker.change((state, tx) => state.finish_load(edit tx, load, compared))
  }

  connection.send(replies.load_receipt(load, piece.has_more))
  if piece.has_more { :loading } else { :loaded }
}

// Returns the next piece, and the load with that added.
fn read_piece(edit connection: Connection, so_far: Load?) -> (Load, Piece) {
  line = lines.read_next(edit connection)
  if memory.room_in_process() < lines.memory_to_parse(line.size) { memory.wait_for_measurement() }
  room = memory.room_in_process()
  lines.parse(line, bytes => {
    piece = requests.parse_piece(bytes, room)
    (loads.extend(so_far, piece), piece)
  })
}

fn check_room(edit connection: Connection) {
  if not memory.is_over_either_ceiling() { return }
  if memory.stays_short(edit connection, () => memory.is_over_either_ceiling()) {
    fail LoadError.no_room
  }
}

// Only the latest piece is looked at, unless another feeder has loaded the table since `earlier`.
// Returns none if the table isn't kept.
fn compare_with_kept(load: Load, latest: Piece, earlier: Comparison?) -> Comparison? {
  loop {
    KeptTable { rows: kept_rows, load_number } = try kept_table(load)
    _pin = Trash.pin(kept_rows)
    is_within = cores.compute(() => {
      if earlier is some(so_far) and so_far.load_number == load_number {
        so_far.is_within and latest.entries.all(entry => kept_rows.has(entry.value))
      } else {
        load.rows.is_within(kept_rows)
      }
    }) else fail listener.EndReason.aborted

    if kept_table(load)?.load_number == load_number { return Comparison { load_number, is_within } }
  }
}

fn kept_table(load: Load) -> KeptTable? {
  shared_state.read(Shared, state => state.kept_table(load.table_name))
}

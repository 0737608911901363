// Serves one feeder: it reads each batch or piece of a table, acts on it, and answers.
import cores
import json
import runtime
import shared_state
import tasks
import server/config
import server/listener { Connection }
import ./broker { Batch, Shared, WrongBefore, is_duplicate }
import ./holds
import ./kept { Comparison, KeptTable }
import ./loads { Load, LoadError, Piece }
import ./progress { Progress }
import ./replies { Refusal }
import ./requests
import ./rows { Rows }
import ./trash { Trash }
import ./writes { Writes }

const max_line_size = 16 << 20
const max_memory_per_byte = 64  // Rows of the shortest cells come close to this.
const max_batch_memory = max_memory_per_byte * max_line_size
const max_memory_to_read = 3 * max_line_size
const max_inline_parse_size = 64 << 10

// Memory is sampled every 10 ms or so, and may still show a parse or a subscriber that has ended.
const time_to_measure_memory = 25ms

// Reading or parsing a batch may use up memory. That stops the task, and only its cleanups run.
unique type StopAlarm {} cleanup relieve_shortage()

pub fn serve(edit connection: Connection, max_backlog: Size) {
  with_alarm(() => greet(edit connection))
  loop {
    with_alarm(() => publish_batches(edit connection, max_backlog))
    load_table(edit connection, max_backlog)
  }
}

// If `work` runs out of memory, that's a shortage. It isn't for a load, which nobody has to pay
// for.
fn with_alarm(work: fn() fails listener.EndReason | Refusal | WrongBefore | json.Error) {
  alarm = StopAlarm {}
  work() catch e {
    if e is not listener.EndReason(:full) { alarm.cancel_cleanup() }
    fail e
  }

  alarm.cancel_cleanup()
}

fn greet(edit connection: Connection) {
  evict_stalled()
  connection.send(
    shared_state.read(Shared, state => replies.ready(state.last_batch, state.kept_names()))
  )
}

// Returns when the next line is a piece of a table.
fn publish_batches(edit connection: Connection, max_backlog: Size) {
  // Nobody is dropped for a batch that's known to be a duplicate.
  claim before relieve_shortage() { last is_duplicate(_) returned false }

  while not is_piece_next(edit connection) {
    batch = parse(read_line(edit connection), requests.parse_batch)
    if holds.is_needed(max_backlog) or lacks_memory_for(batch) {
      make_room(edit connection, batch, max_backlog)
    }

    receipt = broker.change((state, tx) => state.publish(edit tx, batch))
    connection.send(replies.receipt(receipt, batch.number))
  }
}

fn make_room(edit connection: Connection, batch: Batch, max_backlog: Size) {
  shared_state.read(Shared, state => state.check_batch(batch))  // Nobody pays for a wrong batch.
  wait_for_trash(edit connection, () => lacks_memory_for(batch))
  if holds.is_needed(max_backlog) {
    connection.flush()
    if lacks_memory_for(batch) { begin_shortage() }  // The hold is also time to make room.
    holds.hold(batch, max_backlog)
  }

  while lacks_memory_for(batch) {
    connection.flush()
    wait_for_trash(edit connection, () => lacks_memory_for(batch))
    wait(time_to_measure_memory)
    if lacks_memory_for(batch) and not relieve_shortage() {
      fail Refusal { code: :busy, message: "the broker is short of memory" }
    }
  }
}

// Nobody should pay for memory that's about to be freed. So while `is_short`, this waits for the
// tables that are in the trash now.
fn wait_for_trash(edit connection: Connection, is_short: fn() -> Bool) {
  added = Trash.added()
  while Trash.freed() < added and is_short() {
    connection.flush()
    _ = trash.table_freed.wait_until(time_to_measure_memory, () => Trash.freed() >= added)
    if tasks.is_canceled() { fail listener.EndReason.aborted }
  }
}

fn read_line(edit connection: Connection) -> List<u8> {
  wait_for_trash(edit connection, () => should_wait_for(max_memory_to_read))
  line = connection.read_line(max_line_size)
  wait_for_trash(edit connection, () => should_wait_for(line.size * max_memory_per_byte))
  line
}

// A line seldom needs the most that it could, and a table gives little back until it's all freed.
// So once a shortage has cost all that it can, it's quicker just to try.
fn should_wait_for(most: Int) -> Bool {
  spare_memory() < most and not shared_state.read(Shared, state => state.has_given_up_all())
}

fn is_piece_next(edit connection: Connection) -> Bool {
  connection.mark_idle()
  loop {
    if requests.begins_piece(connection.buffered()) is some(answer) { return answer }
    if connection.buffered_size() > max_line_size { return false }  // Reading it will fail.
    connection.fill_buffer()
  }
}

// A batch that doesn't fit ends every load at once, as it would make them stale anyway.
fn load_table(edit connection: Connection, max_backlog: Size) {
  now = Clock.monotonic()
  if not broker.change((state, _) => state.admit_load(now)) { fail LoadError.no_room }
  tries_before = failed_tries()
  tasks.cancel_when(
    () => load_pieces(edit connection, max_backlog) catch listener.EndReason(reason) {
      if tasks.is_canceled() and not listener.is_draining() { fail LoadError.no_room }
      fail reason
    },
    () => {
      _ = broker.batch_kept_out.wait_until(forever, () => failed_tries() > tries_before)
    },
  )
}

fn failed_tries() -> Int { shared_state.read(Shared, state => state.failed_tries) }

fn load_pieces(edit connection: Connection, max_backlog: Size) {
  pin = Trash.pin(Rows())
  var so_far: Load? = none, compared: Comparison? = none
  loop {
    (load, piece) = read_piece(edit connection, so_far)
    Trash.advance(pin.id, load.rows)
    so_far = load
    if lacks_memory() {
      wait_for_trash(edit connection, () => lacks_memory())
      wait(time_to_measure_memory)
      if lacks_memory() { fail LoadError.no_room }
    }

    shared_state.read(Shared, state => state.check_load(load))
    compared = compare_with_kept(load, piece, compared)
    if not piece.has_more {
      broker.change((state, tx) => state.finish_load(edit tx, load, compared))
    }

    connection.send(replies.load_receipt(load, piece.has_more))
    if not piece.has_more { return }
    with_alarm(() => publish_batches(edit connection, max_backlog))
  }
}

// Only the latest piece is looked at, unless another feeder has loaded the table since `earlier`.
// Returns none if the table isn't kept.
fn compare_with_kept(load: Load, latest: Piece, earlier: Comparison?) -> Comparison? {
  loop {
    KeptTable { rows: kept_rows, load_number } = try kept_table(load)
    _pin = Trash.pin(kept_rows)
    is_within = cores.compute(() => {
      if earlier is some(so_far) and so_far.load_number == load_number {
        so_far.is_within and latest.entries.all(entry => kept_rows.has(entry.value))
      } else {
        load.rows.is_within(kept_rows)
      }
    }) else fail listener.EndReason.aborted

    if kept_table(load)?.load_number == load_number { return Comparison { load_number, is_within } }
  }
}

fn kept_table(load: Load) -> KeptTable? {
  shared_state.read(Shared, state => state.kept_table(load.table_name))
}

// Returns the next piece, and the load with that added.
fn read_piece(edit connection: Connection, so_far: Load?) -> (Load, Piece) {
  line = read_line(edit connection)
  if spare_memory() < line.size * max_memory_per_byte { wait(time_to_measure_memory) }
  room = spare_memory()
  parse(line, bytes => {
    piece = requests.parse_piece(bytes, room)
    (loads.extend(so_far, piece), piece)
  })
}

fn lacks_memory_for(batch: Batch) -> Bool {
  not is_duplicate(batch)
    and lacks_memory(shared_state.read(Shared, state => state.memory_to_keep(batch)))
}

fn lacks_memory(extra: Int = 0) -> Bool {
  spare_memory() < extra or not has_memory_to_publish(extra)
}

// This counts the connections' own memory too. Much nearer the limit, the runtime would stop any
// task that grew, even that of a subscriber who's up to date.
fn spare_memory() -> Int {
  if runtime.read(:memory) is some(used) and runtime.read(:memory_limit) is some(limit) {
    limit / 4 * 3 - used
  } else {
    Int.max_value()
  }
}

// A commit can't be stopped. If it went far past the limit, no task could run to free anything.
fn has_memory_to_publish(extra: Int = 0) -> Bool {
  config.has_memory_for_growth(
    extra + shared_state.read(Shared, state => state.memory_to_publish())
  )
}

fn begin_shortage() {
  now = Clock.monotonic()
  broker.change((state, _) => state.begin_shortage(now))
}

fn relieve_shortage() -> Bool {
  (unfinished, now) = (Progress.unfinished(), Clock.monotonic())
  broker.change((state, tx) => state.relieve_shortage(edit tx, unfinished, now))
}

// A shortage of memory ends a feeder's connection, so this runs when it comes back. A subscriber
// that isn't reading won't make room, so it's given no time to.
fn evict_stalled() {
  if has_memory_to_publish(max_batch_memory) { return }
  stalled = Writes.stalled()
  broker.change((state, tx) => state.evict_in_shortage(edit tx, stalled))
}

// The longest line takes a second or so, which the other connections mustn't wait for.
fn parse<T: Copy + Owned, E: Copy>(line: [u8], parser: pure fn([u8]) -> T fails E) -> T {
  if line.size <= max_inline_parse_size { return parser(line) }
  cores.compute(() => parser(line)) else fail listener.EndReason.aborted
}

fn wait(time: Duration) {
  if tasks.sleep(time) is not :woke { fail listener.EndReason.aborted }
}

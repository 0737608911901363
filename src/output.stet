// What's on its way to one subscriber. A share or a snapshot is one line however long it is, and
// it's sent in pieces as it's worked out, so that each subscriber needs little memory of its own.
import server/listener { Connection }
import ./writes { Writes }

const piece_size = 32 << 10
const max_write_size = 128 << 10

// Small shares are much cheaper to send together, but later batches may never stop coming. So
// output waits for no more than this many rows to be looked at, whether or not they give an event.
const max_rows_per_flush = 256

// Dropping this ends the timing of a write that was broken off.
pub unique type Output {
  subscriber_id: Int,
  pending: Text = "",
  rows_since_flush: Size = 0,
  pub readonly is_mid_line: Bool = false,  // what's been sent may end partway through a line
} cleanup Writes.finish(subscriber_id)

pub fn Output.new(subscriber_id: Int) -> Output { Output { subscriber_id } }

// This never sends, so it's for the short texts between values.
pub fn Output.add(edit self, text: Str) { @pending.add(text) }

pub fn Output.add_value(edit self, edit connection: Connection, value: Str) {
  if @pending.size + value.size > piece_size { @flush(edit connection) }
  if value.size > piece_size {
    send(edit connection, @subscriber_id, value, edit @is_mid_line)
  } else {
    @pending.add(value)
  }
}

// Call this before each row of a share.
pub fn Output.flush_if_due(edit self, edit connection: Connection) {
  if @rows_since_flush >= max_rows_per_flush { @flush(edit connection) }
  @rows_since_flush += 1
}

pub fn Output.flush(edit self, edit connection: Connection) {
  send(edit connection, @subscriber_id, @pending, edit @is_mid_line)
  @pending.clear()
  @rows_since_flush = 0
}

// Each write is short and is timed, which is how the broker tells whether the subscriber is
// reading.
fn send(edit connection: Connection, subscriber_id: Int, bytes: [u8], edit is_mid_line: Bool) {
  for chunk in bytes.chunks(max_write_size) {
    Writes.begin(subscriber_id, connection.socket)
    is_mid_line = true
    connection.send(chunk)
    is_mid_line = not chunk.ends_with("\n")
    Writes.finish(subscriber_id)
  }
}

// Serves one subscriber. Only its own task writes to its socket, so a share is never interleaved
// with another message, and nobody else waits for a slow reader.
import json
import shared_state
import tasks
import server/listener { Connection }
import ./broker { Shared }
import ./inbox { BatchNumber, Cutoff, Delivery, News }
import ./progress { Progress }
import ./replies { Refusal }
import ./rows { Rows }
import ./trash { Trash }
import ./turns { Turns }
import ./views { Cells, Event, View }
import ./writes { Writes }

const piece_size = 32 << 10
const max_write_size = 128 << 10

// Small shares are much cheaper to send together, but later batches may never stop coming. So
// output waits for no more than this many rows to be looked at, whether or not they give an event.
const max_rows_per_flush = 256

const rows_per_report = 256  // how often a subscriber reports its progress through a share

// A task's turn ends after about a thousand calls of `yield_now`, even if its time isn't up. So one
// call for each row would leave a cheap view with a fraction of the time that a costly one gets.
const cells_per_yield = 32

// However the connection ends, even in a panic, this is dropped, and that frees its inbox.
unique type Subscription { id: Int } cleanup unsubscribe(id)

fn unsubscribe(id: Int) {
  Writes.finish(id)
  Progress.finish(id)
  Progress.end_catching_up(id)
  broker.change((state, _) => state.unsubscribe(id))
}

pub fn serve(edit connection: Connection, view: View, wants_snapshot: Bool) {
  var start = broker.change((state, _) => state.join(view.table_name, wants_snapshot))
    else fail Refusal { code: :not_loaded, message: "that table isn't loaded" }
  id = start.id
  subscription = Subscription { id }
  var pin = start.snapshot.map(snapshot => Trash.pin(snapshot))
  connection.send(replies.subscribed(start.last_batch))
  var writer = ShareWriter.new(subscription.id, view.columns)
  tasks.cancel_when(
    () => {
      // Taking the snapshot and its pin frees it once it's sent.
      if start.snapshot.take() is some(snapshot) {
        _pin = pin.take()
        number = start.last_batch else panic("a table is loaded as of a batch")
        writer.write_snapshot(edit connection, view, number, snapshot)
      }

      send_shares(edit connection, edit writer, view, id)
    },
    () => wait_for_eviction(id),
  ) catch listener.EndReason(reason) {
    if is_subscribed(id) or writer.output.is_mid_line { fail reason }
    report_eviction(edit connection)
  }
}

fn is_subscribed(id: Int) -> Bool { shared_state.read(Shared, state => state.is_subscribed(id)) }

fn wait_for_eviction(id: Int) {
  _ = broker.someone_evicted.wait_until(forever, () => not is_subscribed(id))
}

fn report_eviction(edit connection: Connection) {
  tasks.limit_waits(writes.stall_time, () => {
    connection.send(replies.error(refusal_for(:too_slow)))
    connection.flush()
  })
}

fn send_shares(edit connection: Connection, edit writer: ShareWriter, view: View, id: Int) {
  loop {
    match take_news(id) {
      :delivery(delivery) => writer.write_share(edit connection, view, delivery)
      :nothing => {
        writer.flush(edit connection)
        writer.turns.go_live()
        wait_for_news(edit connection, id)
      }
      :cut_off(reason) => {
        writer.flush(edit connection)
        fail refusal_for(reason)
      }
    }
  }
}

fn has_news(id: Int) -> Bool { shared_state.read(Shared, state => state.has_news(id)) }

fn take_news(id: Int) -> News {
  if not has_news(id) { return :nothing }  // A read costs much less than a change.
  broker.change((state, _) => state.take_news(id))
}

fn refusal_for(reason: Cutoff) -> Refusal {
  match reason {
    :too_slow => Refusal { code: :too_slow, message: "you fell too far behind" }
    :missed_batches => Refusal { code: :missed_batches, message: "the feeder skipped a batch" }
    :reloaded => Refusal { code: :reloaded, message: "the table was loaded with different rows" }
    :truncated => Refusal { code: :reloaded, message: "the table was truncated, and isn't loaded" }
  }
}

fn wait_for_news(edit connection: Connection, id: Int) {
  connection.mark_idle()
  woken_by = connection.wait_for_input_or(broker.news_signal(id), forever, () => has_news(id))
  if woken_by is :input {
    fail Refusal { code: :bad_message, message: "a subscriber sends only its first line" }
  }
}

// A share or a snapshot is one line however long it is. It's sent in pieces as it's worked out, so
// that each subscriber needs little memory of its own.
type ShareWriter {
  output: Output,
  turns: Turns,
  labels: List<Text>,  // what goes before each column's value
  pending: Text = "",
  has_begun_share: Bool = false,
  rows_since_flush: Size = 0,
  cells_since_yield: Size = 0,
}

fn ShareWriter.new(subscriber_id: Int, columns: [Text]) -> ShareWriter {
  labels = columns.map(column => json.quote(column) + ":")
  ShareWriter { output: Output { subscriber_id }, turns: Turns(subscriber_id), labels }
}

fn ShareWriter.write_share(edit self, edit connection: Connection, view: View, delivery: Delivery) {
  _pin = delivery.emptied.map(emptied => Trash.pin(emptied.value))
  net = delivery.effect.net
  var rows_done = 0
  if delivery.emptied is some(emptied) {
    @turns.begin_table()
    emptied.each(entry => {
      @begin_row(edit connection, view, delivery, rows_done)
      rows_done += 1
      event = view.event(entry.row, none) else return
      if net.has(entry.key) { return }  // It was created again, so it's dealt with below.
      @write_event(edit connection, delivery.number, entry.key.json, event)
    })

    @turns.end_table()
  }

  for key, change in net {
    @begin_row(edit connection, view, delivery, rows_done)
    rows_done += 1
    event = if delivery.emptied?.get(key) is some(replaced) {
      view.event(replaced.row, change.after)
    } else {
      view.event(change.before, change.after)
    }

    if event is some(told) {
      @write_event(edit connection, delivery.number, key.json, told)
    }
  }

  if @has_begun_share { @pending.add("]}\n") }
  @has_begun_share = false
  Progress.finish(@output.subscriber_id)
}

// Call this before each row of a share, whether or not it gives an event.
fn ShareWriter.begin_row(
  edit self,
  edit connection: Connection,
  view: View,
  delivery: Delivery,
  rows_done: Int,
) {
  @report_progress(delivery.size + delivery.emptied_length(), delivery.row_count(), rows_done)
  @take_turns(edit connection, view, rows_done)
  if @rows_since_flush >= max_rows_per_flush { @flush(edit connection) }
  @rows_since_flush += 1
}

fn ShareWriter.write_snapshot(
  edit self,
  edit connection: Connection,
  view: View,
  number: BatchNumber,
  snapshot: Rows,
) {
  @pending.add(`{"type":"snapshot","batch":` + "{number}" + `,"rows":[`)
  var has_begun = false, rows_done = 0
  @turns.begin_table()
  snapshot.each(entry => {
    @report_progress(snapshot.length, snapshot.count, rows_done)
    @take_turns(edit connection, view, rows_done)
    rows_done += 1
    cells = view.select(entry.row) else return
    @pending.add(if has_begun { `,{"key":` } else { `{"key":` })
    has_begun = true
    @write_value(edit connection, entry.key.json)
    @write_row(edit connection, cells)
    @pending.add("}")
  })

  @turns.end_table()
  @pending.add("]}\n")
  Progress.finish(@output.subscriber_id)
}

// `size` is the length of all of the rows.
fn ShareWriter.report_progress(self, size: Size, rows: Size, rows_done: Int) {
  if rows_done % rows_per_report != 0 { return }
  Progress.report(@output.subscriber_id, (size * (rows - rows_done)).ceil_div(rows))
}

// Call this before each row.
fn ShareWriter.take_turns(edit self, edit connection: Connection, view: View, rows_done: Int) {
  @turns.reach_row(rows_done)
  @cells_since_yield += 1 + view.columns.size + view.conditions.size
  if @cells_since_yield < cells_per_yield { return }
  @cells_since_yield = 0
  if @turns.pass_if_over() { check_for_close(edit connection, @output.subscriber_id) }
}

// A write would show it too, but a narrow view may have nothing to write for minutes.
fn check_for_close(edit connection: Connection, id: Int) {
  if connection.wait_for(broker.news_signal(id), 0s, () => false) is :peer_closed {
    fail listener.EndReason.closed
  }
}

fn ShareWriter.write_event(
  edit self,
  edit connection: Connection,
  number: BatchNumber,
  key: Str,
  event: Event,
) {
  if @has_begun_share {
    @pending.add(",")
  } else {
    @pending.add(`{"type":"changes","batch":` + "{number}" + `,"events":[`)
    @has_begun_share = true
  }

  @pending.add(match event {
    :add(_) => `{"type":"add","key":`
    :update(_) => `{"type":"update","key":`
    :remove => `{"type":"remove","key":`
  })

  @write_value(edit connection, key)
  if event is :add(cells) | :update(cells) { @write_row(edit connection, cells) }
  @pending.add("}")
}

fn ShareWriter.write_row(edit self, edit connection: Connection, cells: Cells) {
  @pending.add(`,"row":{`)
  for index, cell in cells {
    if index > 0 { @pending.add(",") }
    @pending.add(@labels[index])
    @write_value(edit connection, cell)
  }

  @pending.add("}")
}

fn ShareWriter.write_value(edit self, edit connection: Connection, value: Str) {
  if @pending.size + value.size > piece_size { @flush(edit connection) }
  if value.size > piece_size { @output.send(edit connection, value) } else { @pending.add(value) }
}

fn ShareWriter.flush(edit self, edit connection: Connection) {
  @output.send(edit connection, @pending)
  @pending.clear()
  @rows_since_flush = 0
}

// `is_mid_line` is true if what's been sent may end partway through a share.
type Output { subscriber_id: Int, is_mid_line: Bool = false }

// Each write is short and is timed, which is how the broker tells whether the subscriber is
// reading.
fn Output.send(edit self, edit connection: Connection, bytes: [u8]) {
  for chunk in bytes.chunks(max_write_size) {
    Writes.begin(@subscriber_id, connection.socket)
    @is_mid_line = true
    connection.send(chunk)
    @is_mid_line = not chunk.ends_with("\n")
    Writes.finish(@subscriber_id)
  }
}

// Serves one subscriber. Only its own task writes to its socket, so a share is never interleaved
// with another message, and nobody else waits for a slow reader.
import shared_state
import tasks
import server/listener { Connection }
import ./broker { Shared }
import ./inbox { BatchNumber, Delivery, News }
import ./output { Output }
import ./progress { Progress }
import ./replies { Refusal, RowWriter }
import ./rows { Rows }
import ./trash { Trash }
import ./turns { Turns }
import ./views { View }
import ./writes { Writes }

const rows_per_report = 256  // how often a subscriber reports its progress through a share

// However the connection ends, even in a panic, this is dropped, and that frees its inbox.
unique type Subscription { id: Int } cleanup unsubscribe(id)

fn unsubscribe(id: Int) {
  Writes.finish(id)
  Progress.finish(id)
  broker.change((state, _) => state.unsubscribe(id))
}

pub fn serve(edit connection: Connection, view: View, wants_snapshot: Bool) {
  var start = broker.change((state, _) => state.join(view.table_name, wants_snapshot))
    else fail Refusal { code: :not_loaded, message: "that table isn't loaded" }
  id = start.id
  subscription = Subscription { id }
  var pin = start.snapshot.map(snapshot => Trash.pin(snapshot))
  connection.send(replies.subscribed(start.last_batch))
  var sender = Sender(subscription.id, view)
  tasks.cancel_when(
    () => {
      // Taking the snapshot and its pin frees it once it's sent.
      if start.snapshot.take() is some(snapshot) {
        _pin = pin.take()
        number = start.last_batch else panic("a table is loaded as of a batch")
        sender.send_snapshot(edit connection, view, number, snapshot)
      }

      send_shares(edit connection, edit sender, view, id)
    },
    () => wait_for_eviction(id),
  ) catch listener.EndReason(reason) {
    if is_subscribed(id) or sender.writer.output.is_mid_line { fail reason }
    report_eviction(edit connection)
  }
}

fn is_subscribed(id: Int) -> Bool { shared_state.read(Shared, state => state.is_subscribed(id)) }

fn wait_for_eviction(id: Int) {
  _ = broker.someone_evicted.wait_until(forever, () => not is_subscribed(id))
}

fn report_eviction(edit connection: Connection) {
  tasks.limit_waits(writes.stall_time, () => {
    connection.send(replies.error(replies.refusal_of_cutoff(:too_slow)))
    connection.flush()
  })
}

fn send_shares(edit connection: Connection, edit sender: Sender, view: View, id: Int) {
  loop {
    match take_news(id) {
      :delivery(delivery) => sender.send_share(edit connection, view, delivery)
      :nothing => {
        sender.writer.output.flush(edit connection)
        sender.turns.go_live()
        wait_for_news(edit connection, id)
      }
      :cut_off(reason) => {
        sender.writer.output.flush(edit connection)
        fail replies.refusal_of_cutoff(reason)
      }
    }
  }
}

fn has_news(id: Int) -> Bool { shared_state.read(Shared, state => state.has_news(id)) }

fn take_news(id: Int) -> News {
  if not has_news(id) { return :nothing }  // A read costs much less than a change.
  broker.change((state, _) => state.take_news(id))
}

fn wait_for_news(edit connection: Connection, id: Int) {
  connection.mark_idle()
  woken_by = connection.wait_for_input_or(broker.news_signal(id), forever, () => has_news(id))
  if woken_by is :input {
    fail Refusal { code: :bad_message, message: "a subscriber sends only its first line" }
  }
}

// Puts a snapshot's or a batch's rows through a subscriber's view, and sends what comes out.
type Sender { subscriber_id: Int, writer: RowWriter, turns: Turns }

fn Sender.new(subscriber_id: Int, view: View) -> Sender {
  writer = RowWriter(Output(subscriber_id), view.columns)
  turns = Turns(subscriber_id, cells_per_row: 1 + view.columns.size + view.conditions.size)
  Sender { subscriber_id, writer, turns }
}

fn Sender.send_share(edit self, edit connection: Connection, view: View, delivery: Delivery) {
  _pin = delivery.emptied.map(emptied => Trash.pin(emptied.value))
  net = delivery.effect.net
  var rows_done = 0
  if delivery.emptied is some(emptied) {
    @turns.begin_table()
    emptied.each(entry => {
      @begin_row(edit connection, delivery, rows_done)
      rows_done += 1
      event = view.event(entry.row, none) else return
      if net.has(entry.key) { return }  // It was created again, so it's dealt with below.
      @writer.add_event(edit connection, delivery.number, entry.key.json, event)
    })

    @turns.end_table()
  }

  for key, change in net {
    @begin_row(edit connection, delivery, rows_done)
    rows_done += 1
    event = if delivery.emptied?.get(key) is some(replaced) {
      view.event(replaced.row, change.after)
    } else {
      view.event(change.before, change.after)
    }

    if event is some(told) {
      @writer.add_event(edit connection, delivery.number, key.json, told)
    }
  }

  @writer.end_share()
  Progress.finish(@subscriber_id)
}

// Call this before each row of a share, whether or not it gives an event.
fn Sender.begin_row(edit self, edit connection: Connection, delivery: Delivery, rows_done: Int) {
  @report_progress(delivery.size + delivery.emptied_length(), delivery.row_count(), rows_done)
  if @turns.reach_row(rows_done) { check_for_close(edit connection, @subscriber_id) }
  @writer.output.flush_if_due(edit connection)
}

fn Sender.send_snapshot(
  edit self,
  edit connection: Connection,
  view: View,
  number: BatchNumber,
  snapshot: Rows,
) {
  @writer.begin_snapshot(number)
  var rows_done = 0
  @turns.begin_table()
  snapshot.each(entry => {
    @report_progress(snapshot.length, snapshot.count, rows_done)
    if @turns.reach_row(rows_done) { check_for_close(edit connection, @subscriber_id) }
    rows_done += 1
    cells = view.select(entry.row) else return
    @writer.add_snapshot_row(edit connection, entry.key.json, cells)
  })

  @turns.end_table()
  @writer.end_snapshot()
  Progress.finish(@subscriber_id)
}

// `size` is the length of all of the rows.
fn Sender.report_progress(self, size: Size, rows: Size, rows_done: Int) {
  if rows_done % rows_per_report != 0 { return }
  Progress.report(@subscriber_id, (size * (rows - rows_done)).ceil_div(rows))
}

// A write would show it too, but a narrow view may have nothing to write for minutes.
fn check_for_close(edit connection: Connection, id: Int) {
  if connection.wait_for(broker.news_signal(id), 0s, () => false) is :peer_closed {
    fail listener.EndReason.closed
  }
}

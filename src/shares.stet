// Puts a snapshot's or a batch's rows through one subscriber's view, and sends what comes out.
import tasks
import server/listener { Connection }
import ./inbox { BatchNumber, Delivery }
import ./output { Output }
import ./progress { Meter }
import ./replies { RowWriter }
import ./rows { Entry, Rows }
import ./trash { Pin, Trash }
import ./turns { Turns }
import ./views { View }

// A table as it stood after a batch. Dropping this passes its rows to the trash.
pub type Snapshot { as_of: BatchNumber, rows: Rows, pin: Pin }

pub fn Snapshot.new(as_of: BatchNumber, table_rows: Rows) -> Snapshot {
  Snapshot { as_of, rows: table_rows, pin: Trash.pin(table_rows) }
}

pub type Sender { view: read View, writer: RowWriter, meter: Meter, turns: Turns }

pub fn Sender.new(subscriber_id: Int, view: View) -> Sender {
  Sender {
    view,
    writer: RowWriter(Output(subscriber_id), view.columns),
    meter: Meter(subscriber_id),
    turns: Turns(subscriber_id, cells_per_row: 1 + view.columns.size + view.conditions.size),
  }
}

pub fn Sender.send_snapshot(edit self, edit connection: Connection, take snapshot: Snapshot) {
  @meter.begin(snapshot.rows.length, snapshot.rows.count)
  @writer.begin_snapshot(snapshot.as_of)
  @go_through_table(edit connection, snapshot.rows, (sender, link, entry) => {
    cells = sender.view.select(entry.row) else return
    sender.writer.add_snapshot_row(edit link, entry.key.json, cells)
  })

  @writer.end_snapshot()
  @meter.finish()
}

pub fn Sender.send_share(edit self, edit connection: Connection, delivery: Delivery) {
  @meter.begin(delivery.size + delivery.emptied_length(), delivery.row_count())
  if delivery.emptied is some(emptied) {
    @send_truncate(edit connection, delivery, emptied.value)
  } else {
    for key, change in delivery.effect.net {
      @begin_change(edit connection)
      event = @view.event(change.before, change.after) else continue
      @writer.add_event(edit connection, delivery.number, key.json, event)
    }
  }

  @writer.end_share()
  @meter.finish()
}

// The subscriber is sent the difference between the `emptied` rows and those that the batch then
// created.
fn Sender.send_truncate(edit self, edit connection: Connection, delivery: Delivery, emptied: Rows) {
  _pin = Trash.pin(emptied)
  refill = delivery.effect.net
  @go_through_table(edit connection, emptied, (sender, link, entry) => {
    sender.writer.output.flush_if_due(edit link)
    removal = sender.view.event(entry.row, none) else return
    if refill.has(entry.key) { return }  // It was created again, so it's dealt with below.
    sender.writer.add_event(edit link, delivery.number, entry.key.json, removal)
  })

  for key, change in refill {
    @begin_change(edit connection)
    event = if emptied.get(key) is some(replaced) {
      @view.event(replaced.row, change.after)
    } else {
      @view.event(none, change.after)
    }

    if event is some(told) {
      @writer.add_event(edit connection, delivery.number, key.json, told)
    }
  }
}

// Visits each of a table's rows, taking turns as one that's catching up.
fn Sender.go_through_table(
  edit self,
  edit connection: Connection,
  table_rows: Rows,
  visit: fn(edit Sender, edit Connection, Entry) fails listener.EndReason,
) {
  @turns.begin_table()
  table_rows.each(entry => {
    @begin_row(edit connection)
    visit(edit self, edit connection, entry)
  })

  @turns.end_table()
}

// Call this before each row, whether or not anything is sent for it.
fn Sender.begin_row(edit self, edit connection: Connection) {
  rows_done = @meter.count_row()
  if @turns.reach_row(rows_done) { check_for_close(edit connection) }
}

// A share's rows also count toward a flush. A snapshot's needn't, as no whole line waits before it.
fn Sender.begin_change(edit self, edit connection: Connection) {
  @begin_row(edit connection)
  @writer.output.flush_if_due(edit connection)
}

const never_woken = tasks.Notify.new()

// A write would show a close too, but a narrow view may have nothing to write for minutes.
//
// The listener's way to look for one without reading is a wait of no time. That leaves any input
// alone, to be refused after the line. A wait needs a signal, though there's nothing to wait for.
fn check_for_close(edit connection: Connection) {
  if connection.wait_for(never_woken, 0s, () => false) is :peer_closed {
    fail listener.EndReason.closed
  }
}

pub fn Sender.flush(edit self, edit connection: Connection) {
  @writer.output.flush(edit connection)
}

// Call this when nothing more is waiting for the subscriber.
pub fn Sender.go_live(edit self) { @turns.go_live() }

pub fn Sender.is_mid_line(self) -> Bool { @writer.output.is_mid_line }

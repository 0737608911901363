// Serves one subscriber. Only its own task writes to its socket, so a share is never interleaved
// with another message, and nobody else waits for a slow reader.
import shared_state
import tasks
import server/listener { Connection }
import ./broker { Shared }
import ./inbox { News }
import ./replies { Refusal }
import ./shares { Sender, Snapshot }
import ./views { View }
import ./writes

// However the connection ends, even in a panic, this is dropped, and that frees its inbox.
unique type Subscription { id: Int } cleanup unsubscribe(id)

fn unsubscribe(id: Int) { broker.change((state, _) => state.unsubscribe(id)) }

pub fn serve(edit connection: Connection, view: View, wants_snapshot: Bool) {
  var start = broker.change((state, _) => state.join(view.table_name, wants_snapshot))
    else fail Refusal { code: :not_loaded, message: "that table isn't loaded" }
  id = start.id
  _subscription = Subscription { id }
  var snapshot = start.snapshot.take().map(table_rows => {
    Snapshot(start.last_batch else panic("a table is loaded as of a batch"), table_rows)
  })

  connection.send(replies.subscribed(start.last_batch))
  var sender = Sender(id, view)
  tasks.cancel_when(
    () => {
      // Taking the snapshot frees it once it's sent.
      if take snapshot.take() is some(unsent) { sender.send_snapshot(edit connection, unsent) }
      send_shares(edit connection, edit sender, id)
    },
    () => wait_for_eviction(id),
  ) catch listener.EndReason(reason) {
    if is_subscribed(id) or sender.is_mid_line() { fail reason }
    report_eviction(edit connection)
  }
}

fn is_subscribed(id: Int) -> Bool { shared_state.read(Shared, state => state.is_subscribed(id)) }

fn wait_for_eviction(id: Int) {
  _ = broker.someone_evicted.wait_until(forever, () => not is_subscribed(id))
}

fn report_eviction(edit connection: Connection) {
  tasks.limit_waits(writes.stall_time, () => {
    connection.send(replies.error(replies.refusal_of_cutoff(:too_slow)))
    connection.flush()
  })
}

fn send_shares(edit connection: Connection, edit sender: Sender, id: Int) {
  loop {
    match take_news(id) {
      :delivery(delivery) => sender.send_share(edit connection, delivery)
      :nothing => {
        sender.flush(edit connection)
        sender.go_live()
        wait_for_news(edit connection, id)
      }
      :cut_off(reason) => {
        sender.flush(edit connection)
        fail replies.refusal_of_cutoff(reason)
      }
    }
  }
}

fn has_news(id: Int) -> Bool { shared_state.read(Shared, state => state.has_news(id)) }

fn take_news(id: Int) -> News {
  if not has_news(id) { return :nothing }  // A read costs much less than a change.
  broker.change((state, _) => state.take_news(id))
}

fn wait_for_news(edit connection: Connection, id: Int) {
  connection.mark_idle()
  woken_by = connection.wait_for_input_or(broker.news_signal(id), forever, () => has_news(id))
  if woken_by is :input {
    fail Refusal { code: :bad_message, message: "a subscriber sends only its first line" }
  }
}

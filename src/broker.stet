// The state that all connections share: how far the stream of batches has come, and what each
// subscriber has yet to be sent.
//
// An inbox holds a table's net changes, which all of its subscribers share. Each subscriber's own
// task applies its view, so a batch is in memory once however many of them there are.
import shared_state { SharedState, Table, Tx, Visitor }
import tasks
import ./changes { NetChanges }
import ./inbox { BatchNumber, Delivery, Inbox, News }
import ./patience { Patience }

// A subscriber has stopped reading if one write to it has taken this long.
const stall_time = 250ms

const inbox_changed = tasks.Notify.new()
pub const someone_evicted: tasks.Notify = tasks.Notify.new()

pub shared port Shared = SharedState<Broker>

// `size` is the length of the line that the feeder sent.
pub data Batch { number: BatchNumber, size: Size, tables: Map<Text, Frozen<NetChanges>> }

type Subscriber { table_name: Text, inbox: Inbox = Inbox(), writing_since: MonotonicTime? = none }

fn Subscriber.is_stalled(self, now: MonotonicTime) -> Bool {
  @writing_since is some(start) and now - start >= stall_time
}

pub type Broker {
  pub readonly last_batch: BatchNumber? = none,
  subscribers: Table<Int, Subscriber> = Table(),
  next_id: Int = 0,
  patience: Patience = Patience(),
}

fn Subscriber.visit_tables(edit self, edit visitor: Visitor) { @inbox.visit_tables(edit visitor) }

fn Broker.visit_tables(edit self, edit visitor: Visitor) {
  @subscribers.visit_with_rows(edit visitor, Subscriber.visit_tables)
}

pub fn new() -> SharedState<Broker> { shared_state.new(Broker {}, Broker.visit_tables) }

pub type Receipt = accepted | duplicate

// A feeder that didn't hear the answer sends its batch again, so a number is accepted only once.
pub fn Broker.publish(edit self, edit tx: Tx, batch: Batch) -> Receipt {
  claim (result is :duplicate) == (old @last_batch is some(last) and batch.number <= last)
  claim @last_batch == if result is :accepted { some(batch.number) } else { old @last_batch }

  if @last_batch is some(last) and batch.number <= last { return :duplicate }
  if @last_batch is some(last) and batch.number - last > 1 { @report_gap(edit tx) }
  @last_batch = batch.number
  for id in @subscribers.keys_where((_, subscriber) => batch.tables.has(subscriber.table_name)) {
    edit subscriber = @subscribers.at_to_edit(id)
    changes = batch.tables[subscriber.table_name]
    subscriber.inbox.offer(Delivery { number: batch.number, size: batch.size, changes })
    tx.wake_all(news_signal(id))
  }

  :accepted
}

// Nobody knows which tables the skipped batches changed, so every view may now be wrong.
fn Broker.report_gap(edit self, edit tx: Tx) {
  for id in @subscribers.keys_where((_, subscriber) => subscriber.inbox.cutoff is none) {
    @subscribers.at_to_edit(id).inbox.report_gap()
    tx.wake_all(news_signal(id))
  }
}

pub fn Broker.has_backlog_over(self, limit: Int) -> Bool {
  @subscribers.any((_, subscriber) => subscriber.inbox.backlog > limit)
}

// Decides whether a feeder that's being held waits for another pause. It does for any subscriber
// that's over `limit` and reading, but for those that have stopped only while its patience lasts.
pub fn Broker.extend_hold(edit self, limit: Int, now: MonotonicTime) -> Bool {
  @subscribers.any(
    (_, subscriber) => subscriber.inbox.backlog > limit and not subscriber.is_stalled(now)
  ) or (@has_backlog_over(limit) and @patience.spend(now))
}

// A subscriber with a backlog isn't waiting for news, so it needs no waking.
pub fn Broker.cut_off_backlogs_over(edit self, limit: Int) {
  for id in @subscribers.keys_where((_, subscriber) => subscriber.inbox.backlog > limit) {
    @subscribers.at_to_edit(id).inbox.drop_backlog()
  }
}

// Ends the connections of those that have stopped reading. Being cut off isn't enough to free
// memory, since a subscriber keeps the whole batch that it's partway through.
pub fn Broker.evict_stalled(edit self, edit tx: Tx, now: MonotonicTime) {
  for id in @subscribers.keys_where((_, subscriber) => subscriber.is_stalled(now)) {
    @unsubscribe(id)
    tx.wake_all(someone_evicted)
  }
}

// Returns the new subscriber's id.
pub fn Broker.subscribe(edit self, table_name: Str) -> Int {
  id = @next_id
  @next_id += 1
  @subscribers.put(id, Subscriber { table_name })
  id
}

pub fn Broker.unsubscribe(edit self, id: Int) { @subscribers.remove(id) }

pub fn Broker.is_subscribed(self, id: Int) -> Bool { @subscribers.has(id) }

pub fn Broker.set_writing_since(edit self, id: Int, start: MonotonicTime?) {
  edit subscriber = @subscribers.get_to_edit(id) else return
  subscriber.writing_since = start
}

pub fn news_signal(id: Int) -> tasks.Notify { inbox_changed.derive(id) }

pub fn Broker.has_news(self, id: Int) -> Bool {
  subscriber = @subscribers.get(id) else return true
  subscriber.inbox.has_news()
}

// An evicted subscriber's task may get here, if its write ended at just that moment.
pub fn Broker.take_news(edit self, id: Int) -> News {
  edit subscriber = @subscribers.get_to_edit(id) else return :cut_off(:too_slow)
  subscriber.inbox.take_news()
}

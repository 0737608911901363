// The state that all connections share: how far the stream of batches has come, and what each
// subscriber has yet to be sent.
//
// An inbox holds a table's net changes, which all of its subscribers share. Each subscriber's own
// task applies its view, so a batch is in memory once however many of them there are.
import shared_state { Queue, SharedState, Table, Tx, Visitor }
import tasks
import ./changes { NetChanges }

const inbox_changed = tasks.Notify.new()

pub shared port Shared = SharedState<Broker>

pub type BatchNumber = Int where it >= 0

pub data Batch { number: BatchNumber, tables: Map<Text, Frozen<NetChanges>> }

// The part of a batch that's about one table.
pub data Delivery { number: BatchNumber, changes: Frozen<NetChanges> }

type Subscriber { table_name: Text, inbox: Queue<Delivery> = Queue() }

pub type Broker {
  pub readonly last_batch: BatchNumber? = none,
  subscribers: Table<Int, Subscriber> = Table(),
  next_id: Int = 0,
}

fn Subscriber.visit_tables(edit self, edit visitor: Visitor) { @inbox.visit(edit visitor) }

fn Broker.visit_tables(edit self, edit visitor: Visitor) {
  @subscribers.visit_with_rows(edit visitor, Subscriber.visit_tables)
}

pub fn new() -> SharedState<Broker> { shared_state.new(Broker {}, Broker.visit_tables) }

pub type Receipt = accepted | duplicate

// A feeder that didn't hear the answer sends its batch again, so a number is accepted only once.
pub fn Broker.publish(edit self, edit tx: Tx, batch: Batch) -> Receipt {
  claim (result is :duplicate) == (old @last_batch is some(last) and batch.number <= last)
  claim @last_batch == if result is :accepted { some(batch.number) } else { old @last_batch }

  if @last_batch is some(last) and batch.number <= last { return :duplicate }
  @last_batch = batch.number
  for id in @subscribers.keys_where((_, subscriber) => batch.tables.has(subscriber.table_name)) {
    edit subscriber = @subscribers.at_to_edit(id)
    changes = batch.tables[subscriber.table_name]
    subscriber.inbox.push_back(Delivery { number: batch.number, changes })
    tx.wake_all(news_signal(id))
  }

  :accepted
}

// Returns the new subscriber's id.
pub fn Broker.subscribe(edit self, table_name: Str) -> Int {
  id = @next_id
  @next_id += 1
  @subscribers.put(id, Subscriber { table_name })
  id
}

pub fn Broker.unsubscribe(edit self, id: Int) { @subscribers.remove(id) }

pub fn news_signal(id: Int) -> tasks.Notify { inbox_changed.derive(id) }

pub fn Broker.has_news(self, id: Int) -> Bool { not @subscribers.at(id).inbox.is_empty() }

pub fn Broker.take_delivery(edit self, id: Int) -> Delivery? {
  @subscribers.at_to_edit(id).inbox.pop_front()
}

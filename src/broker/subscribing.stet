// Adds and removes subscribers, and hands each its news.
part of broker

const inbox_changed = tasks.Notify.new()

spec fn keeps_others(was: Broker, now: Broker, id: Int) -> Bool {
  every other: Int {
    other == id or identical(now.subscribers.get(other), was.subscribers.get(other))
  }
}

pub data Start { id: Int, last_batch: BatchNumber?, snapshot: Rows? }

// The snapshot is taken in the step that opens the inbox, so no batch can come between them.
// Returns none if one is wanted of a table that isn't kept.
pub fn Broker.join(edit self, table_name: Str, wants_snapshot: Bool) -> Start? {
  claim (result is none) == (wants_snapshot and not @kept.tables.has(table_name))
  claim if result is some(start) {
    start.last_batch == @last_batch
      and if wants_snapshot {
        identical(start.snapshot, @kept.tables.get(table_name)?.rows)
      } else {
        start.snapshot is none
      }
      and @subscribers.get(start.id) is some(added)
      and added.table_name == table_name
      and added.inbox.owed.size == 0
      and added.inbox.cutoff is none
  } else {
    identical(self, old self)
  }

  snapshot: Rows? = if wants_snapshot { (try @kept_table(table_name)).rows } else { none }
  Start { id: @subscribe(table_name), last_batch: @last_batch, snapshot }
}

// Returns the new subscriber's id.
fn Broker.subscribe(edit self, table_name: Str) -> Int {
  claim not (old @subscribers).has(result) and keeps_others(old self, self, result)
  claim @subscribers.get(result) is some(added)
    and added.table_name == table_name
    and added.inbox.owed.size == 0
    and added.inbox.cutoff is none

  id = @next_id
  @next_id += 1
  @subscribers.put(id, Subscriber { table_name })
  id
}

pub fn Broker.unsubscribe(edit self, id: Int) {
  claim not @subscribers.has(id) and keeps_others(old self, self, id)

  if @subscribers.has(id) { @drop_backlog(id) }
  @subscribers.remove(id)
}

pub fn Broker.is_subscribed(self, id: Int) -> Bool { @subscribers.has(id) }

pub fn news_signal(id: Int) -> tasks.Notify { inbox_changed.derive(id) }

pub fn Broker.has_news(self, id: Int) -> Bool {
  subscriber = @subscribers.get(id) else return true
  subscriber.inbox.has_news()
}

// An evicted subscriber's task may get here, if its write ended at just that moment.
pub fn Broker.take_news(edit self, id: Int) -> News {
  claim keeps_others(old self, self, id)
  claim (result is :nothing) == not (old self).has_news(id)
  claim if (old @subscribers).get(id) is some(was) {
    @subscribers.get(id) is some(now)
      and now.table_name == was.table_name
      and inbox.is_next_news(was.inbox, now.inbox, result)
  } else {
    result is :cut_off(_)
  }

  edit subscriber = @subscribers.get_to_edit(id) else return :cut_off(:too_slow)
  subscriber.inbox.take_news()
}

// The state that all connections share: how far the stream of batches has come, and what each
// subscriber has yet to be sent.
//
// An inbox holds a table's net changes, which all of its subscribers share. Each subscriber's own
// task applies its view, so a batch is in memory once however many of them there are.
//
// This file has the state, the claims about all of its methods, and what several parts use.
part broker/subscribing, broker/publishing, broker/loading, broker/backlogs, broker/shortages

import shared_state { SharedState, Table, Tx, Visitor }
import tasks
import ./changes { Effect }
import ./inbox { BatchNumber, Cutoff, Delivery, Inbox, News }
import ./kept { Comparison, KeptTable, KeptTables }
import ./loads { Load, LoadError }
import ./patience { Patience }
import ./progress { BytesLeft }
import ./rows { Rows }
import ./shortage { Shortage }
import ./trash { Trash }
import ./values { Value }

pub shared port Shared = SharedState<Broker>

type Subscriber { table_name: Text, inbox: Inbox = Inbox() }

pub type Broker {
  pub readonly last_batch: BatchNumber? = none,
  subscribers: Table<Int, Subscriber> = Table(),
  kept: KeptTables = KeptTables(),
  next_id: Int = 0,
  patience: Patience = Patience(),
  shortage: Shortage = Shortage(),
  pub readonly failed_tries: Int = 0,  // how often a batch hasn't fitted, ever
}
  claim every id: Int { id < @next_id or not @subscribers.has(id) }
  claim every method except [publish] { @last_batch == old @last_batch }
  claim every method except [publish, begin_shortage, relieve_shortage] {
    shortage.has_same_clocks(@shortage, old @shortage)
  }

  // Nothing else can alter a row in a snapshot. An unfinished load isn't here at all.
  claim every method except [publish, finish_load, relieve_shortage] {
    every name: Text {
      identical(@kept.tables.get(name), (old @kept).tables.get(name))
    }
  }

  // A subscriber that was removed without being woken would wait for ever, with a stale view.
  claim every method except [unsubscribe, evict, evict_in_shortage, relieve_shortage] {
    every id: Int { @subscribers.has(id) or not (old @subscribers).has(id) }
  }

  // While every batch has fitted, a subscriber is removed only by its own task.
  claim every method except [unsubscribe] {
    every id: Int {
      @subscribers.has(id) or not (old @subscribers).has(id) or @shortage.began is not none
    }
  }

  // Only a batch adds to what a subscriber is owed, and only its own task takes from that.
  claim every method except [publish, deliver, take_news] {
    every id: Int {
      if (old @subscribers).get(id) is some(was) and @subscribers.get(id) is some(now) {
        is_also_owed(was, now, [])
      }
    }
  }

spec fn is_also_owed(was: Subscriber, now: Subscriber, more: [Delivery]) -> Bool {
  now.table_name == was.table_name
    and now.inbox.taken == was.inbox.taken
    and identical(now.inbox.owed, was.inbox.owed + more)
}

fn Subscriber.visit_tables(edit self, edit visitor: Visitor) { @inbox.visit_tables(edit visitor) }

fn Broker.visit_tables(edit self, edit visitor: Visitor) {
  @subscribers.visit_with_rows(edit visitor, Subscriber.visit_tables)
  @kept.visit_tables(edit visitor)
}

pub fn new() -> SharedState<Broker> { shared_state.new(Broker {}, Broker.visit_tables) }

// Make every change through this, which passes what it lets go of to the trash.
pub fn change<R: Owned, E>(make: pure fn(edit Broker, edit Tx) -> R fails E) -> R fails E {
  (outcome, discarded) = shared_state.change(
    Shared,
    (state, tx) => (make(edit state, edit tx), state.kept.take_discarded()),
  )
  for table_rows in take discarded { Trash.add(table_rows) }
  outcome
}

// It's a Set so that a proof knows that no id comes twice.
fn Broker.ids_where(self, matches: pure fn(Subscriber) -> Bool) -> Set<Int> {
  claim every id: Int {
    result.has(id) == (@subscribers.get(id) is some(subscriber) and matches(subscriber))
  }

  ids = @subscribers.keys_where((_, subscriber) => matches(subscriber))
  prove every id in ids {
    @subscribers.get(id) is some(subscriber) and matches(subscriber)
  }

  prove every id: Int {
    if @subscribers.get(id) is some(subscriber) and matches(subscriber) { ids.has(id) }
  }

  Set.of(ids)
}

spec fn is_closed_if(is_chosen: Bool, was: Subscriber?, now: Subscriber?, reason: Cutoff) -> Bool {
  if not is_chosen { return identical(now, was) }
  was is some(open)
    and now is some(closed)
    and is_also_owed(open, closed, [])
    and closed.inbox.queued == open.inbox.queued
    and closed.inbox.cutoff == (open.inbox.cutoff else reason)
}

fn Broker.close_inboxes(edit self, edit tx: Tx, ids: Set<Int>, reason: Cutoff) {
  claim every id: Int {
    is_closed_if(ids.has(id), (old @subscribers).get(id), @subscribers.get(id), reason)
  }

  for id in ids {
    invariant every other: Int {
      is_done = ids.has(other) and not _rest.has(other)
      is_closed_if(is_done, (old @subscribers).get(other), @subscribers.get(other), reason)
    }

    @subscribers.at_to_edit(id).inbox.close(reason)
    tx.wake_all(news_signal(id))
  }
}

// Empties an inbox, and cuts it off.
fn Broker.drop_backlog(edit self, id: Int) {
  @kept.discard_truncated(@subscribers.at_to_edit(id).inbox.drop_backlog())
}

// Accepts a batch: checks it, queues it for its subscribers, and applies it to the kept tables.
part of broker

// `size` is the length of the line that the feeder sent.
pub data Batch { number: BatchNumber, size: Size, tables: Map<Text, Frozen<Effect>> }

pub type Receipt = accepted | duplicate

pub fn Broker.has_had(self, number: BatchNumber) -> Bool {
  @last_batch is some(last) and number <= last
}

pub fn is_duplicate(batch: Batch) -> Bool {
  shared_state.read(Shared, state => state.has_had(batch.number))
}

fn Broker.is_next(self, batch: Batch) -> Bool {
  @last_batch is some(last) and batch.number - last == 1
}

pub data WrongBefore { table_name: Text, key: Value }

spec fn has_wrong_before(state: Broker, batch: Batch) -> Bool {
  state.last_batch is some(last) and batch.number == last + 1 and any name, effect in batch.tables {
    state.kept.tables.get(name) is some(table)
      and not rows.starts_from(effect.before_truncate else effect.net, table.rows)
  }
}

// The kept rows say nothing about a duplicate, or about a batch that skips a number.
pub fn Broker.check_batch(self, batch: Batch) fails WrongBefore {
  claim fails == has_wrong_before(self, batch)

  if not @is_next(batch) { return }
  for table_name, effect in batch.tables {
    if @kept.tables.get(table_name) is some(table)
        and table.rows.find_wrong_before(effect.opening()) is some(key) {
      fail WrongBefore { table_name, key }
    }
  }
}

spec fn truncates(batch: Batch, table_name: Str) -> Bool {
  batch.tables.get(table_name) is some(effect) and effect.before_truncate is not none
}

spec fn part_for(batch: Batch, known: Table<Text, KeptTable>, table_name: Str) -> [Delivery] {
  effect = batch.tables.get(table_name) else return []
  if truncates(batch, table_name) and known.get(table_name) is some(table) {
    [Delivery { number: batch.number, size: batch.size, effect, emptied: Frozen.of(table.rows) }]
  } else {
    [Delivery { number: batch.number, size: batch.size, effect }]
  }
}

spec fn empties_unknown_rows(batch: Batch, known: Table<Text, KeptTable>, table_name: Str) -> Bool {
  truncates(batch, table_name) and not known.has(table_name)
}

spec fn is_row_kept(state: Broker, table_name: Text, key: Value) -> Bool {
  state.kept.tables.get(table_name) is some(table) and table.rows.row_at(key) is not none
}

spec fn deletes(batch: Batch, table_name: Text, key: Value) -> Bool {
  batch.tables.get(table_name) is some(effect)
    and effect.net.get(key) is some(change)
    and change.after is none
}

// A feeder that didn't hear the answer sends its batch again, so a number is accepted only once.
pub fn Broker.publish(edit self, edit tx: Tx, batch: Batch) -> Receipt fails WrongBefore {
  claim (succeeds and result is :duplicate)
    == (old @last_batch is some(last) and batch.number <= last)
  claim @last_batch
    == if succeeds and result is :accepted { some(batch.number) } else { old @last_batch }
  claim if fails or result is :duplicate { identical(self, old self) }
  claim if succeeds and result is :accepted { @shortage.began is none and @shortage.sweep is none }

  spec is_gap = old @last_batch is some(last) and batch.number > last + 1
  spec known = if is_gap { Table<Text, KeptTable>() } else { (old @kept).tables }

  // An accepted batch is owed once to each subscriber of its tables, and to nobody else.
  claim every id: Int {
    if succeeds and result is :accepted and (old @subscribers).get(id) is some(was) {
      @subscribers.get(id) is some(now)
        and is_also_owed(was, now, part_for(batch, known, was.table_name))
    }
  }

  // Everyone is cut off if a batch was skipped, and otherwise just the subscribers of a table
  // that's truncated and isn't kept. Nothing is queued after that.
  claim every id: Int {
    if succeeds and (old @subscribers).get(id) is some(was) and @subscribers.get(id) is some(now) {
      is_lost =
        is_gap or (result is :accepted and empties_unknown_rows(batch, known, was.table_name))
      (now.inbox.cutoff is none) == (was.inbox.cutoff is none and not is_lost)
        and (now.inbox.cutoff is none or now.inbox.queued == was.inbox.queued)
    }
  }

  // Kept tables take just the batch's changes, or else are all forgotten.
  claim fails == has_wrong_before(old self, batch)
  claim every name: Text {
    if succeeds and result is :accepted {
      if is_gap {
        not @kept.tables.has(name)
      } else {
        kept.is_updated(old @kept, @kept, batch.tables, name)
      }
    }
  }

  // A kept row is lost only to a change or a truncate that names its own table, or to a gap.
  claim every name: Text, key: Value {
    if is_row_kept(old self, name, key) and not is_row_kept(self, name, key) {
      succeeds
        and result is :accepted
        and (is_gap or truncates(batch, name) or deletes(batch, name, key))
    }
  }

  if @has_had(batch.number) { return :duplicate }
  @check_batch(batch)
  if @last_batch is some(last) and batch.number - last > 1 {
    // Nobody knows what the skipped batches changed, so any view or kept row may now be wrong.
    @close_inboxes(edit tx, @ids_where(_ => true), :missed_batches)
    @kept.forget_all()
  }

  @deliver(edit tx, batch)  // This comes first, since a truncate hands on the rows as they were.
  @kept.apply(batch.tables)
  @last_batch = batch.number
  @shortage = Shortage()
  :accepted
}

spec fn is_delivered(
  was: Subscriber,
  now: Subscriber,
  batch: Batch,
  known: Table<Text, KeptTable>,
) -> Bool {
  is_also_owed(was, now, part_for(batch, known, was.table_name))
    and if empties_unknown_rows(batch, known, was.table_name) {
      now.inbox.cutoff == (was.inbox.cutoff else :truncated)
    } else {
      now.inbox.cutoff == was.inbox.cutoff
    }
    and (now.inbox.cutoff is none or now.inbox.queued == was.inbox.queued)
}

fn Broker.deliver(edit self, edit tx: Tx, batch: Batch) {
  readers = @ids_where(subscriber => batch.tables.has(subscriber.table_name))
  for id in readers {
    invariant every other: Int {
      if readers.has(other) and not _rest.has(other) {
        (old @subscribers).get(other) is some(was)
          and @subscribers.get(other) is some(now)
          and is_delivered(was, now, batch, @kept.tables)
      } else {
        identical(@subscribers.get(other), (old @subscribers).get(other))
      }
    }

    edit subscriber = @subscribers.at_to_edit(id)
    effect = batch.tables[subscriber.table_name]
    var delivery = Delivery { number: batch.number, size: batch.size, effect }
    if effect.truncates() {
      if @kept.tables.get(subscriber.table_name) is some(table) {
        delivery.emptied = Frozen.of(table.rows)
      } else {
        subscriber.inbox.close(:truncated)  // Nobody knows which removals it's owed.
      }
    }

    subscriber.inbox.offer(delivery)
    tx.wake_all(news_signal(id))
  }
}

// Subscribers that fall behind together all outgrow their inboxes on the same batch, however small.
pub fn Broker.memory_to_publish(self) -> Int {
  var total = 0
  @subscribers.each((_, subscriber) => total += subscriber.inbox.memory_to_grow())
  total
}

// A row that's replaced counts in full, since a snapshot may still hold the old one.
pub fn Broker.memory_to_keep(self, batch: Batch) -> Int {
  if not @is_next(batch) { return 0 }
  var total = 0
  for table_name, effect in batch.tables {
    if not @kept.tables.has(table_name) { continue }
    for key, change in effect.net {
      if change.after is some(row) { total += rows.memory_to_keep(key, row) }
    }
  }

  total
}

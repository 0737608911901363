// The state that all connections share: how far the stream of batches has come, and what each
// subscriber has yet to be sent.
//
// An inbox holds a table's net changes, which all of its subscribers share. Each subscriber's own
// task applies its view, so a batch is in memory once however many of them there are.
import shared_state { SharedState, Table, Tx, Visitor }
import tasks
import ./changes { Effect }
import ./holds { Tally }
import ./inbox { BatchNumber, Cutoff, Delivery, Inbox, News }
import ./loads { Load, LoadError }
import ./patience { Patience }
import ./progress { Unfinished }
import ./rows { Rows }
import ./shortage { Shortage }
import ./trash { Trash }
import ./values { Value }

const inbox_changed = tasks.Notify.new()
pub const someone_evicted: tasks.Notify = tasks.Notify.new()
pub const batch_kept_out: tasks.Notify = tasks.Notify.new()

pub shared port Shared = SharedState<Broker>

// `size` is the length of the line that the feeder sent.
pub data Batch { number: BatchNumber, size: Size, tables: Map<Text, Frozen<Effect>> }

type Subscriber { table_name: Text, inbox: Inbox = Inbox() }

pub type Broker {
  pub readonly last_batch: BatchNumber? = none,
  subscribers: Table<Int, Subscriber> = Table(),
  kept: Table<Text, Rows> = Table(),
  loads_finished: Int = 0,
  load_numbers: Table<Text, Int> = Table(),  // which load each kept table came from
  next_id: Int = 0,
  patience: Patience = Patience(),
  shortage: Shortage = Shortage(),
  pub readonly failed_tries: Int = 0,  // how often a batch hasn't fitted, ever
  discarded: List<Rows> = [],          // the tables that the present change has let go of
}
  claim every id: Int { id < @next_id or not @subscribers.has(id) }
  claim every method except [publish] { @last_batch == old @last_batch }
  claim every method except [publish, begin_shortage, relieve_shortage] {
    shortage.has_same_clocks(@shortage, old @shortage)
  }

  // Nothing else can alter a row in a snapshot. An unfinished load isn't here at all.
  claim every method except [publish, finish_load, relieve_shortage] {
    every name: Text { identical(@kept.get(name), (old @kept).get(name)) }
  }

  // A subscriber that was removed without being woken would wait for ever, with a stale view.
  claim every method except [unsubscribe, evict, evict_in_shortage, relieve_shortage] {
    every id: Int { @subscribers.has(id) or not (old @subscribers).has(id) }
  }

  // While every batch has fitted, a subscriber is removed only by its own task.
  claim every method except [unsubscribe] {
    every id: Int {
      @subscribers.has(id) or not (old @subscribers).has(id) or @shortage.began is not none
    }
  }

  // Only a batch adds to what a subscriber is owed, and only its own task takes from that.
  claim every method except [publish, deliver, take_news] {
    every id: Int {
      if (old @subscribers).get(id) is some(was) and @subscribers.get(id) is some(now) {
        is_also_owed(was, now, [])
      }
    }
  }

spec fn is_also_owed(was: Subscriber, now: Subscriber, more: [Delivery]) -> Bool {
  now.table_name == was.table_name
    and now.inbox.taken == was.inbox.taken
    and identical(now.inbox.owed, was.inbox.owed + more)
}

spec fn keeps_others(was: Broker, now: Broker, id: Int) -> Bool {
  every other: Int {
    other == id or identical(now.subscribers.get(other), was.subscribers.get(other))
  }
}

spec fn truncates(batch: Batch, table_name: Str) -> Bool {
  batch.tables.get(table_name) is some(effect) and effect.before_truncate is not none
}

spec fn part_for(batch: Batch, kept: Table<Text, Rows>, table_name: Str) -> [Delivery] {
  effect = batch.tables.get(table_name) else return []
  if truncates(batch, table_name) and kept.get(table_name) is some(its_rows) {
    [Delivery { number: batch.number, size: batch.size, effect, emptied: Frozen.of(its_rows) }]
  } else {
    [Delivery { number: batch.number, size: batch.size, effect }]
  }
}

spec fn empties_unknown_rows(batch: Batch, kept: Table<Text, Rows>, table_name: Str) -> Bool {
  truncates(batch, table_name) and not kept.has(table_name)
}

fn Subscriber.visit_tables(edit self, edit visitor: Visitor) { @inbox.visit_tables(edit visitor) }

fn Broker.visit_tables(edit self, edit visitor: Visitor) {
  @subscribers.visit_with_rows(edit visitor, Subscriber.visit_tables)
  @kept.visit(edit visitor)
  @load_numbers.visit(edit visitor)
}

pub fn new() -> SharedState<Broker> { shared_state.new(Broker {}, Broker.visit_tables) }

// Make every change through this, which passes what it lets go of to the trash.
pub fn change<R: Owned, E>(make: pure fn(edit Broker, edit Tx) -> R fails E) -> R fails E {
  (outcome, discarded) = shared_state.change(
    Shared,
    (state, tx) => (make(edit state, edit tx), replace(edit state.discarded, [])),
  )
  for table_rows in take discarded { Trash.add(table_rows) }
  outcome
}

pub type Receipt = accepted | duplicate

pub fn Broker.has_had(self, number: BatchNumber) -> Bool {
  @last_batch is some(last) and number <= last
}

fn Broker.is_next(self, batch: Batch) -> Bool {
  @last_batch is some(last) and batch.number - last == 1
}

pub data WrongBefore { table_name: Text, key: Value }

spec fn has_wrong_before(state: Broker, batch: Batch) -> Bool {
  state.last_batch is some(last) and batch.number == last + 1 and any name, effect in batch.tables {
    state.kept.get(name) is some(kept)
      and not rows.starts_from(effect.before_truncate else effect.net, kept)
  }
}

// The kept rows say nothing about a duplicate, or about a batch that skips a number.
pub fn Broker.check_batch(self, batch: Batch) fails WrongBefore {
  claim fails == has_wrong_before(self, batch)

  if not @is_next(batch) { return }
  for table_name, effect in batch.tables {
    if @kept.get(table_name) is some(kept)
        and kept.find_wrong_before(effect.opening()) is some(key) {
      fail WrongBefore { table_name, key }
    }
  }
}

spec fn is_updated(was: Rows?, now: Rows?, batch: Batch, table_name: Text) -> Bool {
  if was is some(before) and batch.tables.get(table_name) is some(changes) {
    now is some(after) and rows.is_applied(before, after, changes.value)
  } else {
    identical(now, was)
  }
}

fn update_kept(edit kept: Table<Text, Rows>, batch: Batch) {
  claim every name: Text {
    is_updated((old kept).get(name), kept.get(name), batch, name)
  }

  for table_name, effect in batch.tables {
    invariant every name: Text {
      if _rest.has(name) {
        identical(kept.get(name), (old kept).get(name))
      } else {
        is_updated((old kept).get(name), kept.get(name), batch, name)
      }
    }

    if edit kept.get_to_edit(table_name) is some(its_rows) { its_rows.apply(effect.value) }
  }
}

fn truncated_tables(kept: Table<Text, Rows>, batch: Batch) -> List<Rows> {
  var tables = List<Rows>()
  for table_name, effect in batch.tables {
    if effect.truncates() and kept.get(table_name) is some(its_rows) { tables.push(its_rows) }
  }

  tables
}

fn forget_all(
  edit kept: Table<Text, Rows>,
  edit load_numbers: Table<Text, Int>,
  edit discarded: List<Rows>,
) {
  kept.each((_, its_rows) => discarded.push(its_rows))
  kept = Table()
  load_numbers = Table()
}

spec fn is_row_kept(state: Broker, table_name: Text, key: Value) -> Bool {
  state.kept.get(table_name) is some(kept) and kept.row_at(key) is not none
}

spec fn deletes(batch: Batch, table_name: Text, key: Value) -> Bool {
  batch.tables.get(table_name) is some(effect)
    and effect.net.get(key) is some(change)
    and change.after is none
}

// A feeder that didn't hear the answer sends its batch again, so a number is accepted only once.
pub fn Broker.publish(edit self, edit tx: Tx, batch: Batch) -> Receipt fails WrongBefore {
  claim (succeeds and result is :duplicate)
    == (old @last_batch is some(last) and batch.number <= last)
  claim @last_batch
    == if succeeds and result is :accepted { some(batch.number) } else { old @last_batch }
  claim if fails or result is :duplicate { identical(self, old self) }
  claim if succeeds and result is :accepted { @shortage.began is none and @shortage.sweep is none }

  spec is_gap = old @last_batch is some(last) and batch.number > last + 1
  spec known = if is_gap { Table<Text, Rows>() } else { old @kept }

  // An accepted batch is owed once to each subscriber of its tables, and to nobody else.
  claim every id: Int {
    if succeeds and result is :accepted and (old @subscribers).get(id) is some(was) {
      @subscribers.get(id) is some(now)
        and is_also_owed(was, now, part_for(batch, known, was.table_name))
    }
  }

  // Everyone is cut off if a batch was skipped, and otherwise just the subscribers of a table
  // that's truncated and isn't kept. Nothing is queued after that.
  claim every id: Int {
    if succeeds and (old @subscribers).get(id) is some(was) and @subscribers.get(id) is some(now) {
      is_lost =
        is_gap or (result is :accepted and empties_unknown_rows(batch, known, was.table_name))
      (now.inbox.cutoff is none) == (was.inbox.cutoff is none and not is_lost)
        and (now.inbox.cutoff is none or now.inbox.queued == was.inbox.queued)
    }
  }

  // Kept tables take just the batch's changes, or else are all forgotten.
  claim fails == has_wrong_before(old self, batch)
  claim every name: Text {
    if succeeds and result is :accepted {
      if is_gap {
        not @kept.has(name)
      } else {
        is_updated((old @kept).get(name), @kept.get(name), batch, name)
      }
    }
  }

  // A kept row is lost only to a change or a truncate that names its own table, or to a gap.
  claim every name: Text, key: Value {
    if is_row_kept(old self, name, key) and not is_row_kept(self, name, key) {
      succeeds
        and result is :accepted
        and (is_gap or truncates(batch, name) or deletes(batch, name, key))
    }
  }

  if @has_had(batch.number) { return :duplicate }
  @check_batch(batch)
  if @last_batch is some(last) and batch.number - last > 1 {
    // Nobody knows what the skipped batches changed, so any view or kept row may now be wrong.
    @close_inboxes(edit tx, @ids_where(_ => true), :missed_batches)
    forget_all(edit @kept, edit @load_numbers, edit @discarded)
  }

  @deliver(edit tx, batch)  // This comes first, since a truncate hands on the rows as they were.
  @discarded.append(truncated_tables(@kept, batch))
  update_kept(edit @kept, batch)
  @last_batch = batch.number
  @shortage = Shortage()
  :accepted
}

spec fn is_delivered(
  was: Subscriber,
  now: Subscriber,
  batch: Batch,
  kept: Table<Text, Rows>,
) -> Bool {
  is_also_owed(was, now, part_for(batch, kept, was.table_name))
    and if empties_unknown_rows(batch, kept, was.table_name) {
      now.inbox.cutoff == (was.inbox.cutoff else :truncated)
    } else {
      now.inbox.cutoff == was.inbox.cutoff
    }
    and (now.inbox.cutoff is none or now.inbox.queued == was.inbox.queued)
}

fn Broker.deliver(edit self, edit tx: Tx, batch: Batch) {
  readers = @ids_where(subscriber => batch.tables.has(subscriber.table_name))
  for id in readers {
    invariant every other: Int {
      if readers.has(other) and not _rest.has(other) {
        (old @subscribers).get(other) is some(was)
          and @subscribers.get(other) is some(now)
          and is_delivered(was, now, batch, @kept)
      } else {
        identical(@subscribers.get(other), (old @subscribers).get(other))
      }
    }

    edit subscriber = @subscribers.at_to_edit(id)
    effect = batch.tables[subscriber.table_name]
    var delivery = Delivery { number: batch.number, size: batch.size, effect }
    if effect.truncates() {
      if @kept.get(subscriber.table_name) is some(its_rows) {
        delivery.emptied = Frozen.of(its_rows)
      } else {
        subscriber.inbox.close(:truncated)  // Nobody knows which removals it's owed.
      }
    }

    subscriber.inbox.offer(delivery)
    tx.wake_all(news_signal(id))
  }
}

// It's a Set so that a proof knows that no id comes twice.
fn Broker.ids_where(self, matches: pure fn(Subscriber) -> Bool) -> Set<Int> {
  claim every id: Int {
    result.has(id) == (@subscribers.get(id) is some(subscriber) and matches(subscriber))
  }

  ids = @subscribers.keys_where((_, subscriber) => matches(subscriber))
  prove every id in ids {
    @subscribers.get(id) is some(subscriber) and matches(subscriber)
  }

  prove every id: Int {
    if @subscribers.get(id) is some(subscriber) and matches(subscriber) { ids.has(id) }
  }

  Set.of(ids)
}

spec fn is_closed_if(is_chosen: Bool, was: Subscriber?, now: Subscriber?, reason: Cutoff) -> Bool {
  if not is_chosen { return identical(now, was) }
  was is some(open)
    and now is some(closed)
    and is_also_owed(open, closed, [])
    and closed.inbox.queued == open.inbox.queued
    and closed.inbox.cutoff == (open.inbox.cutoff else reason)
}

fn Broker.close_inboxes(edit self, edit tx: Tx, ids: Set<Int>, reason: Cutoff) {
  claim every id: Int {
    is_closed_if(ids.has(id), (old @subscribers).get(id), @subscribers.get(id), reason)
  }

  for id in ids {
    invariant every other: Int {
      is_done = ids.has(other) and not _rest.has(other)
      is_closed_if(is_done, (old @subscribers).get(other), @subscribers.get(other), reason)
    }

    @subscribers.at_to_edit(id).inbox.close(reason)
    tx.wake_all(news_signal(id))
  }
}

pub fn Broker.kept_names(self) -> List<Text> { @kept.keys().sorted() }

pub fn Broker.admit_load(edit self, now: MonotonicTime) -> Bool { @shortage.admit_load(now) }

pub fn Broker.check_load(self, load: Load) fails LoadError {
  if @last_batch != load.as_of { fail LoadError.stale }
}

pub fn Broker.kept_rows(self, table_name: Str) -> Rows? { copy (try @kept.get(table_name)) }

// Comparing large tables takes many seconds, so it's done a piece at a time, as they come.
// `is_within` says whether a load's rows are all in the kept table, as load `load_number` left it.
pub data Comparison { load_number: Int, is_within: Bool }

pub fn Broker.load_number(self, table_name: Str) -> Int? { try @load_numbers.get(table_name) }

// If the table was kept with other rows, its subscribers' views may be wrong.
pub fn Broker.finish_load(edit self, edit tx: Tx, load: Load, compared: Comparison? = none)
    fails LoadError {
  claim succeeds == (old @last_batch == load.as_of)
  claim if fails { identical(self, old self) }
  claim if succeeds { identical(@kept.get(load.table_name), some(load.rows)) }
  claim every name: Text {
    name == load.table_name or identical(@kept.get(name), (old @kept).get(name))
  }

  claim if succeeds { @loads_finished > old @loads_finished }
  claim if succeeds { @load_number(load.table_name) == @loads_finished }

  spec differs = (old @kept).get(load.table_name) is some(was)
    and if compared is some(given)
        and (old self).load_number(load.table_name) == given.load_number {
          not given.is_within or was.count != load.rows.count
        } else {
          true
        }

  claim every id: Int {
    was = (old @subscribers).get(id)
    is_reader = was is some(reader) and reader.table_name == load.table_name
    is_closed_if(succeeds and differs and is_reader, was, @subscribers.get(id), :reloaded)
  }

  @check_load(load)
  if @kept.get(load.table_name) is some(earlier) and not @is_same(earlier, load, compared) {
    readers = @ids_where(subscriber => subscriber.table_name == load.table_name)
    @close_inboxes(edit tx, readers, :reloaded)
  }

  if @kept.get(load.table_name) is some(earlier) { @discarded.push(earlier) }
  @kept.put(load.table_name, load.rows)
  @loads_finished += 1
  @load_numbers.put(load.table_name, @loads_finished)
}

fn Broker.is_same(self, earlier: Rows, load: Load, compared: Comparison?) -> Bool {
  compared is some(given)
    and given.is_within
    and @load_number(load.table_name) == given.load_number
    and earlier.count == load.rows.count
}

// Subscribers that fall behind together all outgrow their inboxes on the same batch, however small.
pub fn Broker.memory_to_publish(self) -> Int {
  var total = 0
  @subscribers.each((_, subscriber) => total += subscriber.inbox.memory_to_grow())
  total
}

// A row that's replaced counts in full, since a snapshot may still hold the old one.
pub fn Broker.memory_to_keep(self, batch: Batch) -> Int {
  if not @is_next(batch) { return 0 }
  var total = 0
  for table_name, effect in batch.tables {
    if not @kept.has(table_name) { continue }
    for key, change in effect.net {
      if change.after is some(row) { total += rows.memory_to_keep(key, row) }
    }
  }

  total
}

pub fn Broker.has_backlog_over(self, limit: Int) -> Bool {
  @subscribers.any((_, subscriber) => subscriber.inbox.backlog > limit)
}

spec fn is_over(row: Subscriber?, limit: Int) -> Bool {
  row is some(subscriber) and subscriber.inbox.backlog > limit
}

fn Broker.has_reader_over(self, limit: Int, stalled: Set<Int>) -> Bool {
  claim every id: Int {
    result or stalled.has(id) or not is_over(@subscribers.get(id), limit)
  }

  claim if result {
    any id: Int { is_over(@subscribers.get(id), limit) and not stalled.has(id) }
  }

  @subscribers.any((id, subscriber) => subscriber.inbox.backlog > limit and not stalled.has(id))
}

// Decides whether a feeder that's being held waits for another pause. It does for any subscriber
// that's over `limit` and reading, but for those that have stopped only while its patience lasts.
pub fn Broker.extend_hold(edit self, limit: Int, stalled: Set<Int>, now: MonotonicTime) -> Bool {
  spec is_reader_behind = (old self).has_reader_over(limit, stalled)
  claim if is_reader_behind { result and identical(self, old self) }
  claim if result and not is_reader_behind { Patience.spend returned true }
  claim if not result and (old self).has_backlog_over(limit) { Patience.spend returned false }

  @has_reader_over(limit, stalled) or (@has_backlog_over(limit) and @patience.spend(now))
}

spec fn is_cut_off_if_over(was: Subscriber, now: Subscriber, limit: Int, is_spared: Bool) -> Bool {
  if is_spared or was.inbox.backlog <= limit { return identical(now, was) }
  is_also_owed(was, now, []) and now.inbox.backlog == 0 and now.inbox.cutoff == :too_slow
}

// A subscriber with a backlog isn't waiting for news, so it needs no waking.
pub fn Broker.cut_off_backlogs_over(edit self, limit: Int, tally: Tally) {
  claim every id: Int {
    if (old @subscribers).get(id) is some(was) {
      @subscribers.get(id) is some(now) and is_cut_off_if_over(was, now, limit, tally.spares(id))
    }
  }

  behind = @ids_where(subscriber => subscriber.inbox.backlog > limit)
  for id in behind {
    invariant every other: Int {
      if (old @subscribers).get(other) is some(was) {
        @subscribers.get(other) is some(now)
          and if _rest.has(other) {
            identical(now, was)
          } else {
            is_cut_off_if_over(was, now, limit, tally.spares(other))
          }
      }
    }

    if tally.spares(id) { continue }
    @discarded.append(@subscribers.at(id).inbox.large_tables())
    @subscribers.at_to_edit(id).inbox.drop_backlog()
  }
}

pub fn Broker.begin_shortage(edit self, now: MonotonicTime) {
  claim @shortage.began == (old @shortage.began else now) and @shortage.sweep == old @shortage.sweep

  @shortage.begin(now)
}

pub fn Broker.has_given_up_all(self) -> Bool { @shortage.has_cleared and @kept.is_empty() }

// How many bytes of batches and truncated rows a subscriber has yet to get through.
spec fn bytes_behind(state: Broker, unfinished: Unfinished, id: Int) -> Int {
  subscriber = state.subscribers.get(id) else return 0
  subscriber.inbox.backlog + subscriber.inbox.emptied_length + (unfinished.get(id) else 0)
}

spec fn is_cut_off(state: Broker, id: Int) -> Bool {
  state.subscribers.get(id) is some(subscriber) and subscriber.inbox.cutoff is not none
}

// One that's cut off will never catch up, so it's behind all that aren't.
spec fn is_as_far_behind(state: Broker, unfinished: Unfinished, id: Int, other: Int) -> Bool {
  bytes_behind(state, unfinished, id) > 0
    and if is_cut_off(state, id) == is_cut_off(state, other) {
      bytes_behind(state, unfinished, id) >= bytes_behind(state, unfinished, other)
    } else {
      is_cut_off(state, id)
    }
}

// Call this when a batch hasn't fitted in memory. Once subscribers have had their time, it evicts
// those that are furthest behind, and if none are left, it forgets the kept tables. Returns whether
// the batch should wait for room. After forgetting it's refused, so that its feeder finds out.
pub fn Broker.relieve_shortage(
  edit self,
  edit tx: Tx,
  unfinished: Unfinished,
  now: MonotonicTime,
) -> Bool {
  spec was = old self
  claim @shortage.began == (was.shortage.began else now)
  claim if shortage.is_time_up(was.shortage, now) {
    @shortage.sweep is some(sweep) and sweep.began == (was.shortage.sweep?.began else now)
  } else {
    @shortage.sweep == was.shortage.sweep
  }

  // Nobody is touched who is up to date, or who hasn't had five seconds.
  claim every id: Int {
    if bytes_behind(was, unfinished, id) == 0 or not shortage.is_time_up(was.shortage, now) {
      identical(@subscribers.get(id), was.subscribers.get(id))
    }
  }

  claim every id: Int, other: Int {
    if was.subscribers.has(other) and not @subscribers.has(other) {
      not (is_as_far_behind(was, unfinished, id, other) and @subscribers.has(id))
    }
  }

  claim every id: Int {
    if shortage.is_sweep_over(was.shortage, now) { bytes_behind(self, unfinished, id) == 0 }
  }

  // Tables are forgotten all together, after five seconds, with nobody left behind, and by a try
  // that's refused. After the sweep, no subscriber can put that off.
  claim identical(@kept, was.kept)
    or (@kept.is_empty() and not result and shortage.is_time_up(was.shortage, now))
  claim every id: Int {
    identical(@kept, was.kept) or bytes_behind(self, unfinished, id) == 0
  }

  claim if shortage.is_sweep_over(was.shortage, now) { @shortage.has_cleared }
  claim if shortage.is_sweep_over(was.shortage, now)
      and shortage.is_memory_freed(was.shortage, now) {
    @kept.is_empty()
  }

  @failed_tries += 1
  tx.wake_all(batch_kept_out)
  lags = @lags(unfinished)
  least = @shortage.lag_to_drop(now, greatest(lags)) else return false
  dropped = Set.of(lags.keys().filter(id => lags[id] >= least))
  @evict(edit tx, dropped)
  is_anyone_behind = lags.any((_, lag) => lag < least)
  if @shortage.is_last_resort(now, not dropped.is_empty(), is_anyone_behind)
      and not @kept.is_empty() {
    forget_all(edit @kept, edit @load_numbers, edit @discarded)
    return false
  }

  not lags.is_empty()
}

// Returns a lag for each subscriber that keeps a batch in memory. The greater, the further behind.
fn Broker.lags(self, unfinished: Unfinished) -> Map<Int, Size> {
  claim every id: Int { result.has(id) == (bytes_behind(self, unfinished, id) > 0) }
  claim every id: Int, other: Int {
    if result.has(other) and is_as_far_behind(self, unfinished, id, other) {
      result[id] >= result[other]
    }
  }

  ids = @ids_where(_ => true)
  var bytes = Map<Int, Size>()
  for id in ids {
    invariant every other: Int {
      behind = bytes_behind(self, unfinished, other)
      if behind > 0 and not _rest.has(other) {
        bytes.has(other) and bytes[other] == behind
      } else {
        not bytes.has(other)
      }
    }

    waiting = @subscribers.at(id).inbox
    left = waiting.backlog + waiting.emptied_length + (unfinished.get(id) else 0)
    if left > 0 { bytes[id] = left }
  }

  most = greatest(bytes)
  var lags = Map<Int, Size>()
  for id, left in bytes {
    invariant every other: Int {
      if bytes.has(other) and not _rest.has(other) {
        lags.has(other)
          and lags[other] == bytes[other] + if is_cut_off(self, other) { most } else { 0 }
      } else {
        not lags.has(other)
      }
    }

    lags[id] = if @subscribers.at(id).inbox.cutoff is none { left } else { most + left }
  }

  lags
}

fn greatest(sizes: Map<Int, Size>) -> Size {
  claim every _, size in sizes { size <= result }

  sizes.values().max() else 0
}

pub fn Broker.evict_in_shortage(edit self, edit tx: Tx, ids: Set<Int>) {
  claim every id: Int {
    @subscribers.has(id)
      == ((old @subscribers).has(id) and not (ids.has(id) and @shortage.began is not none))
  }

  if @shortage.began is not none { @evict(edit tx, ids) }
}

// Ends these subscribers' connections. Being cut off isn't enough to free memory, since a
// subscriber keeps the whole batch that it's partway through.
fn Broker.evict(edit self, edit tx: Tx, ids: Set<Int>) {
  proved require @shortage.began is not none
  claim every id: Int {
    if ids.has(id) {
      not @subscribers.has(id)
    } else {
      identical(@subscribers.get(id), (old @subscribers).get(id))
    }
  }

  for id in ids {
    invariant every other: Int {
      if ids.has(other) and not _rest.has(other) {
        not @subscribers.has(other)
      } else {
        identical(@subscribers.get(other), (old @subscribers).get(other))
      }
    }

    @unsubscribe(id)
    tx.wake_all(someone_evicted)
  }
}

pub data Start { id: Int, last_batch: BatchNumber?, snapshot: Rows? }

// The snapshot is taken in the step that opens the inbox, so no batch can come between them.
// Returns none if one is wanted of a table that isn't kept.
pub fn Broker.join(edit self, table_name: Str, wants_snapshot: Bool) -> Start? {
  claim (result is none) == (wants_snapshot and not @kept.has(table_name))
  claim if result is some(start) {
    start.last_batch == @last_batch
      and if wants_snapshot {
        identical(start.snapshot, @kept.get(table_name))
      } else {
        start.snapshot is none
      }
      and @subscribers.get(start.id) is some(added)
      and added.table_name == table_name
      and added.inbox.owed.size == 0
      and added.inbox.cutoff is none
  } else {
    identical(self, old self)
  }

  snapshot: Rows? = if wants_snapshot { try @kept_rows(table_name) } else { none }
  Start { id: @subscribe(table_name), last_batch: @last_batch, snapshot }
}

// Returns the new subscriber's id.
fn Broker.subscribe(edit self, table_name: Str) -> Int {
  claim not (old @subscribers).has(result) and keeps_others(old self, self, result)
  claim @subscribers.get(result) is some(added)
    and added.table_name == table_name
    and added.inbox.owed.size == 0
    and added.inbox.cutoff is none

  id = @next_id
  @next_id += 1
  @subscribers.put(id, Subscriber { table_name })
  id
}

pub fn Broker.unsubscribe(edit self, id: Int) {
  claim not @subscribers.has(id) and keeps_others(old self, self, id)

  if @subscribers.get(id) is some(leaving) { @discarded.append(leaving.inbox.large_tables()) }
  @subscribers.remove(id)
}

pub fn Broker.is_subscribed(self, id: Int) -> Bool { @subscribers.has(id) }

pub fn news_signal(id: Int) -> tasks.Notify { inbox_changed.derive(id) }

pub fn Broker.has_news(self, id: Int) -> Bool {
  subscriber = @subscribers.get(id) else return true
  subscriber.inbox.has_news()
}

// An evicted subscriber's task may get here, if its write ended at just that moment.
pub fn Broker.take_news(edit self, id: Int) -> News {
  claim keeps_others(old self, self, id)
  claim (result is :nothing) == not (old self).has_news(id)
  claim if (old @subscribers).get(id) is some(was) {
    @subscribers.get(id) is some(now)
      and now.table_name == was.table_name
      and inbox.is_next_news(was.inbox, now.inbox, result)
  } else {
    result is :cut_off(_)
  }

  edit subscriber = @subscribers.get_to_edit(id) else return :cut_off(:too_slow)
  subscriber.inbox.take_news()
}

// Gives up subscribers and kept tables for a batch that doesn't fit. `shortage` says when.
part of broker

pub const someone_evicted: tasks.Notify = tasks.Notify.new()
pub const batch_kept_out: tasks.Notify = tasks.Notify.new()

pub fn Broker.begin_shortage(edit self, now: MonotonicTime) {
  claim @shortage.began == (old @shortage.began else now) and @shortage.sweep == old @shortage.sweep

  @shortage.begin(now)
}

pub fn Broker.has_given_up_all(self) -> Bool { @shortage.has_cleared and @kept.tables.is_empty() }

// How many bytes of batches and truncated rows a subscriber has yet to get through.
spec fn bytes_behind(state: Broker, unfinished: BytesLeft, id: Int) -> Int {
  subscriber = state.subscribers.get(id) else return 0
  subscriber.inbox.backlog + subscriber.inbox.emptied_length + (unfinished.get(id) else 0)
}

spec fn is_cut_off(state: Broker, id: Int) -> Bool {
  state.subscribers.get(id) is some(subscriber) and subscriber.inbox.cutoff is not none
}

// One that's cut off will never catch up, so it's behind all that aren't.
spec fn is_as_far_behind(state: Broker, unfinished: BytesLeft, id: Int, other: Int) -> Bool {
  bytes_behind(state, unfinished, id) > 0
    and if is_cut_off(state, id) == is_cut_off(state, other) {
      bytes_behind(state, unfinished, id) >= bytes_behind(state, unfinished, other)
    } else {
      is_cut_off(state, id)
    }
}

// Call this when a batch hasn't fitted in memory. Once subscribers have had their time, it evicts
// those that are furthest behind, and if none are left, it forgets the kept tables. Returns whether
// the batch should wait for room. After forgetting it's refused, so that its feeder finds out.
pub fn Broker.relieve_shortage(
  edit self,
  edit tx: Tx,
  unfinished: BytesLeft,
  now: MonotonicTime,
) -> Bool {
  spec was = old self
  claim @shortage.began == (was.shortage.began else now)
  claim if shortage.is_time_up(was.shortage, now) {
    @shortage.sweep is some(sweep) and sweep.began == (was.shortage.sweep?.began else now)
  } else {
    @shortage.sweep == was.shortage.sweep
  }

  // Nobody is touched who is up to date, or who hasn't had five seconds.
  claim every id: Int {
    if bytes_behind(was, unfinished, id) == 0 or not shortage.is_time_up(was.shortage, now) {
      identical(@subscribers.get(id), was.subscribers.get(id))
    }
  }

  claim every id: Int, other: Int {
    if was.subscribers.has(other) and not @subscribers.has(other) {
      not (is_as_far_behind(was, unfinished, id, other) and @subscribers.has(id))
    }
  }

  claim every id: Int {
    if shortage.is_sweep_over(was.shortage, now) { bytes_behind(self, unfinished, id) == 0 }
  }

  // Tables are forgotten all together, after five seconds, with nobody left behind, and by a try
  // that's refused. After the sweep, no subscriber can put that off.
  claim identical(@kept.tables, was.kept.tables)
    or (@kept.tables.is_empty() and not result and shortage.is_time_up(was.shortage, now))
  claim every id: Int {
    identical(@kept.tables, was.kept.tables) or bytes_behind(self, unfinished, id) == 0
  }

  claim if shortage.is_sweep_over(was.shortage, now) { @shortage.has_cleared }
  claim if shortage.is_sweep_over(was.shortage, now)
      and shortage.is_memory_freed(was.shortage, now) {
    @kept.tables.is_empty()
  }

  @failed_tries += 1
  tx.wake_all(batch_kept_out)
  lags = @lags(unfinished)
  @shortage.record_failed_try(now, greatest(lags))
  least = @shortage.lag_to_drop(now) else return false

  dropped = Set.of(lags.keys().filter(id => lags[id] >= least))
  is_anyone_behind = lags.any((_, lag) => lag < least)
  @evict(edit tx, dropped)
  @shortage.record_drops(now, not dropped.is_empty(), is_anyone_behind)

  is_last_resort = not is_anyone_behind and not @shortage.is_waiting_for_dropped(now)
  if is_last_resort and not @kept.tables.is_empty() {
    @kept.forget_all()
    return false
  }

  not lags.is_empty()
}

// Returns a lag for each subscriber that keeps a batch in memory. The greater, the further behind.
fn Broker.lags(self, unfinished: BytesLeft) -> Map<Int, Size> {
  claim every id: Int { result.has(id) == (bytes_behind(self, unfinished, id) > 0) }
  claim every id: Int, other: Int {
    if result.has(other) and is_as_far_behind(self, unfinished, id, other) {
      result[id] >= result[other]
    }
  }

  ids = @ids_where(_ => true)
  var bytes = Map<Int, Size>()
  for id in ids {
    invariant every other: Int {
      behind = bytes_behind(self, unfinished, other)
      if behind > 0 and not _rest.has(other) {
        bytes.has(other) and bytes[other] == behind
      } else {
        not bytes.has(other)
      }
    }

    waiting = @subscribers.at(id).inbox
    left = waiting.backlog + waiting.emptied_length + (unfinished.get(id) else 0)
    if left > 0 { bytes[id] = left }
  }

  most = greatest(bytes)
  var lags = Map<Int, Size>()
  for id, left in bytes {
    invariant every other: Int {
      if bytes.has(other) and not _rest.has(other) {
        lags.has(other)
          and lags[other] == bytes[other] + if is_cut_off(self, other) { most } else { 0 }
      } else {
        not lags.has(other)
      }
    }

    lags[id] = if @subscribers.at(id).inbox.cutoff is none { left } else { most + left }
  }

  lags
}

fn greatest(sizes: Map<Int, Size>) -> Size {
  claim every _, size in sizes { size <= result }

  sizes.values().max() else 0
}

pub fn Broker.evict_in_shortage(edit self, edit tx: Tx, ids: Set<Int>) {
  claim every id: Int {
    @subscribers.has(id)
      == ((old @subscribers).has(id) and not (ids.has(id) and @shortage.began is not none))
  }

  if @shortage.began is not none { @evict(edit tx, ids) }
}

// Ends these subscribers' connections. Being cut off isn't enough to free memory, since a
// subscriber keeps the whole batch that it's partway through.
fn Broker.evict(edit self, edit tx: Tx, ids: Set<Int>) {
  proved require @shortage.began is not none
  claim every id: Int {
    if ids.has(id) {
      not @subscribers.has(id)
    } else {
      identical(@subscribers.get(id), (old @subscribers).get(id))
    }
  }

  for id in ids {
    invariant every other: Int {
      if ids.has(other) and not _rest.has(other) {
        not @subscribers.has(other)
      } else {
        identical(@subscribers.get(other), (old @subscribers).get(other))
      }
    }

    @unsubscribe(id)
    tx.wake_all(someone_evicted)
  }
}

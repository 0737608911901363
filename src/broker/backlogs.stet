// What a hold asks about subscribers' backlogs, and does to them. `holds` runs the hold itself.
part of broker

pub fn Broker.has_backlog_over(self, limit: Int) -> Bool {
  @subscribers.any((_, subscriber) => subscriber.inbox.backlog > limit)
}

spec fn is_over(row: Subscriber?, limit: Int) -> Bool {
  row is some(subscriber) and subscriber.inbox.backlog > limit
}

fn Broker.has_reader_over(self, limit: Int, stalled: Set<Int>) -> Bool {
  claim every id: Int {
    result or stalled.has(id) or not is_over(@subscribers.get(id), limit)
  }

  claim if result {
    any id: Int { is_over(@subscribers.get(id), limit) and not stalled.has(id) }
  }

  @subscribers.any((id, subscriber) => subscriber.inbox.backlog > limit and not stalled.has(id))
}

// Decides whether a feeder that's being held waits for another pause. It does for any subscriber
// that's over `limit` and reading, but for those that have stopped only while its patience lasts.
pub fn Broker.extend_hold(edit self, limit: Int, stalled: Set<Int>, now: MonotonicTime) -> Bool {
  spec is_reader_behind = (old self).has_reader_over(limit, stalled)
  claim if is_reader_behind { result and identical(self, old self) }
  claim if result and not is_reader_behind { Patience.spend returned true }
  claim if not result and (old self).has_backlog_over(limit) { Patience.spend returned false }

  @has_reader_over(limit, stalled) or (@has_backlog_over(limit) and @patience.spend(now))
}

spec fn is_cut_off_if_over(was: Subscriber, now: Subscriber, limit: Int, is_spared: Bool) -> Bool {
  if is_spared or was.inbox.backlog <= limit { return identical(now, was) }
  is_also_owed(was, now, []) and now.inbox.backlog == 0 and now.inbox.cutoff == :too_slow
}

// A subscriber with a backlog isn't waiting for news, so it needs no waking.
pub fn Broker.cut_off_backlogs_over(edit self, limit: Int, is_spared: pure fn(Int) -> Bool) {
  claim every id: Int {
    if (old @subscribers).get(id) is some(was) {
      @subscribers.get(id) is some(now) and is_cut_off_if_over(was, now, limit, is_spared(id))
    }
  }

  behind = @ids_where(subscriber => subscriber.inbox.backlog > limit)
  for id in behind {
    invariant every other: Int {
      if (old @subscribers).get(other) is some(was) {
        @subscribers.get(other) is some(now)
          and if _rest.has(other) {
            identical(now, was)
          } else {
            is_cut_off_if_over(was, now, limit, is_spared(other))
          }
      }
    }

    if not is_spared(id) { @drop_backlog(id) }
  }
}

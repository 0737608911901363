import ./changes { NetChanges }

fn Broker.publish_to_tickets(edit self, number: BatchNumber) {
  var tx = Tx.for_test(), batch = Batch { number, size: 100, tables: Map() }
  batch.tables["tickets"] = Frozen.of(NetChanges())
  expect @publish(edit tx, batch) == :accepted
}

test "an eviction takes just the stalled, and one whose write then ends hears that it's cut off" {
  var state = Broker {}, tx = Tx.for_test()
  ids = List.filled_by(4, _ => state.subscribe("tickets"))
  [_idle, writing, finished, stalled] = ids else panic("there are four")
  state.publish_to_tickets(1)

  now = Clock.monotonic()
  state.set_writing_since(writing, now - 249ms)
  state.set_writing_since(finished, now - 1m)
  state.set_writing_since(finished, none)
  state.set_writing_since(stalled, now - 250ms)
  state.evict_stalled(edit tx, now)
  expect ids.filter(id => not state.is_subscribed(id)) == [stalled]

  state.set_writing_since(stalled, none)
  state.publish_to_tickets(2)
  expect state.has_news(stalled)
  expect state.take_news(stalled) is :cut_off(:too_slow)
}

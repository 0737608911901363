import ./changes { NetChanges }

fn Broker.publish_to_tickets(edit self, number: BatchNumber) {
  var tx = Tx.for_test(), batch = Batch { number, size: 100, tables: Map() }
  batch.tables["tickets"] = Frozen.of(NetChanges())
  expect @publish(edit tx, batch) == :accepted
}

test "an eviction takes just the stalled, and one whose write then ends hears that it's cut off" {
  var state = Broker {}, tx = Tx.for_test()
  reading = state.subscribe("tickets")
  stalled = state.subscribe("tickets")
  state.publish_to_tickets(1)
  state.evict(edit tx, Set.of([stalled]))
  expect state.is_subscribed(reading) and not state.is_subscribed(stalled)

  state.publish_to_tickets(2)
  expect state.has_news(stalled)
  expect state.take_news(stalled) is :cut_off(:too_slow)
}

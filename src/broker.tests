import ./requests

fn Broker.publish_to_tickets(edit self, number: BatchNumber) {
  var tx = Tx.for_test(), batch = Batch { number, size: 100, tables: Map() }
  batch.tables["tickets"] = Frozen.of(Effect { net: Map() })
  expect @publish(edit tx, batch) == :accepted
}

test "an eviction takes just the stalled, and one whose write then ends hears that it's cut off" {
  var state = Broker {}, tx = Tx.for_test()
  reading = state.subscribe("tickets")
  stalled = state.subscribe("tickets")
  state.publish_to_tickets(1)
  state.begin_shortage(Clock.monotonic())
  state.evict_in_shortage(edit tx, Set.of([stalled]))
  expect state.is_subscribed(reading) and not state.is_subscribed(stalled)

  state.publish_to_tickets(2)
  expect state.has_news(stalled)
  expect state.take_news(stalled) is :cut_off(:too_slow)
}

test "new requests for snapshots don't put off forgetting, and the try that forgets is refused" {
  var state = Broker {}, tx = Tx.for_test()
  state.publish_to_tickets(1)
  state.finish_load(edit tx, Load { table_name: "tickets", as_of: 1 }, compared: none)
  began = Clock.monotonic()
  var unfinished = BytesLeft()
  for tries in 0..40 {
    start = state.join("tickets", wants_snapshot: true) else return
    unfinished[start.id] = 1000 - tries
    may_wait = state.relieve_shortage(edit tx, unfinished, began + 200ms * tries)
    if state.kept.tables.is_empty() { expect tries >= 25 and not may_wait }
  }

  panic("the table is still kept after eight seconds")
}

test "a batch that skips a number needs no memory for kept rows" {
  var state = Broker {}, tx = Tx.for_test()
  state.publish_to_tickets(1)
  state.finish_load(edit tx, Load { table_name: "t", as_of: 1 }, compared: none)
  next =
    requests.parse_batch(`{"batch":2,"changes":[{"table":"t","key":1,"before":null,"after":{}}]}`)
  expect state.memory_to_keep(next) > 0
  expect state.memory_to_keep(Batch { ..next, number: 3 }) == 0
}

test "a comparison isn't trusted once another feeder has loaded the table" {
  var state = Broker {}, tx = Tx.for_test()
  state.publish_to_tickets(1)
  empty = Load { table_name: "t", as_of: 1 }
  state.finish_load(edit tx, empty, compared: none)
  compared = Comparison { load_number: state.kept.loads_finished, is_within: true }

  piece =
    requests.parse_piece(`{"load":"t","as_of":1,"rows":[{"key":1,"row":{}}],"more":false}`, 1000)
  state.finish_load(edit tx, loads.extend(none, piece), compared: none)
  id = state.subscribe("t")
  state.finish_load(edit tx, empty, compared)
  expect state.take_news(id) is :cut_off(:reloaded)
}

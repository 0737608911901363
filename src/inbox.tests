// The claims say what's waiting, and would allow old deliveries to stay in memory beside it.
test "an inbox keeps no delivery that it has handed out or dropped" {
  var box = Inbox()
  for number in 0..3 {
    box.offer(Delivery { number, size: 100, effect: Frozen.of(Effect { net: Map() }) })
  }

  expect box.take_news() is :delivery(_)
  expect box.waiting.size() == 2
  expect box.drop_backlog().is_empty()
  expect box.waiting.is_empty()
}

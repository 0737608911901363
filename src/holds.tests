// Subscriber 1 is catching up and 2 is live. Each is held up for its first so many of ten pauses.
fn spared(first_held_up: Int, second_held_up: Int) -> (Bool, Bool) {
  var tally = Tally()
  for at in 0..10 {
    held_up = [1, 2].filter(id => at < if id == 1 { first_held_up } else { second_held_up })
    tally.add_pause(Set.of(held_up), catching_up: Set.of([1]))
  }

  (tally.spares(1), tally.spares(2))
}

test "a subscriber is spared unless the broker waited for it in over half of the pauses" {
  expect spared(0, 5) == (true, true)
  expect spared(0, 6) == (true, false)
  expect spared(5, 0).0 and not spared(6, 0).0
}

test "a live one is spared only if the broker was mostly working for those that are catching up" {
  expect spared(4, 0).1 and not spared(5, 0).1

  var tally = Tally()
  expect not tally.spares(2)
  tally.add_pause(held_up: Set(), catching_up: Set())
  expect not tally.spares(2)
}

test "a hold ends after five seconds if it's crowded, and otherwise after 500 pauses" {
  is_crowded = each(false, true)
  var tally = Tally()
  for _ in 0..500 {
    expect not tally.is_time_up(4999ms)
    tally.add_pause(held_up: Set(), catching_up: if is_crowded { Set.of([1]) } else { Set() })
    if tally.pauses < 500 { expect tally.is_time_up(5s) == is_crowded }
  }

  expect tally.is_time_up(0s)
}

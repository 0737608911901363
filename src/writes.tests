test "a subscriber is stalled from a quarter of a second into a write until that write ends" {
  var unfinished = new()
  now = Clock.monotonic()
  unfinished.begin(1, now - 249ms)
  unfinished.begin(2, now - 250ms)
  unfinished.begin(3, now - 1m)
  unfinished.finish(3)
  expect unfinished.stalled(now) == Set.of([2])
}

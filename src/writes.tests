import sim
import server/scenarios

with scenarios

test "a subscriber is stalled from a quarter of a second into a write until it ends or is taken"
    with Writes = new() {
  sim.set_max_delay(0ms)
  listener = net.listen("127.0.0.1", scenarios.port)
  subscriber = net.connect("127.0.0.1", scenarios.port)
  :ok(socket) = Net.accept(listener) else panic("the subscriber has connected")
  expect Net.write_some(socket, "x".repeat(1 << 20)) is :sent(_)
  tasks.cancel_when(() => {
    Writes.begin(3, socket.id())
    _ = tasks.sleep(1m)
    Writes.begin(2, socket.id())
    _ = tasks.sleep(15ms)
    Writes.begin(1, socket.id())
    _ = tasks.sleep(230ms)
    expect Writes.stalled() == Set.of([3])
    Writes.finish(3)
    _ = tasks.sleep(10ms)
    expect Writes.stalled() == Set.of([2])

    // Once it has read everything, these writes are only waiting for the broker.
    var input = List<u8>()
    while Net.read_some(subscriber, edit input, 1 << 20) is :ok(size) and size > 0 {}
    expect Writes.stalled().is_empty()
    _ = tasks.sleep(1m)
    expect Writes.stalled().is_empty()
  }, count_ticks)
}

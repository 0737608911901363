// Holding the feeder for subscribers that are behind, and cutting off those that stay behind.
import json
import tasks
import server/scenarios { checkpoint, wait }
import ../main { with_server }
import ./clients {
  connect_feeder, feed, load, open_socket, read_lines, receive, receive_kinds, refusal, send,
  subscribe, time_of,
}
import ./messages {
  accepted, added, batch, change, duplicate, entry, error_code, jam, share, snapshot_rows,
  subscribe_hello, ticket, truncate,
}
import ./setups {
  fall_behind, long_entries, long_row, stall_in_snapshot, stall_on_truncate, with_tickets,
}

with scenarios

test "a subscriber that stops reading holds the rest up once, and gets whole shares and the reason" {
  with_server(() => {
    connect_feeder()
    subscribe("stalled")
    subscribe("reading")
    title = "x".repeat(100_000)
    since = checkpoint()
    for number in 1..=8 {
      feed(number, [change(number, "null", ticket("open", title))])
      expect receive("reading") == [share(number, [added(number, title)])]
    }

    expect 5000 <= checkpoint().at - since.at < 8000
    lines = receive("stalled")
    expect lines.size == 2
    expect lines[0] == share(1, [added(1, title)])
    expect error_code(lines[1]) == "too_slow"
  })
}

test "a subscriber that pauses catches up, even on a batch that's larger than the backlog's limit" {
  with_server(() => {
    connect_feeder()
    subscribe("screen")
    var expected = List<Text>()
    for number, size in [400_000, 100_000, 10, 100_000] {
      title = "x".repeat(size)
      feed(number, [change(number, "null", ticket("open", title))])
      expected.push(share(number, [added(number, title)]))
    }

    expect receive("screen") == expected
  })
}

test "the feeder waits for a subscriber that's behind, and goes on as soon as it catches up" {
  with_server(() => {
    connect_feeder()
    subscribe("screen")
    title = "x".repeat(200_000)
    for number in 1..=3 {
      feed(number, [change(number, "null", ticket("open", title))])
    }

    expect send("feeder", batch(4, [change(4, "null", ticket("open", title))])).is_empty()

    expect receive("screen") == [1, 2, 3, 4].map(n => share(n, [added(n, title)]))
    expect receive("feeder") == [accepted(4)]
  })
}

test "a subscriber that has left never holds the feeder" {
  leaves_mid_share = each(false, true)
  with_server(() => {
    connect_feeder()
    subscribe("gone")
    row = ticket("open", "x".repeat(100_000))
    if leaves_mid_share { feed(0, [change(0, "null", row)]) }
    scenarios.close("gone")
    for number in 1..=6 {
      expect time_of(() => feed(number, [change(number, "null", row)])) < 200
    }
  })
}

test "a backlog that's just at the limit doesn't hold the feeder" {
  with_server(() => {
    connect_feeder()
    fall_behind("at-limit", 1, 300_000)
    expect time_of(() => feed(3, [])) < 200
    expect receive_kinds("at-limit") == ["changes", "changes"]
  })
}

test "a hold cuts off just the subscribers that are left with over half of the limit" {
  with_server(() => {
    connect_feeder()
    fall_behind("at-half", 1, 150_000)
    fall_behind("over-half", 3, 150_001)
    fall_behind("over-limit", 5, 300_001)
    expect 5000 <= time_of(() => feed(7, [])) < 5500
    expect receive_kinds("at-half") == ["changes", "changes"]
    expect receive_kinds("over-half") == ["changes", "too_slow"]
    expect receive_kinds("over-limit") == ["changes", "too_slow"]
  })
}

test "a hold ends when every backlog is down to half of the limit, and no sooner" {
  with_server(() => {
    connect_feeder()
    fall_behind("at-half", 1, 150_000)
    fall_behind("over-half", 3, 150_001)
    fall_behind("over-limit", 5, 300_001)
    expect send("feeder", batch(7)).is_empty()
    expect receive_kinds("over-limit") == ["changes", "changes"]
    expect receive("feeder").is_empty()
    expect receive_kinds("over-half") == ["changes", "changes"]
    expect receive("feeder") == [accepted(7)]
  })
}

test "one new subscriber after another that never reads holds the feeder for a few seconds in all" {
  with_server(() => {
    connect_feeder()
    subscribe("reading")
    title = "x".repeat(100_000)
    var times = List<Int>()
    for number in 1..=25 {
      subscribe("stalled-{number}")
      times.push(time_of(() => feed(number, [change(number, "null", ticket("open", title))])))
      expect receive("reading") == [share(number, [added(number, title)])]
    }

    held = times.sum(time => time - times[0])  // The first batch only took time to arrive.
    expect 5000 <= held < 7000
    for number in 1..=20 {
      expect receive_kinds("stalled-{number}") == ["changes", "too_slow"]
    }
  })
}

test "subscribers that catch up or leave just in time share one allowance, which comes back" {
  leaves = each(false, true)
  with_server(() => {
    connect_feeder()
    fall_behind("first", 1, 300_001)
    expect send("feeder", batch(3)).is_empty()
    wait(3s)
    if leaves { scenarios.close("first") } else { expect receive("first").size == 2 }
    expect receive("feeder") == [accepted(3)]

    fall_behind("at-limit", 4, 300_000)
    fall_behind("second", 6, 300_001)
    expect 1000 <= time_of(() => feed(8, [])) < 2000
    expect receive_kinds("at-limit") == ["changes", "changes"]
    expect receive_kinds("second") == ["changes", "too_slow"]

    wait(1m)
    fall_behind("third", 9, 300_001)
    expect 5000 <= time_of(() => feed(11, [])) < 5500
  })
}

test "feeders that are held together don't shorten a subscriber's time to catch up" {
  with_server(() => {
    connect_feeder()
    for i in 0..3 { connect_feeder("feeder-{i}") }
    fall_behind("screen", 1, 300_001)
    expect tasks.map_index(3, i => send("feeder-{i}", batch(3))).all(lines => lines.is_empty())
    wait(3500ms)
    expect receive_kinds("screen") == ["changes", "changes"]
    answers = tasks.map_index(3, i => receive("feeder-{i}")[0])
    expect answers.sorted() == [accepted(3), duplicate(3), duplicate(3)]
  })
}

test "a repeated batch isn't held, and cuts nobody off" {
  with_server(() => {
    connect_feeder()
    fall_behind("screen", 1, 300_001)
    expect send("feeder", batch(2)) == [duplicate(2)]
    wait(10s)
    expect receive_kinds("screen") == ["changes", "changes"]
  })
}

test "a hold ends with nobody cut off, whenever another feeder gets the same batch in" {
  delay = each(0s, 1s, 3s)
  with_server(() => {
    connect_feeder()
    connect_feeder("held")
    fall_behind("over-half", 1, 150_001)
    fall_behind("over-limit", 3, 300_001)
    expect send("held", batch(5)).is_empty()
    wait(delay)
    expect receive_kinds("over-limit") == ["changes", "changes"]
    feed(5, [])
    expect receive("held") == [duplicate(5)]
    wait(10s)
    expect receive_kinds("over-half") == ["changes", "changes"]
  })
}

// Subscribes, and reads `step` bytes every 50 ms until it has `line_count` lines or is cut off.
fn read_steadily(step: Size, line_count: Int) -> List<Text> {
  socket = open_socket([subscribe_hello()])
  var input = List<u8>(), lines_read = 0
  while lines_read < line_count and Net.read(socket, edit input, step) is :ok(size) {
    lines_read += input.last_items(size).count(byte => byte == '\n')
    _ = tasks.sleep(50ms)
  }

  input.utf8_lossy().lines().map(line => copy line)
}

test "a subscriber that keeps reading is waited for, even after another has used up the allowance" {
  with_server(() => {
    connect_feeder()
    fall_behind("stalled", 1, 300_001)
    feed(3, [])

    numbers = [4, 5, 6, 7, 8, 9]
    title = "x".repeat(1_000_000)
    var lines = List<Text>()
    tasks.all(
      () => lines = read_steadily(64 << 10, 1 + numbers.size),
      () => {
        wait(1s)
        for n in numbers { feed(n, [change(n, "null", ticket("open", title))]) }
      },
    )
    expect lines[1..] == numbers.map(n => share(n, [added(n, title)]))
  })
}

test "a batch with a wrong before isn't held, and cuts nobody off" {
  with_tickets(() => {
    fall_behind("screen", 11, 300_001)
    expect refusal("feeder", batch(13, [change(1, "null", jam)]) + "\n") == "wrong_before"
    expect receive_kinds("screen") == ["changes", "changes"]
  })
}

test "a hold cuts off a subscriber that's stalled in its snapshot, which is still sent whole" {
  with_tickets(() => {
    socket = stall_in_snapshot()
    expect send("feeder", batch(11, [change(0, long_row, "null", "long")]).pad_end(300_001))
      == [accepted(11)]
    expect 5000 <= time_of(() => feed(12, [])) < 5500
    lines = read_lines(socket)
    expect lines.size == 2 and snapshot_rows(lines[0], 10) == long_entries()
    expect error_code(lines[1]) == "too_slow"
  })
}

test "truncated rows start no hold" {
  is_waiting = each(false, true)
  with_tickets(() => {
    stall_on_truncate(is_waiting)
    expect time_of(() => feed(13, [])) < 200
    expect receive("large").map(line => line.count("remove")) == [0, 21]
  })
}

test "a hold spares a subscriber on a truncate only if the broker isn't waiting for it to read" {
  (delay, is_spared) = each((10ms, true), (100ms, false))
  with_tickets(() => {
    keys = List.filled_by(600, i => json.quote("{i}".pad_end(20_000)))
    load(10, keys.map(key => entry(key, jam)), "large")
    socket = open_socket([subscribe_hello(table_name: "large")])
    var input = List<u8>()
    tasks.all(
      () => tasks.limit_waits(70s, () => {
        while Net.read(socket, edit input, 20_000) is :ok(_) { _ = tasks.sleep(delay) }
      }),
      () => {
        wait(100ms)
        feed(11, [truncate("large")])
        expect send("feeder", batch(12, [change(1, "null", jam, "large")]).pad_end(300_001))
          == [accepted(12)]
        expect 5000 <= time_of(() => feed(13, [])) < 5500
      },
    )

    lines = input.utf8_lossy().lines()
    expect lines.size == 3 and lines[1].count("remove") == keys.size
    expect lines[2].contains(if is_spared { "Jam" } else { "too_slow" })
  })
}

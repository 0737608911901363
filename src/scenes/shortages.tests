// Who and what is given up when a batch doesn't fit in memory, and when.
import runtime
import tasks
import server/scenarios { wait, write_bytes }
import ../main { with_server }
import ./clients {
  connect_feeder, exchange, expect_not_loaded, expect_quiet, feed, feeder_refusal, keeps_tables,
  load, open_screen, open_socket, read_lines, receive, receive_kinds, refusal, send, subscribe,
}
import ./messages {
  added, batch, change, counted, duplicate, error_code, feed_hello, jam, piece, share, ticket,
  truncate,
}
import ./setups {
  fall_behind, feed_in_shortage, first_snapshot, retry_in_shortage, stall_in_snapshot,
  stall_on_truncate, three_tickets, with_tickets, with_tickets_and_notes,
}

with scenarios

// A subscriber that reads nothing, with `lag` steps of 20 KB waiting behind the share that it's on.
data Straggler { lag: Lag, is_cut_off: Bool }

type Lag = Int where 0 <= it <= 4

type Tenths = Int where 1 <= it <= 100

fn Straggler.is_further_behind(self, other: Straggler) -> Bool {
  (@is_cut_off, @lag) > (other.is_cut_off, other.lag)
}

// Returns the next batch's number. The first to join are cut off by a batch that's skipped.
fn leave_behind(stragglers: [Straggler]) -> Int {
  var number = 0
  for is_cut_off in [true, false] {
    feed(number, [])
    number += 1
    for i, straggler in stragglers {
      if straggler.is_cut_off != is_cut_off { continue }
      fall_behind("straggler-{i}", number, 1000 + straggler.lag * 20_000)
      number += 2
    }

    if is_cut_off { number += 1 }
  }

  number
}

test "a shortage gives those who are behind five seconds, and then drops them, furthest first" (
  stragglers: [Straggler; 4],
  tenths: Tenths,
  is_eager: Bool,
) {
  shortage = 100ms * tenths
  with_server(() => {
    connect_feeder()
    number = leave_behind(stragglers)
    subscribe("up-to-date")
    feed(number, [change(1, "null", ticket("open", "Jam"))])
    request = batch(number + 1, [change(2, "null", ticket("open", "Fire"))])
    feed_in_shortage(request, shortage, if is_eager { 200ms } else { 700ms })

    expect receive("up-to-date")
      == [share(number, [added(1, "Jam")]), share(number + 1, [added(2, "Fire")])]
    is_kept = List.filled_by(4, i => {
      lines = receive("straggler-{i}")
      lines.size >= 2 and lines[1].contains("Jam")
    })

    if shortage < 5s { expect is_kept.all(it => it) }
    if shortage > 6s { expect is_kept.has(false) }
    if shortage > 8s { expect not is_kept.has(true) }
    for i, one in stragglers {
      for j, other in stragglers {
        if one.is_further_behind(other) and is_kept[i] { expect is_kept[j] }
      }
    }
  })
}

test "a hold counts toward the five seconds of a shortage" {
  with_server(() => {
    connect_feeder()
    fall_behind("under-half", 1, 100_000)
    fall_behind("over-limit", 3, 300_001)
    runtime.simulate_memory_shortage(true)
    expect error_code(write_bytes("feeder", batch(5) + "\n", 8s).bytes().utf8_lossy()) == "busy"
    expect write_bytes("under-half", "", 1s).is_closed()
  })
}

test "each batch that doesn't fit gives its own five seconds, and a duplicate gives none" {
  is_duplicate = each(false, true)
  with_server(() => {
    connect_feeder()
    fall_behind("screen", 1, 1000)
    for i in 0..2 { connect_feeder("spare-{i}") }
    runtime.simulate_memory_shortage(true)
    expect refusal("spare-0", batch(3) + "\n") == "busy"
    wait(6s)
    if is_duplicate {
      expect send("feeder", batch(2)) == [duplicate(2)]
    } else {
      runtime.simulate_memory_shortage(false)
      feed(3, [])
      runtime.simulate_memory_shortage(true)
    }

    expect refusal("spare-1", batch(if is_duplicate { 3 } else { 4 }) + "\n") == "busy"
    expect write_bytes("screen", "", 1s).is_closed() == is_duplicate
  })
}

test "a feeder that leaves, or sends a bad batch, is no sign of a shortage" {
  with_server(() => {
    connect_feeder()
    fall_behind("screen", 1, 1000)
    for i in 0..8 {
      connect_feeder("feeder-{i}")
      if i % 2 == 0 {
        scenarios.close("feeder-{i}")
      } else {
        expect refusal("feeder-{i}", batch(-1) + "\n") == "bad_message"
      }

      wait(3s)
    }

    expect receive_kinds("screen") == ["changes", "changes"]
  })
}

test "feeders that are refused together don't shorten a subscriber's time to make room" {
  with_server(() => {
    connect_feeder()
    fall_behind("screen", 1, 1000)
    for i in 0..12 { connect_feeder("spare-{i}") }
    runtime.simulate_memory_shortage(true)
    codes = tasks.map_index(12, i => {
      wait(2s * (i / 4))
      refusal("spare-{i}", batch(3) + "\n")
    })

    expect codes.all(code => code == "busy")
    expect receive_kinds("screen") == ["changes", "changes"]
  })
}

test "a feeder's signing in drops the stalled only if a batch hasn't fitted since the last that did" {
  (has_failed, is_accepted_since) = each((false, false), (true, false), (true, true))
  with_server(() => {
    connect_feeder()
    connect_feeder("spare")
    fall_behind("stalled", 1, 1000)
    runtime.simulate_memory_shortage(has_failed)
    if has_failed { expect refusal("spare", batch(3) + "\n") == "busy" }
    runtime.simulate_memory_shortage(false)
    if is_accepted_since { feed(3, []) }

    wait(1s)
    runtime.simulate_memory_shortage(true)
    connect_feeder("new")
    expect write_bytes("stalled", "", 1s).is_closed() == (has_failed and not is_accepted_since)
  })
}

test "a subscriber that's dropped partway through a share is sent no error" {
  (row_count, size) = each((1, 200_000), (10, 20_000), (4000, 1))
  with_server(() => {
    connect_feeder()
    subscribe("screen")
    changes =
      List.filled_by(row_count, key => change(key, "null", ticket("open", "x".repeat(size))))
    feed(1, changes.map(text => text[..]))
    feed_in_shortage(batch(2), 6s, 200ms)
    expect write_bytes("screen", "", 1s).is_closed()
    expect not Net.write.calls.any(call => call.args.bytes.contains("too_slow"))
  })
}

test "a shortage forgets the kept tables after five seconds, and those who are up to date carry on" {
  shortage = each(1s, 4800ms, 5500ms)
  with_tickets(() => {
    feed_in_shortage(batch(11, [change(4, "null", jam)]), shortage, 200ms)
    expect receive("a") == [share(11, [added(4, "Jam")])]
    expect keeps_tables("new") == (shortage < 5s)
    if shortage > 5s { expect_not_loaded("late") }
  })
}

test "a shortage drops a subscriber that's on its snapshot before it forgets any table" {
  shortage = each(4800ms, 5500ms, 6500ms)
  with_tickets(() => {
    for i in 0..40 { connect_feeder("spare-{i}") }
    socket = stall_in_snapshot()
    retry_in_shortage(batch(11), shortage, 200ms, spares: 40)
    expect read_lines(socket).any(line => line.ends_with("]}")) == (shortage < 5s)
    expect not Net.write.calls.any(call => call.args.bytes.contains("too_slow"))
    expect keeps_tables("new") == (shortage < 6s)
    expect_quiet("a")
  })
}

test "a screen is cut off if a shortage forgets its table while a truncate waits" {
  with_tickets_and_notes(() => {
    feed_in_shortage(batch(11, [truncate()]), 5500ms, 200ms)
    expect refusal("a", "") == "reloaded"
    expect_quiet("q")
  })
}

test "in a shortage, a subscriber is behind by the truncated rows that it holds on to" {
  is_waiting = each(false, true)
  with_tickets(() => {
    stall_on_truncate(is_waiting)
    fall_behind("nearer", 13, 20_000)
    feed_in_shortage(batch(15), 5500ms, 200ms)
    expect receive_kinds("nearer") == ["changes", "changes"]
    expect write_bytes("large", "", 1s).is_closed()
    expect keeps_tables("new")
  })
}

test "a batch that doesn't fit ends an unfinished load, before anything else is given up" {
  more_input = each("", `{"lo`, `{"load":"notes",`)
  with_tickets(() => {
    connect_feeder("loader")
    expect exchange("loader", piece(10, [], true, "notes") + "\n" + more_input)
      == [counted("loading", 0, "notes")]
    feed_in_shortage(batch(11), 300ms, 200ms)
    expect refusal("loader", "") == "busy"
    expect_quiet("feeder")  // Its load was finished.
    expect open_screen("late", 11) == first_snapshot
  })
}

test "loads are barred while a batch keeps failing after them, until it's accepted or given up" {
  is_given_up = each(false, true)
  with_tickets(() => {
    for i in 0..2 {
      load(10, three_tickets)
      runtime.simulate_memory_shortage(true)
      expect feeder_refusal("try-{i}", [batch(11)]) == "busy"
      runtime.simulate_memory_shortage(false)
    }

    expect feeder_refusal("barred", [piece(10, [])]) == "busy"
    if is_given_up { wait(10s) } else { feed(11, []) }
    load(if is_given_up { 10 } else { 11 }, three_tickets)
  })
}

test "a load that's ended partway through an answer is sent no error" {
  with_tickets(() => {
    socket = open_socket([feed_hello, piece(10, [], true, "x".repeat(500_000))])
    wait(100ms)
    feed_in_shortage(batch(11), 300ms, 200ms)
    expect read_lines(socket).all(line => line.ends_with("x"))
  })
}

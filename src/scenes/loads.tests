// Loading a table, loading it again, and checking batches against what's kept.
import runtime
import tasks
import server/scenarios { send_sigterm, wait }
import ../main { with_server }
import ./clients {
  connect_feeder, expect_not_loaded, expect_quiet, feed, feeder_refusal, load, open_screen, receive,
  receive_kinds, refusal, send, subscribe, time_of,
}
import ./messages {
  all_titles, batch, change, counted, duplicate, entry, error_code, feed_hello, ink, jam,
  keyed_change, piece, removed, screen_view, share, snapshot_rows, subscribe_hello, titled,
  untitled,
}
import ./setups { fall_behind, first_snapshot, three_tickets, with_first_batch, with_tickets }

with scenarios

test "a table is kept only after its last piece, and loading sends no events" {
  with_server(() => {
    expect feeder_refusal("early", [piece(0, [])]) == "stale_load"
    connect_feeder()
    feed(10, [])
    subscribe("p")
    expect send("feeder", piece(10, three_tickets[..2], has_more: true))
      == [`{"type":"loading","table":"tickets","rows":2}`]
    expect_not_loaded("too-soon")
    expect send("midway", feed_hello) == [`{"type":"ready","last_batch":10}`]
    expect send("feeder", piece(10, three_tickets[2..]))
      == [`{"type":"loaded","table":"tickets","rows":3}`]
    expect send("after", feed_hello) == [`{"type":"ready","last_batch":10,"loaded":["tickets"]}`]
    expect open_screen("screen", 10) == first_snapshot
    expect open_screen("spam", 10, screen_view.replace("open", "spam")).is_empty()
    expect_quiet("p")
  })
}

test "kept tables are listed in code point order" {
  with_tickets(() => {
    for name in ["😀", "a", "Ａ", "Z"] { load(10, [], name) }
    expect send("new", feed_hello)
      == [`{"type":"ready","last_batch":10,"loaded":["Z","a","tickets","Ａ","😀"]}`]
  })
}

test "a load that's stale, malformed or unfinished changes nothing" {
  with_tickets(() => {
    fifth = piece(10, [entry("5", untitled)], has_more: true)
    expect feeder_refusal("old", [piece(9, [])]) == "stale_load"
    expect feeder_refusal("ahead", [piece(11, [], has_more: true)]) == "stale_load"
    expect feeder_refusal("repeated", [
      piece(10, [entry("1", jam)], has_more: true),
      piece(10, [entry("1.0", jam)]),
    ]) == "bad_message"
    expect feeder_refusal("twice", [piece(10, [entry("1", jam), entry("1", ink)])]) == "bad_message"
    expect feeder_refusal("mixed", [fifth, piece(10, [], table_name: "notes")]) == "bad_message"

    connect_feeder("gone")
    expect send("gone", fifth) == [counted("loading", 1)]
    scenarios.close("gone")
    expect send("feeder", fifth) == [counted("loading", 1)]
    feed(11, [])
    expect refusal("feeder", piece(11, []) + "\n") == "stale_load"
    expect_quiet("a")
    expect open_screen("late", 11) == first_snapshot
  })
}

test "another feeder's batch makes a load stale" {
  (as_of, has_more) = (each(10, 11), each(false, true))
  with_tickets(() => {
    connect_feeder("loader")
    expect send("loader", piece(10, [], has_more: true)) == [counted("loading", 0)]
    feed(11, [])
    expect refusal("loader", piece(as_of, [], has_more) + "\n") == "stale_load"
  })
}

test "a duplicate between two pieces is ignored, and the load goes on" {
  with_first_batch(() => {
    expect send("feeder", piece(10, [entry("1", jam)], true, "t")) == [counted("loading", 1, "t")]
    expect send("feeder", batch(10, [change(3, "null", jam, "t")])) == [duplicate(10)]
    expect send("feeder", piece(10, [entry("2", jam)], false, "t")) == [counted("loaded", 2, "t")]
    expect open_screen("screen", 10, `"snapshot":true,` + all_titles, "t")
      == [titled(1, "Jam"), titled(2, "Jam")]
  })
}

test "a piece that's both of another table and stale is a bad message" {
  with_first_batch(() => {
    expect send("feeder", piece(10, [entry("1", jam)], true, "t")) == [counted("loading", 1, "t")]
    expect refusal("feeder", piece(9, [], false, "u") + "\n") == "bad_message"
    expect send("next", feed_hello) == [`{"type":"ready","last_batch":10}`]
  })
}

test "a load that doesn't fit is busy, and costs nobody anything however often it's tried" {
  entries = each(List<Text>(), [entry("5", jam)])
  with_tickets(() => {
    for i in 0..5 { connect_feeder("spare-{i}") }
    fall_behind("screen", 11, 1000)
    runtime.simulate_memory_shortage(true)
    for i in 0..5 {
      expect refusal("spare-{i}", piece(12, entries) + "\n") == "busy"
      wait(3s)
    }

    runtime.simulate_memory_shortage(false)
    expect receive_kinds("screen") == ["changes", "changes"]
    expect open_screen("late", 12) == first_snapshot
  })
}

test "a shutdown doesn't wait for an unfinished load" {
  with_tickets(() => {
    expect send("feeder", piece(10, [], has_more: true)) == [counted("loading", 0)]
    expect time_of(send_sigterm) < 1000
    expect refusal("feeder", "") == "shutting_down"
  })
}

test "loading a table again cuts off its subscribers only if a row differs" {
  with_tickets(() => {
    subscribe("p")
    subscribe("q", table_name: "notes")
    load(10, three_tickets.reversed())
    for name in ["a", "p", "q"] { expect_quiet(name) }

    load(10, three_tickets.map(text => text.replace("Jam", "Smoke")))
    for name in ["a", "p"] { expect refusal(name, "") == "reloaded" }
    expect_quiet("q")
    expect open_screen("late", 10) == first_snapshot.map(text => text.replace("Jam", "Smoke"))
  })
}

// Which of the three tickets a load has, and which of those have another title.
data Version { has: [Bool; 3], is_edited: [Bool; 3] }

fn Version.entries(self) -> List<Text> {
  [0, 1, 2].filter(i => @has[i]).map(i => entry("{i}", if @is_edited[i] { ink } else { jam }))
}

test "a load in pieces cuts off just when it differs from what's kept as it ends" (
  first: Version,
  second: Version,
  flips: [Bool; 3],
  other_load: (u8, Bool)?,
) {
  // The last is the version before it, or nearly.
  is_replaced_midway = other_load is some((_, true))
  kept = if is_replaced_midway { second } else { first }
  last = Version {
    has: [kept.has[0], kept.has[1] != flips[0], kept.has[2]],
    is_edited: [kept.is_edited[0] != flips[1], kept.is_edited[1], kept.is_edited[2] != flips[2]],
  }

  with_server(() => {
    connect_feeder()
    connect_feeder("loader")
    feed(10, [])
    load(10, first.entries())
    entries = last.entries()
    for at in 0..=entries.size {
      if other_load is some((when, _)) and when % (entries.size + 1) == at {
        load(10, second.entries(), if is_replaced_midway { "tickets" } else { "notes" })
      }

      if at == entries.size { break }
      expect send("loader", piece(10, entries[at..at + 1], true)) == [counted("loading", at + 1)]
    }

    subscribe("screen")
    expect send("loader", piece(10, [])) == [counted("loaded", entries.size)]
    expected: List<Text> = if entries == kept.entries() { [] } else { ["reloaded"] }
    expect receive_kinds("screen") == expected
  })
}

test "a subscriber gets what was queued before it hears of a reload" {
  with_tickets(() => {
    load(10, [], "notes")
    fall_behind("notes", 11, 1000)
    load(12, [entry("7", jam)], "notes")
    feed(13, [change(8, "null", jam, "notes")])
    expect receive_kinds("notes") == ["changes", "changes", "reloaded"]
  })
}

test "a screen that opens while two feeders load is left with the kept rows, or is told of the reload" {
  with_tickets(() => {
    for i in 0..2 { connect_feeder("client-{i}") }
    requests = [
      piece(10, three_tickets),
      piece(10, three_tickets[..1]),
      subscribe_hello(screen_view),
    ]
    answers = simulate(only: [], () => tasks.map_index(3, i => send("client-{i}", requests[i])))
    expect answers[0] == [counted("loaded", 3)] and answers[1] == [counted("loaded", 1)]
    lines = answers[2] + receive("client-2")
    if snapshot_rows(lines[1], 10) != open_screen("late", 10) {
      expect error_code(lines[2]) == "reloaded"
    }

    expect refusal("a", "") == "reloaded"
  })
}

test "a batch that doesn't start from the kept rows is refused whole" {
  with_tickets(() => {
    subscribe("notes", table_name: "notes")
    (note, closing) = (change(9, "null", jam, "notes"), change(3, untitled, `{"status":"closed"}`))
    for (key, before, after) in [(1, `{"id":1}`, "null"), (2, "null", ink), (4, `{}`, "null")] {
      connect_feeder("try-{key}")
      answer = send("try-{key}", batch(11, [note, closing, change(key, before, after)]))[0]
      expect error_code(answer) == "wrong_before" and answer.contains("row {key} of tickets")
    }

    for name in ["a", "notes"] { expect_quiet(name) }
    expect send("new", feed_hello) == [`{"type":"ready","last_batch":10,"loaded":["tickets"]}`]
    expect open_screen("late", 10) == first_snapshot

    deletion = keyed_change("3.0", `{"title":null,"status":"open"}`, "null")
    feed(11, [deletion])
    expect receive("a") == [share(11, [`{"type":"remove","key":3}`])]
    expect send("feeder", batch(11, [deletion])) == [duplicate(11)]
    expect refusal("feeder", batch(12, [deletion]) + "\n") == "wrong_before"
  })
}

test "a batch that skips a number isn't checked, and every table is forgotten" {
  with_tickets(() => {
    load(10, [], "notes")
    feed(12, [change(1, "null", jam)])
    expect refusal("a", "") == "missed_batches"
    expect send("new", feed_hello) == [`{"type":"ready","last_batch":12}`]
    expect_not_loaded("too-soon")
    load(12, [])
    expect open_screen("late", 12).is_empty()
  })
}

test "loading a table that was forgotten cuts nobody off" {
  with_first_batch(() => {
    load(10, [entry("1", jam)], "t")
    feed(12, [])
    subscribe("screen", all_titles, "t")
    load(12, [entry("2", jam)], "t")
    feed(13, [change(2, jam, "null", "t")])
    expect receive("screen") == [share(13, [removed(2)])]
  })
}

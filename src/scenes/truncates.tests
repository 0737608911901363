// Batches that empty a table.
import server/scenarios
import ./clients {
  Joiner, expect_not_loaded, expect_quiet, feed, feeder_refusal, join_during_race, open_screen,
  read_lines, receive, receive_kinds, receive_sorted, refusal, send, subscribe,
}
import ./messages {
  added, batch, change, duplicate, entry, error_code, feed_hello, jam, removed, screen_view, share,
  snapshot_rows, sorted_share, subscribe_hello, ticket, titled, truncate,
}
import ./setups {
  fall_behind, first_snapshot, greeting, long_entries, long_row, notes_view, stall_in_snapshot,
  with_tickets, with_tickets_and_notes,
}

with scenarios

test "a truncate removes each row of a view, and leaves its table kept and empty" {
  with_tickets_and_notes(() => {
    subscribe("no-snapshot")
    feed(11, [truncate()])
    for name in ["a", "no-snapshot"] {
      expect receive_sorted(name) == [share(11, [removed(1), removed(3)])]
    }

    expect_quiet("q")
    expect send("new", feed_hello)
      == [`{"type":"ready","last_batch":11,"loaded":["notes","tickets"]}`]
    expect open_screen("late", 11).is_empty()
  })
}

test "a batch that empties a table and fills it again sends just the differences" {
  with_tickets_and_notes(() => {
    feed(11, [
      truncate(),
      change(1, "null", ticket("open", "Jam", owner: 5)),
      change(2, "null", `{"status":"open","title":"Ink"}`),
      change(3, "null", `{"status":"open","title":"Belt"}`),
    ])
    expect receive_sorted("a")
      == [share(11, [added(2, "Ink"), `{"type":"update","key":3,"row":{"title":"Belt"}}`])]
    expect open_screen("late", 11) == [titled(1, "Jam"), titled(2, "Ink"), titled(3, "Belt")]
  })
}

test "a truncate undoes the earlier changes to its own table, and to no other" {
  with_tickets_and_notes(() => {
    farewell = `{"text":"Bye"}`
    feed(11, [
      change(1, jam, jam.replace("Jam", "Smoke")),
      change(2, "null", farewell, "notes"),
      truncate(),
    ])
    expect receive_sorted("a") == [share(11, [removed(1), removed(3)])]
    expect receive("q") == [share(11, [`{"type":"add","key":2,"row":{"text":"Bye"}}`])]
    expect open_screen("late", 11, notes_view, "notes")
      == [entry("1", greeting), entry("2", farewell)]
  })
}

test "a duplicate truncate empties nothing, and one of an empty table sends nothing" {
  with_tickets_and_notes(() => {
    feed(11, [truncate()])
    expect receive_sorted("a") == [share(11, [removed(1), removed(3)])]
    feed(12, [change(4, "null", `{"status":"open","title":"Tray"}`)])
    expect receive("a") == [share(12, [added(4, "Tray")])]
    expect send("feeder", batch(11, [truncate()])) == [duplicate(11)]
    expect open_screen("late", 12) == [titled(4, "Tray")]

    feed(13, [truncate(), truncate()])
    expect receive("a") == [`{"type":"changes","batch":13,"events":[{"type":"remove","key":4}]}`]
    feed(14, [truncate()])
    expect_quiet("a")
  })
}

test "a refused batch empties nothing" {
  with_tickets_and_notes(() => {
    for i, flag in ["false", "null", `true,"key":1`] {
      expect feeder_refusal("try-{i}", [batch(11, [truncate().replace("true", flag)])])
        == "bad_message"
    }

    expect feeder_refusal("after", [batch(11, [truncate(), change(1, jam, "null")])])
      == "bad_message"
    expect feeder_refusal("before", [batch(11, [change(1, `{"id":1}`, "null"), truncate()])])
      == "wrong_before"
    expect feeder_refusal("other", [batch(11, [truncate(), change(1, "null", jam, "notes")])])
      == "wrong_before"

    for name in ["a", "q"] { expect_quiet(name) }
    expect send("new", feed_hello)
      == [`{"type":"ready","last_batch":10,"loaded":["notes","tickets"]}`]
    expect open_screen("late", 10) == first_snapshot
  })
}

test "truncating a table that isn't kept cuts off just its subscribers, after what came before" {
  with_tickets_and_notes(() => {
    fall_behind("users", 11, 1000)
    subscribe("up-to-date", table_name: "users")
    feed(13, [truncate("users"), change(5, "null", jam, "users"), change(4, "null", jam)])
    expect refusal("up-to-date", "") == "reloaded"
    expect receive_kinds("users") == ["changes", "changes", "reloaded"]
    expect receive("a") == [share(13, [added(4, "Jam")])]
    expect_quiet("q")
    expect send("new", feed_hello)
      == [`{"type":"ready","last_batch":13,"loaded":["notes","tickets"]}`]
  })
}

test "a truncate that skips a number sends no removals" {
  with_tickets_and_notes(() => {
    feed(12, [truncate()])
    expect refusal("a", "") == "missed_batches"
    expect_not_loaded("late")
  })
}

test "a subscriber that reads late gets each truncate's own removals, even of a forgotten table" {
  with_tickets(() => {
    socket = stall_in_snapshot()
    feed(11, [truncate("long"), change(0, "null", long_row, "long")])
    feed(12, [truncate("long"), change(10, "null", jam, "long")])
    feed(14, [])

    lines = read_lines(socket)
    removals = List.filled_by(9, i => removed(i + 1))
    expect lines.size == 4 and snapshot_rows(lines[0], 10) == long_entries()
    expect sorted_share(lines[1]) == share(11, removals.map(text => text[..]))
    expect sorted_share(lines[2]) == share(12, [added(10, "Jam"), removed(0)])
    expect error_code(lines[3]) == "missed_batches"
  })
}

test "screens that open while two feeders race to truncate see each row come and go once" {
  with_tickets(() => {
    feed(11, [truncate(), change(11, "null", jam)])
    numbers = [12, 13, 14]
    batches = numbers.map(n => batch(n, [truncate(), change(n, "null", jam)]))
    for Joiner { joined_after, lines } in join_during_race(batches, subscribe_hello(screen_view)) {
      later = numbers.filter(n => n > joined_after)
      expect snapshot_rows(lines[0], joined_after) == [titled(joined_after, "Jam")]
      expect lines[1..].map(line => sorted_share(line))
        == later.map(n => share(n, [added(n, "Jam"), removed(n - 1)]))
    }
  })
}

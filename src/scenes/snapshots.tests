// A subscriber's starting rows, and how they fit with the shares that follow.
import tasks
import server/scenarios { send_sigterm, wait }
import ./clients {
  Joiner, expect_quiet, feed, join_during_race, load, open_screen, read_lines, receive, send,
}
import ./messages {
  accepted, added, batch, change, duplicate, entry, error_code, ink, jam, open_titles, screen_view,
  share, snapshot_rows, subscribe_hello, titled, untitled,
}
import ./setups {
  first_snapshot, long_entries, long_row, stall_in_snapshot, three_tickets, with_tickets,
}

with scenarios

test "a snapshot has the net effect of each batch, once" {
  with_tickets(() => {
    request = batch(11, [
      change(1, jam, jam.replace("open", "closed")),
      change(2, ink, ink.replace("closed", "open")),
      change(4, "null", untitled),
      change(4, untitled, "null"),
    ])
    expect send("feeder", request) == [accepted(11)]
    expect send("feeder", request) == [duplicate(11)]
    expect receive("a") == [share(11, [`{"type":"remove","key":1}`, added(2, "Ink")])]
    expect open_screen("late", 11) == [entry("2", `{"title":"Ink"}`), entry("3", `{"title":null}`)]
  })
}

test "no snapshot is sent unless it's asked for" {
  member = each("", `"snapshot":false,`, `"snapshot":null,`)
  with_tickets(() => {
    expect send("p", subscribe_hello(member + open_titles))
      == [`{"type":"subscribed","last_batch":10}`]
    expect_quiet("p")
  })
}

test "a snapshot that's read late is as it was, and comes whole before any share or cutoff" {
  ending = each("missed_batches", "reloaded", "shutting_down")
  with_tickets(() => {
    socket = stall_in_snapshot()
    changes = List.filled_by(10, key => change(key, long_row, "null", "long"))
    feed(11, changes.map(text => text[..]))
    if ending == "missed_batches" { feed(13, []) }
    if ending == "reloaded" { load(11, three_tickets, "long") }
    var lines = List<Text>()
    tasks.all(
      () => {
        wait(1s)
        lines = read_lines(socket)
      },
      () => if ending == "shutting_down" { send_sigterm() },
    )

    expect lines.size == 3 and snapshot_rows(lines[0], 10) == long_entries()
    expect lines[1].count("remove") == 10 and error_code(lines[2]) == ending
  })
}

test "screens that open while two feeders race see each change once" {
  with_tickets(() => {
    numbers = [11, 12, 13]
    batches = numbers.map(n => batch(n, [change(n, "null", jam)]))
    for Joiner { joined_after, lines } in join_during_race(batches, subscribe_hello(screen_view)) {
      earlier = numbers.filter(n => n <= joined_after).map(n => titled(n, "Jam"))
      later = numbers.filter(n => n > joined_after)
      expect snapshot_rows(lines[0], joined_after) == (first_snapshot + earlier).sorted()
      expect lines[1..] == later.map(n => share(n, [added(n, "Jam")]))
    }
  })
}

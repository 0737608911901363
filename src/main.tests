// These tests run the real main on a simulated network and clock.
import net
import runtime
import tasks
import server/scenarios { checkpoint, send_sigterm, wait, write_bytes }
import ./scenes/clients {
  Joiner, connect_feeder, exchange, expect_not_loaded, expect_quiet, feed, feeder_refusal,
  join_during_race, load, open_screen, read_lines, receive, receive_kinds, receive_sorted, refusal,
  send, subscribe, time_of,
}
import ./scenes/messages {
  accepted, added, batch, change, counted, duplicate, entry, error_code, feed_hello, ink, jam,
  keyed_change, open_titles, piece, removed, screen_view, share, snapshot_rows, sorted_share,
  subscribe_hello, ticket, titled, truncate, untitled,
}
import ./scenes/setups {
  fall_behind, first_snapshot, greeting, long_entries, long_row, notes_view, stall_in_snapshot,
  three_tickets, with_tickets, with_tickets_and_notes,
}

with scenarios

pub fn with_server(scenario: fn()) {
  scenarios.run(
    main,
    settings: [
      "--listen", "127.0.0.1:8090", "--max-backlog", "300000",
      "FEEDER_TOKENS=db:feeder-token-0123456789",
      "SUBSCRIBER_TOKENS=screen:screen-token-0123456789",
    ],
    scenario,
  )
}

test "a feeder that reconnects learns where it was, and a repeated batch is ignored" {
  with_server(() => {
    expect send("first", feed_hello) == [`{"type":"ready","last_batch":null}`]
    expect send("first", batch(41)) == [accepted(41)]
    expect send("second", feed_hello) == [`{"type":"ready","last_batch":41}`]
    expect send("second", batch(41)) == [duplicate(41)]
    expect send("second", batch(40)) == [duplicate(40)]
    expect send("second", batch(42)) == [accepted(42)]
  })
}

test "of several feeders that send one batch at once, just one is accepted" {
  with_server(() => {
    for i in 0..3 { connect_feeder("feeder-{i}") }
    answers = simulate(only: [], () => tasks.map_index(3, i => send("feeder-{i}", batch(1))[0]))
    expect answers.sorted() == [accepted(1), duplicate(1), duplicate(1)]
  })
}

test "nobody feeds without a feeder's token" {
  with_server(() => {
    expect refusal("a", `{"type":"feed","token":"guess"}` + "\n{batch(1)}\n") == "bad_token"
    expect refusal("b", "{batch(1)}\n") == "bad_message"
    expect refusal("c", "x".repeat(70_000)) == "too_long"
    expect send("feeder", feed_hello) == [`{"type":"ready","last_batch":null}`]
  })
}

// Every client of a scene is local, and only public addresses are throttled.
fn guess_from_internet(connection: Str, token: Str) -> Text {
  socket_key = net.PeerKey { network: 7, subnet: 7, is_public: true }
  expect receive(connection).is_empty()
  Net.peer_key.answer_next(socket_key)
  send(connection, feed_hello.replace("feeder-token-0123456789", token))[0]
}

test "an address that keeps guessing is refused as busy, but a real token still works there" {
  with_server(() => {
    codes = List.filled_by(100, i => error_code(guess_from_internet("guesser-{i}", "guess")))
    expect codes[..30].all(code => code == "bad_token")
    expect codes.has("busy")
    expect guess_from_internet("feeder", "feeder-token-0123456789").starts_with(`{"type":"ready"`)
  })
}

test "a batch that follows a refused one isn't accepted" {
  with_server(() => {
    connect_feeder()
    expect refusal("feeder", "{batch(-1)}\n{batch(2)}\n") == "bad_message"
    expect send("again", feed_hello) == [`{"type":"ready","last_batch":null}`]
  })
}

test "a feeder may be quiet, but not before it signs in or in the middle of a batch" {
  with_server(() => {
    connect_feeder("quiet")
    connect_feeder("stuck")
    expect exchange("stuck", `{"batch":`).is_empty()
    expect receive("stranger").is_empty()
    wait(2m)
    expect refusal("stuck", "") == "timed_out"
    expect refusal("stranger", "") == "timed_out"
    expect send("quiet", batch(1)) == [accepted(1)]
  })
}

test "a shutdown doesn't wait for an idle feeder" {
  with_server(() => {
    connect_feeder()
    since = checkpoint()
    send_sigterm()
    expect since.exit_codes() == [0]
    expect checkpoint().at - since.at < 1000
    expect refusal("feeder", "") == "shutting_down"
  })
}

test "each subscriber gets the net effect of a batch through its own view, on one line" {
  with_server(() => {
    connect_feeder()
    subscribe("open")
    subscribe("owners", `"columns":["owner","due"]`)
    subscribe("users", `"columns":[]`, "users")
    feed(1, [
      change(1, ticket("open", "Jam"), ticket("closed", "Jam")),
      change(2, "null", ticket("new", "Draft")),
      change(3, "null", ticket("open", "Gone")),
      change(4, ticket("open", "Slow"), ticket("open", "Slow", owner: 2)),
      change(2, ticket("new", "Draft"), ticket("open", "Fire")),
      change(3, ticket("open", "Gone"), "null"),
      change(5, ticket("open", "Typo"), ticket("open", "Type")),
    ])
    expect receive("open") == [
      share(1, [
        `{"type":"remove","key":1}`,
        added(2, "Fire"),
        `{"type":"update","key":5,"row":{"title":"Type"}}`,
      ]),
    ]
    expect receive("owners") == [
      share(1, [
        `{"type":"add","key":2,"row":{"owner":1,"due":null}}`,
        `{"type":"update","key":4,"row":{"owner":2,"due":null}}`,
      ]),
    ]
    expect receive("users").is_empty()

    feed(2, [change(1, "null", ticket("open", "Ann"), "users")])
    expect receive("users") == [share(2, [`{"type":"add","key":1,"row":{}}`])]
    expect receive("open").is_empty()
  })
}

test "a subscriber gets no earlier, repeated, refused or unfinished batch, nor an empty share" {
  with_server(() => {
    connect_feeder()
    creation = change(1, "null", ticket("open", "Jam"))
    feed(1, [creation])
    expect send("screen", subscribe_hello()) == [`{"type":"subscribed","last_batch":1}`]
    expect send("feeder", batch(1, [creation])) == [duplicate(1)]
    feed(2, [change(2, "null", ticket("closed", "Old"))])
    expect refusal("feeder", batch(3, [creation, "\{}"]) + "\n") == "bad_message"
    connect_feeder("dying")
    expect exchange("dying", batch(3, [creation])).is_empty()
    scenarios.close("dying")
    expect receive("screen").is_empty()
  })
}

test "a token works only for its own role, and a subscriber can't feed" {
  with_server(() => {
    expect refusal("a", feed_hello.replace("feeder-", "screen-") + "\n") == "bad_token"
    expect refusal("b", subscribe_hello().replace("screen-", "feeder-") + "\n") == "bad_token"
    subscribe("c")
    expect refusal("c", batch(1) + "\n") == "bad_message"
  })
}

test "the broker doesn't start if a subscriber's token would let it feed" {
  with_server(() => {
    send_sigterm()
    since = checkpoint()
    scenarios.start(["SUBSCRIBER_TOKENS=a:screen-token-0123456789,b:feeder-token-0123456789"])
    expect since.exit_codes() == [2]
  })
}

test "a quiet subscriber stays connected until a shutdown" {
  with_server(() => {
    connect_feeder()
    subscribe("screen")
    wait(5m)
    feed(1, [change(1, "null", ticket("open", "Jam"))])
    expect receive("screen") == [share(1, [added(1, "Jam")])]
    send_sigterm()
    expect refusal("screen", "") == "shutting_down"
  })
}

test "when the feeder skips a batch, every subscriber gets what came before and is cut off" {
  with_server(() => {
    connect_feeder()
    subscribe("tickets")
    subscribe("users", table_name: "users")
    first = batch(1, [change(1, "null", ticket("open", "Jam"))])
    third = batch(3, [change(3, "null", ticket("open", "Fire"))])
    expect send("feeder", "{first}\n{third}") == [accepted(1), accepted(3)]

    lines = receive("tickets")
    expect lines.size == 2 and lines[0] == share(1, [added(1, "Jam")])
    expect error_code(lines[1]) == "missed_batches"
    expect refusal("users", "") == "missed_batches"

    subscribe("again")
    feed(4, [change(4, "null", ticket("open", "Leak"))])
    expect receive("again") == [share(4, [added(4, "Leak")])]
  })
}

test "subscribers that join while two feeders race get each later batch once, in order" {
  with_server(() => {
    numbers = [1, 2, 3]
    batches = numbers.map(n => batch(n, [change(n, "null", ticket("open", "Jam"))]))
    for Joiner { joined_after, lines } in join_during_race(batches, subscribe_hello()) {
      later = numbers.filter(n => n > joined_after)
      expect lines == later.map(n => share(n, [added(n, "Jam")]))
    }
  })
}

test "a shutdown lets a subscriber finish the batches that were accepted" {
  with_server(() => {
    connect_feeder()
    subscribe("screen")
    title = "x".repeat(100_000)
    for number in 1..=2 {
      feed(number, [change(number, "null", ticket("open", title))])
    }

    var lines = List<Text>()
    tasks.all(
      () => {
        wait(1s)
        lines = receive("screen")
      },
      () => send_sigterm(),
    )
    expect lines.size == 3 and lines[..2] == [1, 2].map(n => share(n, [added(n, title)]))
    expect error_code(lines[2]) == "shutting_down"
  })
}

test "a share that's broken off isn't followed by an error" {
  is_shutdown = each(true, false)
  with_server(() => {
    connect_feeder()
    subscribe("stalled")
    title = "x".repeat(200_000)
    feed(1, [change(1, "null", ticket("open", title))])
    scenarios.close("feeder")
    if is_shutdown { send_sigterm() } else { wait(2m) }

    expect write_bytes("stalled", "", 1s).is_closed()

    // The reset would hide an error from the subscriber, so look at what the broker wrote.
    expect not Net.write.calls.any(call => call.args.bytes.contains(`"error"`))
  })
}

test "a column's name is escaped in a share" {
  name = each(`"q\""`, `"back\\"`, `"line\nbreak"`, `"\u0000"`, `"é😀"`, `"a\":1,\"b"`)
  with_server(() => {
    connect_feeder()
    subscribe("screen", `"columns":[` + name + "]")
    row = "\{{name}:7}"
    feed(1, [change(1, "null", row)])
    expect receive("screen") == [share(1, [`{"type":"add","key":1,"row":` + row + "}"])]
  })
}

test "a table is kept only after its last piece, and loading sends no events" {
  with_server(() => {
    expect feeder_refusal("early", [piece(0, [])]) == "stale_load"
    connect_feeder()
    feed(10, [])
    subscribe("p")
    expect send("feeder", piece(10, three_tickets[..2], has_more: true))
      == [`{"type":"loading","table":"tickets","rows":2}`]
    expect_not_loaded("too-soon")
    expect send("midway", feed_hello) == [`{"type":"ready","last_batch":10}`]
    expect send("feeder", piece(10, three_tickets[2..]))
      == [`{"type":"loaded","table":"tickets","rows":3}`]
    expect send("after", feed_hello) == [`{"type":"ready","last_batch":10,"loaded":["tickets"]}`]
    expect open_screen("screen", 10) == first_snapshot
    expect open_screen("spam", 10, screen_view.replace("open", "spam")).is_empty()
    expect_quiet("p")
  })
}

test "kept tables are listed in code point order" {
  with_tickets(() => {
    for name in ["😀", "a", "Ａ", "Z"] { load(10, [], name) }
    expect send("new", feed_hello)
      == [`{"type":"ready","last_batch":10,"loaded":["Z","a","tickets","Ａ","😀"]}`]
  })
}

test "a load that's stale, malformed or unfinished changes nothing" {
  with_tickets(() => {
    fifth = piece(10, [entry("5", untitled)], has_more: true)
    expect feeder_refusal("old", [piece(9, [])]) == "stale_load"
    expect feeder_refusal("ahead", [piece(11, [], has_more: true)]) == "stale_load"
    expect feeder_refusal("repeated", [
      piece(10, [entry("1", jam)], has_more: true),
      piece(10, [entry("1.0", jam)]),
    ]) == "bad_message"
    expect feeder_refusal("twice", [piece(10, [entry("1", jam), entry("1", ink)])]) == "bad_message"
    expect feeder_refusal("mixed", [fifth, piece(10, [], table_name: "notes")]) == "bad_message"

    connect_feeder("gone")
    expect send("gone", fifth) == [counted("loading", 1)]
    scenarios.close("gone")
    expect send("feeder", fifth) == [counted("loading", 1)]
    feed(11, [])
    expect refusal("feeder", piece(11, []) + "\n") == "stale_load"
    expect_quiet("a")
    expect open_screen("late", 11) == first_snapshot
  })
}

test "another feeder's batch makes a load stale" {
  (as_of, has_more) = (each(10, 11), each(false, true))
  with_tickets(() => {
    connect_feeder("loader")
    expect send("loader", piece(10, [], has_more: true)) == [counted("loading", 0)]
    feed(11, [])
    expect refusal("loader", piece(as_of, [], has_more) + "\n") == "stale_load"
  })
}

test "loading a table again cuts off its subscribers only if a row differs" {
  with_tickets(() => {
    subscribe("p")
    subscribe("q", table_name: "notes")
    load(10, three_tickets.reversed())
    for name in ["a", "p", "q"] { expect_quiet(name) }

    load(10, three_tickets.map(text => text.replace("Jam", "Smoke")))
    for name in ["a", "p"] { expect refusal(name, "") == "reloaded" }
    expect_quiet("q")
    expect open_screen("late", 10) == first_snapshot.map(text => text.replace("Jam", "Smoke"))
  })
}

// Which of the three tickets a load has, and which of those have another title.
data Version { has: [Bool; 3], is_edited: [Bool; 3] }

fn Version.entries(self) -> List<Text> {
  [0, 1, 2].filter(i => @has[i]).map(i => entry("{i}", if @is_edited[i] { ink } else { jam }))
}

test "a load in pieces cuts off just when it differs from what's kept as it ends" (
  first: Version,
  second: Version,
  flips: [Bool; 3],
  other_load: (u8, Bool)?,
) {
  // The last is the version before it, or nearly.
  is_replaced_midway = other_load is some((_, true))
  kept = if is_replaced_midway { second } else { first }
  last = Version {
    has: [kept.has[0], kept.has[1] != flips[0], kept.has[2]],
    is_edited: [kept.is_edited[0] != flips[1], kept.is_edited[1], kept.is_edited[2] != flips[2]],
  }

  with_server(() => {
    connect_feeder()
    connect_feeder("loader")
    feed(10, [])
    load(10, first.entries())
    entries = last.entries()
    for at in 0..=entries.size {
      if other_load is some((when, _)) and when % (entries.size + 1) == at {
        load(10, second.entries(), if is_replaced_midway { "tickets" } else { "notes" })
      }

      if at == entries.size { break }
      expect send("loader", piece(10, entries[at..at + 1], true)) == [counted("loading", at + 1)]
    }

    subscribe("screen")
    expect send("loader", piece(10, [])) == [counted("loaded", entries.size)]
    expected: List<Text> = if entries == kept.entries() { [] } else { ["reloaded"] }
    expect receive_kinds("screen") == expected
  })
}

test "a subscriber gets what was queued before it hears of a reload" {
  with_tickets(() => {
    load(10, [], "notes")
    fall_behind("notes", 11, 1000)
    load(12, [entry("7", jam)], "notes")
    feed(13, [change(8, "null", jam, "notes")])
    expect receive_kinds("notes") == ["changes", "changes", "reloaded"]
  })
}

test "a batch that doesn't start from the kept rows is refused whole" {
  with_tickets(() => {
    subscribe("notes", table_name: "notes")
    (note, closing) = (change(9, "null", jam, "notes"), change(3, untitled, `{"status":"closed"}`))
    for (key, before, after) in [(1, `{"id":1}`, "null"), (2, "null", ink), (4, `{}`, "null")] {
      connect_feeder("try-{key}")
      answer = send("try-{key}", batch(11, [note, closing, change(key, before, after)]))[0]
      expect error_code(answer) == "wrong_before" and answer.contains("row {key} of tickets")
    }

    for name in ["a", "notes"] { expect_quiet(name) }
    expect send("new", feed_hello) == [`{"type":"ready","last_batch":10,"loaded":["tickets"]}`]
    expect open_screen("late", 10) == first_snapshot

    deletion = keyed_change("3.0", `{"title":null,"status":"open"}`, "null")
    feed(11, [deletion])
    expect receive("a") == [share(11, [`{"type":"remove","key":3}`])]
    expect send("feeder", batch(11, [deletion])) == [duplicate(11)]
    expect refusal("feeder", batch(12, [deletion]) + "\n") == "wrong_before"
  })
}

test "a batch that skips a number isn't checked, and every table is forgotten" {
  with_tickets(() => {
    load(10, [], "notes")
    feed(12, [change(1, "null", jam)])
    expect refusal("a", "") == "missed_batches"
    expect send("new", feed_hello) == [`{"type":"ready","last_batch":12}`]
    expect_not_loaded("too-soon")
    load(12, [])
    expect open_screen("late", 12).is_empty()
  })
}

test "a snapshot has the net effect of each batch, once" {
  with_tickets(() => {
    request = batch(11, [
      change(1, jam, jam.replace("open", "closed")),
      change(2, ink, ink.replace("closed", "open")),
      change(4, "null", untitled),
      change(4, untitled, "null"),
    ])
    expect send("feeder", request) == [accepted(11)]
    expect send("feeder", request) == [duplicate(11)]
    expect receive("a") == [share(11, [`{"type":"remove","key":1}`, added(2, "Ink")])]
    expect open_screen("late", 11) == [entry("2", `{"title":"Ink"}`), entry("3", `{"title":null}`)]
  })
}

test "no snapshot is sent unless it's asked for" {
  member = each("", `"snapshot":false,`, `"snapshot":null,`)
  with_tickets(() => {
    expect send("p", subscribe_hello(member + open_titles))
      == [`{"type":"subscribed","last_batch":10}`]
    expect_quiet("p")
  })
}

test "a snapshot that's read late is as it was, and comes whole before any share or cutoff" {
  ending = each("missed_batches", "reloaded", "shutting_down")
  with_tickets(() => {
    socket = stall_in_snapshot()
    changes = List.filled_by(10, key => change(key, long_row, "null", "long"))
    feed(11, changes.map(text => text[..]))
    if ending == "missed_batches" { feed(13, []) }
    if ending == "reloaded" { load(11, three_tickets, "long") }
    var lines = List<Text>()
    tasks.all(
      () => {
        wait(1s)
        lines = read_lines(socket)
      },
      () => if ending == "shutting_down" { send_sigterm() },
    )

    expect lines.size == 3 and snapshot_rows(lines[0], 10) == long_entries()
    expect lines[1].count("remove") == 10 and error_code(lines[2]) == ending
  })
}

test "screens that open while two feeders race see each change once" {
  with_tickets(() => {
    numbers = [11, 12, 13]
    batches = numbers.map(n => batch(n, [change(n, "null", jam)]))
    for Joiner { joined_after, lines } in join_during_race(batches, subscribe_hello(screen_view)) {
      earlier = numbers.filter(n => n <= joined_after).map(n => titled(n, "Jam"))
      later = numbers.filter(n => n > joined_after)
      expect snapshot_rows(lines[0], joined_after) == (first_snapshot + earlier).sorted()
      expect lines[1..] == later.map(n => share(n, [added(n, "Jam")]))
    }
  })
}

test "a load that doesn't fit is busy, and costs nobody anything however often it's tried" {
  entries = each(List<Text>(), [entry("5", jam)])
  with_tickets(() => {
    for i in 0..5 { connect_feeder("spare-{i}") }
    fall_behind("screen", 11, 1000)
    runtime.simulate_memory_shortage(true)
    for i in 0..5 {
      expect refusal("spare-{i}", piece(12, entries) + "\n") == "busy"
      wait(3s)
    }

    runtime.simulate_memory_shortage(false)
    expect receive_kinds("screen") == ["changes", "changes"]
    expect open_screen("late", 12) == first_snapshot
  })
}

test "a shutdown doesn't wait for an unfinished load" {
  with_tickets(() => {
    expect send("feeder", piece(10, [], has_more: true)) == [counted("loading", 0)]
    expect time_of(send_sigterm) < 1000
    expect refusal("feeder", "") == "shutting_down"
  })
}

test "a screen that opens while two feeders load is left with the kept rows, or is told of the reload" {
  with_tickets(() => {
    for i in 0..2 { connect_feeder("client-{i}") }
    requests = [
      piece(10, three_tickets),
      piece(10, three_tickets[..1]),
      subscribe_hello(screen_view),
    ]
    answers = simulate(only: [], () => tasks.map_index(3, i => send("client-{i}", requests[i])))
    expect answers[0] == [counted("loaded", 3)] and answers[1] == [counted("loaded", 1)]
    lines = answers[2] + receive("client-2")
    if snapshot_rows(lines[1], 10) != open_screen("late", 10) {
      expect error_code(lines[2]) == "reloaded"
    }

    expect refusal("a", "") == "reloaded"
  })
}

test "a truncate removes each row of a view, and leaves its table kept and empty" {
  with_tickets_and_notes(() => {
    subscribe("no-snapshot")
    feed(11, [truncate()])
    for name in ["a", "no-snapshot"] {
      expect receive_sorted(name) == [share(11, [removed(1), removed(3)])]
    }

    expect_quiet("q")
    expect send("new", feed_hello)
      == [`{"type":"ready","last_batch":11,"loaded":["notes","tickets"]}`]
    expect open_screen("late", 11).is_empty()
  })
}

test "a batch that empties a table and fills it again sends just the differences" {
  with_tickets_and_notes(() => {
    feed(11, [
      truncate(),
      change(1, "null", ticket("open", "Jam", owner: 5)),
      change(2, "null", `{"status":"open","title":"Ink"}`),
      change(3, "null", `{"status":"open","title":"Belt"}`),
    ])
    expect receive_sorted("a")
      == [share(11, [added(2, "Ink"), `{"type":"update","key":3,"row":{"title":"Belt"}}`])]
    expect open_screen("late", 11) == [titled(1, "Jam"), titled(2, "Ink"), titled(3, "Belt")]
  })
}

test "a truncate undoes the earlier changes to its own table, and to no other" {
  with_tickets_and_notes(() => {
    farewell = `{"text":"Bye"}`
    feed(11, [
      change(1, jam, jam.replace("Jam", "Smoke")),
      change(2, "null", farewell, "notes"),
      truncate(),
    ])
    expect receive_sorted("a") == [share(11, [removed(1), removed(3)])]
    expect receive("q") == [share(11, [`{"type":"add","key":2,"row":{"text":"Bye"}}`])]
    expect open_screen("late", 11, notes_view, "notes")
      == [entry("1", greeting), entry("2", farewell)]
  })
}

test "a duplicate truncate empties nothing, and one of an empty table sends nothing" {
  with_tickets_and_notes(() => {
    feed(11, [truncate()])
    expect receive_sorted("a") == [share(11, [removed(1), removed(3)])]
    feed(12, [change(4, "null", `{"status":"open","title":"Tray"}`)])
    expect receive("a") == [share(12, [added(4, "Tray")])]
    expect send("feeder", batch(11, [truncate()])) == [duplicate(11)]
    expect open_screen("late", 12) == [titled(4, "Tray")]

    feed(13, [truncate(), truncate()])
    expect receive("a") == [`{"type":"changes","batch":13,"events":[{"type":"remove","key":4}]}`]
    feed(14, [truncate()])
    expect_quiet("a")
  })
}

test "a refused batch empties nothing" {
  with_tickets_and_notes(() => {
    for i, flag in ["false", "null", `true,"key":1`] {
      expect feeder_refusal("try-{i}", [batch(11, [truncate().replace("true", flag)])])
        == "bad_message"
    }

    expect feeder_refusal("after", [batch(11, [truncate(), change(1, jam, "null")])])
      == "bad_message"
    expect feeder_refusal("before", [batch(11, [change(1, `{"id":1}`, "null"), truncate()])])
      == "wrong_before"
    expect feeder_refusal("other", [batch(11, [truncate(), change(1, "null", jam, "notes")])])
      == "wrong_before"

    for name in ["a", "q"] { expect_quiet(name) }
    expect send("new", feed_hello)
      == [`{"type":"ready","last_batch":10,"loaded":["notes","tickets"]}`]
    expect open_screen("late", 10) == first_snapshot
  })
}

test "truncating a table that isn't kept cuts off just its subscribers, after what came before" {
  with_tickets_and_notes(() => {
    fall_behind("users", 11, 1000)
    subscribe("up-to-date", table_name: "users")
    feed(13, [truncate("users"), change(5, "null", jam, "users"), change(4, "null", jam)])
    expect refusal("up-to-date", "") == "reloaded"
    expect receive_kinds("users") == ["changes", "changes", "reloaded"]
    expect receive("a") == [share(13, [added(4, "Jam")])]
    expect_quiet("q")
    expect send("new", feed_hello)
      == [`{"type":"ready","last_batch":13,"loaded":["notes","tickets"]}`]
  })
}

test "a truncate that skips a number sends no removals" {
  with_tickets_and_notes(() => {
    feed(12, [truncate()])
    expect refusal("a", "") == "missed_batches"
    expect_not_loaded("late")
  })
}

test "a subscriber that reads late gets each truncate's own removals, even of a forgotten table" {
  with_tickets(() => {
    socket = stall_in_snapshot()
    feed(11, [truncate("long"), change(0, "null", long_row, "long")])
    feed(12, [truncate("long"), change(10, "null", jam, "long")])
    feed(14, [])

    lines = read_lines(socket)
    removals = List.filled_by(9, i => removed(i + 1))
    expect lines.size == 4 and snapshot_rows(lines[0], 10) == long_entries()
    expect sorted_share(lines[1]) == share(11, removals.map(text => text[..]))
    expect sorted_share(lines[2]) == share(12, [added(10, "Jam"), removed(0)])
    expect error_code(lines[3]) == "missed_batches"
  })
}

test "screens that open while two feeders race to truncate see each row come and go once" {
  with_tickets(() => {
    feed(11, [truncate(), change(11, "null", jam)])
    numbers = [12, 13, 14]
    batches = numbers.map(n => batch(n, [truncate(), change(n, "null", jam)]))
    for Joiner { joined_after, lines } in join_during_race(batches, subscribe_hello(screen_view)) {
      later = numbers.filter(n => n > joined_after)
      expect snapshot_rows(lines[0], joined_after) == [titled(joined_after, "Jam")]
      expect lines[1..].map(line => sorted_share(line))
        == later.map(n => share(n, [added(n, "Jam"), removed(n - 1)]))
    }
  })
}

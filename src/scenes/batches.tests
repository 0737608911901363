// How batches are numbered and answered, and the shares of them that subscribers get.
import tasks
import server/scenarios { send_sigterm, wait, write_bytes }
import ../main { with_server }
import ./clients {
  Joiner, connect_feeder, exchange, feed, join_during_race, load, receive, refusal, send, subscribe,
}
import ./messages {
  accepted, added, all_titles, batch, change, duplicate, error_code, feed_hello, jam, share,
  subscribe_hello, ticket, truncate,
}
import ./setups { with_first_batch }

with scenarios

test "a feeder that reconnects learns where it was, and a repeated batch is ignored" {
  with_server(() => {
    expect send("first", feed_hello) == [`{"type":"ready","last_batch":null}`]
    expect send("first", batch(41)) == [accepted(41)]
    expect send("second", feed_hello) == [`{"type":"ready","last_batch":41}`]
    expect send("second", batch(41)) == [duplicate(41)]
    expect send("second", batch(40)) == [duplicate(40)]
    expect send("second", batch(42)) == [accepted(42)]
  })
}

test "of several feeders that send one batch at once, just one is accepted" {
  with_server(() => {
    for i in 0..3 { connect_feeder("feeder-{i}") }
    answers = simulate(only: [], () => tasks.map_index(3, i => send("feeder-{i}", batch(1))[0]))
    expect answers.sorted() == [accepted(1), duplicate(1), duplicate(1)]
  })
}

test "a batch that follows a refused one isn't accepted" {
  with_server(() => {
    connect_feeder()
    expect refusal("feeder", "{batch(-1)}\n{batch(2)}\n") == "bad_message"
    expect send("again", feed_hello) == [`{"type":"ready","last_batch":null}`]
  })
}

test "each subscriber gets the net effect of a batch through its own view, on one line" {
  with_server(() => {
    connect_feeder()
    subscribe("open")
    subscribe("owners", `"columns":["owner","due"]`)
    subscribe("users", `"columns":[]`, "users")
    feed(1, [
      change(1, ticket("open", "Jam"), ticket("closed", "Jam")),
      change(2, "null", ticket("new", "Draft")),
      change(3, "null", ticket("open", "Gone")),
      change(4, ticket("open", "Slow"), ticket("open", "Slow", owner: 2)),
      change(2, ticket("new", "Draft"), ticket("open", "Fire")),
      change(3, ticket("open", "Gone"), "null"),
      change(5, ticket("open", "Typo"), ticket("open", "Type")),
    ])
    expect receive("open") == [
      share(1, [
        `{"type":"remove","key":1}`,
        added(2, "Fire"),
        `{"type":"update","key":5,"row":{"title":"Type"}}`,
      ]),
    ]
    expect receive("owners") == [
      share(1, [
        `{"type":"add","key":2,"row":{"owner":1,"due":null}}`,
        `{"type":"update","key":4,"row":{"owner":2,"due":null}}`,
      ]),
    ]
    expect receive("users").is_empty()

    feed(2, [change(1, "null", ticket("open", "Ann"), "users")])
    expect receive("users") == [share(2, [`{"type":"add","key":1,"row":{}}`])]
    expect receive("open").is_empty()
  })
}

test "a subscriber gets no earlier, repeated, refused or unfinished batch, nor an empty share" {
  with_server(() => {
    connect_feeder()
    creation = change(1, "null", ticket("open", "Jam"))
    feed(1, [creation])
    expect send("screen", subscribe_hello()) == [`{"type":"subscribed","last_batch":1}`]
    expect send("feeder", batch(1, [creation])) == [duplicate(1)]
    feed(2, [change(2, "null", ticket("closed", "Old"))])
    expect refusal("feeder", batch(3, [creation, "\{}"]) + "\n") == "bad_message"
    connect_feeder("dying")
    expect exchange("dying", batch(3, [creation])).is_empty()
    scenarios.close("dying")
    expect receive("screen").is_empty()
  })
}

test "the names of tables and columns are case-sensitive" {
  with_first_batch(() => {
    view = `"columns":["title","Title"],"where":[{"column":"Status","op":"=","value":null}]`
    subscribe("screen", view, "t")
    feed(11, [change(1, "null", jam, "T"), change(2, "null", jam, "t")])
    expect receive("screen")
      == [share(11, [`{"type":"add","key":2,"row":{"title":"Jam","Title":null}}`])]
  })
}

test "a column's name is escaped in a share" {
  name = each(`"q\""`, `"back\\"`, `"line\nbreak"`, `"\u0000"`, `"é😀"`, `"a\":1,\"b"`)
  with_server(() => {
    connect_feeder()
    subscribe("screen", `"columns":[` + name + "]")
    row = "\{{name}:7}"
    feed(1, [change(1, "null", row)])
    expect receive("screen") == [share(1, [`{"type":"add","key":1,"row":` + row + "}"])]
  })
}

test "when the feeder skips a batch, every subscriber gets what came before and is cut off" {
  with_server(() => {
    connect_feeder()
    subscribe("tickets")
    subscribe("users", table_name: "users")
    first = batch(1, [change(1, "null", ticket("open", "Jam"))])
    third = batch(3, [change(3, "null", ticket("open", "Fire"))])
    expect send("feeder", "{first}\n{third}") == [accepted(1), accepted(3)]

    lines = receive("tickets")
    expect lines.size == 2 and lines[0] == share(1, [added(1, "Jam")])
    expect error_code(lines[1]) == "missed_batches"
    expect refusal("users", "") == "missed_batches"

    subscribe("again")
    feed(4, [change(4, "null", ticket("open", "Leak"))])
    expect receive("again") == [share(4, [added(4, "Leak")])]
  })
}

test "a subscriber that's cut off twice is told of whichever came first" {
  first = each("reloaded", "missed_batches")
  with_first_batch(() => {
    load(10, [], "t")
    subscribe("screen", all_titles, "t")
    title = "x".repeat(200_000)  // This is too long for its socket.
    feed(11, [change(1, "null", ticket("open", title), "t")])
    if first == "reloaded" { load(11, [], "t") }
    feed(13, [])
    if first == "missed_batches" { feed(14, [truncate("t")]) }

    reply = write_bytes("screen", "", 1s)
    text = reply.bytes().utf8_lossy()
    lines = text.lines()
    expect lines.size == 2 and lines[0] == share(11, [added(1, title)])
    expect error_code(lines[1]) == first and reply.is_closed()
  })
}

test "subscribers that join while two feeders race get each later batch once, in order" {
  with_server(() => {
    numbers = [1, 2, 3]
    batches = numbers.map(n => batch(n, [change(n, "null", ticket("open", "Jam"))]))
    for Joiner { joined_after, lines } in join_during_race(batches, subscribe_hello()) {
      later = numbers.filter(n => n > joined_after)
      expect lines == later.map(n => share(n, [added(n, "Jam")]))
    }
  })
}

test "a share that's broken off isn't followed by an error" {
  is_shutdown = each(true, false)
  with_server(() => {
    connect_feeder()
    subscribe("stalled")
    title = "x".repeat(200_000)
    feed(1, [change(1, "null", ticket("open", title))])
    scenarios.close("feeder")
    if is_shutdown { send_sigterm() } else { wait(2m) }

    expect write_bytes("stalled", "", 1s).is_closed()

    // The reset would hide an error from the subscriber, so look at what the broker wrote.
    expect not Net.write.calls.any(call => call.args.bytes.contains(`"error"`))
  })
}

// These tests run the real main on a simulated network and clock.
import net
import tasks
import server/scenarios { checkpoint, send_sigterm, wait, write_bytes }
import ./scenes/clients {
  Joiner, connect_feeder, exchange, feed, join_during_race, receive, refusal, send, subscribe,
}
import ./scenes/messages {
  accepted, added, batch, change, duplicate, error_code, feed_hello, share, subscribe_hello, ticket,
}

with scenarios

pub fn with_server(scenario: fn()) {
  scenarios.run(
    main,
    settings: [
      "--listen", "127.0.0.1:8090", "--max-backlog", "300000",
      "FEEDER_TOKENS=db:feeder-token-0123456789",
      "SUBSCRIBER_TOKENS=screen:screen-token-0123456789",
    ],
    scenario,
  )
}

test "a feeder that reconnects learns where it was, and a repeated batch is ignored" {
  with_server(() => {
    expect send("first", feed_hello) == [`{"type":"ready","last_batch":null}`]
    expect send("first", batch(41)) == [accepted(41)]
    expect send("second", feed_hello) == [`{"type":"ready","last_batch":41}`]
    expect send("second", batch(41)) == [duplicate(41)]
    expect send("second", batch(40)) == [duplicate(40)]
    expect send("second", batch(42)) == [accepted(42)]
  })
}

test "of several feeders that send one batch at once, just one is accepted" {
  with_server(() => {
    for i in 0..3 { connect_feeder("feeder-{i}") }
    answers = simulate(only: [], () => tasks.map_index(3, i => send("feeder-{i}", batch(1))[0]))
    expect answers.sorted() == [accepted(1), duplicate(1), duplicate(1)]
  })
}

test "nobody feeds without a feeder's token" {
  with_server(() => {
    expect refusal("a", `{"type":"feed","token":"guess"}` + "\n{batch(1)}\n") == "bad_token"
    expect refusal("b", "{batch(1)}\n") == "bad_message"
    expect refusal("c", "x".repeat(70_000)) == "too_long"
    expect send("feeder", feed_hello) == [`{"type":"ready","last_batch":null}`]
  })
}

// Every client of a scene is local, and only public addresses are throttled.
fn guess_from_internet(connection: Str, token: Str) -> Text {
  socket_key = net.PeerKey { network: 7, subnet: 7, is_public: true }
  expect receive(connection).is_empty()
  Net.peer_key.answer_next(socket_key)
  send(connection, feed_hello.replace("feeder-token-0123456789", token))[0]
}

test "an address that keeps guessing is refused as busy, but a real token still works there" {
  with_server(() => {
    codes = List.filled_by(100, i => error_code(guess_from_internet("guesser-{i}", "guess")))
    expect codes[..30].all(code => code == "bad_token")
    expect codes.has("busy")
    expect guess_from_internet("feeder", "feeder-token-0123456789").starts_with(`{"type":"ready"`)
  })
}

test "a batch that follows a refused one isn't accepted" {
  with_server(() => {
    connect_feeder()
    expect refusal("feeder", "{batch(-1)}\n{batch(2)}\n") == "bad_message"
    expect send("again", feed_hello) == [`{"type":"ready","last_batch":null}`]
  })
}

test "a feeder may be quiet, but not before it signs in or in the middle of a batch" {
  with_server(() => {
    connect_feeder("quiet")
    connect_feeder("stuck")
    expect exchange("stuck", `{"batch":`).is_empty()
    expect receive("stranger").is_empty()
    wait(2m)
    expect refusal("stuck", "") == "timed_out"
    expect refusal("stranger", "") == "timed_out"
    expect send("quiet", batch(1)) == [accepted(1)]
  })
}

test "a shutdown doesn't wait for an idle feeder" {
  with_server(() => {
    connect_feeder()
    since = checkpoint()
    send_sigterm()
    expect since.exit_codes() == [0]
    expect checkpoint().at - since.at < 1000
    expect refusal("feeder", "") == "shutting_down"
  })
}

test "each subscriber gets the net effect of a batch through its own view, on one line" {
  with_server(() => {
    connect_feeder()
    subscribe("open")
    subscribe("owners", `"columns":["owner","due"]`)
    subscribe("users", `"columns":[]`, "users")
    feed(1, [
      change(1, ticket("open", "Jam"), ticket("closed", "Jam")),
      change(2, "null", ticket("new", "Draft")),
      change(3, "null", ticket("open", "Gone")),
      change(4, ticket("open", "Slow"), ticket("open", "Slow", owner: 2)),
      change(2, ticket("new", "Draft"), ticket("open", "Fire")),
      change(3, ticket("open", "Gone"), "null"),
      change(5, ticket("open", "Typo"), ticket("open", "Type")),
    ])
    expect receive("open") == [
      share(1, [
        `{"type":"remove","key":1}`,
        added(2, "Fire"),
        `{"type":"update","key":5,"row":{"title":"Type"}}`,
      ]),
    ]
    expect receive("owners") == [
      share(1, [
        `{"type":"add","key":2,"row":{"owner":1,"due":null}}`,
        `{"type":"update","key":4,"row":{"owner":2,"due":null}}`,
      ]),
    ]
    expect receive("users").is_empty()

    feed(2, [change(1, "null", ticket("open", "Ann"), "users")])
    expect receive("users") == [share(2, [`{"type":"add","key":1,"row":{}}`])]
    expect receive("open").is_empty()
  })
}

test "a subscriber gets no earlier, repeated, refused or unfinished batch, nor an empty share" {
  with_server(() => {
    connect_feeder()
    creation = change(1, "null", ticket("open", "Jam"))
    feed(1, [creation])
    expect send("screen", subscribe_hello()) == [`{"type":"subscribed","last_batch":1}`]
    expect send("feeder", batch(1, [creation])) == [duplicate(1)]
    feed(2, [change(2, "null", ticket("closed", "Old"))])
    expect refusal("feeder", batch(3, [creation, "\{}"]) + "\n") == "bad_message"
    connect_feeder("dying")
    expect exchange("dying", batch(3, [creation])).is_empty()
    scenarios.close("dying")
    expect receive("screen").is_empty()
  })
}

test "a token works only for its own role, and a subscriber can't feed" {
  with_server(() => {
    expect refusal("a", feed_hello.replace("feeder-", "screen-") + "\n") == "bad_token"
    expect refusal("b", subscribe_hello().replace("screen-", "feeder-") + "\n") == "bad_token"
    subscribe("c")
    expect refusal("c", batch(1) + "\n") == "bad_message"
  })
}

test "the broker doesn't start if a subscriber's token would let it feed" {
  with_server(() => {
    send_sigterm()
    since = checkpoint()
    scenarios.start(["SUBSCRIBER_TOKENS=a:screen-token-0123456789,b:feeder-token-0123456789"])
    expect since.exit_codes() == [2]
  })
}

test "a quiet subscriber stays connected until a shutdown" {
  with_server(() => {
    connect_feeder()
    subscribe("screen")
    wait(5m)
    feed(1, [change(1, "null", ticket("open", "Jam"))])
    expect receive("screen") == [share(1, [added(1, "Jam")])]
    send_sigterm()
    expect refusal("screen", "") == "shutting_down"
  })
}

test "when the feeder skips a batch, every subscriber gets what came before and is cut off" {
  with_server(() => {
    connect_feeder()
    subscribe("tickets")
    subscribe("users", table_name: "users")
    first = batch(1, [change(1, "null", ticket("open", "Jam"))])
    third = batch(3, [change(3, "null", ticket("open", "Fire"))])
    expect send("feeder", "{first}\n{third}") == [accepted(1), accepted(3)]

    lines = receive("tickets")
    expect lines.size == 2 and lines[0] == share(1, [added(1, "Jam")])
    expect error_code(lines[1]) == "missed_batches"
    expect refusal("users", "") == "missed_batches"

    subscribe("again")
    feed(4, [change(4, "null", ticket("open", "Leak"))])
    expect receive("again") == [share(4, [added(4, "Leak")])]
  })
}

test "subscribers that join while two feeders race get each later batch once, in order" {
  with_server(() => {
    numbers = [1, 2, 3]
    batches = numbers.map(n => batch(n, [change(n, "null", ticket("open", "Jam"))]))
    for Joiner { joined_after, lines } in join_during_race(batches, subscribe_hello()) {
      later = numbers.filter(n => n > joined_after)
      expect lines == later.map(n => share(n, [added(n, "Jam")]))
    }
  })
}

test "a shutdown lets a subscriber finish the batches that were accepted" {
  with_server(() => {
    connect_feeder()
    subscribe("screen")
    title = "x".repeat(100_000)
    for number in 1..=2 {
      feed(number, [change(number, "null", ticket("open", title))])
    }

    var lines = List<Text>()
    tasks.all(
      () => {
        wait(1s)
        lines = receive("screen")
      },
      () => send_sigterm(),
    )
    expect lines.size == 3 and lines[..2] == [1, 2].map(n => share(n, [added(n, title)]))
    expect error_code(lines[2]) == "shutting_down"
  })
}

test "a share that's broken off isn't followed by an error" {
  is_shutdown = each(true, false)
  with_server(() => {
    connect_feeder()
    subscribe("stalled")
    title = "x".repeat(200_000)
    feed(1, [change(1, "null", ticket("open", title))])
    scenarios.close("feeder")
    if is_shutdown { send_sigterm() } else { wait(2m) }

    expect write_bytes("stalled", "", 1s).is_closed()

    // The reset would hide an error from the subscriber, so look at what the broker wrote.
    expect not Net.write.calls.any(call => call.args.bytes.contains(`"error"`))
  })
}

test "a column's name is escaped in a share" {
  name = each(`"q\""`, `"back\\"`, `"line\nbreak"`, `"\u0000"`, `"é😀"`, `"a\":1,\"b"`)
  with_server(() => {
    connect_feeder()
    subscribe("screen", `"columns":[` + name + "]")
    row = "\{{name}:7}"
    feed(1, [change(1, "null", row)])
    expect receive("screen") == [share(1, [`{"type":"add","key":1,"row":` + row + "}"])]
  })
}

// Scenes run the real main on a simulated network and clock. These are about starting, signing in
// and shutting down. The rest are in scenes/, by topic.
import net
import tasks
import server/scenarios { checkpoint, send_sigterm, wait }
import ./scenes/clients { connect_feeder, exchange, feed, receive, refusal, send, subscribe }
import ./scenes/messages {
  accepted, added, batch, change, error_code, feed_hello, share, subscribe_hello, ticket,
}

with scenarios

pub fn with_server(scenario: fn()) {
  scenarios.run(
    main,
    settings: [
      "--listen", "127.0.0.1:8090", "--max-backlog", "300000",
      "FEEDER_TOKENS=db:feeder-token-0123456789",
      "SUBSCRIBER_TOKENS=screen:screen-token-0123456789",
    ],
    scenario,
  )
}

test "nobody feeds without a feeder's token" {
  with_server(() => {
    expect refusal("a", `{"type":"feed","token":"guess"}` + "\n{batch(1)}\n") == "bad_token"
    expect refusal("b", "{batch(1)}\n") == "bad_message"
    expect refusal("c", "x".repeat(70_000)) == "too_long"
    expect send("feeder", feed_hello) == [`{"type":"ready","last_batch":null}`]
  })
}

test "a token works only for its own role, and a subscriber can't feed" {
  with_server(() => {
    expect refusal("a", feed_hello.replace("feeder-", "screen-") + "\n") == "bad_token"
    expect refusal("b", subscribe_hello().replace("screen-", "feeder-") + "\n") == "bad_token"
    subscribe("c")
    expect refusal("c", batch(1) + "\n") == "bad_message"
  })
}

test "the broker doesn't start if a subscriber's token would let it feed" {
  with_server(() => {
    send_sigterm()
    since = checkpoint()
    scenarios.start(["SUBSCRIBER_TOKENS=a:screen-token-0123456789,b:feeder-token-0123456789"])
    expect since.exit_codes() == [2]
  })
}

// Every client of a scene is local, and only public addresses are throttled.
fn guess_from_internet(connection: Str, token: Str) -> Text {
  socket_key = net.PeerKey { network: 7, subnet: 7, is_public: true }
  expect receive(connection).is_empty()
  Net.peer_key.answer_next(socket_key)
  send(connection, feed_hello.replace("feeder-token-0123456789", token))[0]
}

test "an address that keeps guessing is refused as busy, but a real token still works there" {
  with_server(() => {
    codes = List.filled_by(100, i => error_code(guess_from_internet("guesser-{i}", "guess")))
    expect codes[..30].all(code => code == "bad_token")
    expect codes.has("busy")
    expect guess_from_internet("feeder", "feeder-token-0123456789").starts_with(`{"type":"ready"`)
  })
}

test "a feeder may be quiet, but not before it signs in or in the middle of a batch" {
  with_server(() => {
    connect_feeder("quiet")
    connect_feeder("stuck")
    expect exchange("stuck", `{"batch":`).is_empty()
    expect receive("stranger").is_empty()
    wait(2m)
    expect refusal("stuck", "") == "timed_out"
    expect refusal("stranger", "") == "timed_out"
    expect send("quiet", batch(1)) == [accepted(1)]
  })
}

test "a quiet subscriber stays connected until a shutdown" {
  with_server(() => {
    connect_feeder()
    subscribe("screen")
    wait(5m)
    feed(1, [change(1, "null", ticket("open", "Jam"))])
    expect receive("screen") == [share(1, [added(1, "Jam")])]
    send_sigterm()
    expect refusal("screen", "") == "shutting_down"
  })
}

test "a shutdown doesn't wait for an idle feeder" {
  with_server(() => {
    connect_feeder()
    since = checkpoint()
    send_sigterm()
    expect since.exit_codes() == [0]
    expect checkpoint().at - since.at < 1000
    expect refusal("feeder", "") == "shutting_down"
  })
}

test "a shutdown lets a subscriber finish the batches that were accepted" {
  with_server(() => {
    connect_feeder()
    subscribe("screen")
    title = "x".repeat(100_000)
    for number in 1..=2 {
      feed(number, [change(number, "null", ticket("open", title))])
    }

    var lines = List<Text>()
    tasks.all(
      () => {
        wait(1s)
        lines = receive("screen")
      },
      () => send_sigterm(),
    )
    expect lines.size == 3 and lines[..2] == [1, 2].map(n => share(n, [added(n, title)]))
    expect error_code(lines[2]) == "shutting_down"
  })
}

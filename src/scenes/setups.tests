// The situations that scenes of several topics start from.
import json
import net
import runtime
import tasks
import server/scenarios { wait, write_bytes }
import ../main { with_server }
import ./clients { connect_feeder, feed, load, open_screen, open_socket, send, subscribe }
import ./messages {
  accepted, batch, change, entry, ink, jam, subscribe_hello, ticket, truncate, untitled,
}

pub const three_tickets: List<Text> = [entry("1", jam), entry("2", ink), entry("3", untitled)]

pub const first_snapshot: List<Text> = [
  `{"key":1,"row":{"title":"Jam"}}`,
  `{"key":3,"row":{"title":null}}`,
]

// Starts with "feeder" connected, and with an empty batch 10 accepted.
pub fn with_first_batch(scenario: fn()) {
  with_server(() => {
    connect_feeder()
    feed(10, [])
    scenario()
  })
}

// Starts with the three tickets loaded as of batch 10, and with screen "a" past its snapshot.
pub fn with_tickets(scenario: fn()) {
  with_first_batch(() => {
    load(10, three_tickets)
    expect open_screen("a", 10) == first_snapshot
    scenario()
  })
}

pub const greeting = `{"text":"Hi"}`
pub const notes_view = `"snapshot":true,"columns":["text"]`

// As `with_tickets`, but one note is loaded too, and screen "q" is past its snapshot of that.
pub fn with_tickets_and_notes(scenario: fn()) {
  with_tickets(() => {
    load(10, [entry("1", greeting)], "notes")
    expect open_screen("q", 10, notes_view, "notes") == [entry("1", greeting)]
    scenario()
  })
}

// Subscribes to a table, on a connection of the same name, and feeds it batches `number` and
// `number + 1`. The first fills its socket, and the second is a backlog of exactly `size` bytes.
pub fn fall_behind(table_name: Str, number: Int, size: Size) {
  subscribe(table_name, table_name: table_name)
  feed(number, [change(1, "null", ticket("open", "x".repeat(100_000)), table_name)])
  waiting = batch(number + 1, [change(2, "null", ticket("open", "Jam"), table_name)])
  expect send("feeder", waiting.pad_end(size)) == [accepted(number + 1)]
}

pub const long_row = `{"title":"` + "x".repeat(20_000) + `"}`

pub fn long_entries() -> List<Text> { List.filled_by(10, key => entry("{key}", long_row)) }

// Loads the table "long", and leaves a subscriber partway through its snapshot.
pub fn stall_in_snapshot() -> net.Conn {
  load(10, long_entries(), "long")
  socket = open_socket([subscribe_hello(`"snapshot":true,"columns":["title"]`, "long")])
  wait(100ms)
  socket
}

// Leaves the subscriber "large" with 400 KB of truncated rows, in the share that it's on or in one
// that's waiting. That takes batches 11 and 12.
pub fn stall_on_truncate(is_waiting: Bool) {
  keys = List.filled_by(20, i => json.quote("{i}".pad_end(20_000)))
  load(10, keys.map(key => entry(key, jam)), "large")
  subscribe("large", table_name: "large")
  title = "x".repeat(if is_waiting { 100_000 } else { 1 })
  feed(11, [change(1, "null", ticket("open", title), "large")])
  feed(12, [truncate("large")])
}

// Sends a batch until it's accepted, while memory is short for the given time. Its connections are
// opened beforehand, since a new one would evict the subscribers that aren't reading.
pub fn feed_in_shortage(request: Str, shortage: Duration, retry_delay: Duration) {
  spares = shortage.ms() / retry_delay.ms() + 2
  for i in 0..spares { connect_feeder("spare-{i}") }
  retry_in_shortage(request, shortage, retry_delay, spares)
}

pub fn retry_in_shortage(request: Str, shortage: Duration, retry_delay: Duration, spares: Int) {
  runtime.simulate_memory_shortage(true)
  tasks.all(
    () => {
      wait(shortage)
      runtime.simulate_memory_shortage(false)
    },
    () => {
      for i in 0..spares {
        answer = json.parse(write_bytes("spare-{i}", "{request}\n", 5s).bytes())
        if answer.at("type").text() == "accepted" { return }
        expect answer.at("code").text() == "busy"
        wait(retry_delay)
      }

      panic("the batch was refused with memory to spare")
    },
  )
}

// What feeders and subscribers do in a scene. Each connection goes by a name.
import json
import net
import tasks
import server/scenarios { checkpoint, write_bytes }
import ./messages {
  accepted, batch, counted, feed_hello, open_titles, piece, screen_view, snapshot_rows,
  sorted_share, subscribe_hello,
}

// Sends bytes on the named connection, which stays open, and returns the lines that come back.
pub fn exchange(connection: Str, text: Str) -> List<Text> {
  write_bytes(connection, text, 1s).bytes().utf8_lossy().lines().map(line => copy line)
}

pub fn send(connection: Str, line: Str) -> List<Text> { exchange(connection, "{line}\n") }

pub fn receive(connection: Str) -> List<Text> { exchange(connection, "") }

// Reads what has come, and returns each line's error code or else its type.
pub fn receive_kinds(connection: Str) -> List<Text> {
  receive(connection).map(line => {
    message = json.parse(line)
    message.at("code").opt_text() else message.at("type").text()
  })
}

pub fn receive_sorted(connection: Str) -> List<Text> {
  receive(connection).map(line => sorted_share(line))
}

// Expects the broker to answer `text` with nothing but an error and to hang up. Returns the code.
pub fn refusal(connection: Str, text: Str) -> Text {
  reply = write_bytes(connection, text, 1s)
  expect reply.is_closed()
  json.parse(reply.bytes()).at("code").text()
}

pub fn expect_quiet(connection: Str) {
  reply = write_bytes(connection, "", 1s)
  expect reply.bytes().is_empty() and not reply.is_closed()
}

// Returns how many milliseconds the steps took.
pub fn time_of(steps: fn()) -> Int {
  since = checkpoint()
  steps()
  checkpoint().at - since.at
}

pub fn connect_feeder(connection: Str = "feeder") {
  expect send(connection, feed_hello)[0].starts_with(`{"type":"ready"`)
}

pub fn feed(number: Int, changes: [Str]) {
  reply = write_bytes("feeder", batch(number, changes) + "\n", 6s)
  expect reply.bytes() == accepted(number) + "\n"
}

pub fn load(as_of: Int, entries: [Text], table_name: Str = "tickets") {
  expect send("feeder", piece(as_of, entries, false, table_name))
    == [counted("loaded", entries.size, table_name)]
}

// Connects a feeder, and returns the code that its last line is refused with.
pub fn feeder_refusal(connection: Str, lines: [Text]) -> Text {
  connect_feeder(connection)
  for line in lines[..lines.size - 1] { expect not send(connection, line)[0].contains("error") }
  refusal(connection, lines[lines.size - 1] + "\n")
}

pub fn keeps_tables(connection: Str) -> Bool { send(connection, feed_hello)[0].contains("loaded") }

pub fn subscribe(connection: Str, view: Str = open_titles, table_name: Str = "tickets") {
  expect send(connection, subscribe_hello(view, table_name))[0].starts_with(`{"type":"subscribed"`)
}

pub fn open_screen(
  connection: Str,
  number: Int,
  view: Str = screen_view,
  table_name: Str = "tickets",
) -> List<Text> {
  lines = send(connection, subscribe_hello(view, table_name))
  expect lines.size == 2 and lines[0] == `{"type":"subscribed","last_batch":` + "{number}}"
  snapshot_rows(lines[1], number)
}

pub fn expect_not_loaded(connection: Str) {
  expect refusal(connection, subscribe_hello(screen_view) + "\n") == "not_loaded"
}

// A subscriber's `last_batch`, or 0 if that was null, and the lines that it got after `subscribed`.
pub data Joiner { joined_after: Int, lines: List<Text> }

// Two feeders each send all of the batches, while two subscribers join with `hello`.
pub fn join_during_race(batches: [Text], hello: Str) -> List<Joiner> {
  for i in 0..2 { connect_feeder("client-{i}") }
  stream = batches.join("\n")
  answers = simulate(only: [], () => tasks.map_index(4, i => {
    send("client-{i}", if i < 2 { stream } else { hello })
  }))

  [2, 3].map(i => {
    lines = answers[i] + receive("client-{i}")
    joined_after = json.parse(lines[0]).at("last_batch").opt_int() else 0
    Joiner { joined_after, lines: lines[1..] }
  })
}

// For a client that reads at its own pace. Connects, sends the lines, and reads nothing.
pub fn open_socket(lines: [Str]) -> net.Conn {
  :ok(socket) = Net.connect("127.0.0.1", scenarios.port) else panic("the broker is listening")
  expect Net.write(socket, lines.join("\n") + "\n") is :sent
  socket
}

// Returns the lines that came after `subscribed`.
pub fn read_lines(socket: net.Conn) -> List<Text> {
  var input = List<u8>()
  tasks.limit_waits(1s, () => {
    while Net.read(socket, edit input, 64 << 10) is :ok(_) {}
  })

  (_, rest) = input.cut('\n')
  (rest else []).utf8_lossy().lines().map(line => copy line)
}

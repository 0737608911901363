// Reads what clients send. Each message is a JSON object on a line of its own.
import json
import ./broker { BatchNumber }
import ./changes { Change, NetChanges, net_effect }
import ./replies { Refusal }
import ./values { Row, read_row, read_value }

// A connection's first message, which says what kind of client it is.
pub data Hello { token: Text }

pub data Batch { number: BatchNumber, tables: Map<Text, NetChanges> }

pub fn parse_hello(line: [u8]) -> Hello {
  message = parse_message(line)
  message.deny_unknown_names(["type", "token"])
  if message.at("type").text() != "feed" { fail message.at("type").error("must be feed") }
  Hello { token: message.at("token").text() }
}

pub fn parse_batch(line: [u8]) -> Batch {
  message = parse_message(line)
  message.deny_unknown_names(["batch", "changes"])
  number = message.at("batch").int(min: 0)

  var by_table = Map<Text, List<Change>>()
  for node in message.at("changes").items() {
    by_table.get_or_insert(node.at("table").text(min: 1), []).push(read_change(node))
  }

  var tables = Map<Text, NetChanges>()
  for name, list in take by_table {
    tables[name] = net_effect(list) catch e {
      fail Refusal {
        code: :bad_message,
        message: "a change to row {e.key.json} of {name} doesn't start where the last one ended",
      }
    }
  }

  Batch { number, tables }
}

fn read_change(node: json.Node) -> Change {
  node.deny_unknown_names(["table", "key", "before", "after"])
  key = read_value(node.at("key"))
  if key == values.null { fail node.at("key").error("can't be null") }
  change = Change {
    key,
    before: read_image(node.at("before")),
    after: read_image(node.at("after")),
  }

  if change.before is none and change.after is none {
    fail node.error("needs a row before or after")
  }

  change
}

// A missing row has to be an explicit null. Otherwise a feeder that left out `before` would turn
// its updates into creations, and no row would ever be removed from a view.
fn read_image(node: json.Node) -> Row? {
  if node.value() is :null { none } else { read_row(node) }
}

fn parse_message(line: [u8]) -> json.Doc {
  message = json.parse(line)

  // The parser reads every such half as U+FFFD, which would make different names the same.
  if json.has_lone_surrogate(line) { fail message.root().error("has half of a surrogate pair") }
  message
}

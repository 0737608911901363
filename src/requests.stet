// Reads what clients send. Each message is a JSON object on a line of its own.
import json
import ./broker { Batch }
import ./changes { Change, Effect, Runs, effect_of }
import ./loads { LoadError, Piece }
import ./replies { Refusal }
import ./rows { Entry }
import ./values { Row, Value, read_row, read_value }
import ./views { Choices, Condition, Inequality, Test, View }

const max_conditions = 64
const max_columns = 2_000

// A connection's first message, which says what kind of client it is. `size` is its length.
pub data Hello { token: Text, role: Role, size: Size }

pub type Role = feeder | subscriber(view: View, wants_snapshot: Bool)

pub fn parse_hello(line: [u8]) -> Hello {
  message = parse_message(line)
  role: Role = match message.at("type").text() {
    "feed" => {
      message.deny_unknown_names(["type", "token"])
      :feeder
    }
    "subscribe" => {
      message.deny_unknown_names(["type", "token", "table", "where", "columns", "snapshot"])
      :subscriber(read_view(message.root()), message.at("snapshot").opt_bool() else false)
    }
    else => fail message.at("type").error("must be feed or subscribe")
  }

  Hello { token: message.at("token").text(), role, size: line.size }
}

fn read_view(node: json.Node) -> View {
  columns = node.at("columns").list(0, max_columns, column => column.text(min: 1))
  if Set.of(columns).size < columns.size { fail node.at("columns").error("names a column twice") }
  View {
    table_name: node.at("table").text(min: 1),
    conditions: node.at("where").opt_list(0, max_conditions, read_condition) else [],
    columns,
  }
}

fn read_condition(node: json.Node) -> Condition {
  node.deny_unknown_names(["column", "op", "value"])
  operand = node.at("value")
  test: Test = match node.at("op").text() {
    "=" => :one_of(Choices([read_value(operand)]))
    "!=" => :none_of(Choices([read_value(operand)]))
    "in" => :one_of(read_choices(operand))
    "not in" => :none_of(read_choices(operand))
    "<" => read_ordered(:below, operand)
    "<=" => read_ordered(:at_most, operand)
    ">" => read_ordered(:above, operand)
    ">=" => read_ordered(:at_least, operand)
    else => fail node.at("op").error("must be =, !=, <, <=, >, >=, in or not in")
  }

  Condition { column: node.at("column").text(min: 1), test }
}

fn read_choices(node: json.Node) -> Choices { Choices(node.items().map(read_value)) }

fn read_ordered(inequality: Inequality, node: json.Node) -> Test {
  bound = read_value(node)
  if not bound.has_order() { fail node.error("must be a number or a string") }
  :ordered(inequality, bound)
}

pub fn parse_batch(line: [u8]) -> Batch {
  message = parse_message(line)
  message.deny_unknown_names(["batch", "changes"])
  number = message.at("batch").int(min: 0)

  var by_table = Map<Text, Runs>()
  for node in message.at("changes").items() {
    edit runs = by_table.get_or_insert(node.at("table").text(min: 1), Runs {})
    if is_truncate(node) { runs.truncate() } else { runs.latest.push(read_change(node)) }
  }

  var tables = Map<Text, Frozen<Effect>>()
  for name, runs in take by_table {
    effect = effect_of(runs) catch e {
      fail Refusal {
        code: :bad_message,
        message: "a change to row {e.key.json} of {name} doesn't start where the last one ended",
      }
    }

    tables[name] = Frozen.of(effect)
  }

  Batch { number, size: line.size, tables }
}

fn is_truncate(node: json.Node) -> Bool {
  flag = node.get("truncate") else return false
  node.deny_unknown_names(["table", "truncate"])
  if flag.value() is not :bool(true) { fail flag.error("must be true") }
  true
}

fn read_change(node: json.Node) -> Change {
  node.deny_unknown_names(["table", "key", "before", "after"])
  change = Change {
    key: read_key(node.at("key")),
    before: read_image(node.at("before")),
    after: read_image(node.at("after")),
  }

  if change.before is none and change.after is none {
    fail node.error("needs a row before or after")
  }

  change
}

fn read_key(node: json.Node) -> Value {
  key = read_value(node)
  if key == values.null { fail node.error("can't be null") }
  key
}

// A missing row has to be an explicit null. Otherwise a feeder that left out `before` would turn
// its updates into creations, and no row would ever be removed from a view.
fn read_image(node: json.Node) -> Row? {
  if node.value() is :null { none } else { read_row(node) }
}

const piece_members: [Str; 4] = ["load", "as_of", "rows", "more"]

// Tells a piece from a batch by the name of its first member, or returns none if that's yet to
// come.
pub fn begins_piece(input: [u8]) -> Bool? {
  (start, next_line) = input.cut('\n')
  (_, after_quote) = start.cut('"')
  if after_quote is some(rest) and rest.cut('"') is (name, some(_)) { return is_piece_member(name) }

  if next_line is none { none } else { false }
}

fn is_piece_member(name: [u8]) -> Bool {
  if not name.has('\\') { return piece_members.any(member => member.bytes == name) }
  json.unquote(`"` + name.utf8_lossy() + `"`) is some(plain) and piece_members.has(plain)
}

// It gives up as soon as the rows would take more than `room` bytes of memory.
pub fn parse_piece(line: [u8], room: Int) -> Piece {
  message = parse_message(line)
  message.deny_unknown_names(piece_members)
  var needed = 0
  Piece {
    table_name: message.at("load").text(min: 1),
    as_of: message.at("as_of").int(min: 0),
    has_more: message.at("more").bool(),
    entries: message.at("rows").items().map(node => {
      entry = read_entry(node)
      needed += rows.memory_to_keep(entry.key, entry.row)
      if needed > room { fail LoadError.no_room }
      Frozen.of(entry)
    }),
  }
}

fn read_entry(node: json.Node) -> Entry {
  node.deny_unknown_names(["key", "row"])
  Entry { key: read_key(node.at("key")), row: read_row(node.at("row")) }
}

fn parse_message(line: [u8]) -> json.Doc {
  message = json.parse(line)

  // The parser reads every such half as U+FFFD, which would make different names the same.
  if json.has_lone_surrogate(line) { fail message.root().error("has half of a surrogate pair") }
  message
}

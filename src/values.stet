// The values in a row. The broker doesn't know a table's schema, so a value is any JSON.
import json

// It's kept in JSON's normal spelling, so that 1.50 equals 1.5 and no digit is rounded away.
pub type Value { pub readonly json: Text }

pub Value is Equal

pub const null: Value = Value { json: "null" }

pub fn read_value(node: json.Node) -> Value fails json.Error {
  match node.value() {
    :missing => fail node.error("is needed")
    :null | :bool(_) | :text(_) => Value { json: node.json() }
    :number(_) | :list(_) | :object(_) | :raw => Value { json: json.normalize(node.json()) }
  }
}

// A column that a row lacks is null. Nulls are left out, so that equal rows have equal cells.
pub type Row { cells: Map<Text, Value> }

pub Row is Equal

pub fn read_row(node: json.Node) -> Row fails json.Error {
  var cells = Map<Text, Value>()
  for member in node.entries() {
    value = read_value(member.value)
    if value != null { cells[member.name] = value }
  }

  Row { cells }
}

pub fn Row.at(self, column: Str) -> read Value {
  from self

  @cells.get(column) else null
}

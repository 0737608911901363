// The values in a row. The broker doesn't know a table's schema, so a value is any JSON.
import json

// It's kept in JSON's normal spelling, so that 1.50 equals 1.5 and no digit is rounded away.
pub type Value { pub readonly json: Text } where json.size > 0

pub Value is Equal

pub const null: Value = Value { json: "null" }

pub fn read_value(node: json.Node) -> Value fails json.Error {
  match node.value() {
    :missing => fail node.error("is needed")
    :null | :bool(_) | :text(_) => Value { json: node.json() }
    :number(written) => {
      text = json.normalize(written)
      if text.has('e') and compare_numbers(text, text) is none {
        fail node.error("has an exponent of over 15 digits")
      }

      Value { json: text }
    }
    :list(_) | :object(_) | :raw => Value { json: json.normalize(node.json()) }
  }
}

// A column that a row lacks is null. Nulls are left out, so that equal rows have equal cells.
pub type Row { cells: Map<Text, Value> }

pub Row is Equal

pub fn read_row(node: json.Node) -> Row fails json.Error {
  var cells = Map<Text, Value>()
  for member in node.entries() {
    value = read_value(member.value)
    if value != null { cells[member.name] = value }
  }

  Row { cells }
}

pub fn Row.at(self, column: Str) -> read Value {
  from self
  claim result.json == if @cells.has(column) { @cells[column].json } else { "null" }

  @cells.get(column) else null
}

pub fn Value.has_order(self) -> Bool { @is_number() or @is_string() }

fn Value.is_number(self) -> Bool { @json[0] is '-' | '0'..='9' }

fn Value.is_string(self) -> Bool { @json[0] == '"' }

pub type Order = less | same | greater

spec fn is_number_text(text: Str) -> Bool { text.get(0) is some(c) and (c == '-' or c.is_digit()) }

spec fn is_string_text(text: Str) -> Bool { text.starts_with(`"`) }

spec fn says(order: Order, is_less: Bool, is_greater: Bool) -> Bool {
  (order is :less) == is_less and (order is :greater) == is_greater
}

// Neither the closing quote nor an escape's spelling takes part. UTF-8 sorts by code point.
spec fn orders_strings(order: Order, left: Str, right: Str) -> Bool {
  if left.has('\\') or right.has('\\') {
    json.unquote(left) is some(a) and json.unquote(right) is some(b) and says(order, a < b, a > b)
  } else {
    left.bytes.slice(1, left.size - 1) is some(a)
      and right.bytes.slice(1, right.size - 1) is some(b)
      and says(order, a < b, a > b)
  }
}

// Numbers are ordered by their exact value, and strings by code point. No other pair has an order.
pub fn Value.compare(self, other: Value) -> Order? {
  spec are_numbers = is_number_text(@json) and is_number_text(other.json)
  spec are_strings = is_string_text(@json) and is_string_text(other.json)
  claim (result is not none) == (are_numbers or are_strings)
  claim if are_numbers and @json.to_int() is some(a) and other.json.to_int() is some(b) {
    result is some(order) and says(order, a < b, a > b)
  }

  claim if are_strings {
    result is some(order) and orders_strings(order, @json, other.json)
  }

  if @is_number() and other.is_number() {
    order_of(compare_numbers(@json, other.json) else panic("read_value checks the exponent"), 0)
  } else if @is_string() and other.is_string() {
    compare_strings(@json, other.json)
  } else {
    none
  }
}

fn order_of<T: Ordered>(left: T, right: T) -> Order {
  if left < right { :less } else if right < left { :greater } else { :same }
}

fn compare_numbers(left: Str, right: Str) -> Int? {
  if left.to_int() is some(a) and right.to_int() is some(b) {
    return if a < b { -1 } else if a > b { 1 } else { 0 }
  }

  (try json.Number.of(left)).compare(try json.Number.of(right))
}

fn compare_strings(left: Str, right: Str) -> Order {
  if left.has('\\') or right.has('\\') { return order_of(decoded(left), decoded(right)) }
  order_of(left[1..left.size - 1], right[1..right.size - 1])
}

fn decoded(quoted: Str) -> Text { json.unquote(quoted) else panic("a Value holds valid JSON") }

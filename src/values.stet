// The values in a row. The broker doesn't know a table's schema, so a value is any JSON.
import json

// It's kept in JSON's normal spelling, so that 1.50 equals 1.5 and no digit is rounded away.
//
// Every subscriber compares values for itself, on the one core. So a comparison's work has to go by
// the shorter of its two values, and a string that has escapes is decoded once, when it's read.
pub type Value { pub readonly json: Text, unescaped: Frozen<Text>? = none } where json.size > 0
  claim if @unescaped is some(text) {
    has_escapes(@json) and json.unquote(@json) == some(text.value)
  } else {
    not has_escapes(@json)
  }

spec fn has_escapes(text: Str) -> Bool { is_string_text(text) and text.has('\\') }

fn from_normal(take text: Text) -> Value {
  if not (text.starts_with(`"`) and text.has('\\')) { return Value { json: text } }
  unescaped = json.unquote(text) else panic("a Value holds valid JSON")
  Value { json: text, unescaped: Frozen.of(unescaped) }
}

pub Value is Equal

pub const null: Value = Value { json: "null" }

pub fn read_value(node: json.Node) -> Value fails json.Error {
  match node.value() {
    :missing => fail node.error("is needed")
    :null | :bool(_) | :text(_) => from_normal(node.json())
    :number(written) => {
      text = json.normalize(written)
      if text.has('e') and compare_numbers(text, text) is none {
        fail node.error("has an exponent of over 15 digits")
      }

      from_normal(text)
    }
    :list(_) | :object(_) | :raw => from_normal(json.normalize(node.json()))
  }
}

// A column that a row lacks is null. Nulls are left out, so that equal rows have equal cells.
pub type Row { cells: Map<Text, Value> }

pub Row is Equal

pub fn read_row(node: json.Node) -> Row fails json.Error {
  var cells = Map<Text, Value>()
  for member in node.entries() {
    value = read_value(member.value)
    if value != null { cells[member.name] = value }
  }

  Row { cells }
}

pub fn Row.at(self, column: Str) -> read Value {
  from self
  claim result.json == if @cells.has(column) { @cells[column].json } else { "null" }

  @cells.get(column) else null
}

// About how long it is as JSON.
pub fn Row.length(self) -> Size {
  var length: Size = 0
  for column, value in @cells { length += column.size + value.json.size + `"":,`.size }
  length
}

// These are about the most that was measured.
pub fn Value.memory(self) -> Size { 64 + (@json.size + (@unescaped?.size else 0)) * 4 / 3 }

pub fn Row.memory(self) -> Size {
  var memory: Size = 0
  for column, value in @cells { memory += 80 + column.size * 4 / 3 + value.memory() }
  memory
}

pub fn Value.has_order(self) -> Bool { @is_number() or @is_string() }

fn Value.is_number(self) -> Bool { @json[0] is '-' | '0'..='9' }

fn Value.is_string(self) -> Bool { @json[0] == '"' }

pub type Order = less | same | greater

spec fn is_number_text(text: Str) -> Bool { text.get(0) is some(c) and (c == '-' or c.is_digit()) }

spec fn is_string_text(text: Str) -> Bool { text.starts_with(`"`) }

spec fn says(order: Order, is_less: Bool, is_greater: Bool) -> Bool {
  (order is :less) == is_less and (order is :greater) == is_greater
}

// Neither the quotes nor an escape's spelling takes part in a string's order.
spec fn content_of(text: Str) -> List<u8>? {
  if text.has('\\') { return copy (try json.unquote(text)).bytes }
  copy (try text.bytes.slice(1, text.size - 1))
}

// UTF-8 sorts by code point.
spec fn orders_strings(order: Order, left: Str, right: Str) -> Bool {
  content_of(left) is some(a) and content_of(right) is some(b) and says(order, a < b, a > b)
}

// Numbers are ordered by their exact value, and strings by code point. No other pair has an order.
pub fn Value.compare(self, other: Value) -> Order? {
  spec are_numbers = is_number_text(@json) and is_number_text(other.json)
  spec are_strings = is_string_text(@json) and is_string_text(other.json)
  claim (result is not none) == (are_numbers or are_strings)
  claim if are_numbers and @json.to_int() is some(a) and other.json.to_int() is some(b) {
    result is some(order) and says(order, a < b, a > b)
  }

  claim if are_strings {
    result is some(order) and orders_strings(order, @json, other.json)
  }

  if @is_number() and other.is_number() {
    order_of(compare_numbers(@json, other.json) else panic("read_value checks the exponent"), 0)
  } else if @is_string() and other.is_string() {
    order_of(@content(), other.content())
  } else {
    none
  }
}

fn order_of<T: Ordered>(left: T, right: T) -> Order {
  if left < right { :less } else if right < left { :greater } else { :same }
}

fn compare_numbers(left: Str, right: Str) -> Int? {
  if left.to_int() is some(a) and right.to_int() is some(b) {
    return if a < b { -1 } else if a > b { 1 } else { 0 }
  }

  size = min(left.size, right.size) + margin
  (try shortened(left, size)).compare(try shortened(right, size))
}

// In normal spelling, a number's point and first digit that isn't 0 are within this many bytes of
// its start, and its exponent is within as many of its end.
const margin = 32

// Replaces the digits after the first `size` bytes with a 1. They can't all be 0 in normal
// spelling, so that keeps the number's order against any that's `margin` bytes shorter than `size`.
fn shortened(number: Str, size: Int) -> json.Number? {
  if number.size <= size + margin { return json.Number.of(number) }
  (_, exponent) = number.last_bytes(margin).cut('e')
  json.Number.of("{number[..size]}1e{exponent else "0"}")
}

fn Value.content(self) -> Str {
  if @unescaped is some(text) { text.value } else { @json[1..@json.size - 1] }
}

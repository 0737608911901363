pub fn value(source: Str) -> Value { read_value(json.parse(source).root()) }

pub fn row(source: Str) -> Row { read_row(json.parse(source).root()) }

test "values are equal however they're spelled" {
  expect value("1.50") == value("15e-1")
  expect value("-0") == value("0")
  expect value(`"\u0041\/"`) == value(`"A/"`)
  expect value(`{"b": [1.0], "a": 2}`) == value(`{"a":2,"b":[1]}`)
}

test "different values stay different" {
  expect value("9007199254740993") != value("9007199254740992")
  expect value("1") != value(`"1"`)
  expect value("null") != value(`"null"`)
}

test "a column that a row lacks is null" {
  expect row(`{"a":1}`).at("b") == null
  expect row(`{"a":1,"b":null,"c":2}`) == row(`{"c":2,"a":1}`)
}

test "numbers and strings are each in order" {
  rising = each(
    ["-1e400", "-10", "-9.5", "0", "1e-7", "2", "10", "9007199254740992", "9007199254740993"],
    [`""`, `"\n"`, `" "`, `"\""`, `"#"`, `"Z"`, `"a"`, `"a!"`, `"é"`],
  )
  for i, left in rising {
    for j, right in rising {
      expected: Order = if i < j { :less } else if i == j { :same } else { :greater }
      expect value(left).compare(value(right)) == expected
    }
  }
}

test "other pairs have no order" {
  other = value(each("null", "true", "[1]", "\{}"))
  expect other.compare(other) is none
  expect other.compare(value("1")) is none
  expect value(`"1"`).compare(other) is none
  expect value(`"1"`).compare(value("1")) is none
}

test "a number is refused if it's too large to compare" {
  expect value("1e999999999999999").compare(value("-1e-999999999999999")) == :greater
  expect value("10e999999999999999") fails json.Error { .. }
}

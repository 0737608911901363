pub fn value(source: Str) -> Value { read_value(json.parse(source).root()) }

pub fn row(source: Str) -> Row { read_row(json.parse(source).root()) }

test "values are equal however they're spelled" {
  expect value("1.50") == value("15e-1")
  expect value("-0") == value("0")
  expect value(`"\u0041\/"`) == value(`"A/"`)
  expect value(`{"b": [1.0], "a": 2}`) == value(`{"a":2,"b":[1]}`)
}

test "different values stay different" {
  expect value("9007199254740993") != value("9007199254740992")
  expect value("1") != value(`"1"`)
  expect value("null") != value(`"null"`)
}

test "a column that a row lacks is null" {
  expect row(`{"a":1}`).at("b") == null
  expect row(`{"a":1,"b":null,"c":2}`) == row(`{"c":2,"a":1}`)
}

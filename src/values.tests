pub fn value(source: Str) -> Value { read_value(json.parse(source).root()) }

pub fn row(source: Str) -> Row { read_row(json.parse(source).root()) }

test "values are equal however they're spelled" {
  expect value("1.50") == value("15e-1")
  expect value("-0") == value("0")
  expect value(`"\u0041\/"`) == value(`"A/"`)
  expect value(`{"b": [1.0], "a": 2}`) == value(`{"a":2,"b":[1]}`)
}

test "different values stay different" {
  expect value("9007199254740993") != value("9007199254740992")
  expect value("1") != value(`"1"`)
  expect value("null") != value(`"null"`)
}

test "a column that a row lacks is null" {
  expect row(`{"a":1}`).at("b") == null
  expect row(`{"a":1,"b":null,"c":2}`) == row(`{"c":2,"a":1}`)
}

test "numbers and strings are each in order" {
  rising = each(
    ["-1e400", "-10", "-9.5", "0", "1e-7", "2", "10", "9007199254740992", "9007199254740993"],
    [`""`, `"\n"`, `" "`, `"\""`, `"#"`, `"Z"`, `"a"`, `"a!"`, `"é"`],
  )
  for i, left in rising {
    for j, right in rising {
      expected: Order = if i < j { :less } else if i == j { :same } else { :greater }
      expect value(left).compare(value(right)) == expected
    }
  }
}

test "other pairs have no order" {
  other = value(each("null", "true", "[1]", "\{}"))
  expect other.compare(other) is none
  expect other.compare(value("1")) is none
  expect value(`"1"`).compare(other) is none
  expect value(`"1"`).compare(value("1")) is none
}

test "a number is refused if it's too large to compare" {
  expect value("1e999999999999999").compare(value("-1e-999999999999999")) == :greater
  expect value("10e999999999999999") fails json.Error { .. }
}

fn expected_order<T: Ordered>(left: T, right: T) -> Order {
  if left == right { :same } else if left > right { :greater } else { :less }
}

type Exponent = Int where 0 <= it <= 18

test "numbers compare as their exact values do" (
  digits: (Int, Int),
  exponents: (Exponent, Exponent),
  scale: i8,
) {
  // Unrelated numbers are seldom close, so also try the same digits and their neighbor.
  other_digits = each(digits.1, digits.0, digits.0 ^ 1)
  left = value("{digits.0}e{exponents.0 + scale}")
  right = value("{other_digits}.0E{exponents.1 + scale}")
  expected = expected_order(
    i128(digits.0) * Int(10).pow(exponents.0),
    i128(other_digits) * Int(10).pow(exponents.1),
  )
  expect left.compare(right) == expected
  expect (left == right) == (expected is :same)
}

fn fully_escaped(text: Str) -> Text {
  units = text.char_list().map(char => {
    above = Int(char) - 0x1_0000
    if above < 0 { return "\\u{Int(char).hex(4)}" }
    "\\u{(0xd800 + above / 0x400).hex(4)}\\u{(0xdc00 + above % 0x400).hex(4)}"
  })

  `"` + units.join("") + `"`
}

test "strings compare as their code points do" (prefix: Text, endings: (Text, Text)) {
  (a, b) = (prefix + endings.0, prefix + each(endings.1[..], endings.0[..], ""))
  (left, right) = (value(json.quote(a)), value(fully_escaped(b)))
  expected = expected_order(a.chars.map(char => Int(char)), b.chars.map(char => Int(char)))
  expect left.compare(right) == expected
  expect (left == right) == (expected is :same)
}

type Length = Int where 0 <= it <= 150

// The numbers share their first digits, and then each has a run of 0s or 9s and one more digit.
test "long numbers compare as their digits do, wherever they first differ" (
  shared: Length,
  runs: [Length; 2],
  has_nines: [Bool; 2],
  last_digits: [u8; 2],
  is_negative: Bool,
) {
  exponent = each(-999_999_999_999_990, -6, -5, 0, 1, 21, 22, 999_999_999_999_990)
  sign = if is_negative { "-" } else { "" }
  digits = List.filled_by(2, i => {
    run = (if has_nines[i] { "9" } else { "0" }).repeat(runs[i])
    "{"5".repeat(shared + 1)}{run}{last_digits[i] % 3}".pad_end(400, '0')
  })

  numbers = digits.map(fraction => value("{sign}0.{fraction}e{exponent}"))
  (low, high) = if is_negative { (1, 0) } else { (0, 1) }
  expect numbers[0].compare(numbers[1]) == expected_order(digits[low], digits[high])
}

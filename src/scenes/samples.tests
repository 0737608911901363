// Values that are easy to get wrong, each in two spellings, and which conditions they pass.
import server/scenarios
import ../main { with_server }
import ./clients { connect_feeder, feed, receive, refusal, subscribe }
import ./messages { keyed_change, share, subscribe_hello }

with scenarios

type Kind = number | string | unordered

// Numbers and strings are in rising order, and each value is next to those it's easiest to take
// for.
pub table Sample | kind: Kind | normal: Str              | respelled: Str {
  huge_debt      | :number    | "-1e+400"                | "-10E399"
  below_int      | :number    | "-9223372036854775809"   | "-9223372036854775809.0"
  minus_ten      | :number    | "-10"                    | "-1e1"
  fraction       | :number    | "-9.5"                   | "-9.50"
  zero           | :number    | "0"                      | "-0.0"
  one            | :number    | "1"                      | "1.0"
  two            | :number    | "2"                      | "20e-1"
  over_two       | :number    | "2.00000000000000000001" | "2.000000000000000000010"
  ten            | :number    | "10"                     | "1E+1"
  last_float     | :number    | "9007199254740992"       | "9007199254740992.0"
  past_float     | :number    | "9007199254740993"       | "9.007199254740993e15"
  last_int       | :number    | "9223372036854775807"    | "9223372036854775807.0"
  past_int       | :number    | "9223372036854775808"    | "92233720368547758080e-1"
  huge           | :number    | "1e+21"                  | "1000000000000000000000"
  empty          | :string    | `""`                     | ` "" `
  newline        | :string    | `"\n"`                   | `"\u000A"`
  space          | :string    | `" "`                    | `"\u0020"`
  quote          | :string    | `"\""`                   | `"\u0022"`
  slash          | :string    | `"/"`                    | `"\/"`
  digit          | :string    | `"1"`                    | `"\u0031"`
  backslash      | :string    | `"\\"`                   | `"\u005c"`
  null_word      | :string    | `"null"`                 | `"nul\u006c"`
  longer         | :string    | `"null!"`                | `"\u006eull!"`
  accented       | :string    | `"é"`                    | `"\u00e9"`
  wide           | :string    | `"Ａ"`                   | `"\uff21"`
  emoji          | :string    | `"😀"`                   | `"\ud83d\ude00"`
  yes            | :unordered | "true"                   | " true "
  pair           | :unordered | `["eu",7]`               | `[ "\u0065u", 7.0 ]`
  text_pair      | :unordered | `["eu","7"]`             | `["eu", "\u0037"]`
  swapped        | :unordered | `[7,"eu"]`               | `[70e-1, "eu"]`
  object         | :unordered | `{"id":7,"q\"":null}`    | `{"q\u0022": null, "id": 7.0}`
}

// The model's three small numbers stand for a sample and the two after it.
pub fn Sample.plus(self, offset: Int) -> Sample {
  Sample.all[(Int(self) + offset) % Sample.all.size]
}

pub fn Sample.spelled(self, is_normal: Bool) -> Str {
  if is_normal { @normal } else { @respelled }
}

pub type Operator = equal | unequal | below | at_most | above | at_least | listed | unlisted

pub fn Operator.accepts(self, operand: Sample) -> Bool {
  operand.kind != :unordered or self is :equal | :unequal | :listed | :unlisted
}

pub fn Operator.holds(self, cell: Sample?, operand: Sample) -> Bool {
  sample = cell else return self is :unequal | :listed
  has_order = sample.kind == operand.kind and sample.kind != :unordered
  match self {
    :equal | :listed => sample == operand
    :unequal | :unlisted => sample != operand
    :below => has_order and Int(sample) < Int(operand)
    :at_most => has_order and Int(sample) <= Int(operand)
    :above => has_order and Int(sample) > Int(operand)
    :at_least => has_order and Int(sample) >= Int(operand)
  }
}

pub type Column = a | b

pub fn condition_json(column: Column, operator: Operator, sample: Sample) -> Text {
  (op, operand) = match operator {
    :equal => ("=", "{sample.respelled}")
    :unequal => ("!=", "{sample.normal}")
    :below => ("<", "{sample.normal}")
    :at_most => ("<=", "{sample.respelled}")
    :above => (">", "{sample.respelled}")
    :at_least => (">=", "{sample.normal}")
    :listed => ("in", "[{sample.normal},null]")
    :unlisted => ("not in", "[{sample.respelled},null]")
  }

  `{"column":"` + column.name + `","op":"` + op + `","value":` + operand + "}"
}

pub fn subscribe_if_valid(connection: Str, view: Str, is_valid: Bool) {
  if is_valid { return subscribe(connection, view) }
  expect refusal(connection, subscribe_hello(view) + "\n") == "bad_message"
}

test "each condition picks just its rows from all of the samples, however they're spelled" {
  operator = each(Operator.all)
  row = `{"a":VALUE}`

  // Each row is created under one spelling of its key and value, and then written under the other.
  changes = Sample.all.flat_map(sample => {
    (first, second) = (row.replace("VALUE", sample.normal), row.replace("VALUE", sample.respelled))
    [keyed_change(sample.respelled, "null", first), keyed_change(sample.normal, first, second)]
  })

  with_server(() => {
    connect_feeder()
    for operand in Sample.all {
      view = `"columns":["a"],"where":[` + condition_json(:a, operator, operand) + "]"
      subscribe_if_valid(operand.name, view, operator.accepts(operand))
    }

    feed(1, changes.map(text => text[..]))
    for operand in Sample.all.filter(sample => operator.accepts(sample)) {
      events = Sample.all
        .filter(sample => operator.holds(sample, operand))
        .map(
          sample => `{"type":"add","key":VALUE,"row":{"a":VALUE}}`.replace("VALUE", sample.normal)
        )
      expected: List<Text> = if events.is_empty() {
        []
      } else {
        [share(1, events.map(text => text[..]))]
      }

      expect receive(operand.name) == expected
    }
  })
}

fn batch_of(list: Str) -> Batch { parse_batch(`{"batch":1,"changes":[` + list + "]}") }

fn batch_error(list: Str) -> Text {
  _ = batch_of(list) catch json.Error(e) { return e.public_message() }
  "no error"
}

test "one key in two tables is two rows" {
  batch = batch_of(
    `{"table":"a","key":[1,"x"],"before":null,"after":{"n":1}},`
      + `{"table":"b","key":[1,"x"],"before":null,"after":{"n":2}},`
      + `{"table":"a","key":[1.0,"x"],"before":{"n":1},"after":{"n":3}}`
  )
  expect batch.tables.keys() == ["a", "b"]
  expect batch.tables["a"].net.values().map(change => change.after?.at("n").json else "") == ["3"]
  expect batch.tables["b"].net.values().map(change => change.after?.at("n").json else "") == ["2"]
}

test "a bad change is refused with its place and the reason" {
  expect batch_error(`{"table":"t","key":1,"after":{}}`) == `"changes[0].before": is needed`
  expect batch_error(`{"table":"t","key":1,"before":{}}`) == `"changes[0].after": is needed`
  expect batch_error(`{"table":"t","before":{},"after":{}}`) == `"changes[0].key": is needed`
  expect batch_error(`{"table":"t","key":null,"before":{},"after":{}}`).ends_with("can't be null")
  expect batch_error(`{"table":"t","key":1,"before":null,"after":null}`).contains("needs a row")
  expect batch_error(`{"table":"t","key":1,"before":[],"after":{}}`).contains("changes[0].before")
  expect batch_error(`{"table":"t","key":1,"before":{},"after":{},"op":1}`).contains("op")
  expect batch_error(`{"table":"t","key":"\ud800","before":{},"after":{}}`).contains("surrogate")
}

test "a truncate has just a table's name and true" {
  good = `{"table":"t","truncate":true}`
  (part, replacement) = each(
    ("true", "false"),
    ("true", "null"),
    ("true", "1"),
    ("true", `"true"`),
    ("true", `true,"key":1`),
    ("true", `true,"after":null`),
    ("true", `true,"truncate":true`),
    ("true", `null,"key":1,"before":null,"after":{}`),
    (`"table":"t",`, ""),
    (`"t"`, `""`),
  )
  expect batch_of(good).tables["t"].truncates()
  expect batch_of(good.replace(part, replacement)) fails json.Error { .. }
}

test "a row that's created twice is refused" {
  creation = `{"table":"tickets","key":7,"before":null,"after":{}}`
  expect batch_of("{creation},{creation}") fails Refusal {
    code: :bad_message,
    message: "a change to row 7 of tickets doesn't start where the last one ended",
  }
}

test "any line is parsed or refused" (line: List<u8>) {
  _ = parse_hello(line) catch _ {}
  _ = parse_batch(line) catch _ {}
  _ = parse_piece(line, 1000) catch _ {}
  _ = begins_piece(line)
}

fn view_of(members: Str) -> View {
  hello = parse_hello(`{"type":"subscribe","token":"t","table":"tickets",` + members + "}")
  :subscriber(view, _) = hello.role else panic("not a subscriber")
  view
}

test "a subscription that can't be understood is refused" {
  members = each(
    `"where":[]`,
    `"columns":["a","a"]`,
    `"columns":[],"were":[]`,
    `"columns":[],"snapshot":1`,
    `"columns":[],"snapshot":"true"`,
    `"columns":[],"where":[{"column":"a","op":"like","value":"x"}]`,
    `"columns":[],"where":[{"column":"a","op":"="}]`,
    `"columns":[],"where":[{"column":"a","op":"in","value":1}]`,
    `"columns":[],"where":[{"column":"a","op":"<","value":null}]`,
  )
  expect view_of(members) fails json.Error { .. }
}

test "a piece is known by its first member, however that's spelled and wherever the input stops" {
  (line, is_piece) = each(
    (`{"load":"t"}`, true),
    (` { "more" : true}`, true),
    (`{"\u0072ows":[]}`, true),
    (`{"as_of":1}`, true),
    (`{"batch":1,"load":"t"}`, false),
    (`{"changes":[{"table":"load"}]}`, false),
    ("\{}\n" + `{"load":"t"}`, false),
  )
  expect begins_piece(line) == is_piece
  for size in 0..line.size { expect begins_piece(line[..size]) != some(not is_piece) }
}

test "a piece needs all four members, and a key and a row in each entry" {
  good = `{"load":"t","as_of":1,"rows":[{"key":7,"row":{}}],"more":true}`
  (part, replacement) = each(
    (`"load":"t",`, ""),
    (`"as_of":1,`, ""),
    (`"rows":[{"key":7,"row":{}}],`, ""),
    (`,"more":true`, ""),
    (`"key":7,`, ""),
    (`,"row":{}`, ""),
    ("7", "null"),
    ("7", `7,"table":"t"`),
    (`{}`, "null"),
    (`{}`, "[]"),
    (`"t"`, `""`),
    ("1", "null"),
    ("true", "null"),
    ("true", `true,"batch":2`),
  )
  expect parse_piece(good, 1000).entries.size == 1
  expect parse_piece(good.replace(part, replacement), 1000) fails json.Error { .. }
}

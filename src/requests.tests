fn batch_of(list: Str) -> Batch { parse_batch(`{"batch":1,"changes":[` + list + "]}") }

fn batch_error(list: Str) -> Text {
  _ = batch_of(list) catch json.Error(e) { return e.public_message() }
  "no error"
}

test "one key in two tables is two rows" {
  batch = batch_of(
    `{"table":"a","key":[1,"x"],"before":null,"after":{"n":1}},`
      + `{"table":"b","key":[1,"x"],"before":null,"after":{"n":2}},`
      + `{"table":"a","key":[1.0,"x"],"before":{"n":1},"after":{"n":3}}`
  )
  expect batch.tables.keys() == ["a", "b"]
  expect batch.tables["a"].values().map(change => change.after?.at("n").json else "") == ["3"]
  expect batch.tables["b"].values().map(change => change.after?.at("n").json else "") == ["2"]
}

test "a bad change is refused with its place and the reason" {
  expect batch_error(`{"table":"t","key":1,"after":{}}`) == `"changes[0].before": is needed`
  expect batch_error(`{"table":"t","key":1,"before":{}}`) == `"changes[0].after": is needed`
  expect batch_error(`{"table":"t","before":{},"after":{}}`) == `"changes[0].key": is needed`
  expect batch_error(`{"table":"t","key":null,"before":{},"after":{}}`).ends_with("can't be null")
  expect batch_error(`{"table":"t","key":1,"before":null,"after":null}`).contains("needs a row")
  expect batch_error(`{"table":"t","key":1,"before":[],"after":{}}`).contains("changes[0].before")
  expect batch_error(`{"table":"t","key":1,"before":{},"after":{},"op":1}`).contains("op")
  expect batch_error(`{"table":"t","key":"\ud800","before":{},"after":{}}`).contains("surrogate")
}

test "a row that's created twice is refused" {
  creation = `{"table":"tickets","key":7,"before":null,"after":{}}`
  expect batch_of("{creation},{creation}") fails Refusal {
    code: :bad_message,
    message: "a change to row 7 of tickets doesn't start where the last one ended",
  }
}

test "any line is parsed or refused" (line: List<u8>) {
  _ = parse_hello(line) catch _ {}
  _ = parse_batch(line) catch _ {}
}

fn view_of(members: Str) -> View {
  hello = parse_hello(`{"type":"subscribe","token":"t","table":"tickets",` + members + "}")
  :subscriber(view) = hello.role else panic("not a subscriber")
  view
}

test "a subscription that can't be understood is refused" {
  members = each(
    `"where":[]`,
    `"columns":["a","a"]`,
    `"columns":[],"were":[]`,
    `"columns":[],"where":[{"column":"a","op":"like","value":"x"}]`,
    `"columns":[],"where":[{"column":"a","op":"="}]`,
    `"columns":[],"where":[{"column":"a","op":"in","value":1}]`,
    `"columns":[],"where":[{"column":"a","op":"<","value":null}]`,
  )
  expect view_of(members) fails json.Error { .. }
}

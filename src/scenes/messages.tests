// The lines that the scenes send and expect. They're written here apart from the broker's own code.
import json

pub const feed_hello = `{"type":"feed","token":"feeder-token-0123456789"}`

pub fn batch(number: Int, changes: [Str] = []) -> Text {
  `{"batch":` + "{number}" + `,"changes":[` + changes.join(",") + "]}"
}

pub fn keyed_change(key: Str, before: Str, after: Str, table_name: Str = "tickets") -> Text {
  row = `{"table":"` + table_name + `","key":` + key
  row + `,"before":` + before + `,"after":` + after + "}"
}

pub fn change(key: Int, before: Str, after: Str, table_name: Str = "tickets") -> Text {
  keyed_change("{key}", before, after, table_name)
}

pub fn truncate(table_name: Str = "tickets") -> Text {
  `{"table":"` + table_name + `","truncate":true}`
}

pub fn piece(
  as_of: Int,
  entries: [Text],
  has_more: Bool = false,
  table_name: Str = "tickets",
) -> Text {
  start = `{"load":"` + table_name + `","as_of":` + "{as_of}"
  start + `,"rows":[` + entries.join(",") + `],"more":` + "{has_more}}"
}

pub fn entry(key: Str, row: Str) -> Text { `{"key":` + key + `,"row":` + row + "}" }

pub fn accepted(number: Int) -> Text { `{"type":"accepted","batch":` + "{number}}" }

pub fn duplicate(number: Int) -> Text { `{"type":"duplicate","batch":` + "{number}}" }

pub fn counted(kind: Str, count: Int, table_name: Str = "tickets") -> Text {
  json.object().put("type", kind).put("table", table_name).put("rows", count).finish()
}

pub const all_titles = `"columns":["title"]`
pub const open_titles = `"where":[{"column":"status","op":"=","value":"open"}],"columns":["title"]`
pub const screen_view = `"snapshot":true,` + open_titles

pub fn subscribe_hello(view: Str = open_titles, table_name: Str = "tickets") -> Text {
  `{"type":"subscribe","token":"screen-token-0123456789","table":"` + table_name + `",` + view + "}"
}

pub fn share(number: Int, events: [Str]) -> Text {
  `{"type":"changes","batch":` + "{number}" + `,"events":[` + events.join(",") + "]}"
}

pub fn added(key: Int, title: Str) -> Text {
  `{"type":"add","key":` + "{key}" + `,"row":{"title":"` + title + `"}}`
}

pub fn removed(key: Int) -> Text { `{"type":"remove","key":` + "{key}}" }

pub fn titled(key: Int, title: Str) -> Text { entry("{key}", `{"title":"` + title + `"}`) }

pub const jam = `{"status":"open","title":"Jam"}`
pub const ink = `{"status":"closed","title":"Ink"}`
pub const untitled = `{"status":"open"}`

pub fn ticket(status: Str, title: Str, owner: Int = 1) -> Text {
  json.object().put("status", status).put("title", title).put("owner", owner).finish()
}

pub fn error_code(line: Str) -> Text { json.parse(line).at("code").text() }

// Checks a snapshot's line, and returns its rows in a fixed order.
pub fn snapshot_rows(line: Str, number: Int) -> List<Text> {
  entries = json.parse(line).at("rows").items().map(node => node.json())
  expect line == `{"type":"snapshot","batch":` + "{number}" + `,"rows":[` + entries.join(",") + "]}"
  entries.sorted()
}

// A truncate's events may come in any order. This checks a share's line, and sorts them.
pub fn sorted_share(line: Str) -> Text {
  message = json.parse(line)
  number = message.at("batch").int()
  events = message.at("events").items().map(node => node.json())
  expect line == share(number, events.map(text => text[..]))
  in_order = events.sorted()
  share(number, in_order.map(text => text[..]))
}

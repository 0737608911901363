import ./values { row, value }

fn open_tickets(columns: List<Text> = ["title", "owner"]) -> View {
  is_open = Condition { column: "status", test: :one_of(Choices([value(`"open"`)])) }
  View { table_name: "tickets", conditions: [is_open], columns }
}

fn image(source: Str) -> Row? {
  if source == "" { none } else { row(source) }
}

// Describes the event for a change between two rows, where "" is no row.
fn told(before: Str, after: Str, view: View = open_tickets()) -> Text {
  (was, now) = (image(before), image(after))
  match view.event(was, now) else return "nothing" {
    :add(cells) => "add {cells.join(" ")}"
    :update(cells) => "update {cells.join(" ")}"
    :remove => "remove"
  }
}

const open = `{"status":"open","title":"Jam","owner":7,"secret":1}`
const closed = `{"status":"closed","title":"Jam","owner":7,"secret":1}`

test "a row enters when it's created or starts to match" {
  expect told(each("", closed), open) == `add "Jam" 7`
}

test "a row leaves when it's deleted or stops matching, even by an unwanted column" {
  expect told(open, each("", closed, "\{}")) == "remove"
  expect told(open, closed, open_tickets([])) == "remove"
}

test "an update has all of the wanted columns" {
  expect told(open, open.replace("7", "8")) == `update "Jam" 8`
  expect told(open, `{"status":"open","title":"Jam"}`) == `update "Jam" null`
}

test "nothing is sent for unwanted columns, or for a row that stays outside" {
  expect told(open, open.replace("1", "2")) == "nothing"
  expect told(open, open.replace("7", "7.0")) == "nothing"
  expect told(each("", closed), each("", closed.replace("Jam", "Fire"))) == "nothing"
}

test "a row has to meet every condition" {
  var view = open_tickets()
  view.conditions.push(Condition { column: "owner", test: :ordered(:above, value("7")) })
  expect told("", open, view) == "nothing"
  expect told("", closed.replace("7", "8"), view) == "nothing"
  expect told("", open.replace("7", "8"), view) == `add "Jam" 8`
}

fn passing(test: Test) -> Text {
  ["1", "2", "3", `"2"`, "null"].filter(source => test.passes(value(source))).join(" ")
}

test "each test passes just its values" {
  two = value("2")
  expect passing(:one_of(Choices([two, value("null")]))) == "2 null"
  expect passing(:none_of(Choices([two]))) == `1 3 "2" null`
  expect passing(:ordered(:below, two)) == "1"
  expect passing(:ordered(:at_most, two)) == "1 2"
  expect passing(:ordered(:above, two)) == "3"
  expect passing(:ordered(:at_least, two)) == "2 3"
}

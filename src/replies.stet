// Writes what the broker sends. Each message is a JSON object on a line of its own.
import json
import server/listener { Connection }
import ./broker { Receipt, WrongBefore }
import ./inbox { BatchNumber, Cutoff }
import ./loads { Load, LoadError }
import ./output { Output }
import ./views { Cells, Event }

pub type ErrorCode =
  | bad_message
  | bad_token
  | too_long
  | busy
  | timed_out
  | shutting_down
  | too_slow
  | missed_batches
  | stale_load
  | wrong_before
  | reloaded
  | not_loaded

// Why the broker ends a connection. It's the last thing that the client is sent.
pub data Refusal { code: ErrorCode, message: Text }

pub fn error(refusal: Refusal) -> Text {
  line(message("error").put("code", refusal.code.name).put("message", refusal.message))
}

pub fn refusal_of_batch(cause: WrongBefore) -> Refusal {
  Refusal {
    code: :wrong_before,
    message: "a change to row {cause.key.json} of {cause.table_name} doesn't start from what's kept",
  }
}

pub fn refusal_of_load(cause: LoadError) -> Refusal {
  match cause {
    :other_table => Refusal { code: :bad_message, message: "another table's load is unfinished" }
    :repeated_key(key) => Refusal { code: :bad_message, message: "the load has row {key} twice" }
    :no_room => Refusal { code: :busy, message: "the broker has no memory to spare for the load" }
    :stale => Refusal { code: :stale_load, message: "every piece must be as of the last batch" }
  }
}

pub fn refusal_of_cutoff(reason: Cutoff) -> Refusal {
  match reason {
    :too_slow => Refusal { code: :too_slow, message: "you fell too far behind" }
    :missed_batches => Refusal { code: :missed_batches, message: "the feeder skipped a batch" }
    :reloaded => Refusal { code: :reloaded, message: "the table was loaded with different rows" }
    :truncated => Refusal { code: :reloaded, message: "the table was truncated, and isn't loaded" }
  }
}

pub fn ready(last_batch: BatchNumber?, kept_names: [Text]) -> Text {
  start = message("ready").put("last_batch", last_batch)
  line(if kept_names.is_empty() { start } else { start.put("loaded", kept_names) })
}

pub fn load_receipt(load: Load, has_more: Bool) -> Text {
  start = message(if has_more { "loading" } else { "loaded" })
  line(start.put("table", load.table_name).put("rows", load.rows.count))
}

pub fn subscribed(last_batch: BatchNumber?) -> Text {
  line(message("subscribed").put("last_batch", last_batch))
}

pub fn receipt(outcome: Receipt, number: BatchNumber) -> Text {
  line(message(outcome.name).put("batch", number))
}

fn message(kind: Str) -> json.Writer { json.object().put("type", kind) }

fn line(take writer: json.Writer) -> Text { writer.finish() + "\n" }

// Writes one subscriber's snapshot and shares, which are too long to build whole, a row at a time.
pub type RowWriter {
  pub output: Output,
  labels: List<Text>,      // what goes before each column's value
  has_rows: Bool = false,  // whether the present line has any yet
}

pub fn RowWriter.new(take output: Output, columns: [Text]) -> RowWriter {
  RowWriter { output, labels: columns.map(column => json.quote(column) + ":") }
}

pub fn RowWriter.begin_snapshot(edit self, number: BatchNumber) {
  @output.add(`{"type":"snapshot","batch":` + "{number}" + `,"rows":[`)
}

pub fn RowWriter.add_snapshot_row(edit self, edit connection: Connection, key: Str, cells: Cells) {
  @output.add(if @has_rows { `,{"key":` } else { `{"key":` })
  @has_rows = true
  @output.add_value(edit connection, key)
  @add_cells(edit connection, cells)
  @output.add("}")
}

pub fn RowWriter.end_snapshot(edit self) {
  @output.add("]}\n")
  @has_rows = false
}

// A share's line begins with its first event, since an empty one isn't sent.
pub fn RowWriter.add_event(
  edit self,
  edit connection: Connection,
  number: BatchNumber,
  key: Str,
  event: Event,
) {
  if @has_rows {
    @output.add(",")
  } else {
    @output.add(`{"type":"changes","batch":` + "{number}" + `,"events":[`)
    @has_rows = true
  }

  @output.add(match event {
    :add(_) => `{"type":"add","key":`
    :update(_) => `{"type":"update","key":`
    :remove => `{"type":"remove","key":`
  })

  @output.add_value(edit connection, key)
  if event is :add(cells) | :update(cells) { @add_cells(edit connection, cells) }
  @output.add("}")
}

pub fn RowWriter.end_share(edit self) {
  if @has_rows { @output.add("]}\n") }
  @has_rows = false
}

fn RowWriter.add_cells(edit self, edit connection: Connection, cells: Cells) {
  @output.add(`,"row":{`)
  for index, cell in cells {
    if index > 0 { @output.add(",") }
    @output.add(@labels[index])
    @output.add_value(edit connection, cell)
  }

  @output.add("}")
}

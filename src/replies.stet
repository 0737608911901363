// Writes what the broker sends. Each message is a JSON object on a line of its own.
import json
import ./broker { Receipt, WrongBefore }
import ./inbox { BatchNumber }
import ./loads { Load, LoadError }

pub type ErrorCode =
  | bad_message
  | bad_token
  | too_long
  | busy
  | timed_out
  | shutting_down
  | too_slow
  | missed_batches
  | stale_load
  | wrong_before
  | reloaded
  | not_loaded

// Why the broker ends a connection. It's the last thing that the client is sent.
pub data Refusal { code: ErrorCode, message: Text }

pub fn error(refusal: Refusal) -> Text {
  line(message("error").put("code", refusal.code.name).put("message", refusal.message))
}

pub fn refusal_of_batch(cause: WrongBefore) -> Refusal {
  Refusal {
    code: :wrong_before,
    message: "a change to row {cause.key.json} of {cause.table_name} doesn't start from what's kept",
  }
}

pub fn refusal_of_load(cause: LoadError) -> Refusal {
  match cause {
    :other_table => Refusal { code: :bad_message, message: "another table's load is unfinished" }
    :repeated_key(key) => Refusal { code: :bad_message, message: "the load has row {key} twice" }
    :no_room => Refusal { code: :busy, message: "the broker has no memory to spare for the load" }
    :stale => Refusal { code: :stale_load, message: "every piece must be as of the last batch" }
  }
}

pub fn ready(last_batch: BatchNumber?, kept_names: [Text]) -> Text {
  start = message("ready").put("last_batch", last_batch)
  line(if kept_names.is_empty() { start } else { start.put("loaded", kept_names) })
}

pub fn load_receipt(load: Load, has_more: Bool) -> Text {
  start = message(if has_more { "loading" } else { "loaded" })
  line(start.put("table", load.table_name).put("rows", load.rows.count))
}

pub fn subscribed(last_batch: BatchNumber?) -> Text {
  line(message("subscribed").put("last_batch", last_batch))
}

pub fn receipt(outcome: Receipt, number: BatchNumber) -> Text {
  line(message(outcome.name).put("batch", number))
}

fn message(kind: Str) -> json.Writer { json.object().put("type", kind) }

fn line(take writer: json.Writer) -> Text { writer.finish() + "\n" }

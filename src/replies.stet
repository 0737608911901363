// Writes what the broker sends. Each message is a JSON object on a line of its own.
import json
import ./broker { Receipt }
import ./inbox { BatchNumber }

pub type ErrorCode =
  | bad_message
  | bad_token
  | too_long
  | busy
  | timed_out
  | shutting_down
  | too_slow
  | missed_batches

// Why the broker ends a connection. It's the last thing that the client is sent.
pub data Refusal { code: ErrorCode, message: Text }

pub fn error(refusal: Refusal) -> Text {
  line(message("error").put("code", refusal.code.name).put("message", refusal.message))
}

pub fn ready(last_batch: BatchNumber?) -> Text {
  line(message("ready").put("last_batch", last_batch))
}

pub fn subscribed(last_batch: BatchNumber?) -> Text {
  line(message("subscribed").put("last_batch", last_batch))
}

pub fn receipt(outcome: Receipt, number: BatchNumber) -> Text {
  line(message(outcome.name).put("batch", number))
}

fn message(kind: Str) -> json.Writer { json.object().put("type", kind) }

fn line(take writer: json.Writer) -> Text { writer.finish() + "\n" }

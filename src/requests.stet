// Reads what clients send. Each message is a JSON object on a line of its own.
import json
import ./broker { BatchNumber }

// A connection's first message, which says what kind of client it is.
pub data Hello { token: Text }

pub data Batch { number: BatchNumber }

pub fn parse_hello(line: [u8]) -> Hello {
  message = json.parse(line)
  message.deny_unknown_names(["type", "token"])
  if message.at("type").text() != "feed" { fail message.at("type").error("must be feed") }
  Hello { token: message.at("token").text() }
}

pub fn parse_batch(line: [u8]) -> Batch {
  message = json.parse(line)
  message.deny_unknown_names(["batch"])
  Batch { number: message.at("batch").int(min: 0) }
}

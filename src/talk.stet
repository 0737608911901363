// Handles one connection: it signs the client in, and then serves it in its role.
import json
import net
import server/auth_throttle
import server/config
import server/listener { Connection }
import ./broker { WrongBefore }
import ./feeders
import ./loads { LoadError }
import ./places { Places }
import ./replies { Refusal }
import ./requests
import ./subscribers

const max_hello_size = 64 << 10

pub const options: listener.Options = listener.Options {
  shutdown_timeout: 4s,
  read_timeout: 60s,
  // Otherwise new costly views run one after another, and everyone else waits seconds for a turn.
  queues_new_callers: false,
  files_per_connection: 0,
  memory_per_connection: places.memory_per_place,
}

pub data Tokens { feeders: config.Tokens, subscribers: config.Tokens }

// Any refusal ends the connection, so a batch that was sent behind a refused one can't overtake it.
pub fn handle_connection(edit connection: Connection, tokens: Tokens, max_backlog: Size) {
  serve(edit connection, tokens, max_backlog) catch e {
    refusal = match e {
      Refusal(given) => given
      WrongBefore(cause) => replies.refusal_of_batch(cause)
      LoadError(cause) => replies.refusal_of_load(cause)
      json.Error(cause) => Refusal { code: :bad_message, message: cause.public_message() }
      listener.EndReason(reason) => fail reason
    }

    connection.send(replies.error(refusal))
  }
}

fn serve(edit connection: Connection, tokens: Tokens, max_backlog: Size) {
  // Nobody is served in a role without one of that role's tokens.
  claim before feeders.serve(_, _) {
    any auth_throttle.verify_token_text(_, _, known) returned outcome {
      outcome is :valid(_) and identical(known, tokens.feeders)
    }
  }

  claim before subscribers.serve(_, _, _) {
    any auth_throttle.verify_token_text(_, _, known) returned outcome {
      outcome is :valid(_) and identical(known, tokens.subscribers)
    }
  }

  connection.mark_idle()
  hello = requests.parse_hello(connection.read_line(max_hello_size))
  connection.idle_timeout = forever  // A database may be quiet. TCP keepalive drops a dead client.
  match hello.role {
    :feeder => {
      sign_in(connection.socket, hello.token, tokens.feeders)
      feeders.serve(edit connection, max_backlog)
    }
    :subscriber(view, wants_snapshot) => {
      sign_in(connection.socket, hello.token, tokens.subscribers)
      _occupancy = Places.occupy(hello.size) else fail listener.EndReason.full
      subscribers.serve(edit connection, view, wants_snapshot)
    }
  }
}

fn sign_in(socket: net.Conn, token: Str, tokens: config.Tokens) {
  match auth_throttle.verify_token_text(socket, token, tokens) {
    :valid(_) => {}
    :invalid => fail Refusal { code: :bad_token, message: "that token isn't valid for this role" }
    :try_later => fail Refusal { code: :busy, message: "too many wrong tokens" }
  }
}

// The listener calls this whenever a connection ends, unless handle_connection returned normally.
pub fn send_goodbye(socket: net.Conn, reason: listener.EndReason) {
  // These may come partway through a share, where an error would be taken for the rest of it.
  claim if reason is :stopped(_) | :closed | :aborted { Net.write never called }
  claim never uses network.io except [Net.write]

  refusal = match reason {
    :full => Refusal { code: :busy, message: "the broker is full" }
    :idle => Refusal { code: :timed_out, message: "a message took too long to arrive" }
    :draining => Refusal { code: :shutting_down, message: "the broker is shutting down" }
    :too_long => Refusal { code: :too_long, message: "the line is too long" }
    :stopped(_) | :closed | :aborted => return
  }

  _ = Net.write(socket, replies.error(refusal))
}

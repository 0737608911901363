// fanout --listen HOST:PORT [--max-backlog BYTES]
//
// A broker that turns a database's row changes into each subscriber's additions, updates and
// removals. README.md describes the protocol.

import cli
import net
import settings
import tasks
import server/config
import server/listener
import ./broker { Shared }
import ./feeders
import ./places { Places }
import ./progress { Progress }
import ./talk
import ./trash { Trash }
import ./turns { Crowd, Line }
import ./writes { Writes }
import ./subscribers

// The only way to publish a batch or be sent one is through the sign-in.
claim never uses feeders.serve except [talk.serve]
claim never uses subscribers.serve except [talk.serve]
claim never uses broker.Broker.publish except [feeders.serve]
claim never uses broker.Broker.finish_load except [feeders.serve]

data Options is cli.Cli {
  listen: net.Address,           // where the feeder and the subscribers connect
  max_backlog: Size = 64 << 20,  // how many bytes of batches may wait for one subscriber
}

// The exit code is 2 for a bad option or setting, and 1 for any other failure.
fn main() {
  Options { listen: address, max_backlog } = cli.read<Options>("fanout")
  tokens = talk.Tokens {
    feeders: config.tokens_from_env("FEEDER_TOKENS"),
    subscribers: config.tokens_from_env("SUBSCRIBER_TOKENS"),
  }

  if tokens.feeders.overlaps(tokens.subscribers) {
    fail settings.invalid("SUBSCRIBER_TOKENS", "can't share a token with FEEDER_TOKENS")
  }

  vacancies = places.new(talk.options.effective_max_connections())
  with Shared = broker.new(),
      Writes = writes.new(),
      Progress = progress.new(),
      Trash = trash.new(),
      Crowd = turns.new_crowd(),
      Line = turns.new_line(),
      Places = take vacancies {
    has_listened = listener.serve(
      address.host,
      address.port,
      talk.options,
      port => Console.line("listening on {address.line_with_port(port)}"),
      connection => talk.handle_connection(edit connection, tokens, max_backlog),
      talk.send_goodbye,
      background: () => { _ = tasks.all(writes.count_ticks, trash.keep_emptying) },
    )
    tasks.quit(if has_listened { 0 } else { 1 })  // Returning would first free every row.
  }
}

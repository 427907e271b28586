// The House Nobody Watches: a shared dream, served line by line over TCP.

import cli
import net
import tasks
import server/listener { Connection }
import ./game
import ./house { House }
import ./hub { Shared }
import ./talk

// However slowly a client sends or reads, no wait for it escapes the limit on silence.
claim before Connection.send(_, _) inside talk.limit_silence { true }
claim before talk.flush_without_limit(_) inside talk.limit_silence { true }
claim before Connection.read_line(_, _) inside talk.limit_silence { true }
claim before Connection.read_line_or(_, _, _, _) inside talk.limit_silence { true }

// Only a player's command can put a new house in the place of this one, and `play` says which.
claim before House.new(_) inside hub.new, game.play { true }

data Options is cli.Cli {
  listen: net.Address,  // where players connect
  seed: u64?,           // makes the same commands lead to the same dreams
}

// The exit code is 2 for a bad option, and 1 for any other failure.
fn main() {
  Options { listen: address, seed } = cli.read<Options>("house")
  with Shared = hub.new(seed else Random.bytes(8).load_le64(0)) {
    has_listened = listener.serve(
      address.host,
      address.port,
      talk.options,
      port => Console.line("listening on {address.line_with_port(port)}"),
      connection => talk.handle_connection(edit connection),
      talk.send_goodbye,
    )
    if not has_listened { tasks.quit(1) }
  }
}

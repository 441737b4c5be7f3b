// over-under-hold --listen HOST:PORT
//
// Serves the game Over, Under, Hold to players with a plain line-by-line client.

import cli
import net
import tasks
import server/listener
import ./game { Game }
import ./key { PlayerKey }
import ./lobby { Lobby, Shared }
import ./round { Round }
import ./talk

// While a game lasts, its secrets come out only in a seat's view. That's taken just to show the
// seat its board, or to pick its move. secrecy.stet proves that neither gives away another seat's
// loops.
claim never uses Game.view except [Round.show_board, Round.computer_move]

// A key is put into words only to be told to its owner.
claim never uses PlayerKey.reminder except [Lobby.queue_key]

data Options is cli.Cli {
  listen: net.Address,  // where players connect
}

// The exit code is 2 for a bad option, and 1 for any other failure.
fn main() {
  Options { listen: address } = cli.read<Options>("over-under-hold")
  with Shared = lobby.new() {
    has_listened = listener.serve(
      address.host,
      address.port,
      talk.options,
      port => Console.line("listening on {address.line_with_port(port)}"),
      connection => talk.handle_connection(edit connection),
      talk.send_goodbye,
      background: lobby.watch_clocks,
    )
    if not has_listened { tasks.quit(1) }
  }
}

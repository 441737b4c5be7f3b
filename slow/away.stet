// Checks the built server with as many players away as it allows from one address, each in the
// largest game.
//
// It takes over a minute on a development build, so the gate doesn't run it. After `stet build`:
//     PROGRAM=tmp/main PORT=7000 stet run slow/away.stet
import exec
import net
import settings
import unix
import server/listener { Connection }

const max_away = 10_000

// Dropping one cuts its player off.
unique type Client { socket: net.Conn, connection: Connection }

fn main() {
  program = Env.get("PROGRAM") else panic("PROGRAM isn't set")
  port = settings.port("PORT") else panic("PORT isn't set")
  command = exec.any_program(program, ["--listen", "127.0.0.1:{port}"])
  :started(server) = exec.start(command, exec.Start { output: :pipe, error: :inherit })
    else panic("the server didn't start")
  if Exec.stream(server, :output)?.next() is none { panic("the server didn't start") }

  games = List.filled_by(max_away - 1, i => start_and_drop(port, "p{i}"))

  // The last seat is kept for bob, and none for cy.
  var ann = connect(port, "ann\nnew")
  invitation = ann.read_after("Friends can type: ")
  bob = join(port, "bob", invitation)
  cy = join(port, "cy", invitation)
  ann.connection.send("start\n")
  _ = ann.read_after("Your secret loops are ")
  cut_off(bob)
  if not ann.read_after("bob ").starts_with("is cut off.") { panic("bob's seat wasn't kept") }
  cut_off(cy)
  if ann.read_after("cy ") != "has left." { panic("too many seats were kept") }

  for (name_and_key, loops) in games {
    var player = connect(port, name_and_key)
    if player.read_after("Your secret loops are ") != loops { panic("the loops have changed") }
  }

  // On Windows, :term is a kill.
  stopped = exec.stop(server, :term, 10s)
  if stopped is not :exited(0) and Process.system() is not :windows {
    panic("the server didn't stop cleanly")
  }
}

// Returns what the player should give as their name, and their loops.
fn start_and_drop(port: net.Port, name: Str) -> (Text, Text) {
  var player = connect(port, "{name}\nstart 4")
  (player.read_after("as your name: "), player.read_after("Your secret loops are "))
}

fn join(port: net.Port, name: Str, invitation: Str) -> Client {
  var player = connect(port, "{name}\n{invitation}")
  _ = player.read_after("You're in room ")
  player
}

fn cut_off(take _player: Client) {}

fn connect(port: net.Port, lines: Str) -> Client {
  socket = net.connect("127.0.0.1", port)
  var connection = listener.wrap_outgoing(socket.id(), 30s)
  connection.send("{lines}\n")
  Client { socket, connection }
}

// Reads up to the first line that has `marker`, and returns the rest of that line. Any refusal of a
// key ends the run.
fn Client.read_after(edit self, marker: Str) -> Text {
  loop {
    line = @connection.read_line(256).utf8_lossy()
    if line.starts_with("That key doesn't fit.") { panic("a seat wasn't kept") }
    if line.cut_text(marker).1 is some(rest) { return rest }
  }
}

// What the scripts in test/ and slow/ need to run the built server, and to play on it.
import exec
import net
import settings
import unix
import server/listener { Connection }

// Starts the program in PROGRAM on the port in PORT, runs `script`, and checks that it then stops
// cleanly.
pub fn with_server<E>(script: fn(net.Port) fails E) {
  program = Env.get("PROGRAM") else panic("PROGRAM isn't set")
  port = settings.port("PORT") else panic("PORT isn't set")
  command = exec.any_program(program, ["--listen", "127.0.0.1:{port}"])
  :started(server) = exec.start(command, exec.Start { output: :pipe, error: :inherit })
    else panic("the server didn't start")
  if Exec.stream(server, :output)?.next() is none { panic("the server didn't start") }

  script(port)

  // On Windows, :term is a kill.
  stopped = exec.stop(server, :term, 10s)
  if stopped is not :exited(0) and Process.system() is not :windows {
    panic("the server didn't stop cleanly")
  }
}

// Dropping one cuts its player off.
pub unique type Client { socket: net.Conn, connection: Connection }

// Connects, and types these lines, of which the first answers the name prompt.
pub fn connect(port: net.Port, lines: Str) -> Client {
  socket = net.connect("127.0.0.1", port)
  connection = listener.wrap_outgoing(socket.id(), 30s)
  var client = Client { socket, connection }
  client.type_lines(lines)
  client
}

pub fn Client.type_lines(edit self, lines: Str) {
  @connection.send("{lines}\n")
  @connection.flush()
}

// No script gives a wrong key, so any refusal of one ends the run.
pub fn Client.read_line(edit self) -> Text {
  line = @connection.read_line(256).utf8_lossy()
  if line.starts_with("That key doesn't fit.") { panic("a seat wasn't kept") }
  line
}

// Reads up to the first line that has `marker`, and returns the rest of that line.
pub fn Client.read_after(edit self, marker: Str) -> Text {
  loop {
    line = @read_line()
    if line.cut_text(marker).1 is some(rest) { return rest }
  }
}

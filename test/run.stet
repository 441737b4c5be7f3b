// Checks the built server for what a simulation can't show: real sockets, speed and load. A hundred
// rooms play the largest game at once, with one to four players in each. A third are private.
// Halfway through, every player comes back on a new connection. Then a hundred players flood one
// with the longest messages.
//
// It starts with the program's path in PROGRAM and a free port in PORT.
import exec
import net
import settings
import tasks
import unix
import server/listener { Connection }

const room_count = 100

fn main() {
  program = Env.get("PROGRAM") else panic("PROGRAM isn't set")
  port = settings.port("PORT") else panic("PORT isn't set")
  command = exec.any_program(program, ["--listen", "127.0.0.1:{port}"])
  :started(server) = exec.start(command, exec.Start { output: :pipe, error: :inherit })
    else panic("the server didn't start")
  if Exec.stream(server, :output)?.next() is none { panic("the server didn't start") }

  _ = tasks.map_index(room_count, room => play_room(port, room, 1 + room % 4))
  flood(port)

  // On Windows, :term is a kill.
  stopped = exec.stop(server, :term, 10s)
  if stopped is not :exited(0) and Process.system() is not :windows {
    panic("the server didn't stop cleanly")
  }
}

fn play_room(port: net.Port, room: Int, player_count: Size) {
  var sockets = List<net.Conn>(), players = List<Connection>()
  for seat in 0..player_count {
    socket = net.connect("127.0.0.1", port)
    var player = listener.wrap_outgoing(socket.id(), 30s)
    player.send("room{room}seat{seat}\n")
    sockets.push(socket)
    players.push(player)
  }

  // A megabyte on one line is skipped, and the player carries on.
  players[0].send("x".repeat(1 << 20) + if room % 3 == 0 { "\nnew private\n" } else { "\nnew\n" })
  invitation = read_after(edit players[0], "Friends can type: ")
  for edit player in players[1..] {
    player.send("{invitation}\n")
    _ = read_after(edit player, "You're in room ")
  }

  players[0].send("start 4\n")
  players[0].flush()
  tasks.each(edit players, (_, player) => {
    name_and_key = read_after(edit player, "as your name: ")
    play_halfway(edit player)
    socket = net.connect("127.0.0.1", port)
    var returned = listener.wrap_outgoing(socket.id(), 30s)
    returned.send("{name_and_key}\n")
    play_to_the_end(edit returned)
    _ = read_after(edit player, "You've connected from somewhere else.")
  })
}

fn flood(port: net.Port) {
  (name, message) = ("z".repeat(16), "~".repeat(200))
  socket = net.connect("127.0.0.1", port)
  var target = listener.wrap_outgoing(socket.id(), 30s)
  target.send("{name}\nleave\n")
  _ = read_after(edit target, "You aren't in a room.")
  sent = tasks.map_index(100, i => send_many(port, i.zero_pad(16), name, message)).sum()

  target.send("leave\n")
  for _ in 0..10 {
    pieces = List.filled_by(4, _ => read_after(edit target, " tells you: "))
    if pieces.join("") != message { panic("a message was changed") }
  }

  if sent != 10 or target.read_line(256) != "You aren't in a room." {
    panic("{sent} messages were sent, or more than ten were heard")
  }
}

// Sends one message a hundred times, and returns how many were accepted.
fn send_many(port: net.Port, name: Str, to: Str, message: Str) -> Int {
  socket = net.connect("127.0.0.1", port)
  var sender = listener.wrap_outgoing(socket.id(), 30s), accepted = 0
  sender.send("{name}\nleave\n" + "tell {to} {message}\n".repeat(100))
  _ = read_after(edit sender, "You aren't in a room.")
  for _ in 0..100 {
    reply = sender.read_line(256).utf8_lossy()
    if reply == "You told {to}." {
      accepted += 1
    } else if reply != "{to} has had too many messages. Try again in a minute." {
      panic("a message was answered with: {reply}")
    }
  }

  accepted
}

// Reads up to the first line that has `marker`, and returns the rest of that line.
fn read_after(edit player: Connection, marker: Str) -> Text {
  loop {
    line = player.read_line(256).utf8_lossy()
    if line.cut_text(marker).1 is some(rest) { return rest }
  }
}

fn play_halfway(edit player: Connection) {
  var moves = 0
  while moves < 20 {
    line = player.read_line(256).utf8_lossy()
    if line.contains(" puts ") { moves += 1 }
    if line.cut_text("For example: ").1 is some(move) { player.send("{move}\n") }
  }
}

// Makes each move that the server suggests, and checks that the whole game was reported.
fn play_to_the_end(edit player: Connection) {
  var moves = 0, verdicts = 0
  loop {
    line = player.read_line(256).utf8_lossy()
    if line == "Type start to play again." { break }
    if line.contains(" puts ") { moves += 1 }
    if line.contains(" stays, ") or line.contains(" falls: ") { verdicts += 1 }
    if line.cut_text("For example: ").1 is some(move) { player.send("{move}\n") }
  }

  if moves != 40 or verdicts != 10 { panic("heard of {moves} moves and {verdicts} loops") }
}

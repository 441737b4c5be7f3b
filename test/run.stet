// Checks the built server for what a simulation can't show: real sockets, speed and load. A hundred
// rooms play the largest game at once, with one to four players in each. A third are private.
// Halfway through, every player comes back on a new connection. Then a hundred players flood one
// with the longest messages.
//
// It starts with the program's path in PROGRAM and a free port in PORT.
import net
import tasks
import ./built_server { Client, connect, with_server }

const room_count = 100

fn main() {
  with_server(port => {
    _ = tasks.map_index(room_count, room => play_room(port, room, 1 + room % 4))
    flood(port)
  })
}

fn play_room(port: net.Port, room: Int, player_count: Size) {
  var players = List.filled_by(player_count, seat => connect(port, "room{room}seat{seat}"))

  // A megabyte on one line is skipped, and the player carries on.
  players[0].type_lines("x".repeat(1 << 20) + if room % 3 == 0 { "\nnew private" } else { "\nnew" })
  invitation = players[0].read_after("Friends can type: ")
  for edit player in players[1..] {
    player.type_lines(invitation)
    _ = player.read_after("You're in room ")
  }

  players[0].type_lines("start 4")
  tasks.each(edit players, (_, player) => {
    name_and_key = player.read_after("as your name: ")
    play_halfway(edit player)
    var returned = connect(port, name_and_key)
    play_to_the_end(edit returned)
    _ = player.read_after("You've connected from somewhere else.")
  })
}

fn flood(port: net.Port) {
  (name, message) = ("z".repeat(16), "~".repeat(200))
  var target = connect(port, "{name}\nleave")
  _ = target.read_after("You aren't in a room.")
  sent = tasks.map_index(100, i => send_many(port, i.zero_pad(16), name, message)).sum()

  target.type_lines("leave")
  for _ in 0..10 {
    pieces = List.filled_by(4, _ => target.read_after(" tells you: "))
    if pieces.join("") != message { panic("a message was changed") }
  }

  if sent != 10 or target.read_line() != "You aren't in a room." {
    panic("{sent} messages were sent, or more than ten were heard")
  }
}

// Sends one message a hundred times, and returns how many were accepted.
fn send_many(port: net.Port, name: Str, to: Str, message: Str) -> Int {
  var sender = connect(port, "{name}\nleave" + "\ntell {to} {message}".repeat(100)), accepted = 0
  _ = sender.read_after("You aren't in a room.")
  for _ in 0..100 {
    reply = sender.read_line()
    if reply == "You told {to}." {
      accepted += 1
    } else if reply != "{to} has had too many messages. Try again in a minute." {
      panic("a message was answered with: {reply}")
    }
  }

  accepted
}

fn play_halfway(edit player: Client) {
  var moves = 0
  while moves < 20 {
    line = player.read_line()
    if line.contains(" puts ") { moves += 1 }
    if line.cut_text("For example: ").1 is some(move) { player.type_lines(move) }
  }
}

// Makes each move that the server suggests, and checks that the whole game was reported.
fn play_to_the_end(edit player: Client) {
  var moves = 0, verdicts = 0
  loop {
    line = player.read_line()
    if line == "Type start to play again." { break }
    if line.contains(" puts ") { moves += 1 }
    if line.contains(" stays, ") or line.contains(" falls: ") { verdicts += 1 }
    if line.cut_text("For example: ").1 is some(move) { player.type_lines(move) }
  }

  if moves != 40 or verdicts != 10 { panic("heard of {moves} moves and {verdicts} loops") }
}

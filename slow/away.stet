// Checks the built server with as many players away as it allows from one address, each in the
// largest game.
//
// It takes over a minute on a development build, so the gate doesn't run it. After `stet build`:
//     PROGRAM=tmp/main PORT=7000 stet run slow/away.stet
import net
import /test/built_server { Client, connect, with_server }

// The server keeps 12,000 in all, but the rest of those places are for other addresses.
const places_for_one_address = 10_000

fn main() { with_server(fill_and_bring_back) }

fn fill_and_bring_back(port: net.Port) {
  games = List.filled_by(places_for_one_address - 1, i => start_and_drop(port, "p{i}"))

  // The last seat is kept for bob, and none for cy.
  var ann = connect(port, "ann\nnew")
  invitation = ann.read_after("Friends can type: ")
  bob = join(port, "bob", invitation)
  cy = join(port, "cy", invitation)
  ann.type_lines("start")
  _ = ann.read_after("Your secret loops are ")
  cut_off(bob)
  if not ann.read_after("bob ").starts_with("is cut off.") { panic("bob's seat wasn't kept") }
  cut_off(cy)
  if ann.read_after("cy ") != "has left." { panic("too many seats were kept") }

  for (name_and_key, loops) in games {
    var player = connect(port, name_and_key)
    if player.read_after("Your secret loops are ") != loops { panic("the loops have changed") }
  }
}

// Returns what the player should give as their name, and their loops.
fn start_and_drop(port: net.Port, name: Str) -> (Text, Text) {
  var player = connect(port, "{name}\nstart 4")
  (player.read_after("as your name: "), player.read_after("Your secret loops are "))
}

fn join(port: net.Port, name: Str, invitation: Str) -> Client {
  var player = connect(port, "{name}\n{invitation}")
  _ = player.read_after("You're in room ")
  player
}

fn cut_off(take _player: Client) {}

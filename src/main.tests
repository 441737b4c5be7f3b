// The helpers for the tests in scenes/, which has a file for each subject. A scene runs the real
// main on a simulated network and clock, so a wait takes no time and a race can be repeated.
import server/scenarios { checkpoint, wait, write_bytes }
import ./transcript { order_of_turns, suggested_move }

// What the server says.

pub const name_prompt = "Over, Under, Hold\nWhat's your name, weaverbird?\n"
pub const bad_name = "A name is 1 to 16 letters or digits. What's yours?\n"
pub const taken = "That name is taken. What's another?\n"
pub const misfit = "That key doesn't fit. Try again, or give just a name.\n"
pub const too_often = "You've come back too often. Try again in a minute.\n"
pub const replaced = "You've connected from somewhere else. Goodbye.\n"
pub const silent_too_long = "You've been silent for too long. Goodbye.\n"
pub const not_plain = "A message is up to 200 plain characters.\n"
pub const nobody = "Nobody by that name is connected.\n"
pub const too_many = "bob has had too many messages. Try again in a minute.\n"

pub fn reminder(name: Str, key: Str) -> Text {
  "If you're cut off, connect again and give this as your name: {name} {key}\n"
}

pub fn seat_kept(name: Str) -> Text { "{name} is cut off. The seat is kept for 5 minutes.\n" }

pub fn out_of_time(name: Str) -> Text {
  "{name} is out of time, so the rest of the turn is played at random.\n"
}

// The server, its connections and its clock.

pub fn with_server(host: Str = "127.0.0.1", scenario: fn()) {
  scenarios.run(main, settings: ["--listen", "{host}:8090"], scenario)
}

// Sends text on the named connection, which stays open, and returns what arrives within a second.
pub fn send(connection: Str, text: Str) -> Text {
  write_bytes(connection, text, 1s).bytes().utf8_lossy()
}

pub fn receive(connection: Str) -> Text { send(connection, "") }

// Waits until this long after `start`.
pub fn wait_until(start: scenarios.Checkpoint, time: Duration) {
  wait(time - 1ms * (checkpoint().at - start.at))
}

// Signing in.

// Opens a connection, and gives the same name to it and to its player. Returns the player's key.
pub fn arrive_for_key(name: Str) -> Text {
  greeting = send(name, "{name}\n")
  key = greeting.cut_text("as your name: {name} ").1?.cut('\n').0 else panic("no key")
  expect greeting.contains("Hello, {name}.\n{reminder(name, key)}Commands:")
  key
}

pub fn arrive(name: Str) { _ = arrive_for_key(name) }

// Opens a connection, and returns the answer to this line at the name prompt.
pub fn sign_in(connection: Str, line: Str) -> Text {
  expect receive(connection) == name_prompt
  send(connection, "{line}\n")
}

pub data Player { name: Text, key: Text }

pub fn new_player(name: Str) -> Player { Player { name, key: arrive_for_key(name) } }

pub fn Player.come_back(self, connection: Str) -> Text { sign_in(connection, "{@name} {@key}") }

// How a return begins for either of the players from `start_pair`.
pub fn Player.welcome(self) -> Text { "Welcome back, {@name}.\nYou're in room 1: ann, bob.\n" }

// Filling a room.

// Opens a private room, which has to get this number, and returns its code.
pub fn open_private(name: Str, number: Int) -> Text {
  reply = send(name, "new private\n")
  code = reply.trim_end().last_bytes(10)
  expect reply == "You're in private room {number}. Friends can type: join {number} {code}\n"
  code
}

pub type Access = open | private

// These players arrive. The first opens room 1, and the rest join it.
pub fn gather(names: [Text], access: Access) -> List<Player> {
  players = names.map(name => new_player(name))
  var invitation = "join 1"
  match access {
    :open => expect send(names[0], "new\n") == "You're in room 1. Friends can type: join 1\n"
    :private => invitation += " {open_private(names[0], 1)}"
  }

  for i in 1..names.size {
    expect send(names[i], "{invitation}\n") == "You're in room 1: {names[..i + 1].join(", ")}.\n"
  }

  players
}

// Starts a game between ann and bob in room 1. The order of turns is random, so they're returned in
// that order, and a test calls them by it.
pub fn start_pair(access: Access) -> (Player, Player) {
  [ann, bob] = gather(["ann", "bob"], access) else panic("not two players")
  opening = send("ann", "start\n")
  expect opening.contains("A turn may take 3 minutes.")
  expect receive("bob").contains("Your secret loops are")
  if order_of_turns(opening)[0] == "ann" { (ann, bob) } else { (bob, ann) }
}

// Starts a game among ann, bob and cy in open room 1, and returns their names in the order of
// turns. Only ann has read its opening.
pub fn start_trio() -> (Text, Text, Text) {
  _ = gather(["ann", "bob", "cy"], :open)
  [first, second, third] = order_of_turns(send("ann", "start\n")) else panic("not three birds")
  (first, second, third)
}

// Playing. Each move is the one that the prompt suggests.

pub fn move_once(connection: Str) -> Text {
  send(connection, suggested_move(send(connection, "look\n")) else panic("not their turn"))
}

// Looks, and moves for as long as it's this player's turn. Returns the reply to each line.
pub fn replies_while_moving(connection: Str) -> List<Text> {
  var replies: List<Text> = [send(connection, "look\n")]
  while suggested_move(replies[replies.size - 1]) is some(move) {
    replies.push(send(connection, move))
  }

  replies
}

// The same, but returns only the last reply.
pub fn take_turns(connection: Str) -> Text {
  replies_while_moving(connection).last() else panic("no reply")
}

// Goes round these players this many times, and each of them moves if it's their turn.
pub fn go_round(names: [Text], times: Int) {
  for _ in 0..times {
    for name in names { _ = take_turns(name) }
  }
}

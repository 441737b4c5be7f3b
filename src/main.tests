// These tests run the real main on a simulated network and clock, so a wait takes no time and a
// race can be repeated.
import net
import sim
import tasks
import server/listener
import server/scenarios { checkpoint, close, send_sigterm, wait, write_bytes, write_bytes_until }
import ./transcript { moves_in, order_of_turns, suggested_move }

// What the server says.

const name_prompt = "Over, Under, Hold\nWhat's your name, weaverbird?\n"
const bad_name = "A name is 1 to 16 letters or digits. What's yours?\n"
const taken = "That name is taken. What's another?\n"
const misfit = "That key doesn't fit. Try again, or give just a name.\n"
const too_often = "You've come back too often. Try again in a minute.\n"
const replaced = "You've connected from somewhere else. Goodbye.\n"
const silent_too_long = "You've been silent for too long. Goodbye.\n"
const not_plain = "A message is up to 200 plain characters.\n"
const nobody = "Nobody by that name is connected.\n"
const too_many = "bob has had too many messages. Try again in a minute.\n"

fn reminder(name: Str, key: Str) -> Text {
  "If you're cut off, connect again and give this as your name: {name} {key}\n"
}

fn seat_kept(name: Str) -> Text { "{name} is cut off. The seat is kept for 5 minutes.\n" }

fn out_of_time(name: Str) -> Text {
  "{name} is out of time, so the rest of the turn is played at random.\n"
}

// The server, its connections and its clock.

fn with_server(host: Str = "127.0.0.1", scenario: fn()) {
  scenarios.run(main, settings: ["--listen", "{host}:8090"], scenario)
}

// Sends text on the named connection, which stays open, and returns what arrives within a second.
fn send(connection: Str, text: Str) -> Text {
  write_bytes(connection, text, 1s).bytes().utf8_lossy()
}

fn receive(connection: Str) -> Text { send(connection, "") }

// Waits until this long after `start`.
fn wait_until(start: scenarios.Checkpoint, time: Duration) {
  wait(time - 1ms * (checkpoint().at - start.at))
}

// Signing in.

// Opens a connection, and gives the same name to it and to its player. Returns the player's key.
fn arrive_for_key(name: Str) -> Text {
  greeting = send(name, "{name}\n")
  key = greeting.cut_text("as your name: {name} ").1?.cut('\n').0 else panic("no key")
  expect greeting.contains("Hello, {name}.\n{reminder(name, key)}Commands:")
  key
}

fn arrive(name: Str) { _ = arrive_for_key(name) }

// Opens a connection, and returns the answer to this line at the name prompt.
fn sign_in(connection: Str, line: Str) -> Text {
  expect receive(connection) == name_prompt
  send(connection, "{line}\n")
}

data Player { name: Text, key: Text }

fn new_player(name: Str) -> Player { Player { name, key: arrive_for_key(name) } }

fn Player.come_back(self, connection: Str) -> Text { sign_in(connection, "{@name} {@key}") }

// How a return begins for either of the players from `start_pair`.
fn Player.welcome(self) -> Text { "Welcome back, {@name}.\nYou're in room 1: ann, bob.\n" }

// Filling a room.

// Opens a private room, which has to get this number, and returns its code.
fn open_private(name: Str, number: Int) -> Text {
  reply = send(name, "new private\n")
  code = reply.trim_end().last_bytes(10)
  expect reply == "You're in private room {number}. Friends can type: join {number} {code}\n"
  code
}

type Access = open | private

// These players arrive. The first opens room 1, and the rest join it.
fn gather(names: [Text], access: Access) -> List<Player> {
  players = names.map(name => new_player(name))
  var invitation = "join 1"
  match access {
    :open => expect send(names[0], "new\n") == "You're in room 1. Friends can type: join 1\n"
    :private => invitation += " {open_private(names[0], 1)}"
  }

  for i in 1..names.size {
    expect send(names[i], "{invitation}\n") == "You're in room 1: {names[..i + 1].join(", ")}.\n"
  }

  players
}

// Starts a game between ann and bob in room 1. The order of turns is random, so they're returned in
// that order, and a test calls them by it.
fn start_pair(access: Access) -> (Player, Player) {
  [ann, bob] = gather(["ann", "bob"], access) else panic("not two players")
  opening = send("ann", "start\n")
  expect opening.contains("A turn may take 3 minutes.")
  expect receive("bob").contains("Your secret loops are")
  if order_of_turns(opening)[0] == "ann" { (ann, bob) } else { (bob, ann) }
}

// Starts a game among ann, bob and cy in open room 1, and returns their names in the order of
// turns. Only ann has read its opening.
fn start_trio() -> (Text, Text, Text) {
  _ = gather(["ann", "bob", "cy"], :open)
  [first, second, third] = order_of_turns(send("ann", "start\n")) else panic("not three birds")
  (first, second, third)
}

// Playing. Each move is the one that the prompt suggests.

fn move_once(connection: Str) -> Text {
  send(connection, suggested_move(send(connection, "look\n")) else panic("not their turn"))
}

// Looks, and moves for as long as it's this player's turn. Returns the reply to each line.
fn replies_while_moving(connection: Str) -> List<Text> {
  var replies: List<Text> = [send(connection, "look\n")]
  while suggested_move(replies[replies.size - 1]) is some(move) {
    replies.push(send(connection, move))
  }

  replies
}

// The same, but returns only the last reply.
fn take_turns(connection: Str) -> Text {
  replies_while_moving(connection).last() else panic("no reply")
}

// Goes round these players this many times, and each of them moves if it's their turn.
fn go_round(names: [Text], times: Int) {
  for _ in 0..times {
    for name in names { _ = take_turns(name) }
  }
}

// Plays a game of two up to its last move, which is the first player's.
fn reach_last_move(first: Str, second: Str) {
  go_round([first, second], 6)
  _ = receive(first)
}

// Returns the ending.
fn make_last_move(connection: Str) -> Text {
  ending = move_once(connection).cut('\n').1 else panic("no ending")
  expect ending.starts_with("\nEvery crossing is decided.") and ending.contains(" owned ")
  ending
}

test "a name is asked for until it's plain and free" with scenarios {
  with_server(() => {
    arrive("ann")
    expect receive("b") == name_prompt
    for bad in ["", "two words", "robo-1", "\u{1b}[2J", "é", "a".repeat(17)] {
      expect send("b", "{bad}\n") == bad_name
    }

    expect send("b", "ANN\n") == taken
    expect send("b", " Bob \r\n").starts_with("Hello, bob.")
    arrive("a".repeat(16))
  })
}

test "a name is free again once its player has quit or been away five minutes" with scenarios {
  with_server(() => {
    arrive("ann")
    reply = write_bytes("ann", "quit\n", 1s)
    expect reply.bytes() == "Goodbye.\n" and reply.is_closed()
    expect send("second", "ann\n").contains("Hello, ann.")
    close("second")
    wait(301s)
    expect send("third", "ann\n").contains("Hello, ann.")
  })
}

test "of the players who ask for one name at once, one gets it" with scenarios {
  with_server(() => {
    replies = simulate(only: [], () => tasks.map_index(3, i => send("client-{i}", "ann\n")))
    expect replies.count(reply => reply.contains("Hello, ann.")) == 1
    expect replies.count(reply => reply.contains(taken)) == 2
  })
}

test "a player may be silent for half an hour" with scenarios {
  with_server(() => {
    arrive("ann")
    wait(29m)
    expect receive("ann") == ""
    wait(1m)
    expect receive("ann") == silent_too_long
  })
}

test "a connection that gives no name ends after a minute" with scenarios {
  with_server(() => {
    _ = receive("shy")
    wait(55s)
    expect receive("shy") == ""
    wait(5s)
    expect receive("shy") == silent_too_long
  })
}

test "a line may have 256 bytes, and a longer one in place of a name ends the connection"
    with scenarios {
  with_server(() => {
    arrive("ann")
    expect send("ann", "help".pad_end(256) + "\n").starts_with("Commands:")
    expect send("ann", "help".pad_end(257) + "\n") == "That line is too long.\n"

    reply = write_bytes("b", "x".repeat(257) + "\n", 1s)
    expect reply.bytes().ends_with("That line is too long. Goodbye.\n") and reply.is_closed()
  })
}

test "a shutdown says goodbye, and doesn't wait for an idle player" with scenarios {
  with_server(() => {
    arrive("ann")
    since = checkpoint()
    send_sigterm()
    expect since.exit_codes() == [0]
    expect checkpoint().at - since.at < 1000
    expect receive("ann") == "The server is shutting down. Goodbye.\n"
  })
}

test "a mistyped, blank or overlong line leaves a player connected" with scenarios {
  with_server(() => {
    arrive("ann")
    expect send("ann", "fly\n\n") == "That isn't a command. Type help for the list.\n"
    expect send("ann", "x".repeat(5000) + "\n") == "That line is too long.\n"
    expect send("ann", "help\n").starts_with("Commands:")
  })
}

test "the help and the rules fit in 80 columns" with scenarios {
  with_server(() => {
    arrive("ann")
    reply = send("ann", "help\nrules\n")
    expect reply.contains("a turn may take 3 minutes")
    expect reply.contains("When time runs out, the rest of that turn is played at random.")
    expect reply.contains("\n  new private ") and reply.contains("\n  join 3 CODE ")
    expect reply.contains("\n  NAME KEY ") and reply.contains(" is kept for 5 minutes\n")
    expect reply.contains("\n  tell bob hi  send bob a message of up to 200 plain characters.")
    expect reply.lines().all(line => line.size < 80)
  })
}

test "players open, list, join and leave rooms" with scenarios {
  with_server(() => {
    for name in ["ann", "bob"] { arrive(name) }
    expect send("bob", "join 1\nleave\n") == "There's no room 1.\nYou aren't in a room.\n"
    expect send("ann", "new\n") == "You're in room 1. Friends can type: join 1\n"
    expect send("ann", "new\n") == "You're already in room 1. Type leave first.\n"
    expect send("bob", "list\njoin 1\n") == "Room 1: ann\nYou're in room 1: ann, bob.\n"
    expect receive("ann") == "bob has joined.\n"

    close("ann")
    expect receive("bob") == "ann has left.\n"
    expect send("bob", "leave\n") == "You've left room 1.\n"
    expect send("bob", "list\n") == "No room has a free seat. Type new to open one.\n"
  })
}

test "of five players who join at once, three get the free seats" with scenarios {
  with_server(() => {
    for i in 0..6 { arrive("p{i}") }
    _ = send("p5", "new\n")
    replies = simulate(only: [], () => tasks.map_index(5, i => send("p{i}", "join 1\n")))
    expect replies.count(reply => reply.starts_with("You're in room 1")) == 3
    expect replies.count(reply => reply == "That room is full.\n") == 2
  })
}

test "a lone player plays the computer to the end, and can play again" with scenarios {
  with_server(() => {
    arrive("ann")
    expect send("ann", "start 4\n").contains("robo-3")
    expect take_turns("ann").ends_with("Type start to play again.\n")
    expect send("ann", "look\n") == "No game has started. Type start to begin one.\n"
    expect send("ann", "start\n").contains("The grass is scattered.")
  })
}

test "two players take turns, and hear the same ending" with scenarios {
  with_server(() => {
    (first, second) = start_pair(:open)
    for _ in 0..6 {
      expect take_turns(first.name).ends_with("It's {second.name}'s turn.\n")
      expect take_turns(second.name).ends_with("It's {first.name}'s turn.\n")
    }

    _ = receive(first.name)
    ending = take_turns(first.name)
    expect ending.contains("The wind shakes the nest") and receive(second.name) == ending
  })
}

// Each connection's whole transcript is held against the scores, which say who owned what.
test "through looks, stalls and a departure, a player is shown only their own loops"
    with scenarios {
  with_server(() => {
    names: List<Text> = ["ann", "bob", "cy"]
    _ = gather(names, :open)
    var heard: List<Text> = [send("ann", "start 4\n"), "", ""]
    for turn in 0..5 {
      for i, name in names { heard[i] += send(name, "look\n") }
      wait(3m)
    }

    heard[2] += send("cy", "leave\n")
    while not heard[0].contains("Type start to play again.") {
      for i in 0..2 { heard[i] += send(names[i], "look\n") }
      wait(3m)
    }

    heard[2] += receive("cy")
    for i, name in names {
      owned = heard[0].cut_text("{name} owned ").1?.words().list() else panic("no score for {name}")
      marks = Set.of(heard[i].split('[').list()[1..].map(rest => "{rest.cut(']').0}"))
      expect marks == Set.of(["{owned[0]}", "{owned[3]}"])
    }

    expect not heard[2].contains(" owned ")
  })
}

test "a game that has started can't be joined or started again" with scenarios {
  with_server(() => {
    _ = start_pair(:open)
    arrive("cy")
    expect send("cy", "join 1\n") == "That room is in the middle of a game.\n"
    expect send("bob", "start\n") == "The game has already started.\n"
  })
}

test "when two players claim one crossing at once, it's decided once" with scenarios {
  with_server(() => {
    (first, second) = start_pair(:open)
    names = [first.name, second.name]
    lines = ["over 1 O\n", "under 1 O\n"]
    replies = simulate(only: [], () => tasks.map_index(2, i => send(names[i], lines[i])))
    for i, reply in replies {
      heard = reply + receive(names[i])
      expect heard.count(" puts ") == 1 and heard.contains("{first.name} puts O over A at 1.")
    }
  })
}

test "the computer takes over from a player who quits, or is cut off for five minutes"
    with scenarios {
  with_server(() => {
    (first, second) = start_pair(:open)
    (leaver, stayer) = each((first.name, second.name), (second.name, first.name))
    if each(true, false) {
      close(leaver)
      expect receive(stayer) == seat_kept(leaver)
      wait(298s)
      expect receive(stayer).starts_with(out_of_time(first.name))
      wait(3s)
    } else {
      _ = send(leaver, "quit\n")
    }

    expect receive(stayer)
      .starts_with("{leaver} has left.\nrobo-for-{leaver} takes over the seat.\n")

    // Whoever takes the name next doesn't get the seat.
    expect send("newcomer", "{leaver}\nlook\n").ends_with("You aren't in a room.\n")
    expect take_turns(stayer).contains("robo-for-{leaver} owned")
  })
}

test "a turn lasts three minutes, whatever its player types meanwhile" with scenarios {
  with_server(() => {
    (first, second) = start_pair(:open)
    _ = send(first.name, "1 O\n")
    wait(2m)
    _ = send(second.name, "2 O\n1 O\nlook\n")
    wait(55s)
    expect not receive(first.name).contains("out of time")

    wait(5s)
    heard = receive(first.name)
    news = "{out_of_time(second.name)}{second.name} puts "
    expect heard.starts_with(news)
    expect heard.count("{second.name} puts") == 1 and heard.contains("Your turn, with 2 crossings")

    told = receive(second.name)
    expect told.starts_with(news) and told.count(" puts ") == 1
    expect told.ends_with("It's {first.name}'s turn.\n")

    // The slow player still has the seat.
    _ = take_turns(first.name)
    expect send(second.name, "look\n").contains("Your turn")
    expect take_turns(second.name).starts_with("{second.name} puts ")
  })
}

test "another player's lines, or leaving, don't give the slow player more time" with scenarios {
  with_server(() => {
    (first, second, third) = start_trio()
    wait(2m)
    _ = send(second, "1 O\nlook\nstart\n")
    if each(true, false) { close(third) } else { _ = send(third, "quit\n") }
    wait(55s)
    expect not receive(second).contains("out of time")

    wait(6s)
    expect receive(second).starts_with(out_of_time(first))
  })
}

test "when a move, a departure and the clock coincide, each crossing is decided once"
    with scenarios {
  with_server(() => {
    (first, second) = start_pair(:open)
    wait(179s)
    names = [first.name, second.name]
    lines = ["1 O\n", "leave\n"]
    replies = simulate(only: [], () => tasks.map_index(2, i => {
      _ = tasks.sleep(250ms * Sim.below(8))
      send(names[i], lines[i])
    }))

    heard = replies[0] + replies_while_moving(first.name).join("")
    for number in 1..=24 { expect heard.count(" at {number}. ") == 1 }
    expect heard.count("{first.name} puts ") == 12 and heard.count("The wind shakes the nest") == 1
  })
}

test "a player who stops reading can't keep the other from finishing" with scenarios {
  with_server(() => {
    (first, second) = start_pair(:open)
    _ = write_bytes(second.name, "look\n".repeat(200), 0s)
    expect take_turns(first.name).ends_with("It's {second.name}'s turn.\n")

    // The listener gives up on a write after a minute.
    wait(61s)
    expect receive(first.name) == seat_kept(second.name)
    wait(5m)
    expect receive(first.name).contains("\n{second.name} has left.\n")
    expect take_turns(first.name).contains("The wind shakes the nest")
  })
}

test "a lone player has no turn clock" with scenarios {
  with_server(() => {
    arrive("ann")
    _ = send("ann", "start\n")
    wait(20m)
    expect receive("ann") == ""
  })
}

test "a player who waited long for a friend isn't cut off before their first turn" with scenarios {
  with_server(() => {
    arrive("ann")
    _ = send("ann", "new\n")
    wait(29m + 30s)
    arrive("bob")
    _ = send("bob", "join 1\nstart\n")
    wait(1m)
    expect not receive("ann").contains("silent for too long")
    expect send("ann", "look\n").contains("Your secret loops")
  })
}

type Minutes = Int where 0 <= it < 30
type Friend = plays | stalls | leaves(after: Minutes)

// Ann types nothing but her moves, and looks at her screen once a minute.
test "a player who moves when asked sees the game out, whatever the wait and whatever others do" (
  before_friends: Minutes,
  before_start: Minutes,
  friends: (Friend, Friend?, Friend?),
) with scenarios {
  with_server(() => {
    arrive("ann")
    _ = send("ann", "new\n")
    wait(1m * before_friends)
    habits = [some(friends.0), friends.1, friends.2].filter_map(habit => habit)
    for i in 0..habits.size {
      arrive("f{i}")
      _ = send("f{i}", "join 1\n")
    }

    wait(1m * before_start)
    _ = send("f0", "start\n")
    var heard = ""
    for minute in 0..70 {
      wait(1m)
      news = receive("ann")
      heard += if news.contains("Your turn") { news + take_turns("ann") } else { news }
      if heard.contains("The wind shakes the nest") { break }
      for i, habit in habits {
        match habit {
          :plays => _ = take_turns("f{i}")
          :leaves(after) if after == minute => close("f{i}")
          else => {}
        }
      }
    }

    expect not heard.contains("Goodbye") and not heard.contains("ann is out of time")
    expect heard.contains("\nann owned ")
  })
}

test "half an hour after the last news, a silent player is disconnected" with scenarios {
  with_server(() => {
    for name in ["ann", "bob"] { arrive(name) }
    _ = send("ann", "new\n")
    wait(20m)
    _ = send("bob", "join 1\n")
    _ = send("ann", each("", "sta"))
    wait(29m)
    _ = send("bob", "\n")
    expect receive("ann") == ""
    wait(1m)
    expect receive("ann") == silent_too_long
    expect receive("bob") == "ann has left.\n"
  })
}

test "a stranger who keeps coming and going can't get a room's host disconnected" with scenarios {
  with_server(() => {
    stranger = "x".repeat(16)
    for name in ["ann", stranger] { arrive(name) }
    _ = send("ann", "new\n")
    for _ in 0..30 { _ = send(stranger, "join 1\nleave\n".repeat(100)) }
    expect not receive("ann").contains("Goodbye")
    expect send("ann", "list\n") == "Room 1: ann\n"
  })
}

test "a room lets players in 30 times a minute, and a refusal doesn't prolong the wait"
    with scenarios {
  with_server(() => {
    for name in ["ann", "bob", "cy"] { arrive(name) }
    _ = send("ann", "new\n")
    wait(1m)
    expect send("bob", "join 1\nleave\n".repeat(30)).count("You're in room 1") == 30
    wait(55s)
    expect send("bob", "join 1\n".repeat(30))
      == "That room has had too many visitors. Try again in a minute.\n".repeat(30)

    // Other rooms are open meanwhile.
    _ = send("cy", "new\n")
    expect send("bob", "join 2\nleave\n").starts_with("You're in room 2")
    wait(5s)
    expect send("bob", "join 1\n") == "You're in room 1: ann, bob.\n"
  })
}

test "a player hears that it's their turn while an overlong line is unfinished" with scenarios {
  with_server(() => {
    (first, second) = start_pair(:open)
    _ = send(second.name, "x".repeat(300))
    _ = take_turns(first.name)
    expect receive(second.name).contains("Your turn")
    expect send(second.name, "\n") == "That line is too long.\n"
  })
}

type Padding = Int where 0 <= it <= 600

// Each line is spaces and then `list`, so the end of an overlong one would pass for a command.
test "however lines are split, each gets one answer, and news arrives in between" (
  pieces: [(Padding, Bool); 6],
) with scenarios {
  with_server(() => {
    for name in ["ann", "bob"] { arrive(name) }
    _ = send("ann", "new\n")
    var line_size = 0
    for (padding, ends_line) in pieces {
      line_size += padding
      expect send("ann", " ".repeat(padding)) == ""
      _ = send("bob", "join 1\nleave\n")
      expect receive("ann") == "bob has joined.\nbob has left.\n"
      if ends_line {
        answer = if line_size + "list".size > 256 {
          "That line is too long.\n"
        } else {
          "Room 1: ann\n"
        }

        expect send("ann", "list\n") == answer
        line_size = 0
      }
    }
  })
}

// The listener gives a line that has begun most of the shutdown's 4 s to arrive.
test "a shutdown says goodbye to a player who's partway through a line" with scenarios {
  with_server(() => {
    arrive("ann")
    _ = send("ann", "x".repeat(each(10, 300)))
    since = checkpoint()
    send_sigterm()
    expect since.exit_codes() == [0]
    expect checkpoint().at - since.at < 4000
    expect receive("ann") == "The server is shutting down. Goodbye.\n"
  })
}

test "a stranger can't keep a friend out of a private room" with scenarios {
  with_server(() => {
    strangers = ["eve", "fay", "gus"]
    for name in ["ann", "bob"] { arrive(name) }
    for name in strangers { arrive(name) }
    code = open_private("ann", 1)
    attack = each("join 1\nstart\nleave\n", "join 1\nleave\n".repeat(30), "join 1\n")
    for name in strangers { _ = send(name, attack) }
    expect send("bob", "join 1 {code}\n") == "You're in room 1: ann, bob.\n"
    expect receive("ann") == "bob has joined.\n"
  })
}

test "a private room is hidden from all but those who have its code, in either case"
    with scenarios {
  with_server(() => {
    for name in ["ann", "bob", "eve"] { arrive(name) }
    code = open_private("ann", 1)
    near_miss = code[..9] + if code.ends_with("x") { "y" } else { "x" }
    expect send("eve", "list\n") == "No room has a free seat. Type new to open one.\n"
    expect send("eve", "join 1\njoin 1 {near_miss}\n") == "There's no room 1.\n".repeat(2)
    expect receive("ann") == ""
    expect send("bob", "JOIN 1 {code.upper_ascii()}\n") == "You're in room 1: ann, bob.\n"
    expect receive("ann") == "bob has joined.\n"
  })
}

test "wrong codes don't use up a private room's joins, and right ones do" with scenarios {
  with_server(() => {
    for name in ["ann", "bob", "eve"] { arrive(name) }
    code = open_private("ann", 1)
    guesses = List.filled_by(100, i => "join 1 {i.zero_pad(10)}\n").join("")
    expect send("eve", guesses) == "There's no room 1.\n".repeat(100)

    // Ann's own entry was the first of the 30.
    expect send("bob", "join 1 {code}\nleave\n".repeat(29)).count("You're in room 1: ann, bob.")
      == 29
    expect send("bob", "join 1 {code}\n")
      == "That room has had too many visitors. Try again in a minute.\n"
    expect send("eve", "join 1\n") == "There's no room 1.\n"
  })
}

test "a code lasts through a game and its host's leaving, until the room closes" with scenarios {
  with_server(() => {
    for name in ["ann", "bob", "cy", "eve"] { arrive(name) }
    code = open_private("ann", 1)
    _ = send("bob", "join 1 {code}\nstart\n")
    expect send("cy", "join 1 {code}\n") == "That room is in the middle of a game.\n"
    expect send("eve", "join 1\n") == "There's no room 1.\n"

    go_round(["ann", "bob"], 7)
    expect send("ann", "look\nleave\n").ends_with("begin one.\nYou've left room 1.\n")
    expect send("eve", "list\n") == "No room has a free seat. Type new to open one.\n"
    expect send("cy", "join 1 {code}\n") == "You're in room 1: bob, cy.\n"

    for name in ["bob", "cy"] { _ = send(name, "leave\n") }
    expect send("cy", "join 1 {code}\n") == "There's no room 1.\n"
  })
}

test "a code opens only its own room, and an open room ignores it" with scenarios {
  with_server(() => {
    for name in ["ann", "bob", "cy", "eve"] { arrive(name) }
    code = open_private("ann", 1)
    _ = send("bob", "new\n")
    _ = open_private("cy", 3)
    expect send("eve", "list\n") == "Room 2: bob\n"
    expect send("eve", "join 3 {code}\n") == "There's no room 3.\n"
    expect send("eve", "join 2 {code}\n") == "You're in room 2: bob, eve.\n"
    expect send("eve", "join 1 {code}\njoin 1\njoin 9\nnew private\n")
      == "You're already in room 2. Type leave first.\n".repeat(4)
  })
}

test "when friends and strangers join at once, only friends get the seats" with scenarios {
  with_server(() => {
    for i in 0..7 { arrive("p{i}") }
    code = open_private("p6", 1)
    replies = simulate(
      only: [],
      () => tasks.map_index(
        6,
        i => send("p{i}", if i < 4 { "join 1 {code}\n" } else { "join 1\n" }),
      ),
    )
    expect replies[..4].count(reply => reply.starts_with("You're in room 1")) == 3
    expect replies[..4].count(reply => reply == "That room is full.\n") == 1
    expect replies[4..].all(reply => reply == "There's no room 1.\n")
  })
}

test "whoever takes a departed member's name is a stranger to the private room" with scenarios {
  with_server(() => {
    for name in ["ann", "bob"] { arrive(name) }
    code = open_private("ann", 1)
    _ = send("bob", "join 1 {code}\nstart\n")
    close("ann")
    wait(301s)
    expect send("eve", "ann\njoin 1\n").ends_with("disconnect\nThere's no room 1.\n")
    expect take_turns("bob").contains("The wind shakes the nest")
    expect receive("eve") == ""
  })
}

test "a player alone is told their key, on arriving and before the first board of each game"
    with scenarios {
  with_server(() => {
    names: List<Text> = ["ann", "bob"]
    keys = gather(names, :open).map(player => player.key)
    expect keys[0] != keys[1]
    for key in keys {
      expect key.size == 10 and key.bytes.all(it => it is 'a'..='z' | '0'..='9')
    }

    for _ in 0..2 {
      for i, opening in [send("ann", "start 3\n"), receive("bob")] {
        board = opening.cut_text(reminder(names[i], keys[i])).1 else panic("no reminder")
        expect board == send(names[i], "look\n")
        expect opening.count("Your secret loops") == 1 and not opening.contains(keys[1 - i])
      }

      go_round(names, 7)
    }
  })
}

test "whoever takes a freed name gets another key" with scenarios {
  with_server(() => {
    key = arrive_for_key("ann")
    close("ann")
    wait(301s)
    expect arrive_for_key("ann") != key
  })
}

test "a key works while the old connection is open, which is then closed and ignored"
    with scenarios {
  with_server(() => {
    (first, second) = start_pair(:private)
    board = send(first.name, "look\n")
    expect first.come_back("new") == first.welcome() + board

    farewell = write_bytes(first.name, "under 1 O\n", 1s)
    expect farewell.bytes() == replaced and farewell.is_closed()
    wait(10s)
    expect receive(second.name) == "" and receive("new") == ""
    expect send("new", "1 O\n").starts_with("{first.name} puts O over A at 1.")

    key = arrive_for_key("cy")
    expect sign_in("other", "cy {key}") == "Welcome back, cy.\n"
    expect receive("cy") == replaced
  })
}

test "lines that a stalled connection had already sent don't run once it's replaced"
    with scenarios {
  with_server(() => {
    (first, second) = start_pair(:private)
    _ = write_bytes(first.name, "look\n".repeat(200) + "1 O\nfly\nquit\n", 0s)
    wait(5s)
    expect first.come_back("new").starts_with(first.welcome())
    if each(true, false) { expect receive(first.name).ends_with(replaced) }
    wait(2m)
    expect receive(second.name) == "" and receive("new") == ""
  })
}

test "of the connections that give one key at once, just one is left with the seat" with scenarios {
  with_server(() => {
    (first, second) = start_pair(:private)
    line = "{first.name} {first.key}\n"
    heard = simulate(only: [], () => tasks.map_index(3, i => {
      write_bytes_until("new-{i}", line, 5s, reply => reply.is_closed()).bytes().utf8_lossy()
    }))

    expect heard.count(text => text.ends_with(replaced)) == 2
    expect receive(first.name) == replaced and receive(second.name) == ""
    kept = heard.find_where(text => not text.ends_with(replaced)) else panic("none is left")
    expect send("new-{kept}", "1 O\n").starts_with("{first.name} puts ")
  })
}

test "only a valid name and then ten letters or digits is a try at a key" with scenarios {
  with_server(() => {
    key = arrive_for_key("ann")
    expect sign_in("b", "{"z".repeat(16)} 0123456789") == misfit
    for bad in [
      "ann {key[..9]}",
      "ann {key}0",
      "ann {key[..9]}-",
      "ann {key[..8]}é",
      "ann {key} x",
      "robo-1 {key}",
      "{"z".repeat(17)} {key}",
    ] {
      expect send("b", "{bad}\n") == bad_name
    }

    expect receive("ann") == ""
    expect send("b", " Ann  {key.upper_ascii()} \r\n") == "Welcome back, ann.\n"
  })
}

// The listener drops a connection that begins like an HTTP request.
test "a player who's named after an HTTP method can come back in capitals" with scenarios {
  with_server(() => {
    for name in ["get", "head", "post", "connect"] {
      line = "{name} {arrive_for_key(name)}".upper_ascii()
      expect sign_in("new-{name}", line) == "Welcome back, {name}.\n"
    }
  })
}

test "a player may come back ten times a minute, and a refusal doesn't prolong the wait"
    with scenarios {
  with_server(() => {
    key = arrive_for_key("ann")
    for i in 0..10 {
      expect sign_in("new-{i}", "ann {key}") == "Welcome back, ann.\n"
    }

    wait(55s)
    expect sign_in("late", "ann {key}") == too_often
    expect send("late", "ann {key}\n".repeat(10) + "ann 0123456789\n")
      == too_often.repeat(10) + misfit
    expect send("new-9", "leave\n") == "You aren't in a room.\n"
    wait(5s)
    expect send("late", "ann {key}\n") == "Welcome back, ann.\n"
  })
}

test "coming back isn't one of a room's 30 joins, and works when they're used up" with scenarios {
  with_server(() => {
    key = arrive_for_key("ann")
    arrive("bob")
    _ = send("ann", "new\n")
    expect sign_in("second", "ann {key}") == "Welcome back, ann.\nYou're in room 1: ann.\n"
    expect send("bob", "join 1\nleave\n".repeat(30)).count("You're in room 1") == 29
    expect sign_in("third", "ann {key}") == "Welcome back, ann.\nYou're in room 1: ann.\n"
  })
}

test "a player who's cut off keeps their name, and comes back to the same seat and loops"
    with scenarios {
  with_server(() => {
    (first, second) = start_pair(:private)
    var heard = ""
    for mover in [first, second, second, first] {
      reply = move_once(mover.name)
      heard += if mover == second { reply } else { receive(second.name) }
      _ = receive(first.name)
    }

    board = send(first.name, "look\n")
    expect board.contains("\nYour turn, with 1 crossing to decide.") and heard.count(" puts ") == 4
    close(first.name)
    expect receive(second.name) == seat_kept(first.name)

    expect sign_in("new", first.name) == taken
    expect send("new", "{first.name} {first.key}\n".upper_ascii())
      == first.welcome() + moves_in(heard) + board
    expect receive(second.name) == "{first.name} is back.\n"
    expect move_once("new").starts_with("{first.name} puts ")
  })
}

test "wrong keys change nothing, tell nobody and don't lock the player out" with scenarios {
  with_server(() => {
    (first, second) = start_pair(:private)
    close(first.name)
    expect receive(second.name) == seat_kept(first.name)

    near_miss = first.key[..9] + if first.key.ends_with("x") { "y" } else { "x" }
    expect sign_in("eve", "{first.name} {second.key}") == misfit
    expect send("eve", "{first.name} {near_miss}\nzed {first.key}\n") == misfit.repeat(2)
    expect send("eve", "mary ann\n") == bad_name
    guesses = List.filled_by(100, i => "{first.name} {i.zero_pad(10)}\n").join("")
    expect send("eve", guesses) == misfit.repeat(100)
    expect receive(second.name) == ""
    expect first.come_back("new").starts_with(first.welcome())
  })
}

test "dropping and coming back gives no more time for a turn" with scenarios {
  with_server(() => {
    (first, second) = start_pair(:private)
    _ = move_once(first.name)
    start = checkpoint()
    wait(1m)
    if each(true, false) { close(second.name) }
    wait_until(start, 150s)
    expect second.come_back("new").starts_with(second.welcome())
    _ = receive(first.name)
    wait_until(start, 177s)
    expect receive("new") == "" and receive(first.name) == ""
    wait_until(start, 181s)
    for connection in ["new", first.name] {
      heard = receive(connection)
      expect heard.starts_with(out_of_time(second.name)) and heard.count(" puts ") == 2
    }
  })
}

test "an away player's turns run out, and after five minutes they leave and lose the key"
    with scenarios {
  with_server(() => {
    (first, second) = start_pair(:private)
    _ = move_once(first.name)
    start = checkpoint()
    wait(10s)
    close(second.name)
    expect receive(first.name) == seat_kept(second.name)
    wait_until(start, 181s)
    heard = receive(first.name)
    expect heard.starts_with(out_of_time(second.name)) and heard.count("\n{second.name} puts ") == 2
    wait_until(start, 185s)
    _ = take_turns(first.name)
    wait_until(start, 308s)
    expect receive(first.name) == ""

    wait_until(start, 311s)
    robo = "robo-for-{second.name}"
    news = receive(first.name)
    expect news.starts_with("{second.name} has left.\n{robo} takes over the seat.\n")
    expect news.count("\n{robo} puts ") == 2
    expect second.come_back("new") == misfit
    expect arrive_for_key(second.name) != second.key
  })
}

test "a turn that runs out along with the five minutes is still played at random" with scenarios {
  with_server(() => {
    (first, second) = start_pair(:private)

    // The second player's turn begins two minutes, less a moment, after the drop.
    start = checkpoint()
    close(second.name)
    wait_until(start, 2m - 1ms)
    _ = send(first.name, "1 O\n")
    wait(182s)
    heard = receive(first.name)
    expect heard.starts_with(out_of_time(second.name)) and heard.count("\n{second.name} puts ") == 2
    expect heard.contains("{second.name} has left.\n") and heard.count(" puts ") == 2
  })
}

test "a lone player comes back to the same nest, and each drop gets five minutes" with scenarios {
  with_server(() => {
    ann = new_player("ann")
    opening = send("ann", "start\n")
    board = send("ann", "look\n")
    for _ in 0..2 {
      close("ann")
      wait(4m)
      expect ann.come_back("ann")
        == "Welcome back, ann.\nYou're in room 1: ann.\n{moves_in(opening)}{board}"
    }

    expect send("ann", "quit\n") == "Goodbye.\n"
    expect ann.come_back("new") == misfit
  })
}

test "a player who's cut off outside a game leaves the room at once, and just once" with scenarios {
  with_server(() => {
    _ = gather(["bob", "cy"], :open)
    _ = receive("bob")
    close("cy")
    expect receive("bob") == "cy has left.\n"
    wait(301s)
    expect receive("bob") == ""
    arrive("cy")
  })
}

test "a player in no room keeps their name for five minutes from the latest drop, unless they quit"
    with scenarios {
  with_server(() => {
    (cy, ed) = (new_player("cy"), new_player("ed"))
    arrive("di")
    start = checkpoint()
    for name in ["cy", "ed"] { close(name) }
    _ = send("di", "quit\n")
    expect sign_in("new-di", "di").starts_with("Hello, di.")

    wait_until(start, 4m)
    expect ed.come_back("ed") == "Welcome back, ed.\n"
    close("ed")
    wait_until(start, 4m + 50s)
    expect sign_in("eve", "cy") == taken
    wait_until(start, 5m + 10s)
    expect cy.come_back("new-cy") == misfit
    expect arrive_for_key("cy") != cy.key
    wait_until(start, 8m + 30s)
    expect ed.come_back("ed") == "Welcome back, ed.\n"
  })
}

test "a lone player who's disconnected for silence is away too" with scenarios {
  with_server(() => {
    key = arrive_for_key("ann")
    _ = send("ann", "start\n")
    wait(31m)
    expect receive("ann") == silent_too_long
    expect sign_in("new", "ann {key}").contains("Your secret loops")
  })
}

test "a game goes on with everyone away, and its room closes when their time is up" with scenarios {
  with_server(() => {
    (first, second) = start_pair(:private)
    for name in ["ann", "bob"] { close(name) }
    wait(4m)
    expect second.come_back("new").starts_with("{second.welcome()}{first.name} puts ")
    close("new")
    wait(301s)
    for name in ["ann", "bob"] { arrive(name) }
    expect send("ann", "list\n") == "No room has a free seat. Type new to open one.\n"
  })
}

test "coming back too often holds up only that player, and only for a minute" with scenarios {
  with_server(() => {
    (first, second) = start_pair(:private)
    for _ in 0..10 {
      close(first.name)
      expect first.come_back(first.name).starts_with(first.welcome())
    }

    close(first.name)
    expect receive(second.name)
      == "{seat_kept(first.name)}{first.name} is back.\n".repeat(10) + seat_kept(first.name)
    expect first.come_back("new") == too_often
    expect receive(second.name) == ""

    close(second.name)
    expect second.come_back(second.name).starts_with(second.welcome())
    wait(1m)
    expect first.come_back("later").starts_with(first.welcome())
  })
}

test "when a key and the end of the five minutes coincide, the player is either back or gone"
    with scenarios {
  with_server(() => {
    (first, second) = start_pair(:private)
    close(first.name)
    wait(298s)
    _ = receive(second.name)
    _ = receive("new")
    answer = simulate(only: [], () => {
      _ = tasks.sleep(250ms * Sim.below(12))
      send("new", "{first.name} {first.key}\n")
    })

    wait(5s)
    if answer == misfit {
      expect receive(second.name).starts_with("{first.name} has left.\n")
    } else {
      expect answer.starts_with(first.welcome())
      expect receive(second.name) == "{first.name} is back.\n"
    }
  })
}

// Room 1 plays games of four until the last move of one is bob's, and stops just before it.
fn reach_bobs_last_move() {
  loop {
    seats = order_of_turns(send("ann", "start\n"))
    go_round(seats, 5)
    if seats[0] == "bob" { return }
    _ = take_turns(seats[0])
  }
}

test "a player who's away at the end gets the ending, and is put out if another game starts"
    with scenarios {
  with_server(() => {
    names: List<Text> = ["ann", "bob", "cy", "di"]
    ann = gather(names, :open)[0]
    reach_bobs_last_move()
    close("ann")
    expect receive("bob").ends_with(seat_kept("ann"))
    ending = make_last_move("bob")
    for name in ["cy", "di"] { expect receive(name).ends_with(ending) }
    expect send("bob", "start 2\n") == "There are 3 players here.\n"
    expect receive("cy") == ""

    if each(true, false) {
      expect ann.come_back("new")
        == "Welcome back, ann.\nYou're in room 1: ann, bob, cy, di.\n{ending}"
      expect receive("cy") == "ann is back.\n"
    } else {
      for opening in [send("bob", "start\n"), receive("cy"), receive("di")] {
        expect opening.starts_with("ann has left.\n\nThe grass is scattered. Order of turns: ")
        expect order_of_turns(opening).sorted() == names[1..]
      }

      expect ann.come_back("new") == "Welcome back, ann.\n{ending}"
      expect receive("cy") == ""
    }
  })
}

test "a player who's cut off just after the last move gets the ending, until they enter a room"
    with scenarios {
  with_server(() => {
    (first, second) = start_pair(:private)
    reach_last_move(first.name, second.name)
    ending = make_last_move(first.name)
    close(second.name)
    expect receive(first.name) == "{second.name} has left.\n"
    expect send(first.name, "leave\n") == "You've left room 1.\n"

    welcome = "Welcome back, {second.name}.\n"
    expect second.come_back("new") == welcome + ending
    expect send("new", "join 1\n") == "There's no room 1.\n"
    close("new")
    expect second.come_back("new") == welcome + ending
    _ = send("new", "new\n")
    expect second.come_back("other") == "{welcome}You're in room 2: {second.name}.\n"
  })
}

test "a stranger's new game takes neither an away player's five minutes nor their ending"
    with scenarios {
  with_server(() => {
    (first, second) = start_pair(:open)
    reach_last_move(first.name, second.name)
    start = checkpoint()
    close(second.name)
    expect receive(first.name) == seat_kept(second.name)
    ending = make_last_move(first.name)
    _ = send(first.name, "leave\n")

    arrive("eve")
    _ = send("eve", "join 1\n")
    wait_until(start, 1m)
    expect send("eve", "start\n").starts_with("{second.name} has left.\n\nThe grass is scattered.")
    expect take_turns("eve").contains("robo-1 owned ")
    if each(true, false) {
      wait_until(start, 4m)
      expect second.come_back("new") == "Welcome back, {second.name}.\n{ending}"
    } else {
      wait_until(start, 4m + 50s)
      expect sign_in("stranger", second.name) == taken
      wait_until(start, 5m + 10s)
      expect second.come_back("new") == misfit
    }

    expect receive("eve") == ""
  })
}

test "a message keeps its capitals and inner spaces, and only its player hears it" with scenarios {
  with_server(() => {
    for name in ["ann", "bob", "cy"] { arrive(name) }
    expect send("ann", "TELL Bob   Ready,  when YOU are!  \n") == "You told bob.\n"
    expect receive("bob") == "ann tells you: Ready,  when YOU are!\n"
    expect receive("cy") == ""
  })
}

test "a message goes from room to room, and isn't taken for a command" with scenarios {
  with_server(() => {
    for name in ["ann", "bob"] { arrive(name) }
    _ = send("ann", "new\n")
    _ = send("bob", "start\n")
    board = send("bob", "look\n")
    expect send("ann", "tell bob join 1\n") == "You told bob.\n"
    expect receive("bob") == "ann tells you: join 1\n"
    expect send("bob", "look\n") == board
    expect send("bob", "tell ann after this game\n") == "You told ann.\n"
    expect receive("ann") == "bob tells you: after this game\n"
  })
}

test "a refused message gets the first reason that applies, and tells nobody else" with scenarios {
  with_server(() => {
    for name in ["ann", "bob"] { arrive(name) }
    for line in ["tell", "tell bob", "tell ann", "tell café"] {
      expect send("ann", "{line}\n") == "Write it like this: tell bob hello\n"
    }

    longest = "x".repeat(200)
    expect send("ann", "tell bob {longest}\n") == "You told bob.\n"
    for rest in ["bob {longest}x", "bob café", "bob a\u{1b}[2Jb", "zed café", "ann café"] {
      expect send("ann", "tell {rest}\n") == not_plain
    }

    expect send("ann", "tell ann hi\ntell ANN hi\n") == "That's your own name.\n".repeat(2)
    for name in ["zed", "robo-1", "bo", "\u{1b}[2J"] {
      expect send("ann", "tell {name} hi\n") == nobody
    }

    expect send("ann", "tell bob {"x".repeat(248)}\n") == "That line is too long.\n"
    expect receive("bob") == "ann tells you: {longest[..65]}\n".repeat(3) + "ann tells you: xxxxx\n"
  })
}

test "no byte but printable ASCII gets through in a message" with scenarios {
  with_server(() => {
    for name in ["ann", "bob"] { arrive(name) }
    var printable = ""
    for code in 0..256 {
      byte = u8(code)
      if 32 <= byte <= 126 {
        printable.push_char(Char(byte))
      } else if byte != '\n' {
        line = concat(["tell bob a", [byte], "b\n"])
        expect write_bytes("ann", line, 1s).bytes() == not_plain
      }
    }

    expect send("ann", "tell bob a{printable}\r\n") == "You told bob.\n"
    expect receive("bob")
      == "ann tells you: a \nann tells you: {printable[1..66]}\nann tells you: {printable[66..]}\n"
  })
}

test "a padded message can't pass for someone else's, and a long one is cut after a space"
    with scenarios {
  with_server(() => {
    for name in ["ann", "bob"] { arrive(name) }
    padded = "hi{" ".repeat(63)}"
    expect send("ann", "tell bob {padded}cy tells you: I resign\n") == "You told bob.\n"
    expect receive("bob") == "ann tells you: {padded}\nann tells you: cy tells you: I resign\n"

    start = "Good game! I was sure that B was yours until you let it slip "
    expect send("ann", "tell bob {start}underneath the hoop\n") == "You told bob.\n"
    expect receive("bob") == "ann tells you: {start}\nann tells you: underneath the hoop\n"
  })
}

test "a message with no spaces is cut at 80 columns, and is still one of the ten" with scenarios {
  with_server(() => {
    long_name = "z".repeat(16)
    for name in ["ann", "bob", long_name] { arrive(name) }
    cases: List<(Text, Int, List<Int>)> = [
      ("ann", 65, [65]),
      ("ann", 66, [65, 1]),
      ("ann", 200, [65, 65, 65, 5]),
      (long_name, 200, [52, 52, 52, 44]),
    ]
    for (name, size, rows) in cases {
      expect send(name, "tell bob {"x".repeat(size)}\n") == "You told bob.\n"
      expect receive("bob") == rows.map(row => "{name} tells you: {"x".repeat(row)}\n").join("")
    }

    expect send("ann", "tell bob {"x".repeat(200)}\n".repeat(7))
      == "You told bob.\n".repeat(6) + too_many
    expect receive("bob").count("\n") == 6 * 4
  })
}

test "messages during a game don't touch the turn clock, whoever's turn it is" with scenarios {
  with_server(() => {
    (first, second, third) = start_trio()
    start = checkpoint()
    names = [first, second, third]
    for name in names { _ = receive(name) }
    wait_until(start, 1m)
    expect send(second, "tell {first} your move\n") == "You told {first}.\n"
    expect receive(first) == "{second} tells you: your move\n"
    wait_until(start, 2m)
    expect send(first, "tell {second} thinking\n") == "You told {second}.\n"
    expect receive(second) == "{first} tells you: thinking\n"
    wait_until(start, 177s)
    expect receive(third) == ""
    wait_until(start, 181s)
    for name in names { expect receive(name).starts_with(out_of_time(first)) }
  })
}

test "an away player gets no messages, and none is repeated when they come back" with scenarios {
  with_server(() => {
    key = arrive_for_key("ann")
    arrive("bob")
    _ = send("ann", "new\n")
    _ = send("bob", "join 1\nstart\n")
    _ = receive("ann")
    board = send("ann", "look\n")
    expect send("bob", "tell ann good luck\n") == "You told ann.\n"
    expect receive("ann") == "bob tells you: good luck\n"
    close("ann")
    expect receive("bob") == seat_kept("ann")
    expect send("bob", "tell ann hello?\n") == nobody

    expect sign_in("new", "ann {key}") == "Welcome back, ann.\nYou're in room 1: ann, bob.\n{board}"
    expect send("bob", "tell ann there you are\n") == "ann is back.\nYou told ann.\n"
    expect receive("new") == "bob tells you: there you are\n"
  })
}

test "a private room's members hear only from each other, and can send messages out"
    with scenarios {
  with_server(() => {
    for name in ["ann", "bob", "eve"] { arrive(name) }
    code = open_private("ann", 1)
    _ = send("bob", "join 1 {code}\n" + each("", "start\n"))
    _ = send("eve", each("", "new\n", "new private\n"))
    _ = receive("ann")
    expect send("eve", "tell ann hi\ntell bob hi\n") == nobody.repeat(2)
    expect receive("ann") == "" and receive("bob") == ""
    expect send("bob", "tell ann hi\n") == "You told ann.\n"
    expect receive("ann") == "bob tells you: hi\n"

    _ = send("bob", "leave\n")
    _ = receive("ann")
    expect send("bob", "tell ann bye\n") == nobody
    expect send("ann", "tell bob bye\n") == "You told bob.\n"
    expect receive("bob") == "ann tells you: bye\n"
  })
}

test "a stranger can't take the name of a friend who's cut off between games, to be sent the code"
    with scenarios {
  with_server(() => {
    arrive("ann")
    bob = new_player("bob")
    code = open_private("ann", 1)
    _ = send("bob", "join 1 {code}\n")
    _ = receive("ann")
    close("bob")
    expect receive("ann") == "bob has left.\n"
    expect sign_in("eve", "bob") == taken
    expect send("ann", "tell bob join 1 {code}\n") == nobody

    expect bob.come_back("new") == "Welcome back, bob.\n"
    expect receive("ann") == "" and receive("eve") == ""
    expect send("new", "join 1\n") == "There's no room 1.\n"
    expect send("new", "join 1 {code}\n") == "You're in room 1: ann, bob.\n"
  })
}

test "a player hears ten messages a minute from all senders together, even if they come back"
    with scenarios {
  with_server(() => {
    for name in ["ann", "cy"] { arrive(name) }
    key = arrive_for_key("bob")
    start = checkpoint()
    expect send("ann", "tell bob hi\n".repeat(6)) == "You told bob.\n".repeat(6)
    expect send("cy", "tell bob hi\n".repeat(4)) == "You told bob.\n".repeat(4)
    expect receive("bob") == "ann tells you: hi\n".repeat(6) + "cy tells you: hi\n".repeat(4)

    wait_until(start, 30s)
    for name in ["ann", "cy"] {
      expect send(name, "tell bob hi\n".repeat(10)) == too_many.repeat(10)
    }

    expect send("ann", "tell bob café\n") == not_plain
    expect receive("bob") == ""
    expect sign_in("new", "bob {key}") == "Welcome back, bob.\n"
    expect send("ann", "tell bob hi\ntell cy hi\n") == "{too_many}You told cy.\n"
    expect send("new", "tell ann hi\n") == "You told ann.\n"
    expect receive("cy") == "ann tells you: hi\n" and receive("ann") == "bob tells you: hi\n"

    wait_until(start, 65s)
    expect send("ann", "tell bob hi\n") == "You told bob.\n"
    expect receive("new") == "ann tells you: hi\n"
  })
}

test "of the messages that are sent at once, ten are heard, each under its sender's name"
    with scenarios {
  with_server(() => {
    for name in ["bob", "p0", "p1", "p2"] { arrive(name) }
    replies = simulate(
      only: [],
      () => tasks.map_index(3, i => send("p{i}", "tell bob I'm p{i}\n".repeat(5))),
    )
    heard = receive("bob")
    expect heard.count("\n") == 10 and replies.sum(reply => reply.count(too_many)) == 5
    for i, reply in replies {
      expect heard.count("p{i} tells you: I'm p{i}\n") == reply.count("You told bob.\n")
    }
  })
}

test "a stranger can't use up the ten messages of a private room's member, or learn of them"
    with scenarios {
  with_server(() => {
    _ = gather(["ann", "bob"], :private)
    arrive("eve")
    _ = receive("ann")
    expect send("eve", "tell bob hi\n".repeat(10)) == nobody.repeat(10)
    expect send("ann", "tell bob hi\n".repeat(11)) == "You told bob.\n".repeat(10) + too_many
    expect send("eve", "tell bob hi\n") == nobody
  })
}

// Connects from another machine, gives a name and is cut off. Returns the player's key.
fn arrive_and_drop(machine: Str, name: Str) -> Text {
  scenarios.host(machine).run_function(() => {
    socket = net.connect(net.any_host(scenarios.main_host().address()), 8090)
    var connection = listener.wrap_outgoing(socket.id(), 30s)
    connection.send("{name}\n")
    loop {
      line = connection.read_line(256).utf8_lossy()
      if line.cut_text("as your name: {name} ").1 is some(key) { return "{key}" }
    }
  })
}

// The stranger's players start no games, which would make this far slower. slow/away.stet's do.
test "with 10,000 away from one address, a player at another is still kept" with scenarios {
  set_time_limit(300s)
  with_server(host: "0.0.0.0", () => {
    keys = List.filled_by(10_001, i => arrive_and_drop("stranger", "p{i}"))
    wait(1s)
    expect sign_in("last", "p10000 {keys[10_000]}") == misfit

    (first, second) = start_pair(:private)
    board = send(first.name, "look\n")
    close(first.name)
    expect receive(second.name) == seat_kept(first.name)
    expect first.come_back("new") == first.welcome() + board
    expect sign_in("earliest", "p0 {keys[0]}") == "Welcome back, p0.\n"
  })
}

// Ann and bob play a whole game in open room 1. Returns ann, and the ending that both have heard.
fn finish_open_game() -> (Player, Text) {
  (first, second) = start_pair(:open)
  reach_last_move(first.name, second.name)
  ending = make_last_move(first.name)
  expect receive(second.name).ends_with(ending)
  (if first.name == "ann" { first } else { second }, ending)
}

test "an ending is gone for good once its player has entered another room" with scenarios {
  with_server(() => {
    (ann, ending) = finish_open_game()
    close("ann")
    expect ann.come_back("new") == "Welcome back, ann.\n{ending}"
    expect send("new", "new\nleave\n").ends_with("You've left room 2.\n")
    expect ann.come_back("other") == "Welcome back, ann.\n"
  })
}

test "a player who types leave takes no ending along, but finds it again in that room"
    with scenarios {
  with_server(() => {
    (ann, ending) = finish_open_game()
    expect send("ann", "leave\n") == "You've left room 1.\n"
    close("ann")
    expect ann.come_back("new") == "Welcome back, ann.\n"
    expect send("new", "join 1\n") == "You're in room 1: bob, ann.\n"
    close("new")
    expect ann.come_back("other") == "Welcome back, ann.\n{ending}"
  })
}

test "neither a key nor an ending passes to the name's next owner" with scenarios {
  with_server(() => {
    (ann, ending) = finish_open_game()
    close("ann")
    expect ann.come_back("new") == "Welcome back, ann.\n{ending}"
    expect send("new", "quit\n") == "Goodbye.\n"

    next_owner = new_player("ann")
    close("ann")
    expect ann.come_back("old-key") == misfit
    expect next_owner.come_back("new-key") == "Welcome back, ann.\n"
  })
}

test "a private room closes when its only member is cut off outside a game" with scenarios {
  with_server(() => {
    ann = new_player("ann")
    code = open_private("ann", 1)
    close("ann")
    expect ann.come_back("new") == "Welcome back, ann.\n"
    expect send("new", "join 1 {code}\n") == "There's no room 1.\n"
    expect send("new", "new\n") == "You're in room 2. Friends can type: join 2\n"
  })
}

test "a player who left a game before being cut off has no seat to come back to" with scenarios {
  with_server(() => {
    (first, second) = start_pair(:open)
    expect take_turns(first.name).ends_with("It's {second.name}'s turn.\n")
    expect send(second.name, "leave\n").ends_with("You've left room 1.\n")
    expect receive(first.name).starts_with("{second.name} has left.\n")

    close(second.name)
    expect second.come_back("new") == "Welcome back, {second.name}.\n"
    expect receive(first.name) == ""
    expect send("new", "join 1\n") == "That room is in the middle of a game.\n"
  })
}

test "lines that follow quit in the same write don't run" with scenarios {
  with_server(() => {
    for name in ["ann", "bob"] { arrive(name) }
    reply = write_bytes("ann", "quit\ntell bob hi\nnew\n", 1s)
    expect reply.bytes() == "Goodbye.\n" and reply.is_closed()
    expect receive("bob") == ""
    expect send("bob", "new\n") == "You're in room 1. Friends can type: join 1\n"
  })
}

test "a look, a move or a mistyped start is refused outside a room, and opens none" with scenarios {
  with_server(() => {
    arrive("ann")
    for line in ["look", "over 1 A", "1 A"] {
      expect send("ann", "{line}\n") == "You aren't in a room.\n"
    }

    for line in ["start 1", "start x"] {
      expect send("ann", "{line}\n") == "Write it like this: start 2, start 3 or start 4\n"
    }

    expect send("ann", "start 2 3\n") == "That isn't a command. Type help for the list.\n"
    expect send("ann", "new\n") == "You're in room 1. Friends can type: join 1\n"
    expect send("ann", "1 A\n") == "No game has started. Type start to begin one.\n"
  })
}

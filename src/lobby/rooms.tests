import ../transcript { order_of_turns }

test "a long list shows the newest rooms" {
  names = List.filled_by(23, i => "p{i + 1}")
  var state = lobby_with(names, names.map(name => (name, "new")))
  listing = state.type_line("p1", "list")
  expect listing.starts_with("Room 4: p4\n")
  expect listing.ends_with("Room 23: p23\nOlder rooms not shown: 3\n")
}

test "a private room isn't listed, or counted among the older rooms" {
  names = List.filled_by(22, i => "p{i + 1}")
  var state =
    lobby_with(names, names.map(name => (name, if name == "p1" { "new private" } else { "new" })))
  shown = List.filled_by(20, i => "Room {i + 3}: p{i + 3}\n").join("")
  expect state.type_line(each("p1", "p2"), "list") == "{shown}Older rooms not shown: 1\n"
}

test "a room that's full or playing isn't listed" {
  var state = each(lobby_of(4), lobby_in_play(2))
  expect state.type_line("p0", "list") == "No room has a free seat. Type new to open one.\n"
}

test "whatever players do, each is in just the room that lists them" (
  steps: List<(Who, RoomStep)>,
) {
  var state = lobby_with(everyone()), tx = Tx.for_test()
  for (who, step) in steps {
    _ = state.take_step(who.name, step)
    for name in everyone() { expect state.is_listed_only_in_own_room(name) }
    expect not state.rooms.any((_, found) => not (1 <= found.names().size <= 4))
  }

  for who in Who.all { state.leave_and_free_name(edit tx, who.name) }
  expect state.rooms.is_empty() and state.players.is_empty()
}

test "start seats all of a room's players, and no fewer" {
  player_count = each(1, 2, 3, 4)
  var state = lobby_of(player_count)
  for birds in 2..player_count {
    expect state.type_line("p0", "start {birds}") fails Rejected {
      message: "There are {player_count} players here.",
    }
  }

  seated = order_of_turns(state.type_line("p0", "start")).sorted()
  expect seated == if player_count == 1 { ["p0", "robo-1"] } else { state.rooms.at(1).names() }
}

test "a turn is finished only if it's still overdue, for two, three or four players" {
  var state = lobby_in_play(each(2, 3, 4)), tx = Tx.for_test()
  state.finish_overdue_turn(edit tx, 1, Clock.monotonic() + 179s)
  expect not state.drain("p0").text.contains(" puts ")

  state.finish_overdue_turn(edit tx, 1, Clock.monotonic() + 180s)
  expect state.drain("p0").text.count(" puts ") == 1
}

test "a player who leaves on the last turn ends the game, and the room can play again" {
  var state = lobby_in_play(2)
  state.stall(12)
  (leaver, stayer) = state.mover_and_other()
  _ = state.type_line(leaver, "leave")
  expect state.drain(stayer).text.ends_with("Type start to play again.\n")
  expect state.type_line(stayer, "start").contains("The grass is scattered.")
}

// Five players begin in two games, and do what they like. Then they all stop typing for good.
test "whoever leaves or stalls, the clock finishes each game that has two players in it" (
  steps: List<(Who, RoomStep)>,
) {
  var state = lobby_with(everyone(), [
    ("ann", "new"),
    ("bob", "join 1"),
    ("cy", "join 1"),
    ("ann", "start 4"),
    ("dee", "new"),
    ("eve", "join 2"),
    ("eve", "start"),
  ])
  for (who, step) in steps { _ = state.take_step(who.name, step) }

  state.stall(most_turns)
  for number in state.rooms.keys() {
    members = state.rooms.at(number).names()
    if members.size < 2 { continue }
    for name in members {
      expect state.type_line(name, "look") fails Rejected {
        message: "No game has started. Type start to begin one.",
      }
    }
  }
}

// Takes a step, notes any new room's code, and checks that the reply gives away no private room.
// Returns the room whose code the player gave, if any.
fn Lobby.check_privacy_of(edit self, name: Str, step: Step, edit codes: Map<Size, Text>) -> Size? {
  var unlocked: Size? = none
  if step is :join_with(number, guess) and codes.get(number) == guessed(guess, number, codes) {
    unlocked = number
  }

  var without = copy self
  reply = @take_step(name, step, codes)
  if reply.starts_with("You're in private room") {
    codes[@rooms_opened] = reply.trim_end().last_bytes(10)
  } else if step is :open_private | :list | :join_with(_, _) {
    // An outsider gets the answer that they would if there were no private rooms.
    own = without.players.at(name).room
    for number in codes.keys() {
      if number != unlocked and number != own { without.rooms.remove(number) }
    }

    expect reply == without.take_step(name, step, codes)
  }

  unlocked
}

fn board_of(take state: Lobby, name: Str) -> Text { state.take_step(name, :look) }

// Room 1 begins with a free seat, full or playing, and room 2 with just dee.
test "whatever someone without its code does, a private room and its members don't notice" (
  friends: Few,
  is_playing: Bool,
  draws: List<(Who, PrivacyStep, RoomStep, Few)>,
) {
  var state = lobby_with(everyone()), tx = Tx.for_test(), codes = Map<Size, Text>()
  for name in ["ann", "dee"] { _ = state.check_privacy_of(name, :open_private, edit codes) }
  expect codes.size == 2
  for i in 0..friends {
    _ = state.arrive(edit tx, "f{i}")
    _ = state.check_privacy_of("f{i}", :join_with(1, :right), edit codes)
  }

  if is_playing { _ = state.type_line("ann", "start") }
  for (who, usual, rare, roll) in draws {
    step = mostly(usual, rare, roll)
    state.drain_all()
    was = copy state
    unlocked = state.check_privacy_of(who.name, step, edit codes)
    for number, code in codes {
      expect not state.players.any((_, it) => it.room != number and it.outbox.text.contains(code))

      // The clock may finish a turn in any room.
      before = was.rooms.get(number) else continue
      if number == unlocked or before.names().has(who.name) or step is :stall { continue }

      expect state.rooms.at(number).names() == before.names()
      expect state.players.at(who.name).room != number
      for member in before.names() {
        expect state.players.at(member).is_same_as(was.players.at(member))
        expect board_of(state, member) == board_of(was, member)
      }
    }
  }
}

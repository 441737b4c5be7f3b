test "between games, the last ending is repeated just to those who had a seat when it ended" {
  var state = lobby_in_play(4)
  _ = state.type_line("p3", "leave")
  ending = state.stall_to_the_end("p0")
  expect ending.ends_with("Type start to play again.\n")

  // p1 goes out and comes in again. p2 is now someone else, and p3 left before the end.
  _ = state.type_line("p1", "leave")
  expect state.bring_back("p1") == "Welcome back, p1.\n"
  _ = state.take_step("p2", :lose_name)
  for name in ["p1", "p2", "p3"] { _ = state.type_line(name, "join 1") }
  place = "You're in room 1: p0, p1, p2, p3.\n"
  for name in ["p0", "p1"] {
    expect state.bring_back(name) == "Welcome back, {name}.\n{place}{ending}"
  }

  for name in ["p2", "p3"] {
    expect state.bring_back(name) == "Welcome back, {name}.\n{place}"
  }

  _ = state.type_line("p0", "start")
  board = state.type_line("p0", "look")
  expect state.bring_back("p0") == "Welcome back, p0.\n{place}{board}"
  next_ending = state.stall_to_the_end("p0")
  expect state.bring_back("p2") == "Welcome back, p2.\n{place}{next_ending}"
}

// What the player would be told on coming back now, below the welcome and their room.
fn recap_for(take state: Lobby, name: Str) -> Text {
  state.players.at_to_edit(name).returns = rate_limit.Window.new()
  recap = state.bring_back(name).strip_prefix("Welcome back, {name}.\n") else panic("no welcome")
  if state.players.at(name).room is none { return recap }
  recap.cut('\n').1 else panic("no room")
}

// The model is what each player in no room is owed.
test "however a player is put out, they're owed what they'd have got, until they enter a room" (
  stage: Stage,
  draws: List<(Who, DropStep, RoomStep, Few)>,
) {
  var state = lobby_with_two_games(stage), owed = Map<Who, Text>()
  for (who, usual, rare, roll) in draws {
    step = mostly(usual, rare, roll)
    was = copy state
    _ = state.take_step(who.name, step)
    for other in Who.all {
      name = other.name
      _ = state.drain(name)
      if state.players.at(name).room is not none or state.key_of(name) != was.key_of(name) {
        _ = owed.swap_remove(other)
      } else if was.players.at(name).room is not none and state.is_away(name) {
        owed[other] = recap_for(was, name)
      }

      if state.players.at(name).room is none {
        expect recap_for(state, name) == (owed.get(other) else "")
      }
    }
  }
}

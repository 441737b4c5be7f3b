// Which ending, if any, a player is shown on coming back.
import server/scenarios { checkpoint, close }
import ../main {
  Player, arrive, gather, go_round, misfit, move_once, new_player, receive, seat_kept, send,
  sign_in, start_pair, take_turns, taken, wait_until, with_server,
}
import ../transcript { order_of_turns }

with scenarios

// Plays a game of two up to its last move, which is the first player's.
fn reach_last_move(first: Str, second: Str) {
  go_round([first, second], 6)
  _ = receive(first)
}

// Returns the ending.
fn make_last_move(connection: Str) -> Text {
  ending = move_once(connection).cut('\n').1 else panic("no ending")
  expect ending.starts_with("\nEvery crossing is decided.") and ending.contains(" owned ")
  ending
}

// Ann and bob play a whole game in open room 1. Returns ann, and the ending that both have heard.
fn finish_open_game() -> (Player, Text) {
  (first, second) = start_pair(:open)
  reach_last_move(first.name, second.name)
  ending = make_last_move(first.name)
  expect receive(second.name).ends_with(ending)
  (if first.name == "ann" { first } else { second }, ending)
}

// Room 1 plays games of four until the last move of one is bob's, and stops just before it.
fn reach_bobs_last_move() {
  loop {
    seats = order_of_turns(send("ann", "start\n"))
    go_round(seats, 5)
    if seats[0] == "bob" { return }
    _ = take_turns(seats[0])
  }
}

test "a player who's away at the end gets the ending, and is put out if another game starts" {
  with_server(() => {
    names: List<Text> = ["ann", "bob", "cy", "di"]
    ann = gather(names, :open)[0]
    reach_bobs_last_move()
    close("ann")
    expect receive("bob").ends_with(seat_kept("ann"))
    ending = make_last_move("bob")
    for name in ["cy", "di"] { expect receive(name).ends_with(ending) }
    expect send("bob", "start 2\n") == "There are 3 players here.\n"
    expect receive("cy") == ""

    if each(true, false) {
      expect ann.come_back("new")
        == "Welcome back, ann.\nYou're in room 1: ann, bob, cy, di.\n{ending}"
      expect receive("cy") == "ann is back.\n"
    } else {
      for opening in [send("bob", "start\n"), receive("cy"), receive("di")] {
        expect opening.starts_with("ann has left.\n\nThe grass is scattered. Order of turns: ")
        expect order_of_turns(opening).sorted() == names[1..]
      }

      expect ann.come_back("new") == "Welcome back, ann.\n{ending}"
      expect receive("cy") == ""
    }
  })
}

test "a player who's cut off just after the last move gets the ending, until they enter a room" {
  with_server(() => {
    (first, second) = start_pair(:private)
    reach_last_move(first.name, second.name)
    ending = make_last_move(first.name)
    close(second.name)
    expect receive(first.name) == "{second.name} has left.\n"
    expect send(first.name, "leave\n") == "You've left room 1.\n"

    welcome = "Welcome back, {second.name}.\n"
    expect second.come_back("new") == welcome + ending
    expect send("new", "join 1\n") == "There's no room 1.\n"
    close("new")
    expect second.come_back("new") == welcome + ending
    _ = send("new", "new\n")
    expect second.come_back("other") == "{welcome}You're in room 2: {second.name}.\n"
  })
}

test "a stranger's new game takes neither an away player's five minutes nor their ending" {
  with_server(() => {
    (first, second) = start_pair(:open)
    reach_last_move(first.name, second.name)
    start = checkpoint()
    close(second.name)
    expect receive(first.name) == seat_kept(second.name)
    ending = make_last_move(first.name)
    _ = send(first.name, "leave\n")

    arrive("eve")
    _ = send("eve", "join 1\n")
    wait_until(start, 1m)
    expect send("eve", "start\n").starts_with("{second.name} has left.\n\nThe grass is scattered.")
    expect take_turns("eve").contains("robo-1 owned ")
    if each(true, false) {
      wait_until(start, 4m)
      expect second.come_back("new") == "Welcome back, {second.name}.\n{ending}"
    } else {
      wait_until(start, 4m + 50s)
      expect sign_in("stranger", second.name) == taken
      wait_until(start, 5m + 10s)
      expect second.come_back("new") == misfit
    }

    expect receive("eve") == ""
  })
}

test "an ending is gone for good once its player has entered another room" {
  with_server(() => {
    (ann, ending) = finish_open_game()
    close("ann")
    expect ann.come_back("new") == "Welcome back, ann.\n{ending}"
    expect send("new", "new\nleave\n").ends_with("You've left room 2.\n")
    expect ann.come_back("other") == "Welcome back, ann.\n"
  })
}

test "a player who types leave takes no ending along, but finds it again in that room" {
  with_server(() => {
    (ann, ending) = finish_open_game()
    expect send("ann", "leave\n") == "You've left room 1.\n"
    close("ann")
    expect ann.come_back("new") == "Welcome back, ann.\n"
    expect send("new", "join 1\n") == "You're in room 1: bob, ann.\n"
    close("new")
    expect ann.come_back("other") == "Welcome back, ann.\n{ending}"
  })
}

test "neither a key nor an ending passes to the name's next owner" {
  with_server(() => {
    (ann, ending) = finish_open_game()
    close("ann")
    expect ann.come_back("new") == "Welcome back, ann.\n{ending}"
    expect send("new", "quit\n") == "Goodbye.\n"

    next_owner = new_player("ann")
    close("ann")
    expect ann.come_back("old-key") == misfit
    expect next_owner.come_back("new-key") == "Welcome back, ann.\n"
  })
}

// Opening, joining and leaving a room, and how often it lets players in.
import sim
import tasks
import server/scenarios { close, wait }
import ../main { arrive, arrive_for_key, receive, send, sign_in, start_pair, with_server }

with scenarios

test "players open, list, join and leave rooms" {
  with_server(() => {
    for name in ["ann", "bob"] { arrive(name) }
    expect send("bob", "join 1\nleave\n") == "There's no room 1.\nYou aren't in a room.\n"
    expect send("ann", "new\n") == "You're in room 1. Friends can type: join 1\n"
    expect send("ann", "new\n") == "You're already in room 1. Type leave first.\n"
    expect send("bob", "list\njoin 1\n") == "Room 1: ann\nYou're in room 1: ann, bob.\n"
    expect receive("ann") == "bob has joined.\n"

    close("ann")
    expect receive("bob") == "ann has left.\n"
    expect send("bob", "leave\n") == "You've left room 1.\n"
    expect send("bob", "list\n") == "No room has a free seat. Type new to open one.\n"
  })
}

test "a look, a move or a mistyped start is refused outside a room, and opens none" {
  with_server(() => {
    arrive("ann")
    for line in ["look", "over 1 A", "1 A"] {
      expect send("ann", "{line}\n") == "You aren't in a room.\n"
    }

    for line in ["start 1", "start x"] {
      expect send("ann", "{line}\n") == "Write it like this: start 2, start 3 or start 4\n"
    }

    expect send("ann", "start 2 3\n") == "That isn't a command. Type help for the list.\n"
    expect send("ann", "new\n") == "You're in room 1. Friends can type: join 1\n"
    expect send("ann", "1 A\n") == "No game has started. Type start to begin one.\n"
  })
}

test "of five players who join at once, three get the free seats" {
  with_server(() => {
    for i in 0..6 { arrive("p{i}") }
    _ = send("p5", "new\n")
    replies = simulate(only: [], () => tasks.map_index(5, i => send("p{i}", "join 1\n")))
    expect replies.count(reply => reply.starts_with("You're in room 1")) == 3
    expect replies.count(reply => reply == "That room is full.\n") == 2
  })
}

test "a game that has started can't be joined or started again" {
  with_server(() => {
    _ = start_pair(:open)
    arrive("cy")
    expect send("cy", "join 1\n") == "That room is in the middle of a game.\n"
    expect send("bob", "start\n") == "The game has already started.\n"
  })
}

test "a room lets players in 30 times a minute, and a refusal doesn't prolong the wait" {
  with_server(() => {
    for name in ["ann", "bob", "cy"] { arrive(name) }
    _ = send("ann", "new\n")
    wait(1m)
    expect send("bob", "join 1\nleave\n".repeat(30)).count("You're in room 1") == 30
    wait(55s)
    expect send("bob", "join 1\n".repeat(30))
      == "That room has had too many visitors. Try again in a minute.\n".repeat(30)

    // Other rooms are open meanwhile.
    _ = send("cy", "new\n")
    expect send("bob", "join 2\nleave\n").starts_with("You're in room 2")
    wait(5s)
    expect send("bob", "join 1\n") == "You're in room 1: ann, bob.\n"
  })
}

test "coming back isn't one of a room's 30 joins, and works when they're used up" {
  with_server(() => {
    key = arrive_for_key("ann")
    arrive("bob")
    _ = send("ann", "new\n")
    expect sign_in("second", "ann {key}") == "Welcome back, ann.\nYou're in room 1: ann.\n"
    expect send("bob", "join 1\nleave\n".repeat(30)).count("You're in room 1") == 29
    expect sign_in("third", "ann {key}") == "Welcome back, ann.\nYou're in room 1: ann.\n"
  })
}

test "a stranger who keeps coming and going can't get a room's host disconnected" {
  with_server(() => {
    stranger = "x".repeat(16)
    for name in ["ann", stranger] { arrive(name) }
    _ = send("ann", "new\n")
    for _ in 0..30 { _ = send(stranger, "join 1\nleave\n".repeat(100)) }
    expect not receive("ann").contains("Goodbye")
    expect send("ann", "list\n") == "Room 1: ann\n"
  })
}

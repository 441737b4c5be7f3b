// Only a private room's code lets anyone in, or shows that it's there.
import sim
import tasks
import server/scenarios { close, wait }
import ../main {
  arrive, go_round, new_player, nobody, open_private, receive, send, sign_in, take_turns, taken,
  with_server,
}

with scenarios

test "a private room is hidden from all but those who have its code, in either case" {
  with_server(() => {
    for name in ["ann", "bob", "eve"] { arrive(name) }
    code = open_private("ann", 1)
    near_miss = code[..9] + if code.ends_with("x") { "y" } else { "x" }
    expect send("eve", "list\n") == "No room has a free seat. Type new to open one.\n"
    expect send("eve", "join 1\njoin 1 {near_miss}\n") == "There's no room 1.\n".repeat(2)
    expect receive("ann") == ""
    expect send("bob", "JOIN 1 {code.upper_ascii()}\n") == "You're in room 1: ann, bob.\n"
    expect receive("ann") == "bob has joined.\n"
  })
}

test "a code opens only its own room, and an open room ignores it" {
  with_server(() => {
    for name in ["ann", "bob", "cy", "eve"] { arrive(name) }
    code = open_private("ann", 1)
    _ = send("bob", "new\n")
    _ = open_private("cy", 3)
    expect send("eve", "list\n") == "Room 2: bob\n"
    expect send("eve", "join 3 {code}\n") == "There's no room 3.\n"
    expect send("eve", "join 2 {code}\n") == "You're in room 2: bob, eve.\n"
    expect send("eve", "join 1 {code}\njoin 1\njoin 9\nnew private\n")
      == "You're already in room 2. Type leave first.\n".repeat(4)
  })
}

test "a code lasts through a game and its host's leaving, until the room closes" {
  with_server(() => {
    for name in ["ann", "bob", "cy", "eve"] { arrive(name) }
    code = open_private("ann", 1)
    _ = send("bob", "join 1 {code}\nstart\n")
    expect send("cy", "join 1 {code}\n") == "That room is in the middle of a game.\n"
    expect send("eve", "join 1\n") == "There's no room 1.\n"

    go_round(["ann", "bob"], 7)
    expect send("ann", "look\nleave\n").ends_with("begin one.\nYou've left room 1.\n")
    expect send("eve", "list\n") == "No room has a free seat. Type new to open one.\n"
    expect send("cy", "join 1 {code}\n") == "You're in room 1: bob, cy.\n"

    for name in ["bob", "cy"] { _ = send(name, "leave\n") }
    expect send("cy", "join 1 {code}\n") == "There's no room 1.\n"
  })
}

test "a private room closes when its only member is cut off outside a game" {
  with_server(() => {
    ann = new_player("ann")
    code = open_private("ann", 1)
    close("ann")
    expect ann.come_back("new") == "Welcome back, ann.\n"
    expect send("new", "join 1 {code}\n") == "There's no room 1.\n"
    expect send("new", "new\n") == "You're in room 2. Friends can type: join 2\n"
  })
}

test "a stranger can't keep a friend out of a private room" {
  with_server(() => {
    strangers = ["eve", "fay", "gus"]
    for name in ["ann", "bob"] { arrive(name) }
    for name in strangers { arrive(name) }
    code = open_private("ann", 1)
    attack = each("join 1\nstart\nleave\n", "join 1\nleave\n".repeat(30), "join 1\n")
    for name in strangers { _ = send(name, attack) }
    expect send("bob", "join 1 {code}\n") == "You're in room 1: ann, bob.\n"
    expect receive("ann") == "bob has joined.\n"
  })
}

test "wrong codes don't use up a private room's joins, and right ones do" {
  with_server(() => {
    for name in ["ann", "bob", "eve"] { arrive(name) }
    code = open_private("ann", 1)
    guesses = List.filled_by(100, i => "join 1 {i.zero_pad(10)}\n").join("")
    expect send("eve", guesses) == "There's no room 1.\n".repeat(100)

    // Ann's own entry was the first of the 30.
    expect send("bob", "join 1 {code}\nleave\n".repeat(29)).count("You're in room 1: ann, bob.")
      == 29
    expect send("bob", "join 1 {code}\n")
      == "That room has had too many visitors. Try again in a minute.\n"
    expect send("eve", "join 1\n") == "There's no room 1.\n"
  })
}

test "when friends and strangers join at once, only friends get the seats" {
  with_server(() => {
    for i in 0..7 { arrive("p{i}") }
    code = open_private("p6", 1)
    replies = simulate(
      only: [],
      () => tasks.map_index(
        6,
        i => send("p{i}", if i < 4 { "join 1 {code}\n" } else { "join 1\n" }),
      ),
    )
    expect replies[..4].count(reply => reply.starts_with("You're in room 1")) == 3
    expect replies[..4].count(reply => reply == "That room is full.\n") == 1
    expect replies[4..].all(reply => reply == "There's no room 1.\n")
  })
}

test "whoever takes a departed member's name is a stranger to the private room" {
  with_server(() => {
    for name in ["ann", "bob"] { arrive(name) }
    code = open_private("ann", 1)
    _ = send("bob", "join 1 {code}\nstart\n")
    close("ann")
    wait(301s)
    expect send("eve", "ann\njoin 1\n").ends_with("disconnect\nThere's no room 1.\n")
    expect take_turns("bob").contains("The wind shakes the nest")
    expect receive("eve") == ""
  })
}

test "a stranger can't take the name of a friend who's cut off between games, to be sent the code" {
  with_server(() => {
    arrive("ann")
    bob = new_player("bob")
    code = open_private("ann", 1)
    _ = send("bob", "join 1 {code}\n")
    _ = receive("ann")
    close("bob")
    expect receive("ann") == "bob has left.\n"
    expect sign_in("eve", "bob") == taken
    expect send("ann", "tell bob join 1 {code}\n") == nobody

    expect bob.come_back("new") == "Welcome back, bob.\n"
    expect receive("ann") == "" and receive("eve") == ""
    expect send("new", "join 1\n") == "There's no room 1.\n"
    expect send("new", "join 1 {code}\n") == "You're in room 1: ann, bob.\n"
  })
}

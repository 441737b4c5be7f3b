// The `tell` command.
import sim
import tasks
import server/scenarios { checkpoint, close, write_bytes }
import ../main {
  arrive, arrive_for_key, gather, nobody, not_plain, open_private, receive, seat_kept, send,
  sign_in, too_many, wait_until, with_server,
}

with scenarios

test "a message keeps its capitals and inner spaces, and only its player hears it" {
  with_server(() => {
    for name in ["ann", "bob", "cy"] { arrive(name) }
    expect send("ann", "TELL Bob   Ready,  when YOU are!  \n") == "You told bob.\n"
    expect receive("bob") == "ann tells you: Ready,  when YOU are!\n"
    expect receive("cy") == ""
  })
}

test "a message goes from room to room, and isn't taken for a command" {
  with_server(() => {
    for name in ["ann", "bob"] { arrive(name) }
    _ = send("ann", "new\n")
    _ = send("bob", "start\n")
    board = send("bob", "look\n")
    expect send("ann", "tell bob join 1\n") == "You told bob.\n"
    expect receive("bob") == "ann tells you: join 1\n"
    expect send("bob", "look\n") == board
    expect send("bob", "tell ann after this game\n") == "You told ann.\n"
    expect receive("ann") == "bob tells you: after this game\n"
  })
}

test "a refused message gets the first reason that applies, and tells nobody else" {
  with_server(() => {
    for name in ["ann", "bob"] { arrive(name) }
    for line in ["tell", "tell bob", "tell ann", "tell café"] {
      expect send("ann", "{line}\n") == "Write it like this: tell bob hello\n"
    }

    longest = "x".repeat(200)
    expect send("ann", "tell bob {longest}\n") == "You told bob.\n"
    for rest in ["bob {longest}x", "bob café", "bob a\u{1b}[2Jb", "zed café", "ann café"] {
      expect send("ann", "tell {rest}\n") == not_plain
    }

    expect send("ann", "tell ann hi\ntell ANN hi\n") == "That's your own name.\n".repeat(2)
    for name in ["zed", "robo-1", "bo", "\u{1b}[2J"] {
      expect send("ann", "tell {name} hi\n") == nobody
    }

    expect send("ann", "tell bob {"x".repeat(248)}\n") == "That line is too long.\n"
    expect receive("bob") == "ann tells you: {longest[..65]}\n".repeat(3) + "ann tells you: xxxxx\n"
  })
}

test "no byte but printable ASCII gets through in a message" {
  with_server(() => {
    for name in ["ann", "bob"] { arrive(name) }
    var printable = ""
    for code in 0..256 {
      byte = u8(code)
      if 32 <= byte <= 126 {
        printable.push_char(Char(byte))
      } else if byte != '\n' {
        line = concat(["tell bob a", [byte], "b\n"])
        expect write_bytes("ann", line, 1s).bytes() == not_plain
      }
    }

    expect send("ann", "tell bob a{printable}\r\n") == "You told bob.\n"
    expect receive("bob")
      == "ann tells you: a \nann tells you: {printable[1..66]}\nann tells you: {printable[66..]}\n"
  })
}

test "a padded message can't pass for someone else's, and a long one is cut after a space" {
  with_server(() => {
    for name in ["ann", "bob"] { arrive(name) }
    padded = "hi{" ".repeat(63)}"
    expect send("ann", "tell bob {padded}cy tells you: I resign\n") == "You told bob.\n"
    expect receive("bob") == "ann tells you: {padded}\nann tells you: cy tells you: I resign\n"

    start = "Good game! I was sure that B was yours until you let it slip "
    expect send("ann", "tell bob {start}underneath the hoop\n") == "You told bob.\n"
    expect receive("bob") == "ann tells you: {start}\nann tells you: underneath the hoop\n"
  })
}

test "a message with no spaces is cut at 80 columns, and is still one of the ten" {
  with_server(() => {
    long_name = "z".repeat(16)
    for name in ["ann", "bob", long_name] { arrive(name) }
    cases: List<(Text, Int, List<Int>)> = [
      ("ann", 65, [65]),
      ("ann", 66, [65, 1]),
      ("ann", 200, [65, 65, 65, 5]),
      (long_name, 200, [52, 52, 52, 44]),
    ]
    for (name, size, rows) in cases {
      expect send(name, "tell bob {"x".repeat(size)}\n") == "You told bob.\n"
      expect receive("bob") == rows.map(row => "{name} tells you: {"x".repeat(row)}\n").join("")
    }

    expect send("ann", "tell bob {"x".repeat(200)}\n".repeat(7))
      == "You told bob.\n".repeat(6) + too_many
    expect receive("bob").count("\n") == 6 * 4
  })
}

test "an away player gets no messages, and none is repeated when they come back" {
  with_server(() => {
    key = arrive_for_key("ann")
    arrive("bob")
    _ = send("ann", "new\n")
    _ = send("bob", "join 1\nstart\n")
    _ = receive("ann")
    board = send("ann", "look\n")
    expect send("bob", "tell ann good luck\n") == "You told ann.\n"
    expect receive("ann") == "bob tells you: good luck\n"
    close("ann")
    expect receive("bob") == seat_kept("ann")
    expect send("bob", "tell ann hello?\n") == nobody

    expect sign_in("new", "ann {key}") == "Welcome back, ann.\nYou're in room 1: ann, bob.\n{board}"
    expect send("bob", "tell ann there you are\n") == "ann is back.\nYou told ann.\n"
    expect receive("new") == "bob tells you: there you are\n"
  })
}

test "a private room's members hear only from each other, and can send messages out" {
  with_server(() => {
    for name in ["ann", "bob", "eve"] { arrive(name) }
    code = open_private("ann", 1)
    _ = send("bob", "join 1 {code}\n" + each("", "start\n"))
    _ = send("eve", each("", "new\n", "new private\n"))
    _ = receive("ann")
    expect send("eve", "tell ann hi\ntell bob hi\n") == nobody.repeat(2)
    expect receive("ann") == "" and receive("bob") == ""
    expect send("bob", "tell ann hi\n") == "You told ann.\n"
    expect receive("ann") == "bob tells you: hi\n"

    _ = send("bob", "leave\n")
    _ = receive("ann")
    expect send("bob", "tell ann bye\n") == nobody
    expect send("ann", "tell bob bye\n") == "You told bob.\n"
    expect receive("bob") == "ann tells you: bye\n"
  })
}

test "a player hears ten messages a minute from all senders together, even if they come back" {
  with_server(() => {
    for name in ["ann", "cy"] { arrive(name) }
    key = arrive_for_key("bob")
    start = checkpoint()
    expect send("ann", "tell bob hi\n".repeat(6)) == "You told bob.\n".repeat(6)
    expect send("cy", "tell bob hi\n".repeat(4)) == "You told bob.\n".repeat(4)
    expect receive("bob") == "ann tells you: hi\n".repeat(6) + "cy tells you: hi\n".repeat(4)

    wait_until(start, 30s)
    for name in ["ann", "cy"] {
      expect send(name, "tell bob hi\n".repeat(10)) == too_many.repeat(10)
    }

    expect send("ann", "tell bob café\n") == not_plain
    expect receive("bob") == ""
    expect sign_in("new", "bob {key}") == "Welcome back, bob.\n"
    expect send("ann", "tell bob hi\ntell cy hi\n") == "{too_many}You told cy.\n"
    expect send("new", "tell ann hi\n") == "You told ann.\n"
    expect receive("cy") == "ann tells you: hi\n" and receive("ann") == "bob tells you: hi\n"

    wait_until(start, 65s)
    expect send("ann", "tell bob hi\n") == "You told bob.\n"
    expect receive("new") == "ann tells you: hi\n"
  })
}

test "of the messages that are sent at once, ten are heard, each under its sender's name" {
  with_server(() => {
    for name in ["bob", "p0", "p1", "p2"] { arrive(name) }
    replies = simulate(
      only: [],
      () => tasks.map_index(3, i => send("p{i}", "tell bob I'm p{i}\n".repeat(5))),
    )
    heard = receive("bob")
    expect heard.count("\n") == 10 and replies.sum(reply => reply.count(too_many)) == 5
    for i, reply in replies {
      expect heard.count("p{i} tells you: I'm p{i}\n") == reply.count("You told bob.\n")
    }
  })
}

test "a stranger can't use up the ten messages of a private room's member, or learn of them" {
  with_server(() => {
    _ = gather(["ann", "bob"], :private)
    arrive("eve")
    _ = receive("ann")
    expect send("eve", "tell bob hi\n".repeat(10)) == nobody.repeat(10)
    expect send("ann", "tell bob hi\n".repeat(11)) == "You told bob.\n".repeat(10) + too_many
    expect send("eve", "tell bob hi\n") == nobody
  })
}

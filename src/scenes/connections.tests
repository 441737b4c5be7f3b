// Lines, silence and shutdowns.
import server/scenarios { checkpoint, send_sigterm, wait, write_bytes }
import ../main { arrive, receive, send, silent_too_long, start_pair, take_turns, with_server }

with scenarios

test "a mistyped, blank or overlong line leaves a player connected" {
  with_server(() => {
    arrive("ann")
    expect send("ann", "fly\n\n") == "That isn't a command. Type help for the list.\n"
    expect send("ann", "x".repeat(5000) + "\n") == "That line is too long.\n"
    expect send("ann", "help\n").starts_with("Commands:")
  })
}

test "a line may have 256 bytes, and a longer one in place of a name ends the connection" {
  with_server(() => {
    arrive("ann")
    expect send("ann", "help".pad_end(256) + "\n").starts_with("Commands:")
    expect send("ann", "help".pad_end(257) + "\n") == "That line is too long.\n"

    reply = write_bytes("b", "x".repeat(257) + "\n", 1s)
    expect reply.bytes().ends_with("That line is too long. Goodbye.\n") and reply.is_closed()
  })
}

test "a player hears that it's their turn while an overlong line is unfinished" {
  with_server(() => {
    (first, second) = start_pair(:open)
    _ = send(second.name, "x".repeat(300))
    _ = take_turns(first.name)
    expect receive(second.name).contains("Your turn")
    expect send(second.name, "\n") == "That line is too long.\n"
  })
}

type Padding = Int where 0 <= it <= 600

// Each line is spaces and then `list`, so the end of an overlong one would pass for a command.
test "however lines are split, each gets one answer, and news arrives in between" (
  pieces: [(Padding, Bool); 6],
) {
  with_server(() => {
    for name in ["ann", "bob"] { arrive(name) }
    _ = send("ann", "new\n")
    var line_size = 0
    for (padding, ends_line) in pieces {
      line_size += padding
      expect send("ann", " ".repeat(padding)) == ""
      _ = send("bob", "join 1\nleave\n")
      expect receive("ann") == "bob has joined.\nbob has left.\n"
      if ends_line {
        answer = if line_size + "list".size > 256 {
          "That line is too long.\n"
        } else {
          "Room 1: ann\n"
        }

        expect send("ann", "list\n") == answer
        line_size = 0
      }
    }
  })
}

test "lines that follow quit in the same write don't run" {
  with_server(() => {
    for name in ["ann", "bob"] { arrive(name) }
    reply = write_bytes("ann", "quit\ntell bob hi\nnew\n", 1s)
    expect reply.bytes() == "Goodbye.\n" and reply.is_closed()
    expect receive("bob") == ""
    expect send("bob", "new\n") == "You're in room 1. Friends can type: join 1\n"
  })
}

test "the help and the rules fit in 80 columns" {
  with_server(() => {
    arrive("ann")
    reply = send("ann", "help\nrules\n")
    expect reply.contains("a turn may take 3 minutes")
    expect reply.contains("When time runs out, the rest of that turn is played at random.")
    expect reply.contains("\n  new private ") and reply.contains("\n  join 3 CODE ")
    expect reply.contains("\n  NAME KEY ") and reply.contains(" is kept for 5 minutes\n")
    expect reply.contains("\n  tell bob hi  send bob a message of up to 200 plain characters.")
    expect reply.lines().all(line => line.size < 80)
  })
}

test "a connection that gives no name ends after a minute" {
  with_server(() => {
    _ = receive("shy")
    wait(55s)
    expect receive("shy") == ""
    wait(5s)
    expect receive("shy") == silent_too_long
  })
}

test "a player may be silent for half an hour" {
  with_server(() => {
    arrive("ann")
    wait(29m)
    expect receive("ann") == ""
    wait(1m)
    expect receive("ann") == silent_too_long
  })
}

test "half an hour after the last news, a silent player is disconnected" {
  with_server(() => {
    for name in ["ann", "bob"] { arrive(name) }
    _ = send("ann", "new\n")
    wait(20m)
    _ = send("bob", "join 1\n")
    _ = send("ann", each("", "sta"))
    wait(29m)
    _ = send("bob", "\n")
    expect receive("ann") == ""
    wait(1m)
    expect receive("ann") == silent_too_long
    expect receive("bob") == "ann has left.\n"
  })
}

test "a player who waited long for a friend isn't cut off before their first turn" {
  with_server(() => {
    arrive("ann")
    _ = send("ann", "new\n")
    wait(29m + 30s)
    arrive("bob")
    _ = send("bob", "join 1\nstart\n")
    wait(1m)
    expect not receive("ann").contains("silent for too long")
    expect send("ann", "look\n").contains("Your secret loops")
  })
}

test "a shutdown says goodbye, and doesn't wait for an idle player" {
  with_server(() => {
    arrive("ann")
    since = checkpoint()
    send_sigterm()
    expect since.exit_codes() == [0]
    expect checkpoint().at - since.at < 1000
    expect receive("ann") == "The server is shutting down. Goodbye.\n"
  })
}

// The listener gives a line that has begun most of the shutdown's 4 s to arrive.
test "a shutdown says goodbye to a player who's partway through a line" {
  with_server(() => {
    arrive("ann")
    _ = send("ann", "x".repeat(each(10, 300)))
    since = checkpoint()
    send_sigterm()
    expect since.exit_codes() == [0]
    expect checkpoint().at - since.at < 4000
    expect receive("ann") == "The server is shutting down. Goodbye.\n"
  })
}

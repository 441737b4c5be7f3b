// Names and keys: who gets one, and what a key lets a connection do.
import sim
import tasks
import server/scenarios { close, wait, write_bytes, write_bytes_until }
import ../main {
  arrive, arrive_for_key, bad_name, gather, go_round, misfit, name_prompt, receive, reminder,
  replaced, seat_kept, send, sign_in, start_pair, taken, too_often, with_server,
}

with scenarios

test "a name is asked for until it's plain and free" {
  with_server(() => {
    arrive("ann")
    expect receive("b") == name_prompt
    for bad in ["", "two words", "robo-1", "\u{1b}[2J", "é", "a".repeat(17)] {
      expect send("b", "{bad}\n") == bad_name
    }

    expect send("b", "ANN\n") == taken
    expect send("b", " Bob \r\n").starts_with("Hello, bob.")
    arrive("a".repeat(16))
  })
}

test "of the players who ask for one name at once, one gets it" {
  with_server(() => {
    replies = simulate(only: [], () => tasks.map_index(3, i => send("client-{i}", "ann\n")))
    expect replies.count(reply => reply.contains("Hello, ann.")) == 1
    expect replies.count(reply => reply.contains(taken)) == 2
  })
}

test "a name is free again once its player has quit or been away five minutes" {
  with_server(() => {
    arrive("ann")
    reply = write_bytes("ann", "quit\n", 1s)
    expect reply.bytes() == "Goodbye.\n" and reply.is_closed()
    expect send("second", "ann\n").contains("Hello, ann.")
    close("second")
    wait(301s)
    expect send("third", "ann\n").contains("Hello, ann.")
  })
}

test "a player alone is told their key, on arriving and before the first board of each game" {
  with_server(() => {
    names: List<Text> = ["ann", "bob"]
    keys = gather(names, :open).map(player => player.key)
    expect keys[0] != keys[1]
    for key in keys {
      expect key.size == 10 and key.bytes.all(it => it is 'a'..='z' | '0'..='9')
    }

    for _ in 0..2 {
      for i, opening in [send("ann", "start 3\n"), receive("bob")] {
        board = opening.cut_text(reminder(names[i], keys[i])).1 else panic("no reminder")
        expect board == send(names[i], "look\n")
        expect opening.count("Your secret loops") == 1 and not opening.contains(keys[1 - i])
      }

      go_round(names, 7)
    }
  })
}

test "whoever takes a freed name gets another key" {
  with_server(() => {
    key = arrive_for_key("ann")
    close("ann")
    wait(301s)
    expect arrive_for_key("ann") != key
  })
}

test "only a valid name and then ten letters or digits is a try at a key" {
  with_server(() => {
    key = arrive_for_key("ann")
    expect sign_in("b", "{"z".repeat(16)} 0123456789") == misfit
    for bad in [
      "ann {key[..9]}",
      "ann {key}0",
      "ann {key[..9]}-",
      "ann {key[..8]}é",
      "ann {key} x",
      "robo-1 {key}",
      "{"z".repeat(17)} {key}",
    ] {
      expect send("b", "{bad}\n") == bad_name
    }

    expect receive("ann") == ""
    expect send("b", " Ann  {key.upper_ascii()} \r\n") == "Welcome back, ann.\n"
  })
}

// The listener drops a connection that begins like an HTTP request.
test "a player who's named after an HTTP method can come back in capitals" {
  with_server(() => {
    for name in ["get", "head", "post", "connect"] {
      line = "{name} {arrive_for_key(name)}".upper_ascii()
      expect sign_in("new-{name}", line) == "Welcome back, {name}.\n"
    }
  })
}

test "wrong keys change nothing, tell nobody and don't lock the player out" {
  with_server(() => {
    (first, second) = start_pair(:private)
    close(first.name)
    expect receive(second.name) == seat_kept(first.name)

    near_miss = first.key[..9] + if first.key.ends_with("x") { "y" } else { "x" }
    expect sign_in("eve", "{first.name} {second.key}") == misfit
    expect send("eve", "{first.name} {near_miss}\nzed {first.key}\n") == misfit.repeat(2)
    expect send("eve", "mary ann\n") == bad_name
    guesses = List.filled_by(100, i => "{first.name} {i.zero_pad(10)}\n").join("")
    expect send("eve", guesses) == misfit.repeat(100)
    expect receive(second.name) == ""
    expect first.come_back("new").starts_with(first.welcome())
  })
}

test "a key works while the old connection is open, which is then closed and ignored" {
  with_server(() => {
    (first, second) = start_pair(:private)
    board = send(first.name, "look\n")
    expect first.come_back("new") == first.welcome() + board

    farewell = write_bytes(first.name, "under 1 O\n", 1s)
    expect farewell.bytes() == replaced and farewell.is_closed()
    wait(10s)
    expect receive(second.name) == "" and receive("new") == ""
    expect send("new", "1 O\n").starts_with("{first.name} puts O over A at 1.")

    key = arrive_for_key("cy")
    expect sign_in("other", "cy {key}") == "Welcome back, cy.\n"
    expect receive("cy") == replaced
  })
}

test "lines that a stalled connection had already sent don't run once it's replaced" {
  with_server(() => {
    (first, second) = start_pair(:private)
    _ = write_bytes(first.name, "look\n".repeat(200) + "1 O\nfly\nquit\n", 0s)
    wait(5s)
    expect first.come_back("new").starts_with(first.welcome())
    if each(true, false) { expect receive(first.name).ends_with(replaced) }
    wait(2m)
    expect receive(second.name) == "" and receive("new") == ""
  })
}

test "of the connections that give one key at once, just one is left with the seat" {
  with_server(() => {
    (first, second) = start_pair(:private)
    line = "{first.name} {first.key}\n"
    heard = simulate(only: [], () => tasks.map_index(3, i => {
      write_bytes_until("new-{i}", line, 5s, reply => reply.is_closed()).bytes().utf8_lossy()
    }))

    expect heard.count(text => text.ends_with(replaced)) == 2
    expect receive(first.name) == replaced and receive(second.name) == ""
    kept = heard.find_where(text => not text.ends_with(replaced)) else panic("none is left")
    expect send("new-{kept}", "1 O\n").starts_with("{first.name} puts ")
  })
}

test "a player may come back ten times a minute, and a refusal doesn't prolong the wait" {
  with_server(() => {
    key = arrive_for_key("ann")
    for i in 0..10 {
      expect sign_in("new-{i}", "ann {key}") == "Welcome back, ann.\n"
    }

    wait(55s)
    expect sign_in("late", "ann {key}") == too_often
    expect send("late", "ann {key}\n".repeat(10) + "ann 0123456789\n")
      == too_often.repeat(10) + misfit
    expect send("new-9", "leave\n") == "You aren't in a room.\n"
    wait(5s)
    expect send("late", "ann {key}\n") == "Welcome back, ann.\n"
  })
}

test "coming back too often holds up only that player, and only for a minute" {
  with_server(() => {
    (first, second) = start_pair(:private)
    for _ in 0..10 {
      close(first.name)
      expect first.come_back(first.name).starts_with(first.welcome())
    }

    close(first.name)
    expect receive(second.name)
      == "{seat_kept(first.name)}{first.name} is back.\n".repeat(10) + seat_kept(first.name)
    expect first.come_back("new") == too_often
    expect receive(second.name) == ""

    close(second.name)
    expect second.come_back(second.name).starts_with(second.welcome())
    wait(1m)
    expect first.come_back("later").starts_with(first.welcome())
  })
}

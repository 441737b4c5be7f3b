// Whole games, which are finished whoever leaves, stalls or stops reading.
import sim
import tasks
import server/scenarios { close, wait, write_bytes }
import ../main {
  arrive, gather, out_of_time, receive, seat_kept, send, start_pair, take_turns, with_server,
}

with scenarios

test "a lone player plays the computer to the end, and can play again" {
  with_server(() => {
    arrive("ann")
    expect send("ann", "start 4\n").contains("robo-3")
    expect take_turns("ann").ends_with("Type start to play again.\n")
    expect send("ann", "look\n") == "No game has started. Type start to begin one.\n"
    expect send("ann", "start\n").contains("The grass is scattered.")
  })
}

test "two players take turns, and hear the same ending" {
  with_server(() => {
    (first, second) = start_pair(:open)
    for _ in 0..6 {
      expect take_turns(first.name).ends_with("It's {second.name}'s turn.\n")
      expect take_turns(second.name).ends_with("It's {first.name}'s turn.\n")
    }

    _ = receive(first.name)
    ending = take_turns(first.name)
    expect ending.contains("The wind shakes the nest") and receive(second.name) == ending
  })
}

test "when two players claim one crossing at once, it's decided once" {
  with_server(() => {
    (first, second) = start_pair(:open)
    names = [first.name, second.name]
    lines = ["over 1 O\n", "under 1 O\n"]
    replies = simulate(only: [], () => tasks.map_index(2, i => send(names[i], lines[i])))
    for i, reply in replies {
      heard = reply + receive(names[i])
      expect heard.count(" puts ") == 1 and heard.contains("{first.name} puts O over A at 1.")
    }
  })
}

// Each connection's whole transcript is held against the scores, which say who owned what.
test "through looks, stalls and a departure, a player is shown only their own loops" {
  with_server(() => {
    names: List<Text> = ["ann", "bob", "cy"]
    _ = gather(names, :open)
    var heard: List<Text> = [send("ann", "start 4\n"), "", ""]
    for turn in 0..5 {
      for i, name in names { heard[i] += send(name, "look\n") }
      wait(3m)
    }

    heard[2] += send("cy", "leave\n")
    while not heard[0].contains("Type start to play again.") {
      for i in 0..2 { heard[i] += send(names[i], "look\n") }
      wait(3m)
    }

    heard[2] += receive("cy")
    for i, name in names {
      owned = heard[0].cut_text("{name} owned ").1?.words().list() else panic("no score for {name}")
      marks = Set.of(heard[i].split('[').list()[1..].map(rest => "{rest.cut(']').0}"))
      expect marks == Set.of(["{owned[0]}", "{owned[3]}"])
    }

    expect not heard[2].contains(" owned ")
  })
}

test "the computer takes over from a player who quits, or is cut off for five minutes" {
  with_server(() => {
    (first, second) = start_pair(:open)
    (leaver, stayer) = each((first.name, second.name), (second.name, first.name))
    if each(true, false) {
      close(leaver)
      expect receive(stayer) == seat_kept(leaver)
      wait(298s)
      expect receive(stayer).starts_with(out_of_time(first.name))
      wait(3s)
    } else {
      _ = send(leaver, "quit\n")
    }

    expect receive(stayer)
      .starts_with("{leaver} has left.\nrobo-for-{leaver} takes over the seat.\n")

    // Whoever takes the name next doesn't get the seat.
    expect send("newcomer", "{leaver}\nlook\n").ends_with("You aren't in a room.\n")
    expect take_turns(stayer).contains("robo-for-{leaver} owned")
  })
}

test "a player who stops reading can't keep the other from finishing" {
  with_server(() => {
    (first, second) = start_pair(:open)
    _ = write_bytes(second.name, "look\n".repeat(200), 0s)
    expect take_turns(first.name).ends_with("It's {second.name}'s turn.\n")

    // The listener gives up on a write after a minute.
    wait(61s)
    expect receive(first.name) == seat_kept(second.name)
    wait(5m)
    expect receive(first.name).contains("\n{second.name} has left.\n")
    expect take_turns(first.name).contains("The wind shakes the nest")
  })
}

type Minutes = Int where 0 <= it < 30
type Friend = plays | stalls | leaves(after: Minutes)

// Ann types nothing but her moves, and looks at her screen once a minute.
test "a player who moves when asked sees the game out, whatever the wait and whatever others do" (
  before_friends: Minutes,
  before_start: Minutes,
  friends: (Friend, Friend?, Friend?),
) {
  with_server(() => {
    arrive("ann")
    _ = send("ann", "new\n")
    wait(1m * before_friends)
    habits = [some(friends.0), friends.1, friends.2].filter_map(habit => habit)
    for i in 0..habits.size {
      arrive("f{i}")
      _ = send("f{i}", "join 1\n")
    }

    wait(1m * before_start)
    _ = send("f0", "start\n")
    var heard = ""
    for minute in 0..70 {
      wait(1m)
      news = receive("ann")
      heard += if news.contains("Your turn") { news + take_turns("ann") } else { news }
      if heard.contains("The wind shakes the nest") { break }
      for i, habit in habits {
        match habit {
          :plays => _ = take_turns("f{i}")
          :leaves(after) if after == minute => close("f{i}")
          else => {}
        }
      }
    }

    expect not heard.contains("Goodbye") and not heard.contains("ann is out of time")
    expect heard.contains("\nann owned ")
  })
}

// A turn's three minutes, which nothing makes longer.
import sim
import tasks
import server/scenarios { checkpoint, close, wait }
import ../main {
  arrive, move_once, out_of_time, receive, replies_while_moving, send, start_pair, start_trio,
  take_turns, wait_until, with_server,
}

with scenarios

test "a turn lasts three minutes, whatever its player types meanwhile" {
  with_server(() => {
    (first, second) = start_pair(:open)
    _ = send(first.name, "1 O\n")
    wait(2m)
    _ = send(second.name, "2 O\n1 O\nlook\n")
    wait(55s)
    expect not receive(first.name).contains("out of time")

    wait(5s)
    heard = receive(first.name)
    news = "{out_of_time(second.name)}{second.name} puts "
    expect heard.starts_with(news)
    expect heard.count("{second.name} puts") == 1 and heard.contains("Your turn, with 2 crossings")

    told = receive(second.name)
    expect told.starts_with(news) and told.count(" puts ") == 1
    expect told.ends_with("It's {first.name}'s turn.\n")

    // The slow player still has the seat.
    _ = take_turns(first.name)
    expect send(second.name, "look\n").contains("Your turn")
    expect take_turns(second.name).starts_with("{second.name} puts ")
  })
}

test "a lone player has no turn clock" {
  with_server(() => {
    arrive("ann")
    _ = send("ann", "start\n")
    wait(20m)
    expect receive("ann") == ""
  })
}

test "another player's lines, or leaving, don't give the slow player more time" {
  with_server(() => {
    (first, second, third) = start_trio()
    wait(2m)
    _ = send(second, "1 O\nlook\nstart\n")
    if each(true, false) { close(third) } else { _ = send(third, "quit\n") }
    wait(55s)
    expect not receive(second).contains("out of time")

    wait(6s)
    expect receive(second).starts_with(out_of_time(first))
  })
}

test "messages during a game don't touch the turn clock, whoever's turn it is" {
  with_server(() => {
    (first, second, third) = start_trio()
    start = checkpoint()
    names = [first, second, third]
    for name in names { _ = receive(name) }
    wait_until(start, 1m)
    expect send(second, "tell {first} your move\n") == "You told {first}.\n"
    expect receive(first) == "{second} tells you: your move\n"
    wait_until(start, 2m)
    expect send(first, "tell {second} thinking\n") == "You told {second}.\n"
    expect receive(second) == "{first} tells you: thinking\n"
    wait_until(start, 177s)
    expect receive(third) == ""
    wait_until(start, 181s)
    for name in names { expect receive(name).starts_with(out_of_time(first)) }
  })
}

test "dropping and coming back gives no more time for a turn" {
  with_server(() => {
    (first, second) = start_pair(:private)
    _ = move_once(first.name)
    start = checkpoint()
    wait(1m)
    if each(true, false) { close(second.name) }
    wait_until(start, 150s)
    expect second.come_back("new").starts_with(second.welcome())
    _ = receive(first.name)
    wait_until(start, 177s)
    expect receive("new") == "" and receive(first.name) == ""
    wait_until(start, 181s)
    for connection in ["new", first.name] {
      heard = receive(connection)
      expect heard.starts_with(out_of_time(second.name)) and heard.count(" puts ") == 2
    }
  })
}

test "a turn that runs out along with the five minutes is still played at random" {
  with_server(() => {
    (first, second) = start_pair(:private)

    // The second player's turn begins two minutes, less a moment, after the drop.
    start = checkpoint()
    close(second.name)
    wait_until(start, 2m - 1ms)
    _ = send(first.name, "1 O\n")
    wait(182s)
    heard = receive(first.name)
    expect heard.starts_with(out_of_time(second.name)) and heard.count("\n{second.name} puts ") == 2
    expect heard.contains("{second.name} has left.\n") and heard.count(" puts ") == 2
  })
}

test "when a move, a departure and the clock coincide, each crossing is decided once" {
  with_server(() => {
    (first, second) = start_pair(:open)
    wait(179s)
    names = [first.name, second.name]
    lines = ["1 O\n", "leave\n"]
    replies = simulate(only: [], () => tasks.map_index(2, i => {
      _ = tasks.sleep(250ms * Sim.below(8))
      send(names[i], lines[i])
    }))

    heard = replies[0] + replies_while_moving(first.name).join("")
    for number in 1..=24 { expect heard.count(" at {number}. ") == 1 }
    expect heard.count("{first.name} puts ") == 12 and heard.count("The wind shakes the nest") == 1
  })
}

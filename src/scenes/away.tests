// What a player who's cut off keeps, and for how long. What they're shown of a game that has
// ended is in endings.tests.
import net
import sim
import tasks
import server/listener
import server/scenarios { checkpoint, close, wait }
import ../main {
  arrive, arrive_for_key, gather, misfit, move_once, new_player, out_of_time, receive, seat_kept,
  send, sign_in, silent_too_long, start_pair, take_turns, taken, wait_until, with_server,
}
import ../transcript { moves_in }

with scenarios

test "a player who's cut off keeps their name, and comes back to the same seat and loops" {
  with_server(() => {
    (first, second) = start_pair(:private)
    var heard = ""
    for mover in [first, second, second, first] {
      reply = move_once(mover.name)
      heard += if mover == second { reply } else { receive(second.name) }
      _ = receive(first.name)
    }

    board = send(first.name, "look\n")
    expect board.contains("\nYour turn, with 1 crossing to decide.") and heard.count(" puts ") == 4
    close(first.name)
    expect receive(second.name) == seat_kept(first.name)

    expect sign_in("new", first.name) == taken
    expect send("new", "{first.name} {first.key}\n".upper_ascii())
      == first.welcome() + moves_in(heard) + board
    expect receive(second.name) == "{first.name} is back.\n"
    expect move_once("new").starts_with("{first.name} puts ")
  })
}

test "a lone player comes back to the same nest, and each drop gets five minutes" {
  with_server(() => {
    ann = new_player("ann")
    opening = send("ann", "start\n")
    board = send("ann", "look\n")
    for _ in 0..2 {
      close("ann")
      wait(4m)
      expect ann.come_back("ann")
        == "Welcome back, ann.\nYou're in room 1: ann.\n{moves_in(opening)}{board}"
    }

    expect send("ann", "quit\n") == "Goodbye.\n"
    expect ann.come_back("new") == misfit
  })
}

test "a lone player who's disconnected for silence is away too" {
  with_server(() => {
    key = arrive_for_key("ann")
    _ = send("ann", "start\n")
    wait(31m)
    expect receive("ann") == silent_too_long
    expect sign_in("new", "ann {key}").contains("Your secret loops")
  })
}

test "a player who's cut off outside a game leaves the room at once, and just once" {
  with_server(() => {
    _ = gather(["bob", "cy"], :open)
    _ = receive("bob")
    close("cy")
    expect receive("bob") == "cy has left.\n"
    wait(301s)
    expect receive("bob") == ""
    arrive("cy")
  })
}

test "a player who left a game before being cut off has no seat to come back to" {
  with_server(() => {
    (first, second) = start_pair(:open)
    expect take_turns(first.name).ends_with("It's {second.name}'s turn.\n")
    expect send(second.name, "leave\n").ends_with("You've left room 1.\n")
    expect receive(first.name).starts_with("{second.name} has left.\n")

    close(second.name)
    expect second.come_back("new") == "Welcome back, {second.name}.\n"
    expect receive(first.name) == ""
    expect send("new", "join 1\n") == "That room is in the middle of a game.\n"
  })
}

test "a player in no room keeps their name for five minutes from the latest drop, unless they quit" {
  with_server(() => {
    (cy, ed) = (new_player("cy"), new_player("ed"))
    arrive("di")
    start = checkpoint()
    for name in ["cy", "ed"] { close(name) }
    _ = send("di", "quit\n")
    expect sign_in("new-di", "di").starts_with("Hello, di.")

    wait_until(start, 4m)
    expect ed.come_back("ed") == "Welcome back, ed.\n"
    close("ed")
    wait_until(start, 4m + 50s)
    expect sign_in("eve", "cy") == taken
    wait_until(start, 5m + 10s)
    expect cy.come_back("new-cy") == misfit
    expect arrive_for_key("cy") != cy.key
    wait_until(start, 8m + 30s)
    expect ed.come_back("ed") == "Welcome back, ed.\n"
  })
}

test "an away player's turns run out, and after five minutes they leave and lose the key" {
  with_server(() => {
    (first, second) = start_pair(:private)
    _ = move_once(first.name)
    start = checkpoint()
    wait(10s)
    close(second.name)
    expect receive(first.name) == seat_kept(second.name)
    wait_until(start, 181s)
    heard = receive(first.name)
    expect heard.starts_with(out_of_time(second.name)) and heard.count("\n{second.name} puts ") == 2
    wait_until(start, 185s)
    _ = take_turns(first.name)
    wait_until(start, 308s)
    expect receive(first.name) == ""

    wait_until(start, 311s)
    robo = "robo-for-{second.name}"
    news = receive(first.name)
    expect news.starts_with("{second.name} has left.\n{robo} takes over the seat.\n")
    expect news.count("\n{robo} puts ") == 2
    expect second.come_back("new") == misfit
    expect arrive_for_key(second.name) != second.key
  })
}

test "a game goes on with everyone away, and its room closes when their time is up" {
  with_server(() => {
    (first, second) = start_pair(:private)
    for name in ["ann", "bob"] { close(name) }
    wait(4m)
    expect second.come_back("new").starts_with("{second.welcome()}{first.name} puts ")
    close("new")
    wait(301s)
    for name in ["ann", "bob"] { arrive(name) }
    expect send("ann", "list\n") == "No room has a free seat. Type new to open one.\n"
  })
}

test "when a key and the end of the five minutes coincide, the player is either back or gone" {
  with_server(() => {
    (first, second) = start_pair(:private)
    close(first.name)
    wait(298s)
    _ = receive(second.name)
    _ = receive("new")
    answer = simulate(only: [], () => {
      _ = tasks.sleep(250ms * Sim.below(12))
      send("new", "{first.name} {first.key}\n")
    })

    wait(5s)
    if answer == misfit {
      expect receive(second.name).starts_with("{first.name} has left.\n")
    } else {
      expect answer.starts_with(first.welcome())
      expect receive(second.name) == "{first.name} is back.\n"
    }
  })
}

// Connects from another machine, gives a name and is cut off. Returns the player's key.
fn arrive_and_drop(machine: Str, name: Str) -> Text {
  scenarios.host(machine).run_function(() => {
    socket = net.connect(net.any_host(scenarios.main_host().address()), 8090)
    var connection = listener.wrap_outgoing(socket.id(), 30s)
    connection.send("{name}\n")
    loop {
      line = connection.read_line(256).utf8_lossy()
      if line.cut_text("as your name: {name} ").1 is some(key) { return "{key}" }
    }
  })
}

// The stranger's players start no games, which would make this far slower. slow/away.stet's do.
test "with 10,000 away from one address, a player at another is still kept" {
  set_time_limit(300s)
  with_server(host: "0.0.0.0", () => {
    keys = List.filled_by(10_001, i => arrive_and_drop("stranger", "p{i}"))
    wait(1s)
    expect sign_in("last", "p10000 {keys[10_000]}") == misfit

    (first, second) = start_pair(:private)
    board = send(first.name, "look\n")
    close(first.name)
    expect receive(second.name) == seat_kept(first.name)
    expect first.come_back("new") == first.welcome() + board
    expect sign_in("earliest", "p0 {keys[0]}") == "Welcome back, p0.\n"
  })
}

// These tests run the real main on a simulated network and clock, so a wait takes no time and a
// race can be repeated.
import tasks
import server/scenarios { checkpoint, close, send_sigterm, wait, write_bytes }

fn with_server(scenario: fn()) {
  scenarios.run(main, settings: ["--listen", "127.0.0.1:8090"], scenario)
}

// Sends text on the named connection, which stays open, and returns what arrives within a second.
fn send(connection: Str, text: Str) -> Text {
  write_bytes(connection, text, 1s).bytes().utf8_lossy()
}

fn receive(connection: Str) -> Text { send(connection, "") }

// Opens a connection, and gives the same name to it and to its player.
fn arrive(name: Str) { expect send(name, "{name}\n").contains("Hello, {name}.") }

test "a name is asked for until it's plain and free" with scenarios {
  with_server(() => {
    arrive("ann")
    expect receive("b") == "Over, Under, Hold\nWhat's your name, weaverbird?\n"
    for bad in ["", "two words", "\u{1b}[2J", "é", "a".repeat(17)] {
      expect send("b", "{bad}\n") == "A name is 1 to 16 letters or digits. What's yours?\n"
    }

    expect send("b", "ANN\n") == "That name is taken. What's another?\n"
    expect send("b", " Bob \r\n").starts_with("Hello, bob.")
  })
}

test "a name is free again once its player has quit or been cut off" with scenarios {
  with_server(() => {
    arrive("ann")
    reply = write_bytes("ann", "quit\n", 1s)
    expect reply.bytes() == "Goodbye.\n" and reply.is_closed()
    expect send("second", "ann\n").contains("Hello, ann.")
    close("second")
    expect send("third", "ann\n").contains("Hello, ann.")
  })
}

test "of the players who ask for one name at once, one gets it" with scenarios {
  with_server(() => {
    replies = simulate(only: [], () => tasks.map_index(3, i => send("client-{i}", "ann\n")))
    expect replies.count(reply => reply.contains("Hello, ann.")) == 1
    expect replies.count(reply => reply.contains("That name is taken.")) == 2
  })
}

test "a player may be silent for half an hour" with scenarios {
  with_server(() => {
    arrive("ann")
    wait(29m)
    expect receive("ann") == ""
    wait(1m)
    expect receive("ann") == "You've been silent for too long. Goodbye.\n"
  })
}

test "a shutdown says goodbye, and doesn't wait for an idle player" with scenarios {
  with_server(() => {
    arrive("ann")
    since = checkpoint()
    send_sigterm()
    expect since.exit_codes() == [0]
    expect checkpoint().at - since.at < 1000
    expect receive("ann") == "The server is shutting down. Goodbye.\n"
  })
}

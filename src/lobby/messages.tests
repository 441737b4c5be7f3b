const nobody = Rejected { message: "Nobody by that name is connected." }
const too_many = Rejected { message: "p1 has had too many messages. Try again in a minute." }

test "a player who has been told goodbye gets no messages" {
  var state = lobby_of(2)
  if each(true, false) { _ = state.type_line("p1", "quit") } else { state.fall_behind("p1") }

  expect state.type_line("p0", "tell p1 hi") fails nobody
}

test "a player's ten messages outlast a drop, and the name's next owner has their own" {
  var state = lobby_in_play(2)
  for _ in 0..10 { _ = state.type_line("p0", "tell p1 hi") }
  state.cut_off("p1")
  expect state.type_line("p0", "tell p1 hi") fails nobody
  _ = state.bring_back("p1")
  expect state.type_line("p0", "tell p1 hi") fails too_many
  _ = state.take_step("p1", :lose_name)
  expect state.type_line("p0", "tell p1 hi") == "You told p1.\n"
}

type Talker = ann | bob | cy
type Seconds = Int where 0 <= it <= 70
data Burst { pause: Seconds, sender: Talker, to: Talker, count: Few }

// The model is the list of times at which each player heard a message.
test "a message is heard exactly when its player has heard under ten in the last minute" (
  bursts: List<Burst>,
) {
  var state = lobby_with(["ann", "bob", "cy"]), heard_at = Map<Talker, List<Int>>(), now = 0
  for Burst { pause, sender, to, count } in bursts {
    _ = tasks.sleep(1s * pause)
    now += pause
    for _ in 0..count * 3 {
      state.drain_all()
      answer = state.type_line(sender.name, "tell {to.name} hi") catch e { "{e.message}\n" }
      edit times = heard_at.get_or_insert(to, [])
      if sender == to {
        expect answer == "That's your own name.\n"
      } else if times.count(time => now - time < 60) >= 10 {
        expect answer == "{to.name} has had too many messages. Try again in a minute.\n"
      } else {
        expect answer == "You told {to.name}.\n"
        expect state.drain(to.name).text == "{sender.name} tells you: hi\n"
        times.push(now)
      }

      expect not state.players.any((_, it) => it.outbox.text != "")
    }
  }
}

// p1 reads so slowly that their connection is still sending what it took before.
test "however long a flood of messages lasts, it can't make a player fall too far behind" {
  var state = lobby_of(2), tx = Tx.for_test()
  state.queue(edit tx, "p1", "x".repeat(each(0, (64 << 10) - 100)))
  line = "tell p1 {"x".repeat(200)}"
  for _ in 0..60 {
    for _ in 0..10 {
      _ = state.type_line("p0", line) catch _ {}
    }

    _ = tasks.sleep(1m)
  }

  expect not state.players.at("p1").outbox.is_last
  for _ in 0..10 { expect state.type_line("p0", line) fails too_many }

  _ = state.drain("p1")
  expect state.type_line("p0", line) == "You told p1.\n"
}

test "a message is refused only once its player is over 16 KB behind" {
  var state = lobby_of(2), tx = Tx.for_test()
  state.queue(edit tx, "p1", "x".repeat((16 << 10) - "\n".size))
  expect state.type_line("p0", "tell p1 hi") == "You told p1.\n"
  expect state.type_line("p0", "tell p1 hi") fails too_many
}

type NameSize = Int where 1 <= it <= 16
type Run = Int where 0 <= it <= 70

// The rows in which a terminal of 80 columns shows this text.
fn screen_rows(text: Str) -> List<Text> {
  text.lines().flat_map(line => line.bytes.chunks(80).map(row => row.utf8_lossy()))
}

// A message is made of runs of letters and runs of spaces.
test "in 80 columns, every row of a message is under its sender's name, and nothing is dropped" (
  name_size: NameSize,
  runs: [(Run, Run); 8],
) {
  name = "a".repeat(name_size)
  var state = lobby_with([name, "bob"])
  _ = state.drain("bob")
  words = runs.map(((letters, spaces)) => "x".repeat(letters) + " ".repeat(spaces)).join("")
  message: Text = "!{words}".first_bytes(200).trim()
  expect state.type_line(name, "tell bob {message}") == "You told bob.\n"

  var rest = copy message
  for row in screen_rows(state.drain("bob").text) {
    piece = row.strip_prefix("{name} tells you: ") else panic("a row has no name: {row}")
    expect rest.starts_with(piece)

    // Unless the rest fits, the row ends with the last space that fits, or else is full.
    fits: Text = rest.first_bytes(80 - (row.size - piece.size))
    if fits == rest or not fits.has(' ') {
      expect piece == fits
    } else {
      expect piece.ends_with(" ") and not fits[piece.size..].has(' ')
    }

    rest = rest[piece.size..]
  }

  expect rest == ""
}

// The helpers for the tests of the lobby's parts, which call it directly. A player does one thing
// by `type_line`, `cut_off` or `bring_back`. Use a `Step` when what they do is generated, or is
// more than one of those.

// Looking at a lobby.

fn Lobby.session_of(self, name: Str) -> Session {
  Session { name, number: @players.at(name).session }
}

fn Lobby.key_of(self, name: Str) -> Text { @players.at(name).key.reminder(name).last_bytes(10) }

fn Lobby.is_away(self, name: Str) -> Bool { @players.at(name).status is :away(_, _) }

// Whether the room that a player is in, if any, lists them, and no other does.
fn Lobby.is_listed_only_in_own_room(self, name: Str) -> Bool {
  listing = @rooms.keys_where((_, found) => found.names().has(name))
  listing.size <= 1 and listing.first() == @players.at(name).room
}

// A Window can't be compared, so `==` doesn't work on a Player.
fn Player.is_same_as(self, other: Player) -> Bool {
  now = Clock.monotonic()
  (@id, @key, @session, @status, @outbox, @room)
      == (other.id, other.key, other.session, other.status, other.outbox, other.room)
    and @kept_ending == other.kept_ending
    and @returns.remaining(return_limit, now) == other.returns.remaining(return_limit, now)
    and @messages_heard.remaining(message_limit, now)
      == other.messages_heard.remaining(message_limit, now)
}

// What a player's connection does.

fn Lobby.drain(edit self, name: Str) -> Outbox { @take_outbox(@session_of(name)) }

fn Lobby.drain_all(edit self) {
  for name in @players.keys() { _ = @drain(name) }
}

// Returns the reply. As on the server, a line that's rejected fails, and changes nothing.
fn Lobby.type_line(edit self, name: Str, line: Str) -> Text fails Rejected {
  var draft = copy self, tx = Tx.for_test()
  _ = draft.drain(name)
  draft.run(edit tx, name, command.parse(line))
  self = draft
  @drain(name).text
}

fn Lobby.cut_off(edit self, name: Str, source: Source = 0) {
  var tx = Tx.for_test()
  @end_session(edit tx, @session_of(name), source)
}

// Returns all that the player is told on the new connection.
fn Lobby.bring_back(edit self, name: Str) -> Text {
  var tx = Tx.for_test()
  session = @come_back(edit tx, name, @key_of(name))
  @take_outbox(session).text
}

// The player is told more than an outbox holds, and reads none of it.
fn Lobby.fall_behind(edit self, name: Str) {
  var tx = Tx.for_test()
  for _ in 0..100 { @queue(edit tx, name, "x".repeat(1000)) }
}

// Filling a lobby.

// These players arrive, and then each line is typed by the one whose name is beside it.
fn lobby_with(names: [Text], lines: [(Text, Text)] = []) -> Lobby {
  var state = Lobby {}, tx = Tx.for_test()
  for name in names { _ = state.arrive(edit tx, name) }
  for (name, line) in lines { _ = state.type_line(name, line) }
  state
}

// Puts this many players in room 1. They're named p0, p1 and so on.
fn lobby_of(player_count: Int) -> Lobby {
  names = List.filled_by(player_count, i => "p{i}")
  lobby_with(names, names.map(name => (name, if name == "p0" { "new" } else { "join 1" })))
}

fn lobby_in_play(player_count: Int) -> Lobby {
  var state = lobby_of(player_count)
  _ = state.type_line("p0", "start")
  state
}

// Playing in room 1.

// Of p0 and p1, the one whose turn it is, and then the other.
fn Lobby.mover_and_other(edit self) -> (Text, Text) {
  if @type_line("p0", "look").contains("Your turn") { ("p0", "p1") } else { ("p1", "p0") }
}

// In each room, this many turns run out.
fn Lobby.stall(edit self, turns: Int) {
  var tx = Tx.for_test()
  for _ in 0..turns {
    for number in @rooms.keys() {
      @finish_overdue_turn(edit tx, number, Clock.monotonic() + 4m)
    }
  }
}

// Lets the clock finish the game, and returns the ending as this player hears it.
fn Lobby.stall_to_the_end(edit self, name: Str) -> Text {
  loop {
    @stall(1)
    news = @drain(name).text
    if news.find_bytes("\nEvery crossing is decided.") is some(at) { return news[at..] }
  }
}

// Steps.

const most_turns = 21  // in the largest game

type Who = ann | bob | cy | dee | eve
type Few = Int where 0 <= it <= 4
type Place = Int where 0 <= it < 10
type Guess = right | missing | wrong_at(Place) | cut_to(Place) | too_long | of_room(Few)

fn everyone() -> List<Text> { Who.all.map(who => "{who.name}") }

type Step =
  | open
  | join(back_from_newest: Few)
  | start(birds: Few)
  | leave
  | look
  | play_on    // The player tries every crossing.
  | stall      // A turn runs out in each room.
  | lose_name  // The player goes at once, and a stranger signs in under their name.
  | open_private
  | list
  | join_with(room: Few, Guess)
  | tell(Who)
  | drop
  | give_key_of(Who)
  | time_up       // If the player is away, their five minutes end.
  | finish_games  // Every turn runs out.
  | quit

// A generated test draws from the steps that its rule is about.
type RoomStep = Step
  where it is :open | :join(_) | :start(_) | :leave | :look | :play_on | :stall | :lose_name

type PrivacyStep = Step where it is :open_private | :list | :join_with(_, _) | :tell(_)

type DropStep = Step
  where it is :drop | :give_key_of(_) | :time_up | :start(_) | :finish_games | :quit

// Mixes in a room step about one time in five. With more, a test's own steps would seldom line up.
fn mostly(usual: Step, rare: RoomStep, roll: Few) -> Step {
  if roll == 4 { rare } else { usual }
}

// `codes` has the code of each private room that has been opened. An open room is offered a
// made-up one.
fn guessed(guess: Guess, number: Size, codes: Map<Size, Text>) -> Text {
  code = codes.get(number) else "0123456789"
  match guess {
    :right => code
    :missing => ""
    :wrong_at(at) => "{code[..at]}{if code[at] == 'x' { "y" } else { "x" }}{code[at + 1..]}"
    :cut_to(size) => code[..size]
    :too_long => "{code}0"
    :of_room(other) => codes.get(other) else ""
  }
}

// Returns the reply or the refusal, if the step is one line. A name that's freed is taken at once
// by someone new.
fn Lobby.take_step(edit self, name: Str, step: Step, codes: Map<Size, Text> = Map()) -> Text {
  var tx = Tx.for_test(), lines = List<Text>(), reply = ""
  match step {
    :open => lines = ["new"]
    :join(back) => lines = ["join {max(@rooms_opened - back, 0)}"]
    :start(birds) => lines = [if birds < 2 { "start" } else { "start {birds}" }]
    :leave => lines = ["leave"]
    :look => lines = ["look"]
    :play_on => {
      for number in 1..=40 {
        for strand in ["o", "a", "b", "c"] { lines.push("{number} {strand}") }
      }
    }
    :stall => @stall(1)
    :lose_name => @leave_and_free_name(edit tx, name)
    :open_private => lines = ["new private"]
    :list => lines = ["list"]
    :join_with(number, guess) => lines = ["join {number} {guessed(guess, number, codes)}"]
    :tell(to) => lines = ["tell {to.name} hi"]
    :drop => @cut_off(name)
    :give_key_of(owner) => @give_key(name, owner.name)
    :time_up => @free_name_if_gone_too_long(edit tx, name, Clock.monotonic() + 5m)
    :finish_games => @stall(most_turns)
    :quit => if not @is_away(name) {
      _ = @type_line(name, "quit")
      @cut_off(name)
      expect not @players.has(name)
    }
  }

  if not @players.has(name) { _ = @arrive(edit tx, name) }
  if @is_away(name) { return "" }  // They have no connection to type on.
  for line in lines {
    reply = @type_line(name, line) catch e { "{e.message}\n" }
  }

  reply
}

// Someone gives this name with `owner`'s key.
fn Lobby.give_key(edit self, name: Str, owner: Str) {
  var tx = Tx.for_test()
  may_return = @players.at(name).returns.remaining(return_limit, Clock.monotonic()) > 0
  is_back = {
    _ = @come_back(edit tx, name, @key_of(owner))
    true
  } catch _ {
    false
  }

  expect is_back == (owner == name and may_return)
}

// Steps alone would seldom finish a game while someone is away.
type Stage = playing | over | over_without(Who)

// Three players are in one game, a fourth is in another, and the fifth is in no room.
fn lobby_with_two_games(stage: Stage) -> Lobby {
  var state = lobby_with(everyone(), [
    ("ann", "new"),
    ("bob", "join 1"),
    ("cy", "join 1"),
    ("ann", "start"),
    ("dee", "start"),
  ])
  if stage is :over_without(who) { state.cut_off(who.name) }
  if stage is not :playing { state.stall(most_turns) }
  state
}

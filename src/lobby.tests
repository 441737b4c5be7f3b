// Tests that call the lobby directly. A player does one thing by `type_line`, `cut_off` or
// `bring_back`. A `Step` is for when the things that they do are generated, or take many lines.
import ./away { crowd_of }
import ./transcript { moves_in, order_of_turns }

// Looking at a lobby.

fn Lobby.session_of(self, name: Str) -> Session {
  Session { name, number: @players.at(name).session }
}

fn Lobby.key_of(self, name: Str) -> Text { @players.at(name).key.reminder(name).last_bytes(10) }

fn Lobby.is_away(self, name: Str) -> Bool { @players.at(name).status is :away(_, _) }

// Whether the room that a player is in, if any, lists them, and no other does.
fn Lobby.is_listed_only_in_own_room(self, name: Str) -> Bool {
  listing = @rooms.keys_where((_, found) => found.names().has(name))
  listing.size <= 1 and listing.first() == @players.at(name).room
}

// A Window can't be compared, so `==` doesn't work on a Player.
fn Player.is_same_as(self, other: Player) -> Bool {
  now = Clock.monotonic()
  (@id, @key, @session, @status, @outbox, @room)
      == (other.id, other.key, other.session, other.status, other.outbox, other.room)
    and @kept_ending == other.kept_ending
    and @returns.remaining(return_limit, now) == other.returns.remaining(return_limit, now)
    and @messages_heard.remaining(message_limit, now)
      == other.messages_heard.remaining(message_limit, now)
}

// What a player's connection does.

fn Lobby.drain(edit self, name: Str) -> Outbox { @take_outbox(@session_of(name)) }

fn Lobby.drain_all(edit self) {
  for name in @players.keys() { _ = @drain(name) }
}

// Returns the reply. As on the server, a line that's rejected fails, and changes nothing.
fn Lobby.type_line(edit self, name: Str, line: Str) -> Text fails Rejected {
  var draft = copy self, tx = Tx.for_test()
  _ = draft.drain(name)
  draft.run(edit tx, name, command.parse(line))
  self = draft
  @drain(name).text
}

fn Lobby.cut_off(edit self, name: Str, source: Source = 0) {
  var tx = Tx.for_test()
  @end_session(edit tx, @session_of(name), source)
}

// Returns all that the player is told on the new connection.
fn Lobby.bring_back(edit self, name: Str) -> Text {
  var tx = Tx.for_test()
  session = @come_back(edit tx, name, @key_of(name))
  @take_outbox(session).text
}

// The player is told more than an outbox holds, and reads none of it.
fn Lobby.fall_behind(edit self, name: Str) {
  var tx = Tx.for_test()
  for _ in 0..100 { @queue(edit tx, name, "x".repeat(1000)) }
}

// Filling a lobby.

// These players arrive, and then each line is typed by the one whose name is beside it.
fn lobby_with(names: [Text], lines: [(Text, Text)] = []) -> Lobby {
  var state = Lobby {}, tx = Tx.for_test()
  for name in names { _ = state.arrive(edit tx, name) }
  for (name, line) in lines { _ = state.type_line(name, line) }
  state
}

// Puts this many players in room 1. They're named p0, p1 and so on.
fn lobby_of(player_count: Int) -> Lobby {
  names = List.filled_by(player_count, i => "p{i}")
  lobby_with(names, names.map(name => (name, if name == "p0" { "new" } else { "join 1" })))
}

fn lobby_in_play(player_count: Int) -> Lobby {
  var state = lobby_of(player_count)
  _ = state.type_line("p0", "start")
  state
}

// Playing in room 1.

// Of p0 and p1, the one whose turn it is, and then the other.
fn Lobby.mover_and_other(edit self) -> (Text, Text) {
  if @type_line("p0", "look").contains("Your turn") { ("p0", "p1") } else { ("p1", "p0") }
}

// In each room, this many turns run out.
fn Lobby.stall(edit self, turns: Int) {
  var tx = Tx.for_test()
  for _ in 0..turns {
    for number in @rooms.keys() {
      @finish_overdue_turn(edit tx, number, Clock.monotonic() + 4m)
    }
  }
}

// Lets the clock finish the game, and returns the ending as this player hears it.
fn Lobby.stall_to_the_end(edit self, name: Str) -> Text {
  loop {
    @stall(1)
    news = @drain(name).text
    if news.find_bytes("\nEvery crossing is decided.") is some(at) { return news[at..] }
  }
}

// Steps.

const most_turns = 21  // in the largest game

type Who = ann | bob | cy | dee | eve
type Few = Int where 0 <= it <= 4
type Place = Int where 0 <= it < 10
type Guess = right | missing | wrong_at(Place) | cut_to(Place) | too_long | of_room(Few)

fn everyone() -> List<Text> { Who.all.map(who => "{who.name}") }

type Step =
  | open
  | join(back_from_newest: Few)
  | start(birds: Few)
  | leave
  | look
  | play_on    // The player tries every crossing.
  | stall      // A turn runs out in each room.
  | lose_name  // The player goes at once, and a stranger signs in under their name.
  | open_private
  | list
  | join_with(room: Few, Guess)
  | tell(Who)
  | drop
  | give_key_of(Who)
  | time_up       // If the player is away, their five minutes end.
  | finish_games  // Every turn runs out.
  | quit

// A generated test draws from the steps that its rule is about.
type RoomStep = Step
  where it is :open | :join(_) | :start(_) | :leave | :look | :play_on | :stall | :lose_name

type PrivacyStep = Step where it is :open_private | :list | :join_with(_, _) | :tell(_)

type DropStep = Step
  where it is :drop | :give_key_of(_) | :time_up | :start(_) | :finish_games | :quit

// Mixes in a room step about one time in five. With more, a test's own steps would seldom line up.
fn mostly(usual: Step, rare: RoomStep, roll: Few) -> Step {
  if roll == 4 { rare } else { usual }
}

// `codes` has the code of each private room that has been opened. An open room is offered a
// made-up one.
fn guessed(guess: Guess, number: Size, codes: Map<Size, Text>) -> Text {
  code = codes.get(number) else "0123456789"
  match guess {
    :right => code
    :missing => ""
    :wrong_at(at) => "{code[..at]}{if code[at] == 'x' { "y" } else { "x" }}{code[at + 1..]}"
    :cut_to(size) => code[..size]
    :too_long => "{code}0"
    :of_room(other) => codes.get(other) else ""
  }
}

// Returns the reply or the refusal, if the step is one line. A name that's freed is taken at once
// by someone new.
fn Lobby.take_step(edit self, name: Str, step: Step, codes: Map<Size, Text> = Map()) -> Text {
  var tx = Tx.for_test(), lines = List<Text>(), reply = ""
  match step {
    :open => lines = ["new"]
    :join(back) => lines = ["join {max(@rooms_opened - back, 0)}"]
    :start(birds) => lines = [if birds < 2 { "start" } else { "start {birds}" }]
    :leave => lines = ["leave"]
    :look => lines = ["look"]
    :play_on => {
      for number in 1..=40 {
        for strand in ["o", "a", "b", "c"] { lines.push("{number} {strand}") }
      }
    }
    :stall => @stall(1)
    :lose_name => @leave_and_free_name(edit tx, name)
    :open_private => lines = ["new private"]
    :list => lines = ["list"]
    :join_with(number, guess) => lines = ["join {number} {guessed(guess, number, codes)}"]
    :tell(to) => lines = ["tell {to.name} hi"]
    :drop => @cut_off(name)
    :give_key_of(owner) => @give_key(name, owner.name)
    :time_up => @free_name_if_gone_too_long(edit tx, name, Clock.monotonic() + 5m)
    :finish_games => @stall(most_turns)
    :quit => if not @is_away(name) {
      _ = @type_line(name, "quit")
      @cut_off(name)
      expect not @players.has(name)
    }
  }

  if not @players.has(name) { _ = @arrive(edit tx, name) }
  if @is_away(name) { return "" }  // They have no connection to type on.
  for line in lines {
    reply = @type_line(name, line) catch e { "{e.message}\n" }
  }

  reply
}

// Someone gives this name with `owner`'s key.
fn Lobby.give_key(edit self, name: Str, owner: Str) {
  var tx = Tx.for_test()
  may_return = @players.at(name).returns.remaining(return_limit, Clock.monotonic()) > 0
  is_back = {
    _ = @come_back(edit tx, name, @key_of(owner))
    true
  } catch _ {
    false
  }

  expect is_back == (owner == name and may_return)
}

test "a long list shows the newest rooms" {
  names = List.filled_by(23, i => "p{i + 1}")
  var state = lobby_with(names, names.map(name => (name, "new")))
  listing = state.type_line("p1", "list")
  expect listing.starts_with("Room 4: p4\n")
  expect listing.ends_with("Room 23: p23\nOlder rooms not shown: 3\n")
}

test "a private room isn't listed, or counted among the older rooms" {
  names = List.filled_by(22, i => "p{i + 1}")
  var state =
    lobby_with(names, names.map(name => (name, if name == "p1" { "new private" } else { "new" })))
  shown = List.filled_by(20, i => "Room {i + 3}: p{i + 3}\n").join("")
  expect state.type_line(each("p1", "p2"), "list") == "{shown}Older rooms not shown: 1\n"
}

test "an outbox that isn't read stops growing, and ends its connection" {
  var state = lobby_with(["ann"])
  state.fall_behind("ann")
  outbox = state.drain("ann")
  expect outbox.is_last and outbox.text.ends_with("x\nYou fell too far behind. Goodbye.\n")
  expect 63 << 10 < outbox.text.size <= 64 << 10
}

test "whatever players do, each is in just the room that lists them" (
  steps: List<(Who, RoomStep)>,
) {
  var state = lobby_with(everyone()), tx = Tx.for_test()
  for (who, step) in steps {
    _ = state.take_step(who.name, step)
    for name in everyone() { expect state.is_listed_only_in_own_room(name) }
    expect not state.rooms.any((_, found) => not (1 <= found.names().size <= 4))
  }

  for who in Who.all { state.leave_and_free_name(edit tx, who.name) }
  expect state.rooms.is_empty() and state.players.is_empty()
}

// Five players begin in two games, and do what they like. Then they all stop typing for good.
test "whoever leaves or stalls, the clock finishes each game that has two players in it" (
  steps: List<(Who, RoomStep)>,
) {
  var state = lobby_with(everyone(), [
    ("ann", "new"),
    ("bob", "join 1"),
    ("cy", "join 1"),
    ("ann", "start 4"),
    ("dee", "new"),
    ("eve", "join 2"),
    ("eve", "start"),
  ])
  for (who, step) in steps { _ = state.take_step(who.name, step) }

  state.stall(most_turns)
  for number in state.rooms.keys() {
    members = state.rooms.at(number).names()
    if members.size < 2 { continue }
    for name in members {
      expect state.type_line(name, "look") fails Rejected {
        message: "No game has started. Type start to begin one.",
      }
    }
  }
}

test "a turn is finished only if it's still overdue, for two, three or four players" {
  var state = lobby_in_play(each(2, 3, 4)), tx = Tx.for_test()
  state.finish_overdue_turn(edit tx, 1, Clock.monotonic() + 179s)
  expect not state.drain("p0").text.contains(" puts ")

  state.finish_overdue_turn(edit tx, 1, Clock.monotonic() + 180s)
  expect state.drain("p0").text.count(" puts ") == 1
}

test "a player who leaves on the last turn ends the game, and the room can play again" {
  var state = lobby_in_play(2)
  state.stall(12)
  (leaver, stayer) = state.mover_and_other()
  _ = state.type_line(leaver, "leave")
  expect state.drain(stayer).text.ends_with("Type start to play again.\n")
  expect state.type_line(stayer, "start").contains("The grass is scattered.")
}

test "start seats all of a room's players, and no fewer" {
  player_count = each(1, 2, 3, 4)
  var state = lobby_of(player_count)
  for birds in 2..player_count {
    expect state.type_line("p0", "start {birds}") fails Rejected {
      message: "There are {player_count} players here.",
    }
  }

  seated = order_of_turns(state.type_line("p0", "start")).sorted()
  expect seated == if player_count == 1 { ["p0", "robo-1"] } else { state.rooms.at(1).names() }
}

test "a room that's full or playing isn't listed" {
  var state = each(lobby_of(4), lobby_in_play(2))
  expect state.type_line("p0", "list") == "No room has a free seat. Type new to open one.\n"
}

// Bob repeats any three steps for as long as that gives ann more news. No time passes meanwhile, so
// she reads none of it, and no turn is overdue.
test "however fast someone acts, they can't make another player fall too far behind" {
  choices: List<Step> = [:open, :join(0), :start(0), :leave, :look, :play_on, :lose_name]
  steps = [each(choices), each(choices), each(choices)]
  var state = lobby_with(["ann", "bob"], [("ann", "new")])
  loop {
    told = state.players.at("ann").outbox.text.size
    for step in steps { _ = state.take_step("bob", step) }
    expect not state.players.at("ann").outbox.is_last
    if state.players.at("ann").outbox.text.size == told { return }
  }
}

// Takes a step, notes any new room's code, and checks that the reply gives away no private room.
// Returns the room whose code the player gave, if any.
fn Lobby.check_privacy_of(edit self, name: Str, step: Step, edit codes: Map<Size, Text>) -> Size? {
  var unlocked: Size? = none
  if step is :join_with(number, guess) and codes.get(number) == guessed(guess, number, codes) {
    unlocked = number
  }

  var without = copy self
  reply = @take_step(name, step, codes)
  if reply.starts_with("You're in private room") {
    codes[@rooms_opened] = reply.trim_end().last_bytes(10)
  } else if step is :open_private | :list | :join_with(_, _) {
    // An outsider gets the answer that they would if there were no private rooms.
    own = without.players.at(name).room
    for number in codes.keys() {
      if number != unlocked and number != own { without.rooms.remove(number) }
    }

    expect reply == without.take_step(name, step, codes)
  }

  unlocked
}

fn board_of(take state: Lobby, name: Str) -> Text { state.take_step(name, :look) }

// Room 1 begins with a free seat, full or playing, and room 2 with just dee.
test "whatever someone without its code does, a private room and its members don't notice" (
  friends: Few,
  is_playing: Bool,
  draws: List<(Who, PrivacyStep, RoomStep, Few)>,
) {
  var state = lobby_with(everyone()), tx = Tx.for_test(), codes = Map<Size, Text>()
  for name in ["ann", "dee"] { _ = state.check_privacy_of(name, :open_private, edit codes) }
  expect codes.size == 2
  for i in 0..friends {
    _ = state.arrive(edit tx, "f{i}")
    _ = state.check_privacy_of("f{i}", :join_with(1, :right), edit codes)
  }

  if is_playing { _ = state.type_line("ann", "start") }
  for (who, usual, rare, roll) in draws {
    step = mostly(usual, rare, roll)
    state.drain_all()
    was = copy state
    unlocked = state.check_privacy_of(who.name, step, edit codes)
    for number, code in codes {
      expect not state.players.any((_, it) => it.room != number and it.outbox.text.contains(code))

      // The clock may finish a turn in any room.
      before = was.rooms.get(number) else continue
      if number == unlocked or before.names().has(who.name) or step is :stall { continue }

      expect state.rooms.at(number).names() == before.names()
      expect state.players.at(who.name).room != number
      for member in before.names() {
        expect state.players.at(member).is_same_as(was.players.at(member))
        expect board_of(state, member) == board_of(was, member)
      }
    }
  }
}

test "a replaced connection can't act, be answered or hang up, even for the name's next owner" {
  var state = lobby_in_play(2), tx = Tx.for_test()
  replaced = state.session_of("p0")
  _ = state.come_back(edit tx, "p0", state.key_of("p0"))
  if each(false, true) { _ = state.take_step("p0", :lose_name) }

  was = copy state
  state.obey(edit tx, replaced, each(Command.leave, :quit, :help, :tell("p1", "hi")))
  state.reply(edit tx, replaced, "That line is too long.")
  expect state.has_output(replaced)
  expect state.take_outbox(replaced)
    == Outbox { text: "You've connected from somewhere else. Goodbye.\n", is_last: true }
  state.end_session(edit tx, replaced, 0)
  for name in ["p0", "p1"] {
    expect state.players.at(name).is_same_as(was.players.at(name))
  }
}

test "a key that's wrong in any one place doesn't fit, nor the right one after quit" {
  var state = lobby_in_play(2), tx = Tx.for_test()
  key = state.key_of("p0")
  misfit = Rejected { message: "That key doesn't fit. Try again, or give just a name." }
  for at in 0..10 {
    wrong = guessed(:wrong_at(at), 1, Map.of_pairs([(1, key)]))
    expect state.come_back(edit tx, "p0", wrong) fails misfit
  }

  _ = state.type_line("p0", "quit")
  expect state.come_back(edit tx, "p0", key) fails misfit
}

test "a player whose old connection fell too far behind starts afresh on the new one" {
  var state = lobby_with(["ann"]), tx = Tx.for_test()
  state.fall_behind("ann")
  session = state.come_back(edit tx, "ann", state.key_of("ann"))
  expect state.take_outbox(session) == Outbox { text: "Welcome back, ann.\n" }
}

test "the moves are repeated as they were announced, whoever has those seats now" {
  var state = lobby_of(3), heard = ""
  heard += state.type_line("p0", "start 4")
  for turn in 0..12 {
    _ = state.take_step("p2", if turn == 6 { :leave } else { :stall })
    heard += state.drain("p0").text
  }

  moves = moves_in(heard)
  expect moves.contains("\np2 puts ") and moves.contains("\nrobo-for-p2 puts ")
  board = state.type_line("p0", "look")
  expect state.bring_back("p0") == "Welcome back, p0.\nYou're in room 1: p0, p1.\n{moves}{board}"
}

test "between games, the last ending is repeated just to those who had a seat when it ended" {
  var state = lobby_in_play(4)
  _ = state.type_line("p3", "leave")
  ending = state.stall_to_the_end("p0")
  expect ending.ends_with("Type start to play again.\n")

  // p1 goes out and comes in again. p2 is now someone else, and p3 left before the end.
  _ = state.type_line("p1", "leave")
  expect state.bring_back("p1") == "Welcome back, p1.\n"
  _ = state.take_step("p2", :lose_name)
  for name in ["p1", "p2", "p3"] { _ = state.type_line(name, "join 1") }
  place = "You're in room 1: p0, p1, p2, p3.\n"
  for name in ["p0", "p1"] {
    expect state.bring_back(name) == "Welcome back, {name}.\n{place}{ending}"
  }

  for name in ["p2", "p3"] {
    expect state.bring_back(name) == "Welcome back, {name}.\n{place}"
  }

  _ = state.type_line("p0", "start")
  board = state.type_line("p0", "look")
  expect state.bring_back("p0") == "Welcome back, p0.\n{place}{board}"
  next_ending = state.stall_to_the_end("p0")
  expect state.bring_back("p2") == "Welcome back, p2.\n{place}{next_ending}"
}

test "a start during a game doesn't put out an away player, even one who has the last move" {
  var state = lobby_in_play(2)
  state.stall(12)
  (absent, other) = state.mover_and_other()
  state.cut_off(absent)
  expect state.type_line(other, "start") fails Rejected { message: "The game has already started." }
  expect state.bring_back(absent).contains("Your turn, with 1 crossing")
}

test "a player who's away when the game ends is kept until five minutes after the drop" {
  var state = lobby_in_play(2), tx = Tx.for_test()
  state.cut_off("p1")
  _ = state.stall_to_the_end("p0")
  state.free_name_if_gone_too_long(edit tx, "p1", Clock.monotonic() + 299s)
  expect state.type_line("p0", "list") == "Room 1: p0, p1\n"
  state.free_name_if_gone_too_long(edit tx, "p1", Clock.monotonic() + 300s)
  expect state.drain("p0").text == "p1 has left.\n" and not state.players.has("p1")
}

test "a start with nobody else present is a game against the computer" {
  var state = lobby_in_play(4)
  for name in ["p0", "p1", "p3"] { state.cut_off(name) }
  _ = state.stall_to_the_end("p2")
  opening = state.type_line("p2", "start")
  expect opening.starts_with("p0 has left.\np1 has left.\np3 has left.\n\nThe grass is scattered.")
  expect opening.contains("robo-1") and not opening.contains("robo-2")
}

test "with no place left, a drop is a departure, until someone who's away comes back or leaves" {
  var state = lobby_in_play(4), tx = Tx.for_test()

  // The others dropped from these players' address, or else from elsewhere.
  state.away = each(crowd_of(9_999, source: 0), crowd_of(11_999))
  for name in ["p1", "p2"] { state.cut_off(name) }
  expect state.drain("p0").text.starts_with(
    "p1 is cut off. The seat is kept for 5 minutes.\np2 has left.\nrobo-for-p2 takes over"
  )
  expect not state.players.has("p2")

  if each(true, false) {
    _ = state.bring_back("p1")
  } else {
    state.free_name_if_gone_too_long(edit tx, "p1", Clock.monotonic() + 5m)
  }

  state.cut_off("p3")
  expect state.drain("p0").text.ends_with("p3 is cut off. The seat is kept for 5 minutes.\n")
}

// A new player is cut off. Returns whether they're kept.
fn Lobby.arrive_and_drop(edit self, name: Str, source: Source) -> Bool {
  var tx = Tx.for_test()
  _ = @arrive(edit tx, name)
  @cut_off(name, source)
  @players.has(name)
}

test "past 10,000 away, each address has ten places, up to 12,000 in all" {
  var state = Lobby {}
  for i in 0..10_000 { expect state.arrive_and_drop("p{i}", 1) }
  expect not state.arrive_and_drop("late", 1)
  for i in 0..11 { expect state.arrive_and_drop("q{i}", 2) == (i < 10) }
  _ = state.bring_back("q0")
  expect state.arrive_and_drop("q10", 2) and not state.arrive_and_drop("q11", 2)

  for i in 0..1990 { expect state.arrive_and_drop("r{i}", Source(3 + i / 10)) }
  expect not state.arrive_and_drop("late", 1000)
  expect state.players.count((_, it) => it.status is :away(_, _)) == 12_000
}

type Address = u64 where it < 3
type Dozen = Int where 0 <= it <= 12
type Crowding = drops(Address, Dozen) | moves(Dozen, to: Address) | returns(Dozen) | expires(Dozen)

// The model is the list of those who are away, with the address that each dropped from. `others`
// more are away from elsewhere.
test "whatever other addresses do, a drop is kept exactly when the limits leave it a place" (
  is_nearly_full: Bool,
  steps: List<Crowding>,
) {
  others = if is_nearly_full { 11_975 } else { 9_985 }
  var state = Lobby { away: crowd_of(others) }, tx = Tx.for_test(), away = List<(Text, Source)>()
  for number, step in steps {
    var dropping = List<(Text, Source)>()
    match step {
      :drops(source, count) => {
        dropping = List.filled_by(count, i => ("p{number}n{i}", source))
        for (name, _) in dropping { _ = state.arrive(edit tx, name) }
      }
      :moves(at, source) if at < away.size => {
        (name, _) = away.remove(at)
        _ = tasks.sleep(1m)  // so that nobody comes back too often
        _ = state.bring_back(name)
        dropping = [(name, source)]
      }
      :returns(at) if at < away.size => _ = state.bring_back(away.remove(at).0)
      :expires(at) if at < away.size =>
        state.free_name_if_gone_too_long(edit tx, away.remove(at).0, Clock.monotonic() + 5m)
      else => {}
    }

    for (name, source) in dropping {
      (total, from_there) = (others + away.size, away.count(it => it.1 == source))
      state.cut_off(name, source)
      expect state.players.has(name) == (total < 10_000 or (from_there < 10 and total < 12_000))
      if state.players.has(name) { away.push((name, source)) }
    }

    // Nobody was put out to make room, and no address is remembered for longer than it's needed.
    expect away.all(it => state.is_away(it.0))
    expect state.away.by_source.size() == Set.of(away.map(it => it.1)).size
  }
}

// p0 reads nothing, and no time passes.
test "however fast the others drop and come back, they can't make a player fall too far behind" {
  var state = lobby_in_play(4), tx = Tx.for_test()
  for _ in 0..1000 {
    for name in ["p1", "p2", "p3"] {
      state.cut_off(name)
      _ = state.come_back(edit tx, name, state.key_of(name)) catch _ { continue }
    }
  }

  outbox = state.drain("p0")
  expect not outbox.is_last and outbox.text.count(" is back.") == 30
}

// The player's board, even if they're away. It's empty if they aren't in a game.
fn Lobby.board_kept_for(self, name: Str) -> List<Notice> {
  var notices = List<Notice>()
  number = @players.at(name).room else return []
  @rooms.at(number).look(edit notices, name) catch _ { return [] }
  notices
}

// Steps alone would seldom finish a game while someone is away.
type Stage = playing | over | over_without(Who)

// Three players are in one game, a fourth is in another, and the fifth is in no room.
fn lobby_with_two_games(stage: Stage) -> Lobby {
  var state = lobby_with(everyone(), [
    ("ann", "new"),
    ("bob", "join 1"),
    ("cy", "join 1"),
    ("ann", "start"),
    ("dee", "start"),
  ])
  if stage is :over_without(who) { state.cut_off(who.name) }
  if stage is not :playing { state.stall(most_turns) }
  state
}

test "whoever drops or comes back, rooms and counts stay right, and keys stay secret" (
  stage: Stage,
  draws: List<(Who, DropStep, RoomStep, Few)>,
) {
  var state = lobby_with_two_games(stage)
  for (who, usual, rare, roll) in draws {
    step = mostly(usual, rare, roll)
    was = copy state
    _ = state.take_step(who.name, step)
    expect state.away.total == state.players.count((_, it) => it.status is :away(_, _))
    for other in Who.all {
      (name, player) = (other.name, state.players.at(other.name))
      expect state.is_listed_only_in_own_room(name)
      if state.is_away(name) { expect player.outbox == Outbox {} }

      key = state.key_of(name)
      expect not state.players.any((owner, it) => owner != name and it.outbox.text.contains(key))

      // Nothing that another player does takes this one's place, or changes their time away.
      if other != who {
        before = was.players.at(name)
        expect (player.key, player.session, player.status)
          == (before.key, before.session, before.status)
      }

      if other == who and step is :drop and not was.is_away(name) {
        is_in_game = not was.board_kept_for(name).is_empty()
        expect state.is_away(name) and key == was.key_of(name)
        expect player.room == if is_in_game { was.players.at(name).room } else { none }
      }

      if step is :drop | :give_key_of(_) {
        expect state.board_kept_for(name) == was.board_kept_for(name)
      }
    }

    state.drain_all()
  }
}

// What the player would be told on coming back now, below the welcome and their room.
fn recap_for(take state: Lobby, name: Str) -> Text {
  state.players.at_to_edit(name).returns = rate_limit.Window.new()
  recap = state.bring_back(name).strip_prefix("Welcome back, {name}.\n") else panic("no welcome")
  if state.players.at(name).room is none { return recap }
  recap.cut('\n').1 else panic("no room")
}

// The model is what each player in no room is owed.
test "however a player is put out, they're owed what they'd have got, until they enter a room" (
  stage: Stage,
  draws: List<(Who, DropStep, RoomStep, Few)>,
) {
  var state = lobby_with_two_games(stage), owed = Map<Who, Text>()
  for (who, usual, rare, roll) in draws {
    step = mostly(usual, rare, roll)
    was = copy state
    _ = state.take_step(who.name, step)
    for other in Who.all {
      name = other.name
      _ = state.drain(name)
      if state.players.at(name).room is not none or state.key_of(name) != was.key_of(name) {
        _ = owed.swap_remove(other)
      } else if was.players.at(name).room is not none and state.is_away(name) {
        owed[other] = recap_for(was, name)
      }

      if state.players.at(name).room is none {
        expect recap_for(state, name) == (owed.get(other) else "")
      }
    }
  }
}

test "a turn that's overdue when its player is given up on isn't left to the computer" {
  var state = lobby_in_play(2), tx = Tx.for_test()
  (absent, other) = state.mover_and_other()
  state.cut_off(absent)
  _ = state.drain(other)
  state.free_name_if_gone_too_long(edit tx, absent, Clock.monotonic() + 5m)
  heard = state.drain(other).text
  expect heard.starts_with("{absent} is out of time") and heard.count(" puts ") == 1
  expect heard.ends_with("{absent} has left.\nrobo-for-{absent} takes over the seat.\n")
}

const nobody = Rejected { message: "Nobody by that name is connected." }
const too_many = Rejected { message: "p1 has had too many messages. Try again in a minute." }

test "a player who has been told goodbye gets no messages" {
  var state = lobby_of(2)
  if each(true, false) { _ = state.type_line("p1", "quit") } else { state.fall_behind("p1") }

  expect state.type_line("p0", "tell p1 hi") fails nobody
}

test "a player's ten messages outlast a drop, and the name's next owner has their own" {
  var state = lobby_in_play(2)
  for _ in 0..10 { _ = state.type_line("p0", "tell p1 hi") }
  state.cut_off("p1")
  expect state.type_line("p0", "tell p1 hi") fails nobody
  _ = state.bring_back("p1")
  expect state.type_line("p0", "tell p1 hi") fails too_many
  _ = state.take_step("p1", :lose_name)
  expect state.type_line("p0", "tell p1 hi") == "You told p1.\n"
}

type Talker = ann | bob | cy
type Seconds = Int where 0 <= it <= 70
data Burst { pause: Seconds, sender: Talker, to: Talker, count: Few }

// The model is the list of times at which each player heard a message.
test "a message is heard exactly when its player has heard under ten in the last minute" (
  bursts: List<Burst>,
) {
  var state = lobby_with(["ann", "bob", "cy"]), heard_at = Map<Talker, List<Int>>(), now = 0
  for Burst { pause, sender, to, count } in bursts {
    _ = tasks.sleep(1s * pause)
    now += pause
    for _ in 0..count * 3 {
      state.drain_all()
      answer = state.type_line(sender.name, "tell {to.name} hi") catch e { "{e.message}\n" }
      edit times = heard_at.get_or_insert(to, [])
      if sender == to {
        expect answer == "That's your own name.\n"
      } else if times.count(time => now - time < 60) >= 10 {
        expect answer == "{to.name} has had too many messages. Try again in a minute.\n"
      } else {
        expect answer == "You told {to.name}.\n"
        expect state.drain(to.name).text == "{sender.name} tells you: hi\n"
        times.push(now)
      }

      expect not state.players.any((_, it) => it.outbox.text != "")
    }
  }
}

// p1 reads so slowly that their connection is still sending what it took before.
test "however long a flood of messages lasts, it can't make a player fall too far behind" {
  var state = lobby_of(2), tx = Tx.for_test()
  state.queue(edit tx, "p1", "x".repeat(each(0, (64 << 10) - 100)))
  line = "tell p1 {"x".repeat(200)}"
  for _ in 0..60 {
    for _ in 0..10 {
      _ = state.type_line("p0", line) catch _ {}
    }

    _ = tasks.sleep(1m)
  }

  expect not state.players.at("p1").outbox.is_last
  for _ in 0..10 { expect state.type_line("p0", line) fails too_many }

  _ = state.drain("p1")
  expect state.type_line("p0", line) == "You told p1.\n"
}

test "a message is refused only once its player is over 16 KB behind" {
  var state = lobby_of(2), tx = Tx.for_test()
  state.queue(edit tx, "p1", "x".repeat((16 << 10) - "\n".size))
  expect state.type_line("p0", "tell p1 hi") == "You told p1.\n"
  expect state.type_line("p0", "tell p1 hi") fails too_many
}

type NameSize = Int where 1 <= it <= 16
type Run = Int where 0 <= it <= 70

// The rows in which a terminal of 80 columns shows this text.
fn screen_rows(text: Str) -> List<Text> {
  text.lines().flat_map(line => line.bytes.chunks(80).map(row => row.utf8_lossy()))
}

// A message is made of runs of letters and runs of spaces.
test "in 80 columns, every row of a message is under its sender's name, and nothing is dropped" (
  name_size: NameSize,
  runs: [(Run, Run); 8],
) {
  name = "a".repeat(name_size)
  var state = lobby_with([name, "bob"])
  _ = state.drain("bob")
  words = runs.map(((letters, spaces)) => "x".repeat(letters) + " ".repeat(spaces)).join("")
  message: Text = "!{words}".first_bytes(200).trim()
  expect state.type_line(name, "tell bob {message}") == "You told bob.\n"

  var rest = copy message
  for row in screen_rows(state.drain("bob").text) {
    piece = row.strip_prefix("{name} tells you: ") else panic("a row has no name: {row}")
    expect rest.starts_with(piece)

    // Unless the rest fits, the row ends with the last space that fits, or else is full.
    fits: Text = rest.first_bytes(80 - (row.size - piece.size))
    if fits == rest or not fits.has(' ') {
      expect piece == fits
    } else {
      expect piece.ends_with(" ") and not fits[piece.size..].has(' ')
    }

    rest = rest[piece.size..]
  }

  expect rest == ""
}

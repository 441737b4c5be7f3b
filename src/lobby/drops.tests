import ../away { crowd_of }

test "a start during a game doesn't put out an away player, even one who has the last move" {
  var state = lobby_in_play(2)
  state.stall(12)
  (absent, other) = state.mover_and_other()
  state.cut_off(absent)
  expect state.type_line(other, "start") fails Rejected { message: "The game has already started." }
  expect state.bring_back(absent).contains("Your turn, with 1 crossing")
}

test "a start with nobody else present is a game against the computer" {
  var state = lobby_in_play(4)
  for name in ["p0", "p1", "p3"] { state.cut_off(name) }
  _ = state.stall_to_the_end("p2")
  opening = state.type_line("p2", "start")
  expect opening.starts_with("p0 has left.\np1 has left.\np3 has left.\n\nThe grass is scattered.")
  expect opening.contains("robo-1") and not opening.contains("robo-2")
}

test "a player who's away when the game ends is kept until five minutes after the drop" {
  var state = lobby_in_play(2), tx = Tx.for_test()
  state.cut_off("p1")
  _ = state.stall_to_the_end("p0")
  state.free_name_if_gone_too_long(edit tx, "p1", Clock.monotonic() + 299s)
  expect state.type_line("p0", "list") == "Room 1: p0, p1\n"
  state.free_name_if_gone_too_long(edit tx, "p1", Clock.monotonic() + 300s)
  expect state.drain("p0").text == "p1 has left.\n" and not state.players.has("p1")
}

test "a turn that's overdue when its player is given up on isn't left to the computer" {
  var state = lobby_in_play(2), tx = Tx.for_test()
  (absent, other) = state.mover_and_other()
  state.cut_off(absent)
  _ = state.drain(other)
  state.free_name_if_gone_too_long(edit tx, absent, Clock.monotonic() + 5m)
  heard = state.drain(other).text
  expect heard.starts_with("{absent} is out of time") and heard.count(" puts ") == 1
  expect heard.ends_with("{absent} has left.\nrobo-for-{absent} takes over the seat.\n")
}

test "with no place left, a drop is a departure, until someone who's away comes back or leaves" {
  var state = lobby_in_play(4), tx = Tx.for_test()

  // The others dropped from these players' address, or else from elsewhere.
  state.away = each(crowd_of(9_999, source: 0), crowd_of(11_999))
  for name in ["p1", "p2"] { state.cut_off(name) }
  expect state.drain("p0").text.starts_with(
    "p1 is cut off. The seat is kept for 5 minutes.\np2 has left.\nrobo-for-p2 takes over"
  )
  expect not state.players.has("p2")

  if each(true, false) {
    _ = state.bring_back("p1")
  } else {
    state.free_name_if_gone_too_long(edit tx, "p1", Clock.monotonic() + 5m)
  }

  state.cut_off("p3")
  expect state.drain("p0").text.ends_with("p3 is cut off. The seat is kept for 5 minutes.\n")
}

// A new player is cut off. Returns whether they're kept.
fn Lobby.arrive_and_drop(edit self, name: Str, source: Source) -> Bool {
  var tx = Tx.for_test()
  _ = @arrive(edit tx, name)
  @cut_off(name, source)
  @players.has(name)
}

test "past 10,000 away, each address has ten places, up to 12,000 in all" {
  var state = Lobby {}
  for i in 0..10_000 { expect state.arrive_and_drop("p{i}", 1) }
  expect not state.arrive_and_drop("late", 1)
  for i in 0..11 { expect state.arrive_and_drop("q{i}", 2) == (i < 10) }
  _ = state.bring_back("q0")
  expect state.arrive_and_drop("q10", 2) and not state.arrive_and_drop("q11", 2)

  for i in 0..1990 { expect state.arrive_and_drop("r{i}", Source(3 + i / 10)) }
  expect not state.arrive_and_drop("late", 1000)
  expect state.players.count((_, it) => it.status is :away(_, _)) == 12_000
}

type Address = u64 where it < 3
type Dozen = Int where 0 <= it <= 12
type Crowding = drops(Address, Dozen) | moves(Dozen, to: Address) | returns(Dozen) | expires(Dozen)

// The model is the list of those who are away, with the address that each dropped from. `others`
// more are away from elsewhere.
test "whatever other addresses do, a drop is kept exactly when the limits leave it a place" (
  is_nearly_full: Bool,
  steps: List<Crowding>,
) {
  others = if is_nearly_full { 11_975 } else { 9_985 }
  var state = Lobby { away: crowd_of(others) }, tx = Tx.for_test(), away = List<(Text, Source)>()
  for number, step in steps {
    var dropping = List<(Text, Source)>()
    match step {
      :drops(source, count) => {
        dropping = List.filled_by(count, i => ("p{number}n{i}", source))
        for (name, _) in dropping { _ = state.arrive(edit tx, name) }
      }
      :moves(at, source) if at < away.size => {
        (name, _) = away.remove(at)
        _ = tasks.sleep(1m)  // so that nobody comes back too often
        _ = state.bring_back(name)
        dropping = [(name, source)]
      }
      :returns(at) if at < away.size => _ = state.bring_back(away.remove(at).0)
      :expires(at) if at < away.size =>
        state.free_name_if_gone_too_long(edit tx, away.remove(at).0, Clock.monotonic() + 5m)
      else => {}
    }

    for (name, source) in dropping {
      (total, from_there) = (others + away.size, away.count(it => it.1 == source))
      state.cut_off(name, source)
      expect state.players.has(name) == (total < 10_000 or (from_there < 10 and total < 12_000))
      if state.players.has(name) { away.push((name, source)) }
    }

    // Nobody was put out to make room, and no address is remembered for longer than it's needed.
    expect away.all(it => state.is_away(it.0))
    expect state.away.by_source.size() == Set.of(away.map(it => it.1)).size
  }
}

// The player's board, even if they're away. It's empty if they aren't in a game.
fn Lobby.board_kept_for(self, name: Str) -> List<Notice> {
  var notices = List<Notice>()
  number = @players.at(name).room else return []
  @rooms.at(number).look(edit notices, name) catch _ { return [] }
  notices
}

test "whoever drops or comes back, rooms and counts stay right, and keys stay secret" (
  stage: Stage,
  draws: List<(Who, DropStep, RoomStep, Few)>,
) {
  var state = lobby_with_two_games(stage)
  for (who, usual, rare, roll) in draws {
    step = mostly(usual, rare, roll)
    was = copy state
    _ = state.take_step(who.name, step)
    expect state.away.total == state.players.count((_, it) => it.status is :away(_, _))
    for other in Who.all {
      (name, player) = (other.name, state.players.at(other.name))
      expect state.is_listed_only_in_own_room(name)
      if state.is_away(name) { expect player.outbox == Outbox {} }

      key = state.key_of(name)
      expect not state.players.any((owner, it) => owner != name and it.outbox.text.contains(key))

      // Nothing that another player does takes this one's place, or changes their time away.
      if other != who {
        before = was.players.at(name)
        expect (player.key, player.session, player.status)
          == (before.key, before.session, before.status)
      }

      if other == who and step is :drop and not was.is_away(name) {
        is_in_game = not was.board_kept_for(name).is_empty()
        expect state.is_away(name) and key == was.key_of(name)
        expect player.room == if is_in_game { was.players.at(name).room } else { none }
      }

      if step is :drop | :give_key_of(_) {
        expect state.board_kept_for(name) == was.board_kept_for(name)
      }
    }

    state.drain_all()
  }
}

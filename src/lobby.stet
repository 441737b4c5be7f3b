// The state that all connections share. A change runs on a draft, so if it fails or panics, the
// state stays as it was and the other connections carry on. This file has the state and hands out
// the commands, and each part has one subject.
part lobby/sessions
part lobby/drops
part lobby/endings
part lobby/rooms
part lobby/messages
part lobby/clocks
part lobby/outboxes

import rate_limit
import shared_state { SharedState, Table, Tx, Visitor }
import tasks
import ./away { AwayCounts, Source, away_minutes }
import ./command { Command, Rejected }
import ./help
import ./key { PlayerKey }
import ./message { Message, as_heard, is_printable }
import ./random_code { fresh_code }
import ./room { Member, Room }
import ./round { Notice }
import ./scatter { BirdCount }

// A player who's away has no connection. One who has quit stays only to be told goodbye.
type Status = connected | away(since: MonotonicTime, source: Source) | quitting

data Player {
  id: Size,  // the number of their first session
  key: PlayerKey,
  session: Size,  // the number of their latest
  status: Status = :connected,
  outbox: Outbox = Outbox {},
  room: Size? = none,
  kept_ending: Text? = none,  // See `Lobby.ending_for`.
  returns: rate_limit.Window = rate_limit.Window.new(),
  messages_heard: rate_limit.Window = rate_limit.Window.new(),
}

pub shared port Shared = SharedState<Lobby>

// A room is removed with its last member, so the limits on away players and on connections bound
// the tables.
pub type Lobby {
  players: Table<Text, Player> = Table(),
  rooms: Table<Size, Room> = Table(),
  rooms_opened: Size = 0,
  sessions_opened: Size = 0,
  away: AwayCounts = AwayCounts(),
}
  // A new room never takes the place of another.
  claim every number: Size {
    if @rooms.has(number) { number <= @rooms_opened }
  }
  // Nor does a new session have the number of another.
  claim every name: Text {
    if @players.get(name) is some(player) { player.session <= @sessions_opened }
  }

// Whether this name still belongs to the same player, with the same key and connection.
spec fn keeps_place(was: Lobby, now: Lobby, name: Text) -> Bool {
  if was.players.get(name) is some(before) {
    now.players.get(name) is some(after)
      and (after.id, after.key, after.session, after.status)
        == (before.id, before.key, before.session, before.status)
  } else {
    true
  }
}

fn Lobby.visit_tables(edit self, edit visitor: Visitor) {
  @players.visit(edit visitor)
  @rooms.visit(edit visitor)
  @away.visit_tables(edit visitor)
}

pub fn new() -> SharedState<Lobby> { shared_state.new(Lobby {}, Lobby.visit_tables) }

pub fn Lobby.obey(edit self, edit tx: Tx, session: Session, order: Command) fails Rejected {
  // Nothing that a replaced connection sends has any effect.
  claim if old @players.get(session.name)?.session != session.number { identical(self, old self) }

  if @is_current(session) { @run(edit tx, session.name, order) }
}

fn Lobby.run(edit self, edit tx: Tx, name: Str, order: Command) fails Rejected {
  // Nothing that's typed by someone outside a private room, without its code, gets them in or
  // changes anything about the room.
  claim every number: Size {
    if old @rooms.get(number) is some(was)
        and room.code_of(was) is some(code)
        and old @players.get(name) is some(player)
        and player.room != number
        and order != :join(number, code) {
      identical(@rooms.get(number), old @rooms.get(number)) and @players.get(name)?.room != number
    }
  }

  // No command takes another player's name or key, or changes how long they've been away.
  claim every other: Text { other == name or keeps_place(old self, self, other) }

  // A room that's asked for as private is private, with a code that nobody could have known.
  claim if succeeds and order is :new_private {
    last fresh_code returned code and room.code_of(@rooms.at(@room_of(name))) == code
  }

  match order {
    :help => @queue(edit tx, name, help.commands)
    :rules => @queue(edit tx, name, help.rules)
    :list => @queue(edit tx, name, @room_list())
    :new => {
      number = @open_room(edit tx, name, none)
      @queue(edit tx, name, "You're in room {number}. Friends can type: join {number}")
    }
    :new_private => {
      code = fresh_code()
      number = @open_room(edit tx, name, code)
      @queue(
        edit tx,
        name,
        "You're in private room {number}. Friends can type: join {number} {code}",
      )
    }
    :join(number, code) => {
      @enter_room(edit tx, name, number, code)
      @queue(edit tx, name, @whereabouts(number))
    }
    :leave => {
      number = @room_of(name)
      @leave_room(edit tx, name, number)
      @queue(edit tx, name, "You've left room {number}.")
    }
    :start(birds) => {
      if @players.at(name).room is none { _ = @open_room(edit tx, name, none) }
      @start_game(edit tx, @room_of(name), birds)
    }
    :look =>
      @change_room(edit tx, @room_of(name), (place, notices) => place.look(edit notices, name))
    :decide(choice) => {
      @change_room(
        edit tx,
        @room_of(name),
        (place, notices) => place.play(edit notices, name, choice),
      )
    }
    :tell(to, message) => @send_message(edit tx, name, to, message)
    :quit => {
      @queue(edit tx, name, "Goodbye.")
      edit player = @players.at_to_edit(name)
      player.outbox.is_last = true
      player.status = :quitting
    }
  }
}

// Returns the window with one more action counted, or none if it's full. It counts in a copy, since
// `try_take` edits a window even when it refuses, and a refused return or message is claimed to
// change nothing at all.
fn with_one_more(
  take window: rate_limit.Window,
  limit: rate_limit.WindowLimit,
) -> rate_limit.Window? {
  if window.try_take(limit, Clock.monotonic()) is :wait(_) { none } else { window }
}

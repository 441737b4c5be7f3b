// The state that all connections share. A change runs on a draft, so if it fails or panics, the
// state stays as it was and the other connections carry on.
import rate_limit
import shared_state { SharedState, Table, Tx, Visitor }
import tasks
import ./away { AwayCounts, Source, away_minutes }
import ./command { Command, Message, Rejected }
import ./key { PlayerKey }
import ./message { as_heard, is_printable }
import ./room { Member, Room }
import ./round { Notice }
import ./scatter { BirdCount }

const max_outbox_size = 64 << 10  // A player who falls further behind than this is disconnected.
const max_backlog_for_message = 16 << 10  // The rest of an outbox is kept for the game.
const max_rooms_listed = 20
const return_limit = rate_limit.WindowLimit { n: 10, per: 1m }
const message_limit = rate_limit.WindowLimit { n: 10, per: 1m }
pub const output_added = tasks.Notify.new()

// What a player has yet to be sent. If `is_last` is set, the connection ends after that.
pub data Outbox { text: Text = "", is_last: Bool = false }

// A connection's right to act for a player, which lasts until they come back on another. No two
// sessions have the same number, so an old one can't act for the name's next owner either.
pub type Session { pub readonly name: Text, number: Size }

// A player who's away has no connection. One who has quit stays only to be told goodbye.
type Status = connected | away(since: MonotonicTime, source: Source) | quitting

data Player {
  id: Size,  // the number of their first session
  key: PlayerKey,
  session: Size,  // the number of their latest
  status: Status = :connected,
  outbox: Outbox = Outbox {},
  room: Size? = none,
  kept_ending: Text? = none,  // from the room that they were put out of, until they enter one
  returns: rate_limit.Window = rate_limit.Window.new(),
  messages_heard: rate_limit.Window = rate_limit.Window.new(),
}

fn Player.is_gone_too_long(self, now: MonotonicTime) -> Bool {
  @status is :away(since, _) and now - since >= 1m * away_minutes
}

// Returns the window with one more action counted, or none if it's full. It counts in a copy, since
// `try_take` edits a window even when it refuses, and a refused return or message is claimed to
// change nothing at all.
fn with_one_more(
  take window: rate_limit.Window,
  limit: rate_limit.WindowLimit,
) -> rate_limit.Window? {
  if window.try_take(limit, Clock.monotonic()) is :wait(_) { none } else { window }
}

pub shared port Shared = SharedState<Lobby>

// A room is removed with its last member, so the limits on away players and on connections bound
// the tables.
pub type Lobby {
  players: Table<Text, Player> = Table(),
  rooms: Table<Size, Room> = Table(),
  rooms_opened: Size = 0,
  sessions_opened: Size = 0,
  away: AwayCounts = AwayCounts(),
}
  // A new room never takes the place of another.
  claim every number: Size {
    if @rooms.has(number) { number <= @rooms_opened }
  }
  // Nor does a new session have the number of another.
  claim every name: Text {
    if @players.get(name) is some(player) { player.session <= @sessions_opened }
  }

// Whether this name still belongs to the same player, with the same key and connection.
spec fn keeps_place(was: Lobby, now: Lobby, name: Text) -> Bool {
  if was.players.get(name) is some(before) {
    now.players.get(name) is some(after)
      and (after.id, after.key, after.session, after.status)
        == (before.id, before.key, before.session, before.status)
  } else {
    true
  }
}

fn Lobby.visit_tables(edit self, edit visitor: Visitor) {
  @players.visit(edit visitor)
  @rooms.visit(edit visitor)
  @away.visit_tables(edit visitor)
}

pub fn new() -> SharedState<Lobby> { shared_state.new(Lobby {}, Lobby.visit_tables) }

pub fn Lobby.arrive(edit self, edit tx: Tx, name: Str) -> Session fails Rejected {
  // A name alone takes nobody's place, whether they're connected or away.
  claim succeeds == not old @players.has(name)
  claim every other: Text { keeps_place(old self, self, other) }
  claim if succeeds { result.name == name and result.number > old @sessions_opened }

  // Nobody could have known the new player's key.
  claim if succeeds {
    last PlayerKey.new returned fresh and @players.at(name).key == fresh
  }

  if @players.has(name) {
    fail Rejected { message: "That name is taken. What's another?" }
  }

  session = @open_session(name)
  @players.put(name, Player { id: session.number, key: PlayerKey(), session: session.number })
  @queue(edit tx, name, "Hello, {name}.")
  @queue_key(edit tx, name)
  @queue(edit tx, name, command.help_text)
  session
}

// Moves a player to a new connection.
pub fn Lobby.come_back(edit self, edit tx: Tx, name: Str, given: Str) -> Session fails Rejected {
  // It takes that player's own key, and a try that's refused changes nothing and tells nobody.
  claim if succeeds {
    old @players.get(name) is some(was) and given == key.text_of(was.key)
  }

  claim if fails { identical(self, old self) }
  claim every other: Text { other == name or keeps_place(old self, self, other) }

  // The player is in the same room, and no seat, hand or turn clock in any room has changed.
  claim identical(@rooms, old @rooms)
  claim @players.get(name)?.room == old @players.get(name)?.room

  // From now on, only the new connection acts for them.
  claim if succeeds {
    result.name == name and result.number > old @sessions_opened and @is_current(result)
  }

  if not @accepts_key(name, given) {
    fail Rejected { message: "That key doesn't fit. Try again, or give just a name." }
  }

  returns = with_one_more(@players.at(name).returns, return_limit)
    else fail Rejected { message: "You've come back too often. Try again in a minute." }
  @players.at_to_edit(name).returns = returns

  was_away = @players.at(name).status is :away(_, _)
  session = @replace_session(name)

  // This also wakes the old connection, which finds that it has been replaced.
  @queue(edit tx, name, "Welcome back, {name}.")
  @queue_recap(edit tx, name)
  if was_away { @announce(edit tx, name, "is back.") }
  session
}

fn Lobby.accepts_key(self, name: Str, given: Str) -> Bool {
  @players.get(name) is some(player) and player.key.fits(given) and player.status != :quitting
}

// The player is connected again, with nothing left over from their old connection.
fn Lobby.replace_session(edit self, name: Str) -> Session {
  if @players.at(name).status is :away(_, source) { @away.remove(source) }
  session = @open_session(name)
  edit player = @players.at_to_edit(name)
  player.session = session.number
  player.status = :connected
  player.outbox = Outbox {}
  session
}

// Shows a player who has come back where things stand.
fn Lobby.queue_recap(edit self, edit tx: Tx, name: Str) {
  if @players.at(name).room is some(number) {
    @queue(edit tx, name, @whereabouts(number))
    var notices = List<Notice>()
    @rooms.at(number).catch_up(edit notices, @member(name))
    @deliver(edit tx, notices)
  } else if @players.at(name).kept_ending is some(ending) {
    @queue(edit tx, name, ending)
  }
}

fn Lobby.open_session(edit self, name: Str) -> Session {
  @sessions_opened += 1
  Session { name, number: @sessions_opened }
}

fn Lobby.is_current(self, session: Session) -> Bool {
  @players.get(session.name) is some(player)
    and player.session == session.number
    and player.status is not :away(_, _)
}

fn Lobby.queue_key(edit self, edit tx: Tx, name: Str) {
  // A key goes into no outbox but its owner's.
  claim every other: Text {
    other == name or identical(@players.get(other), old @players.get(other))
  }

  @queue(edit tx, name, @players.at(name).key.reminder(name))
}

// Called when a connection ends, for whatever reason. What its player keeps is all decided here:
//
//   They quit, or there's no place to keep them   nothing
//   They're cut off outside a game                their name and key, and any ending
//   They're cut off during a game                 their name and key, their room and their seat
pub fn Lobby.end_session(edit self, edit tx: Tx, session: Session, source: Source) {
  claim if not (old self).is_current(session) { identical(self, old self) }
  claim every other: Text { other == session.name or keeps_place(old self, self, other) }

  // Wherever a player is when they're cut off, their name and key stay theirs, if there's a place.
  claim if old @players.get(session.name) is some(was)
      and was.session == session.number
      and was.status is :connected
      and old @away.can_keep(source) {
    @players.get(session.name) is some(now)
      and now.status is :away(_, _)
      and (now.id, now.key) == (was.id, was.key)
  }

  // During a game they stay in their room too, and no seat, hand or turn clock changes.
  claim if old @players.get(session.name) is some(was)
      and was.session == session.number
      and was.status is :connected
      and was.room is some(number)
      and old @rooms.at(number).is_playing()
      and old @away.can_keep(source) {
    identical(@rooms, old @rooms) and @players.get(session.name)?.room == number
  }

  if not @is_current(session) { return }
  name = session.name
  if @players.at(name).status is :quitting or not @away.can_keep(source) {
    return @leave_and_free_name(edit tx, name)
  }

  @keep_name(name, source)
  number = @players.at(name).room else return
  if @rooms.at(number).is_playing() {
    @keep_seat(edit tx, name)
  } else {
    @leave_room_with_ending(edit tx, name, number)
  }
}

// Marks a player as away, which starts their five minutes.
fn Lobby.keep_name(edit self, name: Str, source: Source) {
  @away.add(source)
  edit player = @players.at_to_edit(name)
  player.status = :away(Clock.monotonic(), source)
  player.outbox = Outbox {}
}

// The room is told, but isn't changed at all, so its game and its turn clock go on as if the player
// were there.
fn Lobby.keep_seat(edit self, edit tx: Tx, name: Str) {
  @announce(edit tx, name, "is cut off. The seat is kept for {away_minutes} minutes.")
}

// Takes an away player out of their room between games. The room may close or play again before
// they're back, so they take its ending with them.
fn Lobby.leave_room_with_ending(edit self, edit tx: Tx, name: Str, number: Size) {
  ending: Text? = @rooms.at(number).ending_for(@member(name))
  @players.at_to_edit(name).kept_ending = ending
  @leave_room(edit tx, name, number)
}

fn Lobby.leave_and_free_name(edit self, edit tx: Tx, name: Str) {
  if @players.at(name).room is some(number) { @leave_room(edit tx, name, number) }
  if @players.at(name).status is :away(_, source) { @away.remove(source) }
  @players.remove(name)
}

pub fn Lobby.obey(edit self, edit tx: Tx, session: Session, order: Command) fails Rejected {
  // Nothing that a replaced connection sends has any effect.
  claim if old @players.get(session.name)?.session != session.number { identical(self, old self) }

  if @is_current(session) { @run(edit tx, session.name, order) }
}

fn Lobby.run(edit self, edit tx: Tx, name: Str, order: Command) fails Rejected {
  // Nothing that's typed by someone outside a private room, without its code, gets them in or
  // changes anything about the room.
  claim every number: Size {
    if old @rooms.get(number) is some(was)
        and room.code_of(was) is some(code)
        and old @players.get(name) is some(player)
        and player.room != number
        and order != :join(number, code) {
      identical(@rooms.get(number), old @rooms.get(number)) and @players.get(name)?.room != number
    }
  }

  // No command takes another player's name or key, or changes how long they've been away.
  claim every other: Text { other == name or keeps_place(old self, self, other) }

  // A room that's asked for as private is private, with a code that nobody could have known.
  claim if succeeds and order is :new_private {
    last room.fresh_code returned code and room.code_of(@rooms.at(@room_of(name))) == code
  }

  match order {
    :help => @queue(edit tx, name, command.help_text)
    :rules => @queue(edit tx, name, command.rules_text)
    :list => @queue(edit tx, name, @room_list())
    :new => {
      number = @open_room(edit tx, name, none)
      @queue(edit tx, name, "You're in room {number}. Friends can type: join {number}")
    }
    :new_private => {
      code = room.fresh_code()
      number = @open_room(edit tx, name, code)
      @queue(
        edit tx,
        name,
        "You're in private room {number}. Friends can type: join {number} {code}",
      )
    }
    :join(number, code) => {
      @enter_room(edit tx, name, number, code)
      @queue(edit tx, name, @whereabouts(number))
    }
    :leave => {
      number = @room_of(name)
      @leave_room(edit tx, name, number)
      @queue(edit tx, name, "You've left room {number}.")
    }
    :start(birds) => {
      if @players.at(name).room is none { _ = @open_room(edit tx, name, none) }
      @start_game(edit tx, @room_of(name), birds)
    }
    :look =>
      @change_room(edit tx, @room_of(name), (place, notices) => place.look(edit notices, name))
    :decide(choice) => {
      @change_room(
        edit tx,
        @room_of(name),
        (place, notices) => place.play(edit notices, name, choice),
      )
    }
    :tell(to, message) => @send_message(edit tx, name, to, message)
    :quit => {
      @queue(edit tx, name, "Goodbye.")
      edit player = @players.at_to_edit(name)
      player.outbox.is_last = true
      player.status = :quitting
    }
  }
}

fn Lobby.send_message(edit self, edit tx: Tx, name: Str, to: Str, message: Message) fails Rejected {
  // The player who's named gets the message, under the sender's name, and nobody else gets
  // anything. That a name is at most 16 letters or digits is checked on signing in.
  claim if succeeds and name.size <= 16 {
    @players.at(to).outbox.text == old @players.at(to).outbox.text + as_heard(name, message) + "\n"
  }

  claim every other: Text {
    other == name or other == to or identical(@players.get(other), old @players.get(other))
  }

  claim if fails { identical(self, old self) }

  // It can't drive their terminal, or be what puts them too far behind.
  claim if succeeds and name.size <= 16 and every byte in name.bytes { is_printable(byte) } {
    every at in old @players.at(to).outbox.text.size..@players.at(to).outbox.text.size {
      is_printable(@players.at(to).outbox.text[at]) or @players.at(to).outbox.text[at] == '\n'
    }
  }

  claim if succeeds and name.size <= 16 {
    not @players.at(to).outbox.is_last and @players.at(to).outbox.text.size < 17 << 10
  }

  // No game or turn clock changes, and nobody sends a line into a private room from outside.
  claim identical(@rooms, old @rooms)
  claim if succeeds
      and old @players.at(to).room is some(number)
      and room.code_of(old @rooms.at(number)) is not none {
    old @players.at(name).room == number
  }

  if to == name { fail Rejected { message: "That's your own name." } }
  if not @can_reach(name, to) {
    fail Rejected { message: "Nobody by that name is connected." }
  }

  if @players.at(to).outbox.text.size > max_backlog_for_message { fail too_many_messages(to) }
  heard =
    with_one_more(@players.at(to).messages_heard, message_limit) else fail too_many_messages(to)
  @players.at_to_edit(to).messages_heard = heard
  @queue(edit tx, to, as_heard(name, message))
  @queue(edit tx, name, "You told {to}.")
}

fn too_many_messages(to: Str) -> Rejected {
  Rejected { message: "{to} has had too many messages. Try again in a minute." }
}

// From outside a private room, its members can't be told from players who are away.
fn Lobby.can_reach(self, name: Str, to: Str) -> Bool {
  hearer = @players.get(to) else return false
  if hearer.status is not :connected or hearer.outbox.is_last { return false }
  number = hearer.room else return true
  @rooms.at(number).admits(none) or @players.at(name).room == number
}

fn Lobby.member(self, name: Str) -> Member { Member { name, id: @players.at(name).id } }

fn Lobby.room_of(self, name: Str) -> Size fails Rejected {
  @players.at(name).room else fail Rejected { message: "You aren't in a room." }
}

// What a member is told on entering this room, or on coming back to it.
fn Lobby.whereabouts(self, number: Size) -> Text {
  "You're in room {number}: {@rooms.at(number).names().join(", ")}."
}

fn Lobby.room_list(self) -> Text {
  numbers = @rooms.keys_where((_, found) => found.admits(none) and found.has_free_seat()).sorted()
  if numbers.is_empty() { return "No room has a free seat. Type new to open one." }
  var lines = numbers.last_items(max_rooms_listed)
    .map(number => "Room {number}: {@rooms.at(number).names().join(", ")}")
  if numbers.size > lines.size {
    lines.push("Older rooms not shown: {numbers.size - lines.size}")
  }

  lines.join("\n")
}

// Opens a room, which is private if it has a code, and puts the player in it.
fn Lobby.open_room(edit self, edit tx: Tx, name: Str, code: Text?) -> Size fails Rejected {
  @rooms_opened += 1
  @rooms.put(@rooms_opened, Room(code))
  @enter_room(edit tx, name, @rooms_opened, code)
  @rooms_opened
}

fn Lobby.enter_room(edit self, edit tx: Tx, name: Str, number: Size, code: Text?) fails Rejected {
  if @players.at(name).room is some(current) {
    fail Rejected { message: "You're already in room {current}. Type leave first." }
  }

  // Without its code, a private room can't be told from one that has closed.
  if not (@rooms.get(number) is some(found) and found.admits(code)) {
    fail Rejected { message: "There's no room {number}." }
  }

  member = @member(name)
  @change_room(edit tx, number, (place, notices) => place.join(edit notices, member))
  edit player = @players.at_to_edit(name)
  player.room = number
  player.kept_ending = none
}

// The player gives up their place in the room and any seat in its game, but not their name.
fn Lobby.leave_room(edit self, edit tx: Tx, name: Str, number: Size) {
  @players.at_to_edit(name).room = none
  @change_room(edit tx, number, (place, notices) => place.leave(edit notices, name))
  if @rooms.at(number).is_empty() { @rooms.remove(number) }
}

// Whether no other room has changed, nobody has entered one, and everyone has kept their name and
// key.
spec fn disturbs_only_room(was: Lobby, now: Lobby, number: Size) -> Bool {
  (every other: Size {
    other == number or identical(now.rooms.get(other), was.rooms.get(other))
  })
    and every name: Text {
      (now.players.get(name)?.room is none
          or now.players.get(name)?.room == was.players.get(name)?.room)
        and keeps_place(was, now, name)
    }
}

fn Lobby.start_game(edit self, edit tx: Tx, number: Size, birds: BirdCount?) fails Rejected {
  claim disturbs_only_room(old self, self, number)

  // Those who are away leave first. If the start is then refused, that's dropped with the draft.
  // During a game they must stay, since their leaving could end it and let the start through.
  if not @rooms.at(number).is_playing() {
    for name in @rooms.at(number).names() {
      invariant disturbs_only_room(old self, self, number)

      if @players.at(name).status is :away(_, _) { @leave_room_with_ending(edit tx, name, number) }
    }
  }

  @change_room(edit tx, number, (place, notices) => place.start(edit notices, birds))
  for name in @rooms.at(number).names() {
    invariant disturbs_only_room(old self, self, number)

    @queue_key(edit tx, name)
    @change_room(edit tx, number, (place, notices) => place.look(edit notices, name))
  }
}

// Runs until it's canceled. The two run apart, so that a crowd whose time away is up at once can't
// make anyone's turn longer.
pub fn watch_clocks() { _ = tasks.all(watch_turn_clocks, watch_absences) }

// Finishes each turn whose time is up.
fn watch_turn_clocks() {
  while tasks.sleep(1s) is :woke {
    now = Clock.monotonic()
    overdue =
      shared_state.read(Shared, state => state.rooms.keys_where((_, it) => it.is_overdue(now)))
    for number in overdue {
      tasks.isolated(() => {
        shared_state.change(Shared, (state, tx) => state.finish_overdue_turn(edit tx, number, now))
      }) catch why {
        Log.line("couldn't finish a turn in room {number}: {why}")
      }
    }
  }
}

// Frees the name and the seat of each player who has been away too long.
fn watch_absences() {
  while tasks.sleep(1s) is :woke {
    now = Clock.monotonic()
    gone = shared_state.read(
      Shared,
      state => state.players.keys_where((_, it) => it.is_gone_too_long(now)),
    )
    for name in gone {
      tasks.isolated(() => {
        shared_state.change(
          Shared,
          (state, tx) => state.free_name_if_gone_too_long(edit tx, name, now),
        )
      }) catch why {
        Log.line("couldn't free the name {name}: {why}")
      }
    }
  }
}

// The player may have come back, or left, since their time was found to be up.
fn Lobby.free_name_if_gone_too_long(edit self, edit tx: Tx, name: Str, now: MonotonicTime) {
  // The clock takes nobody's name or key until they've been away for five minutes.
  claim every other: Text {
    keeps_place(old self, self, other)
      or (old @players.get(other)?.status is some(:away(since, _)) and now - since >= 5m)
  }

  if not (@players.get(name) is some(player) and player.is_gone_too_long(now)) { return }

  // Otherwise the computer could be handed an overdue turn along with the seat.
  if @players.at(name).room is some(number) { @finish_overdue_turn(edit tx, number, now) }
  @leave_and_free_name(edit tx, name)
}

// The player may have moved, or the room closed, since the turn was found to be overdue.
fn Lobby.finish_overdue_turn(edit self, edit tx: Tx, number: Size, now: MonotonicTime) {
  if @rooms.get(number) is some(found) and found.is_overdue(now) {
    @change_room(edit tx, number, (place, notices) => place.finish_turn(edit notices))
  }
}

// Changes a room, and delivers what it has to tell its members.
fn Lobby.change_room<E>(
  edit self,
  edit tx: Tx,
  number: Size,
  change: fn(edit Room, edit List<Notice>) fails E,
) fails E {
  claim every other: Size {
    other == number or identical(@rooms.get(other), old @rooms.get(other))
  }

  claim every name: Text { @players.get(name)?.room == old @players.get(name)?.room }
  claim every name: Text { keeps_place(old self, self, name) }

  var notices = List<Notice>()
  change(edit @rooms.at_to_edit(number), edit notices)
  @deliver(edit tx, notices)
}

// Tells the others in this player's room, if there is one, what has become of the player.
fn Lobby.announce(edit self, edit tx: Tx, name: Str, news: Str) {
  number = @players.at(name).room else return
  var notices = List<Notice>()
  @rooms.at(number).announce(edit notices, name, news)
  @deliver(edit tx, notices)
}

fn Lobby.deliver(edit self, edit tx: Tx, notices: [Notice]) {
  claim every name: Text { @players.get(name)?.room == old @players.get(name)?.room }
  claim every name: Text { keeps_place(old self, self, name) }

  for notice in notices { @queue(edit tx, notice.to, notice.text) }
}

// Queues one or more lines for a player. It never waits, so a slow reader delays nobody else.
fn Lobby.queue(edit self, edit tx: Tx, name: Str, lines: Str) {
  edit player = @players.at_to_edit(name)
  if player.status is :away(_, _) or player.outbox.is_last { return }
  edit outbox = player.outbox
  outbox.is_last = outbox.text.size + lines.size > max_outbox_size
  outbox.text.add(if outbox.is_last { "You fell too far behind. Goodbye.\n" } else { "{lines}\n" })
  tx.wake_all(output_added.derive_from_text(name))
}

pub fn Lobby.reply(edit self, edit tx: Tx, session: Session, lines: Str) {
  if @is_current(session) { @queue(edit tx, session.name, lines) }
}

pub fn Lobby.has_output(self, session: Session) -> Bool {
  not @is_current(session) or @players.at(session.name).outbox.text != ""
}

pub fn Lobby.take_outbox(edit self, session: Session) -> Outbox {
  if not @is_current(session) {
    return Outbox { text: "You've connected from somewhere else. Goodbye.\n", is_last: true }
  }

  replace(edit @players.at_to_edit(session.name).outbox, Outbox {})
}

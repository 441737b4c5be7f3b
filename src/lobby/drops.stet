// What becomes of a player whose connection ends, until they come back or their time is up.
part of lobby

// Called when a connection ends, for whatever reason. What its player keeps is all decided here:
//
//   They quit, or there's no place to keep them   nothing
//   They're cut off outside a game                their name and key, and any ending
//   They're cut off during a game                 their name and key, their room and their seat
pub fn Lobby.end_session(edit self, edit tx: Tx, session: Session, source: Source) {
  claim if not (old self).is_current(session) { identical(self, old self) }
  claim every other: Text { other == session.name or keeps_place(old self, self, other) }

  // Wherever a player is when they're cut off, their name and key stay theirs, if there's a place.
  claim if old @players.get(session.name) is some(was)
      and was.session == session.number
      and was.status is :connected
      and old @away.can_keep(source) {
    @players.get(session.name) is some(now)
      and now.status is :away(_, _)
      and (now.id, now.key) == (was.id, was.key)
  }

  // During a game they stay in their room too, and no seat, hand or turn clock changes.
  claim if old @players.get(session.name) is some(was)
      and was.session == session.number
      and was.status is :connected
      and was.room is some(number)
      and old @rooms.at(number).is_playing()
      and old @away.can_keep(source) {
    identical(@rooms, old @rooms) and @players.get(session.name)?.room == number
  }

  if not @is_current(session) { return }
  name = session.name
  if @players.at(name).status is :quitting or not @away.can_keep(source) {
    return @leave_and_free_name(edit tx, name)
  }

  @keep_name(name, source)
  number = @players.at(name).room else return
  if @rooms.at(number).is_playing() {
    @keep_seat(edit tx, name)
  } else {
    @leave_room_with_ending(edit tx, name, number)
  }
}

// Marks a player as away, which starts their five minutes.
fn Lobby.keep_name(edit self, name: Str, source: Source) {
  @away.add(source)
  edit player = @players.at_to_edit(name)
  player.status = :away(Clock.monotonic(), source)
  player.outbox = Outbox {}
}

// The room is told, but isn't changed at all, so its game and its turn clock go on as if the player
// were there.
fn Lobby.keep_seat(edit self, edit tx: Tx, name: Str) {
  @announce(edit tx, name, "is cut off. The seat is kept for {away_minutes} minutes.")
}

fn Player.is_gone_too_long(self, now: MonotonicTime) -> Bool {
  @status is :away(since, _) and now - since >= 1m * away_minutes
}

// The player may have come back, or left, since their time was found to be up.
fn Lobby.free_name_if_gone_too_long(edit self, edit tx: Tx, name: Str, now: MonotonicTime) {
  // The clock takes nobody's name or key until they've been away for five minutes.
  claim every other: Text {
    keeps_place(old self, self, other)
      or (old @players.get(other)?.status is some(:away(since, _)) and now - since >= 5m)
  }

  if not (@players.get(name) is some(player) and player.is_gone_too_long(now)) { return }

  // Otherwise the computer could be handed an overdue turn along with the seat.
  if @players.at(name).room is some(number) { @finish_overdue_turn(edit tx, number, now) }
  @leave_and_free_name(edit tx, name)
}

fn Lobby.leave_and_free_name(edit self, edit tx: Tx, name: Str) {
  if @players.at(name).room is some(number) { @leave_room(edit tx, name, number) }
  if @players.at(name).status is :away(_, source) { @away.remove(source) }
  @players.remove(name)
}

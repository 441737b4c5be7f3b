// Which player is in which room. What goes on inside one is in room.stet.
part of lobby

const max_rooms_listed = 20

fn Lobby.member(self, name: Str) -> Member { Member { name, id: @players.at(name).id } }

fn Lobby.room_of(self, name: Str) -> Size fails Rejected {
  @players.at(name).room else fail Rejected { message: "You aren't in a room." }
}

// What a member is told on entering this room, or on coming back to it.
fn Lobby.whereabouts(self, number: Size) -> Text {
  "You're in room {number}: {@rooms.at(number).names().join(", ")}."
}

fn Lobby.room_list(self) -> Text {
  numbers = @rooms.keys_where((_, found) => found.admits(none) and found.has_free_seat()).sorted()
  if numbers.is_empty() { return "No room has a free seat. Type new to open one." }
  var lines = numbers.last_items(max_rooms_listed)
    .map(number => "Room {number}: {@rooms.at(number).names().join(", ")}")
  if numbers.size > lines.size {
    lines.push("Older rooms not shown: {numbers.size - lines.size}")
  }

  lines.join("\n")
}

// Opens a room, which is private if it has a code, and puts the player in it.
fn Lobby.open_room(edit self, edit tx: Tx, name: Str, code: Text?) -> Size fails Rejected {
  @rooms_opened += 1
  @rooms.put(@rooms_opened, Room(code))
  @enter_room(edit tx, name, @rooms_opened, code)
  @rooms_opened
}

fn Lobby.enter_room(edit self, edit tx: Tx, name: Str, number: Size, code: Text?) fails Rejected {
  if @players.at(name).room is some(current) {
    fail Rejected { message: "You're already in room {current}. Type leave first." }
  }

  // Without its code, a private room can't be told from one that has closed.
  if not (@rooms.get(number) is some(found) and found.admits(code)) {
    fail Rejected { message: "There's no room {number}." }
  }

  member = @member(name)
  @change_room(edit tx, number, (place, notices) => place.join(edit notices, member))
  edit player = @players.at_to_edit(name)
  player.room = number
  player.kept_ending = none
}

// The player gives up their place in the room and any seat in its game, but not their name.
fn Lobby.leave_room(edit self, edit tx: Tx, name: Str, number: Size) {
  @players.at_to_edit(name).room = none
  @change_room(edit tx, number, (place, notices) => place.leave(edit notices, name))
  if @rooms.at(number).is_empty() { @rooms.remove(number) }
}

// Whether no other room has changed, nobody has entered one, and everyone has kept their name and
// key.
spec fn disturbs_only_room(was: Lobby, now: Lobby, number: Size) -> Bool {
  (every other: Size {
    other == number or identical(now.rooms.get(other), was.rooms.get(other))
  })
    and every name: Text {
      (now.players.get(name)?.room is none
          or now.players.get(name)?.room == was.players.get(name)?.room)
        and keeps_place(was, now, name)
    }
}

fn Lobby.start_game(edit self, edit tx: Tx, number: Size, birds: BirdCount?) fails Rejected {
  claim disturbs_only_room(old self, self, number)

  // Those who are away leave first. If the start is then refused, that's dropped with the draft.
  // During a game they must stay, since their leaving could end it and let the start through.
  if not @rooms.at(number).is_playing() {
    for name in @rooms.at(number).names() {
      invariant disturbs_only_room(old self, self, number)

      if @players.at(name).status is :away(_, _) { @leave_room_with_ending(edit tx, name, number) }
    }
  }

  @change_room(edit tx, number, (place, notices) => place.start(edit notices, birds))
  for name in @rooms.at(number).names() {
    invariant disturbs_only_room(old self, self, number)

    @queue_key(edit tx, name)
    @change_room(edit tx, number, (place, notices) => place.look(edit notices, name))
  }
}

// The player may have moved, or the room closed, since the turn was found to be overdue.
fn Lobby.finish_overdue_turn(edit self, edit tx: Tx, number: Size, now: MonotonicTime) {
  if @rooms.get(number) is some(found) and found.is_overdue(now) {
    @change_room(edit tx, number, (place, notices) => place.finish_turn(edit notices))
  }
}

// Changes a room, and delivers what it has to tell its members.
fn Lobby.change_room<E>(
  edit self,
  edit tx: Tx,
  number: Size,
  change: fn(edit Room, edit List<Notice>) fails E,
) fails E {
  claim every other: Size {
    other == number or identical(@rooms.get(other), old @rooms.get(other))
  }

  claim every name: Text { @players.get(name)?.room == old @players.get(name)?.room }
  claim every name: Text { keeps_place(old self, self, name) }

  var notices = List<Notice>()
  change(edit @rooms.at_to_edit(number), edit notices)
  @deliver(edit tx, notices)
}

// Tells the others in this player's room, if there is one, what has become of the player.
fn Lobby.announce(edit self, edit tx: Tx, name: Str, news: Str) {
  number = @players.at(name).room else return
  var notices = List<Notice>()
  @rooms.at(number).announce(edit notices, name, news)
  @deliver(edit tx, notices)
}

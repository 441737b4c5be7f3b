// Which ending a player is shown on coming back.
part of lobby

// In a room, it's that room's last ending, if they had a seat at it and no game is being played. In
// none, it's the one that they took with them, which `enter_room` drops.
fn Lobby.ending_for(self, name: Str) -> Text? {
  player = @players.at(name)
  number = player.room else return player.kept_ending
  @rooms.at(number).ending_for(@member(name))
}

// Takes an away player out of their room between games. The room may close or play again before
// they're back, so they take its ending with them. One who types `leave` takes none.
fn Lobby.leave_room_with_ending(edit self, edit tx: Tx, name: Str, number: Size) {
  claim every anyone: Text { keeps_place(old self, self, anyone) }

  ending = @ending_for(name)
  @players.at_to_edit(name).kept_ending = ending
  @leave_room(edit tx, name, number)
}

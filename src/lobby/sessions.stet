// Signing in, with a new name or with a key, and which connection acts for a player.
part of lobby

const return_limit = rate_limit.WindowLimit { n: 10, per: 1m }

// A connection's right to act for a player, which lasts until they come back on another. No two
// sessions have the same number, so an old one can't act for the name's next owner either.
pub type Session { pub readonly name: Text, number: Size }

pub fn Lobby.arrive(edit self, edit tx: Tx, name: Str) -> Session fails Rejected {
  // A name alone takes nobody's place, whether they're connected or away.
  claim succeeds == not old @players.has(name)
  claim every other: Text { keeps_place(old self, self, other) }
  claim if succeeds { result.name == name and result.number > old @sessions_opened }

  // Nobody could have known the new player's key.
  claim if succeeds {
    last PlayerKey.new returned fresh and @players.at(name).key == fresh
  }

  if @players.has(name) {
    fail Rejected { message: "That name is taken. What's another?" }
  }

  session = @open_session(name)
  @players.put(name, Player { id: session.number, key: PlayerKey(), session: session.number })
  @queue(edit tx, name, "Hello, {name}.")
  @queue_key(edit tx, name)
  @queue(edit tx, name, help.commands)
  session
}

// Moves a player to a new connection.
pub fn Lobby.come_back(edit self, edit tx: Tx, name: Str, given: Str) -> Session fails Rejected {
  // It takes that player's own key, and a try that's refused changes nothing and tells nobody.
  claim if succeeds {
    old @players.get(name) is some(was) and given == key.text_of(was.key)
  }

  claim if fails { identical(self, old self) }
  claim every other: Text { other == name or keeps_place(old self, self, other) }

  // The player is in the same room, and no seat, hand or turn clock in any room has changed.
  claim identical(@rooms, old @rooms)
  claim @players.get(name)?.room == old @players.get(name)?.room

  // From now on, only the new connection acts for them.
  claim if succeeds {
    result.name == name and result.number > old @sessions_opened and @is_current(result)
  }

  if not @accepts_key(name, given) {
    fail Rejected { message: "That key doesn't fit. Try again, or give just a name." }
  }

  returns = with_one_more(@players.at(name).returns, return_limit)
    else fail Rejected { message: "You've come back too often. Try again in a minute." }
  @players.at_to_edit(name).returns = returns

  was_away = @players.at(name).status is :away(_, _)
  session = @replace_session(name)

  // This also wakes the old connection, which finds that it has been replaced.
  @queue(edit tx, name, "Welcome back, {name}.")
  @queue_recap(edit tx, name)
  if was_away { @announce(edit tx, name, "is back.") }
  session
}

fn Lobby.accepts_key(self, name: Str, given: Str) -> Bool {
  @players.get(name) is some(player) and player.key.fits(given) and player.status != :quitting
}

// The player is connected again, with nothing left over from their old connection.
fn Lobby.replace_session(edit self, name: Str) -> Session {
  if @players.at(name).status is :away(_, source) { @away.remove(source) }
  session = @open_session(name)
  edit player = @players.at_to_edit(name)
  player.session = session.number
  player.status = :connected
  player.outbox = Outbox {}
  session
}

// Shows a player who has come back where things stand.
fn Lobby.queue_recap(edit self, edit tx: Tx, name: Str) {
  if @players.at(name).room is some(number) {
    @queue(edit tx, name, @whereabouts(number))
    var notices = List<Notice>()
    @rooms.at(number).catch_up(edit notices, name)
    @deliver(edit tx, notices)
  }

  if @ending_for(name) is some(ending) { @queue(edit tx, name, ending) }
}

fn Lobby.open_session(edit self, name: Str) -> Session {
  @sessions_opened += 1
  Session { name, number: @sessions_opened }
}

fn Lobby.is_current(self, session: Session) -> Bool {
  @players.get(session.name) is some(player)
    and player.session == session.number
    and player.status is not :away(_, _)
}

fn Lobby.queue_key(edit self, edit tx: Tx, name: Str) {
  // A key goes into no outbox but its owner's.
  claim every other: Text {
    other == name or identical(@players.get(other), old @players.get(other))
  }

  @queue(edit tx, name, @players.at(name).key.reminder(name))
}

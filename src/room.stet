// A room of players, who play one game after another. Its methods use no socket. They add what each
// player is told to `notices`.
import clock
import rate_limit
import sha256
import ./command { Choice, Rejected }
import ./round { Notice, Round, waits_for_player }
import ./scatter { BirdCount, max_birds }

// Each visit is announced, so without a limit, a stranger could fill the members' outboxes.
const join_limit = rate_limit.WindowLimit { n: 30, per: 1m }

pub const code_size = 10

// Draws a private room's code, or a player's key. It's lowercase letters and digits.
pub fn fresh_code() -> Text {
  // It comes from the system's random source, and is one of too many to search.
  claim last clock.random_id(limit) returned drawn
    and limit >= 1 << 51
    and result == drawn.to_radix(36, code_size)

  clock.random_id(36.pow(code_size)).to_radix(36, code_size)
}

// A name passes to someone else once it's freed, but an id never does.
pub data Member { name: Text, id: Size }

// What was said when a game ended, and to which players.
data Ending { text: Text, seated: List<Member> }

// While there's a round, every member has a seat in it.
pub type Room {
  members: List<Member> = [],
  code: Text?,  // An open room has none.
  round: Round? = none,
  last_ending: Ending? = none,
  joins: rate_limit.Window = rate_limit.Window.new(),
}
  // A room never keeps a game that's over, or one that has stopped at a computer bird's turn.
  claim if @round is some(current) { waits_for_player(current) }
  // Whoever comes, goes or plays, a room keeps its code.
  claim every method { @code == old @code }

pub spec fn code_of(place: Room) -> Text? { place.code }

pub fn Room.new(code: Text?) -> Room { Room { code } }

// Whether someone who gave this code may know of the room, and ask to join it.
pub fn Room.admits(self, given: Text?) -> Bool {
  claim result == (@code is none or given == @code)

  code = @code else return true
  given is some(guess) and sha256.constant_time_eq(guess, code)
}

// The members' names, in the order in which they entered.
pub fn Room.names(self) -> List<Text> { @members.map(member => member.name) }

pub fn Room.is_empty(self) -> Bool { @members.is_empty() }

pub fn Room.is_playing(self) -> Bool { @round is not none }

// Tells the other members what has become of this one.
pub fn Room.announce(self, edit notices: List<Notice>, name: Str, news: Str) {
  for member in @members {
    if member.name != name {
      notices.push(Notice { to: member.name, text: "{name} {news}" })
    }
  }
}

pub fn Room.has_free_seat(self) -> Bool { @round is none and @members.size < max_birds }

pub fn Room.join(edit self, edit notices: List<Notice>, member: Member) fails Rejected {
  if @round is not none {
    fail Rejected { message: "That room is in the middle of a game." }
  }

  if not @has_free_seat() { fail Rejected { message: "That room is full." } }
  if @joins.try_take(join_limit, Clock.monotonic()) is :wait(_) {
    fail Rejected { message: "That room has had too many visitors. Try again in a minute." }
  }

  @announce(edit notices, member.name, "has joined.")
  @members.push(member)
}

pub fn Room.leave(edit self, edit notices: List<Notice>, name: Str) {
  @members.retain(member => member.name != name)
  @announce(edit notices, name, "has left.")

  // A game that nobody would see isn't played out, since thousands of them may be left at once.
  if @members.is_empty() { @round = none }
  if edit @round is some(current) { current.replace_player(edit notices, name) }
  clear_if_over(edit @round, edit @last_ending, @members)
}

// Shows a member who has come back where things stand.
pub fn Room.catch_up(self, edit notices: List<Notice>, member: Member) {
  to = member.name
  if @round is some(current) {
    if current.moves != "" { notices.push(Notice { to, text: current.moves.trim_end() }) }
    current.look(edit notices, to)
  } else if @ending_for(member) is some(text) {
    notices.push(Notice { to, text })
  }
}

// The ending of the last game that was finished, if this member had a seat at its end.
pub fn Room.ending_for(self, member: Member) -> Str? {
  ending = try @last_ending
  if ending.seated.has(member) { ending.text } else { none }
}

// With no `birds`, the members play each other, or a lone member plays one computer bird.
pub fn Room.start(edit self, edit notices: List<Notice>, birds: BirdCount?) fails Rejected {
  if @round is not none { fail Rejected { message: "The game has already started." } }
  count = birds else BirdCount(max(2, @members.size))
  if count < @members.size {
    fail Rejected { message: "There are {@members.size} players here." }
  }

  @round = Round.start(edit notices, @names(), count)
  clear_if_over(edit @round, edit @last_ending, @members)
}

pub fn Room.look(self, edit notices: List<Notice>, name: Str) fails Rejected {
  (@round else fail no_game()).look(edit notices, name)
}

pub fn Room.play(edit self, edit notices: List<Notice>, name: Str, choice: Choice) fails Rejected {
  edit current = @round else fail no_game()
  current.play(edit notices, name, choice)
  clear_if_over(edit @round, edit @last_ending, @members)
}

// A player who keeps nobody waiting may think for as long as they like.
pub fn Room.is_overdue(self, now: MonotonicTime) -> Bool {
  @members.size > 1 and @round is some(current) and current.is_overdue(now)
}

pub fn Room.finish_turn(edit self, edit notices: List<Notice>) {
  if edit @round is some(current) { current.finish_turn(edit notices) }
  clear_if_over(edit @round, edit @last_ending, @members)
}

fn clear_if_over(edit played: Round?, edit last_ending: Ending?, seated: [Member]) {
  if played is some(current) and current.is_over() {
    last_ending = Ending { text: current.ending(), seated }
    played = none
  }
}

fn no_game() -> Rejected {
  Rejected { message: "No game has started. Type start to begin one." }
}

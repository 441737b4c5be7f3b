// A room of players, who play one game after another. Its methods use no socket. They add what each
// player is told to `notices`.
import rate_limit
import sha256
import ./command { Choice, Rejected }
import ./round { Notice, Round, waits_for_player }
import ./scatter { BirdCount, max_birds }

// Each visit is announced, so without a limit, a stranger could fill the members' outboxes.
const join_limit = rate_limit.WindowLimit { n: 30, per: 1m }

// A name passes to someone else once it's freed, but an id never does.
pub data Member { name: Text, id: Size }

// What was said when a game ended, and to which players.
data Ending { text: Text, seated: List<Member> }

// While a round is being played, every member has a seat in it.
type Stage = before_first_game | playing(Round) | ended(Ending)

// Every game ends here, so this follows each change to a round. It isn't a method of Room, since a
// room with a finished round breaks its claim, and can't be passed even to its own methods.
fn Stage.end_if_over(edit self, edit notices: List<Notice>, seated: [Member]) {
  if self is :playing(current) and current.is_over() {
    self = :ended(Ending { text: current.announce_ending(edit notices), seated })
  }
}

pub type Room {
  members: List<Member> = [],
  code: Text?,  // An open room has none.
  stage: Stage = :before_first_game,
  joins: rate_limit.Window = rate_limit.Window.new(),
}
  // A room never keeps a game that's over, or one that has stopped at a computer bird's turn.
  claim if @stage is :playing(current) { waits_for_player(current) }
  // Whoever comes, goes or plays, a room keeps its code.
  claim every method { @code == old @code }

pub spec fn code_of(place: Room) -> Text? { place.code }

pub fn Room.new(code: Text?) -> Room { Room { code } }

// Whether someone who gave this code may know of the room, and ask to join it.
pub fn Room.admits(self, given: Text?) -> Bool {
  claim result == (@code is none or given == @code)

  code = @code else return true
  given is some(guess) and sha256.constant_time_eq(guess, code)
}

// The members' names, in the order in which they entered.
pub fn Room.names(self) -> List<Text> { @members.map(member => member.name) }

pub fn Room.is_empty(self) -> Bool { @members.is_empty() }

pub fn Room.is_playing(self) -> Bool { @stage is :playing(_) }

// Tells the other members what has become of this one.
pub fn Room.announce(self, edit notices: List<Notice>, name: Str, news: Str) {
  for member in @members {
    if member.name != name {
      notices.push(Notice { to: member.name, text: "{name} {news}" })
    }
  }
}

pub fn Room.has_free_seat(self) -> Bool { not @is_playing() and @members.size < max_birds }

pub fn Room.join(edit self, edit notices: List<Notice>, member: Member) fails Rejected {
  if @is_playing() {
    fail Rejected { message: "That room is in the middle of a game." }
  }

  if not @has_free_seat() { fail Rejected { message: "That room is full." } }
  if @joins.try_take(join_limit, Clock.monotonic()) is :wait(_) {
    fail Rejected { message: "That room has had too many visitors. Try again in a minute." }
  }

  @announce(edit notices, member.name, "has joined.")
  @members.push(member)
}

pub fn Room.leave(edit self, edit notices: List<Notice>, name: Str) {
  @members.retain(member => member.name != name)
  @announce(edit notices, name, "has left.")

  // A game that nobody would see isn't played out, since thousands of them may be left at once.
  if @members.is_empty() { @stage = :before_first_game }
  if edit @stage is :playing(current) { current.replace_player(edit notices, name) }
  @stage.end_if_over(edit notices, @members)
}

// Shows a member who has come back the game that's being played, if there is one.
pub fn Room.catch_up(self, edit notices: List<Notice>, name: Str) {
  if @stage is :playing(current) { current.catch_up(edit notices, name) }
}

// Between games, the last one's ending, if this member had a seat at its end.
pub fn Room.ending_for(self, member: Member) -> Text? {
  if @stage is :ended(ending) and ending.seated.has(member) { ending.text } else { none }
}

// With no `birds`, the members play each other, or a lone member plays one computer bird.
pub fn Room.start(edit self, edit notices: List<Notice>, birds: BirdCount?) fails Rejected {
  if @is_playing() { fail Rejected { message: "The game has already started." } }
  count = birds else BirdCount(max(2, @members.size))
  if count < @members.size {
    fail Rejected { message: "There are {@members.size} players here." }
  }

  @stage = :playing(Round.start(edit notices, @names(), count))
  @stage.end_if_over(edit notices, @members)
}

pub fn Room.look(self, edit notices: List<Notice>, name: Str) fails Rejected {
  :playing(current) = @stage else fail no_game()
  current.look(edit notices, name)
}

pub fn Room.play(edit self, edit notices: List<Notice>, name: Str, choice: Choice) fails Rejected {
  :playing(current) = edit @stage else fail no_game()
  current.play(edit notices, name, choice)
  @stage.end_if_over(edit notices, @members)
}

// A player who keeps nobody waiting may think for as long as they like.
pub fn Room.is_overdue(self, now: MonotonicTime) -> Bool {
  @members.size > 1 and @stage is :playing(current) and current.is_overdue(now)
}

pub fn Room.finish_turn(edit self, edit notices: List<Notice>) {
  if edit @stage is :playing(current) { current.finish_turn(edit notices) }
  @stage.end_if_over(edit notices, @members)
}

fn no_game() -> Rejected {
  Rejected { message: "No game has started. Type start to begin one." }
}

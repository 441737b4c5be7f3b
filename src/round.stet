// A game as it's played: who sits in each seat, and what each player is told as it goes.
part secrecy

import random
import ./command { Choice, Rejected }
import ./computer
import ./explain
import ./game { Game, Move, Seat, View }
import ./picture { crossing_number, letter }
import ./scatter { BirdCount }
import ./shake { Chain }
import ./tangle { Loop, Refusal, Tangle }

pub const turn_minutes = 3

pub data Notice { to: Text, text: Text }

// A computer bird's name has a hyphen, which a player's can't, so neither can pass for the other.
data Bird { name: Text, is_player: Bool }

pub type Round {
  game: Game,
  birds: List<Bird>,
  rng: random.Rng,
  turn_began: MonotonicTime,
  moves: Text = "",  // a line for each move so far, as it was announced
}
  // Whoever moves, stalls or leaves, a crossing that has been decided never changes.
  claim every method { keeps_decisions(old @game.nest, @game.nest) }

// Whether it's a player's turn, and not a computer bird's. Nothing would wake a round that stopped
// at a computer bird's turn, so each change claims that it doesn't.
pub spec fn waits_for_player(now: Round) -> Bool {
  now.game.seat_to_move() is some(seat) and seat < now.birds.size and now.birds[seat].is_player
}

spec fn keeps_decisions(was: Tangle, now: Tangle) -> Bool {
  now.crossings.size == was.crossings.size
    and every i, crossing in was.crossings { crossing.top is none or now.crossings[i] == crossing }
}

// The nest, the deal and the computer's moves each get their own generator, so that what's public
// says nothing about the deal.
fn fresh_rng() -> random.Rng { random.new(Random.below(Int.max_value())) }

// Seats the players in a random order, with computer birds in the seats that are left. Each has yet
// to be shown their first board, by `look`.
pub fn Round.start(edit notices: List<Notice>, players: [Text], count: BirdCount) -> Round {
  require players.size <= count

  // The deal is seeded by the last random number that was drawn, which is one of too many to
  // search.
  claim before Game.deal(_, _, generator) {
    last Random.below(limit) returned seed
      and limit >= 1 << 62
      and identical(generator, random.new(seed))
  }

  claim result.is_over() or waits_for_player(result)

  var birds = players.map(name => Bird { name, is_player: true })
  for number in 1..=count - players.size {
    birds.push(Bird { name: "robo-{number}", is_player: false })
  }

  var rng = fresh_rng(), nest_rng = fresh_rng(), deal_rng = fresh_rng()
  rng.shuffle(edit birds)
  dealt = Game.deal(count, scatter.scatter(count, edit nest_rng), edit deal_rng)
  var started = Round { game: dealt, birds, rng, turn_began: Clock.monotonic() }
  started.begin(edit notices)
  started
}

fn Round.begin(edit self, edit notices: List<Notice>) {
  claim @is_over() or waits_for_player(self)

  order = @birds.map(bird => bird.name).join(", ")
  @tell_all(edit notices, "\nThe grass is scattered. Order of turns: {order}.")
  if @birds.count(bird => bird.is_player) > 1 {
    @tell_all(edit notices, "A turn may take {turn_minutes} minutes. Type rules to learn the game.")
  }

  @play_computers(edit notices)
}

pub fn Round.is_over(self) -> Bool { @game.seat_to_move() is none }

fn Round.seat_of(self, name: Str) -> Seat {
  @birds.find_where(bird => bird.name == name) else panic("a room's member has no seat")
}

fn Round.mover(self) -> Seat { @game.seat_to_move() else panic("the game is over") }

fn Round.tell(self, edit notices: List<Notice>, seat: Seat, text: Str) {
  if @birds[seat].is_player { notices.push(Notice { to: @birds[seat].name, text }) }
}

fn Round.tell_all(self, edit notices: List<Notice>, text: Str) {
  for seat in 0..@birds.size { @tell(edit notices, seat, text) }
}

pub fn Round.look(self, edit notices: List<Notice>, name: Str) {
  // It's told to nobody but the player who asked.
  claim notices.size >= old notices.size and notices[..old notices.size] == old notices
  claim every notice in notices[old notices.size..] { notice.to == name }

  @show_board(edit notices, @seat_of(name))
}

// Repeats every move so far to a player who has come back, and shows them their board.
pub fn Round.catch_up(self, edit notices: List<Notice>, name: Str) {
  if @moves != "" { notices.push(Notice { to: name, text: @moves.trim_end() }) }
  @look(edit notices, name)
}

// A board has a secret in it, so it's drawn and addressed in one place, and never returned.
fn Round.show_board(self, edit notices: List<Notice>, seat: Seat) {
  claim notices.size >= old notices.size and notices[..old notices.size] == old notices
  claim every notice in notices[old notices.size..] { notice.to == @birds[seat].name }

  @tell(edit notices, seat, "\n{describe(@game.view(seat))}\n{@prompt(seat)}")
}

fn describe(view: View) -> Text {
  View { nest, hand, .. } = view
  drawing = picture.draw(nest, hand.loops(), _ => true)
  secret = "Your secret loops are [{letter(hand.inner)}] and [{letter(hand.outer)}]."
  "{drawing}\n\n{picture.pair_table(nest)}\n\n{secret}"
}

fn Round.prompt(self, seat: Seat) -> Text {
  if @mover() != seat { return "It's {@birds[@mover()].name}'s turn." }
  crossings = @game.nest.crossings
  index = crossings.find_where(crossing => crossing.top is none) else panic("the game is over")
  example = "over {crossing_number(index)} {letter(crossings[index].across)}"
  left = @game.moves_left_in_turn().with_noun("crossing", "crossings")
  "Your turn, with {left} to decide. For example: {example}"
}

pub fn Round.play(edit self, edit notices: List<Notice>, name: Str, choice: Choice) fails Rejected {
  // A choice is accepted only from the player whose turn it is, and does just what they asked.
  claim if succeeds {
    old @game.seat_to_move() is some(seat) and old @birds[seat].name == name
  }

  claim if succeeds {
    (was, now) =
      (old @game.nest.crossings[choice.number - 1], @game.nest.crossings[choice.number - 1])
    was.top is none
      and (was.across == choice.strand or was.down == choice.strand)
      and now.top is some(top)
      and (top == choice.strand) == choice.is_over
  }

  // It isn't refused if it's that player's, and names an open crossing and one of its loops.
  claim if old @game.seat_to_move() is some(seat)
      and every i, bird in old @birds { (bird.name == name) == (i == seat) }
      and old @game.nest.crossings.get(choice.number - 1) is some(was)
      and was.top is none
      and (was.across == choice.strand or was.down == choice.strand) {
    succeeds
  }

  // One that's refused changes nothing, not even the turn clock, and nobody else hears of it.
  claim if fails { identical(self, old self) and notices == old notices }
  claim before Round.play_for(now, _, _, _) { not waits_for_player(now) }
  claim if waits_for_player(old self) { @is_over() or waits_for_player(self) }

  seat = @seat_of(name)
  move = @move_for(choice)
  @apply(edit notices, seat, move) catch e {
    message = match e {
      game.NotYourTurn(_) => @prompt(seat)
      Refusal(refusal) => @describe_refusal(refusal, move.index)
    }

    fail Rejected { message }
  }

  if @game.seat_to_move() == seat {
    @tell(edit notices, seat, @prompt(seat))
  } else {
    @pass_turn(edit notices)
  }
}

// To put one of a crossing's loops underneath is to put the other on top.
fn Round.move_for(self, choice: Choice) -> Move {
  index = choice.number - 1
  if not choice.is_over and @game.nest.crossings.get(index) is some(crossing) {
    if choice.strand == crossing.across { return Move { index, top: crossing.down } }
    if choice.strand == crossing.down { return Move { index, top: crossing.across } }
  }

  Move { index, top: choice.strand }
}

fn Round.describe_refusal(self, refusal: Refusal, index: Int) -> Text {
  crossings = @game.nest.crossings
  match refusal {
    :no_such_crossing => "The crossings are numbered from 1 to {crossings.size}."
    :already_decided => "Crossing {crossing_number(index)} is already decided."
    :not_at_crossing => {
      loops = "{letter(crossings[index].across)} and {letter(crossings[index].down)}"
      "Crossing {crossing_number(index)} is between {loops}."
    }
  }
}

// Makes a move, and announces it.
fn Round.apply(edit self, edit notices: List<Notice>, seat: Seat, move: Move) {
  @game.play(seat, move)
  crossing = @game.nest.crossings[move.index]
  lower = if move.top == crossing.across { crossing.down } else { crossing.across }
  (a, b) = (min(move.top, lower), max(move.top, lower))
  action = "puts {letter(move.top)} over {letter(lower)} at {crossing_number(move.index)}"
  effect = "{letter(a)}-{letter(b)}: {picture.outlook(@game.nest, a, b)}"
  announcement = "{@birds[seat].name} {action}. {effect}."
  @moves.add("{announcement}\n")
  @tell_all(edit notices, announcement)
}

fn Round.play_computers(edit self, edit notices: List<Notice>) {
  claim terminates
  claim @is_over() or waits_for_player(self)
  claim @game.nest.undecided_count() <= old @game.nest.undecided_count()

  while @game.seat_to_move() is some(seat) and not @birds[seat].is_player {
    decreases @game.nest.undecided_count()

    move = @computer_move()
    @play_for(edit notices, seat, move)
  }
}

// The move that the computer would make for the bird whose turn it is.
fn Round.computer_move(edit self) -> Move {
  // The move goes by that bird's loops, and often shows one. So it's never made for a player.
  proved require not waits_for_player(self)

  computer.choose_move(@game.view(@mover()), edit @rng)
}

// Picks any undecided crossing, and either of its strands. It can't share the computer's generator,
// since how far that has got depends on the computer birds' loops.
fn random_move(nest: Tangle) -> Move {
  undecided =
    List.filled_by(nest.crossings.size, at => at).filter(at => nest.crossings[at].top is none)
  index = undecided[Random.below(undecided.size)]
  crossing = nest.crossings[index]
  Move { index, top: if Random.below(2) == 0 { crossing.across } else { crossing.down } }
}

// Makes a move for a computer bird, or for a player who's out of time.
fn Round.play_for(edit self, edit notices: List<Notice>, seat: Seat, move: Move) {
  proved require @game.seat_to_move() == seat
  proved require @game.nest.crossings.get(move.index) is some(crossing)
    and crossing.top is none
    and crossing.involves(move.top)
  claim Round.apply never failed
  claim @game.nest.undecided_count() < old @game.nest.undecided_count()

  @apply(edit notices, seat, move) catch _ { panic("a move that the server picked was refused") }
}

// Carries on to the next player's turn. If there's none, the room ends the game.
fn Round.pass_turn(edit self, edit notices: List<Notice>) {
  claim @is_over() or waits_for_player(self)
  claim @game.nest.undecided_count() <= old @game.nest.undecided_count()

  @play_computers(edit notices)
  @turn_began = Clock.monotonic()
  mover = @game.seat_to_move() else return
  for seat in 0..@birds.size {
    if seat == mover {
      @show_board(edit notices, seat)
    } else {
      @tell(edit notices, seat, @prompt(seat))
    }
  }
}

pub fn Round.is_overdue(self, now: MonotonicTime) -> Bool { now - @turn_began >= 1m * turn_minutes }

// What's left of this one turn is played at random. The player keeps the seat.
pub fn Round.finish_turn(edit self, edit notices: List<Notice>) {
  claim @birds == old @birds

  // A move that's made for a player was picked from the nest alone, which has no owners in it.
  claim before Round.apply(now, _, _, move) {
    not waits_for_player(now)
      or (last random_move(now.game.nest) returned picked and picked == move)
  }

  // However often players stall, the game gets nearer its end.
  claim @game.nest.undecided_count() < old @game.nest.undecided_count()
  claim @is_over() or waits_for_player(self)

  seat = @mover()
  slow = @birds[seat].name
  @tell_all(edit notices, "{slow} is out of time, so the rest of the turn is played at random.")
  while @game.seat_to_move() == seat {
    // Without these, the claim that the game gets nearer its end takes a long search.
    invariant @game.nest.undecided_count() <= old @game.nest.undecided_count()
    invariant @game.seat_to_move() == seat
      or @game.nest.undecided_count() < old @game.nest.undecided_count()
    decreases @game.nest.undecided_count()

    @play_for(edit notices, seat, random_move(@game.nest))
  }

  @pass_turn(edit notices)
}

// A computer bird takes over a player's seat and loops.
pub fn Round.replace_player(edit self, edit notices: List<Notice>, name: Str) {
  claim any seat, bird in old @birds { bird.name == name and not @birds[seat].is_player }

  // Nobody else loses a seat, or has a move made for them.
  claim every seat, bird in old @birds { bird.name == name or @birds[seat] == bird }
  claim before Round.play_for(now, _, _, _) { not waits_for_player(now) }
  claim if waits_for_player(old self) { @is_over() or waits_for_player(self) }

  seat = @seat_of(name)
  @birds[seat] = Bird { name: "robo-for-{name}", is_player: false }
  @tell_all(edit notices, "{@birds[seat].name} takes over the seat.")
  if @mover() == seat { @pass_turn(edit notices) }
}

// Tells every player how the game ended, and returns that for the room to keep.
pub fn Round.announce_ending(self, edit notices: List<Notice>) -> Text {
  proved require @is_over()

  ending = @ending()
  @tell_all(edit notices, ending)
  ending
}

fn Round.ending(self) -> Text {
  proved require @is_over()

  nest = @game.nest
  chains = shake.shake(nest)
  [
    "\nEvery crossing is decided. The wind shakes the nest, and leaves this:",
    picture.draw(nest, [], strand => chains[strand] is not none),
    explain.explain(nest, chains),
    @scoreboard(chains),
  ].join("\n\n")
}

fn Round.scoreboard(self, chains: [Chain?]) -> Text {
  proved require @is_over()

  scores = List.filled_by(@birds.size, seat => @game.hand(seat).score(chains))
  var lines = List<Text>()
  for seat, bird in @birds {
    loops = @game.hand(seat).loops().map(strand => describe_points(strand, chains[strand]))
    lines.push(
      "{bird.name} owned {loops.join(" and ")}: {scores[seat].with_noun("point", "points")}."
    )
  }

  lines.push(match game.winners(scores).map(seat => @birds[seat].name) {
    [] => "Every bird's loops fell, so nobody wins."
    [name] => "{name} wins!"
    names => "{names.join(" and ")} share the win."
  })

  lines.push("Type start to play again.")
  lines.join("\n")
}

fn describe_points(strand: Loop, chain: Chain?) -> Text {
  "{letter(strand)} ({if chain is none { "fell" } else { "{game.points(chain)}" }})"
}

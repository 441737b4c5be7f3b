// One game: a nest, who secretly owns which loops, whose turn it is, and the scores.
import random
import ./scatter { BirdCount }
import ./shake { Chain }
import ./tangle { Loop, Refusal, Tangle, hoop }

// A bird's place in the order of turns, from 0.
pub type Seat = Size

// A bird's own loops. The inner one crosses the hoop, and the outer one doesn't.
pub data Hand { inner: Loop, outer: Loop }

pub fn Hand.loops(self) -> List<Loop> { [@inner, @outer] }

// A loop that stays scores a point for each hold in its shortest chain. NOTES.md says why.
pub fn points(found: Chain?) -> Int {
  if found is some(chain) { chain.size - 1 } else { 0 }
}

pub fn Hand.score(self, chains: [Chain?]) -> Int { points(chains[@inner]) + points(chains[@outer]) }

pub type Game { pub readonly nest: Tangle, hands: List<Hand> } where hands.size > 0
  // The deal is fixed, and a crossing that has been decided never changes.
  claim every method { @hands == old @hands }
  claim every method {
    every i, crossing in old @nest.crossings {
      i < @nest.crossings.size and (crossing.top is none or @nest.crossings[i] == crossing)
    }
  }

// One inner loop and one outer loop go to nobody, so that even two birds have to guess.
pub fn Game.deal(birds: BirdCount, take nest: Tangle, edit rng: random.Rng) -> Game {
  var inner = nest.neighbors(hoop)
  var outer = List<Loop>.filled_by(nest.rings.size, strand => strand)
  outer.retain(strand => strand != hoop and not inner.has(strand))
  rng.shuffle(edit inner)
  rng.shuffle(edit outer)
  Game {
    nest,
    hands: List.filled_by(birds, seat => Hand { inner: inner[seat], outer: outer[seat] }),
  }
}

// The hands are shown once every crossing is decided. Until then a bird has only its `view`.
pub fn Game.hand(self, seat: Seat) -> Hand {
  proved require every crossing in @nest.crossings { crossing.top is not none }

  @hands[seat]
}

fn Game.decided_count(self) -> Size { @nest.crossings.count(crossing => crossing.top is not none) }

// Returns none once every crossing is decided. The first turn is one crossing, and the rest are
// two. NOTES.md says why.
pub fn Game.seat_to_move(self) -> Seat? {
  claim (result is none) == every crossing in @nest.crossings { crossing.top is not none }
  claim if result is some(seat) { seat < @hands.size }
  claim if result is some(seat) and @nest.crossings.all(crossing => crossing.top is none) {
    seat == 0 and @moves_left_in_turn() == 1
  }

  if @nest.undecided_count() == 0 { return none }
  (@decided_count() + 1) / 2 % @hands.size
}

pub fn Game.moves_left_in_turn(self) -> Int {
  min(1 + @decided_count() % 2, @nest.undecided_count())
}

// All that one bird may know while the game lasts.
pub data View { nest: Tangle, hand: Hand, birds: Int, moves_left: Int }

pub fn Game.view(self, seat: Seat) -> View {
  View { nest: @nest, hand: @hands[seat], birds: @hands.size, moves_left: @moves_left_in_turn() }
}

// Puts the loop `top` on top at the crossing whose position is `index`.
pub data Move { index: Int, top: Loop }

pub data NotYourTurn {}

pub fn Game.play(edit self, seat: Seat, move: Move) fails NotYourTurn | Refusal {
  // Whether a move is allowed, and what it does, don't depend on who owns any loop.
  claim succeeds
    == ((old self).seat_to_move() == seat
      and 0 <= move.index < old @nest.crossings.size
      and old @nest.crossings[move.index].top is none
      and old @nest.crossings[move.index].involves(move.top))
  claim if fails { identical(self, old self) }
  claim @nest.rings == old @nest.rings and @nest.crossings.size == old @nest.crossings.size
  claim if succeeds {
    every i, crossing in old @nest.crossings {
      @nest.crossings[i]
        == if i == move.index { tangle.Crossing { ..crossing, top: move.top } } else { crossing }
    }
  }

  claim if succeeds { @nest.undecided_count() == old @nest.undecided_count() - 1 }

  // A bird keeps the turn until its moves are used up, and then the next seat gets two.
  claim if succeeds and @seat_to_move() is some(next) {
    if (old self).moves_left_in_turn() > 1 {
      next == seat and @moves_left_in_turn() == 1
    } else {
      next == (seat + 1) % @hands.size and @moves_left_in_turn() == min(2, @nest.undecided_count())
    }
  }

  if @seat_to_move() != seat { fail NotYourTurn {} }
  @nest.decide(move.index, move.top)
}

// The seats with the most points, or nobody if all of the birds' loops fell.
pub fn winners(scores: [Int]) -> List<Seat> {
  claim every seat: Seat {
    result.has(seat) == (seat < scores.size and scores[seat] > 0 and scores.max() == scores[seat])
  }

  var found = List<Seat>()
  for seat, score in scores {
    if score > 0 and scores.all(other => other <= score) { found.push(seat) }
  }

  found
}

// Whether two games differ only in who owns what.
pub spec fn differ_only_in_hands(one: Game, other: Game) -> Bool {
  identical(one.nest, other.nest) and one.hands.size == other.hands.size
}

// Whether two games differ only in the loops of the birds other than `seat`.
pub spec fn differ_only_in_rivals(one: Game, other: Game, seat: Seat) -> Bool {
  differ_only_in_hands(one, other)
    and seat < one.hands.size
    and one.hands[seat] == other.hands[seat]
}

// What a bird may know doesn't depend on the other birds' loops.
pub proof fn view_hides_other_hands(one: Game, other: Game, seat: Seat) {
  require differ_only_in_rivals(one, other, seat)
  claim identical(one.view(seat), other.view(seat))
}

// Whose turn it is doesn't depend on anyone's loops.
pub proof fn turn_ignores_hands(one: Game, other: Game) {
  require differ_only_in_hands(one, other)
  claim one.seat_to_move() == other.seat_to_move()
  claim one.moves_left_in_turn() == other.moves_left_in_turn()
}

// Nor does what a move does, or why it's refused.
pub fn play_ignores_hands(
  take one: Game,
  take other: Game,
  seat: Seat,
  move: Move,
) -> ProofOnly<Bool> fails nothing {
  proved require differ_only_in_hands(one, other)
  claim result

  is_answered_alike = outcome_of(edit one, seat, move) == outcome_of(edit other, seat, move)
  proof_only(is_answered_alike and differ_only_in_hands(one, other))
}

type Outcome = accepted | out_of_turn | refused(Refusal)

fn outcome_of(edit played: Game, seat: Seat, move: Move) -> Outcome {
  played.play(seat, move) catch e {
    return match e {
      NotYourTurn(_) => :out_of_turn
      Refusal(refusal) => :refused(refusal)
    }
  }

  :accepted
}

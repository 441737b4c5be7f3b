// A computer bird. It's given only its seat's View, so it knows no more than a player does.
import random
import ./game { Hand, Move, View }
import ./tangle { Loop, Tangle, hoop }

// The bird imagines 64 ways for the game to end at random, and keeps a bit for each.
type Endings = u64

data Pair { a: Loop, b: Loop, undecided: List<Size>, holds_in: Endings }

// Whether the crossings that a Pair lists are undecided ones between its two loops.
spec fn is_true_to(nest: Tangle, pair: Pair) -> Bool {
  every index in pair.undecided {
    index < nest.crossings.size
      and nest.crossings[index].top is none
      and nest.crossings[index].joins(pair.a, pair.b)
  }
}

// Settles the pair that matters most, if there's one that it can finish this turn. Otherwise the
// next bird may finish what it starts, so it starts the pair that matters least.
pub fn choose_move(view: View, edit rng: random.Rng) -> Move {
  // A move that was refused would leave the game stuck.
  claim view.nest.crossings.get(result.index) is some(crossing)
    and crossing.top is none
    and (crossing.across == result.top or crossing.down == result.top)

  View { nest, hand, birds, moves_left } = view
  var pairs = nest.pairs().map(((a, b)) => imagine(nest, a, b, edit rng))
  rng.shuffle(edit pairs)
  prove every pair in pairs { is_true_to(nest, pair) }
  weights = loop_weights(nest, hand, birds)
  options = pairs
    .filter(pair => not pair.undecided.is_empty())
    .map(pair => (pair, gain_if_held(pairs, pair, weights)))
  within_reach = options.filter(((pair, _)) => pair.undecided.size <= moves_left)
  (pair, gain) = within_reach.max_by(((_, gain)) => gain.abs())
    else options.min_by(((_, gain)) => gain.abs())
    else panic("there's no crossing left to decide")

  prove is_true_to(nest, pair)

  // The further a pair's count is from zero, the likelier it is to hold.
  index = pair.undecided[0]
  so_far = nest.signed_count(pair.a, pair.b)
  if so_far == 0 {
    return Move { index, top: if rng.chance(0.5) { pair.a } else { pair.b } }
  }

  does_a_tighten = nest.crossings[index].sign_with(pair.a) == so_far.sign()
  Move { index, top: if does_a_tighten == (gain >= 0) { pair.a } else { pair.b } }
}

fn imagine(nest: Tangle, a: Loop, b: Loop, edit rng: random.Rng) -> Pair {
  claim is_true_to(nest, result)

  undecided = nest.meetings(a, b).filter(index => nest.crossings[index].top is none)
  so_far = nest.signed_count(a, b)
  var holds_in: Endings = 0
  for ending in 0..64 {
    total = so_far + undecided.sum(_ => 2 * rng.below(2) - 1)
    if total != 0 { holds_in |= u64(1) << ending }
  }

  Pair { a, b, undecided, holds_in }
}

// What a point for each loop is worth to a bird that wants to outscore its average rival. If there
// are n birds, any other loop is a given rival's one time in n.
fn loop_weights(nest: Tangle, hand: Hand, birds: Int) -> List<Int> {
  List.filled_by(nest.rings.size, strand => if hand.loops().has(strand) { birds } else { -1 })
}

// How much better the endings are for the bird if this pair holds than if it slips.
fn gain_if_held(pairs: [Pair], pair: Pair, weights: [Int]) -> Int {
  worth(with_holds(pairs, pair, u64.max_value()), weights)
    - worth(with_holds(pairs, pair, 0), weights)
}

fn with_holds(pairs: [Pair], changed: Pair, holds_in: Endings) -> List<(Loop, Loop, Endings)> {
  pairs.map(pair => (pair.a, pair.b, if pair == changed { holds_in } else { pair.holds_in }))
}

// Shakes all 64 endings at once, and adds up the weighted points of the loops that stay.
fn worth(holds: [(Loop, Loop, Endings)], weights: [Int]) -> Int {
  var stays_in = List<Endings>.filled(weights.size, 0)
  stays_in[hoop] = u64.max_value()
  var total = 0
  for points in 1..weights.size {
    before = copy stays_in
    for (a, b, holds_in) in holds {
      stays_in[a] |= before[b] & holds_in
      stays_in[b] |= before[a] & holds_in
    }

    for strand, endings in stays_in {
      total += weights[strand] * points * Int((endings & ~before[strand]).count_ones())
    }
  }

  total
}

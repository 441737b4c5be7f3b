import ./game { Game, Seat }
import ./samples { decided, row_of_four }
import ./scatter { BirdCount }
import ./shake

test "a computer bird hooks its own loop, and drops one that isn't" (seed: Int) {
  var rng = random.new(seed)
  nest = decided(row_of_four(), [0, 1, 1, 2, 2])
  outer: Loop = each(2, 3)
  view = View { nest, hand: Hand { inner: 1, outer }, birds: 2, moves_left: 1 }
  expect choose_move(view, edit rng) == Move { index: 5, top: outer }
}

// Plays a whole game and returns its winners. The bird in `careless_seat` plays at random.
fn play_out(birds: BirdCount, seed: Int, careless_seat: Seat?) -> List<Seat> {
  var rng = random.new(seed)
  nest = scatter.scatter(birds, edit rng)
  var sample = Game.deal(birds, nest, edit rng)
  while sample.seat_to_move() is some(seat) {
    move = if seat == careless_seat {
      careless_move(sample.nest, edit rng)
    } else {
      choose_move(sample.view(seat), edit rng)
    }

    sample.play(seat, move)
  }

  chains = shake.shake(sample.nest)
  game.winners(List.filled_by(birds, seat => sample.hand(seat).score(chains)))
}

fn careless_move(nest: Tangle, edit rng: random.Rng) -> Move {
  loop {
    index = rng.below(nest.crossings.size)
    crossing = nest.crossings[index]
    if crossing.top is none {
      return Move { index, top: if rng.chance(0.5) { crossing.across } else { crossing.down } }
    }
  }
}

test "thought beats chance, from either seat" {
  careless: Seat = each(0, 1)
  results = List.filled_by(60, seed => play_out(2, seed, careless))
  expect results.count(seats => seats == [1 - careless])
    > 4 * results.count(seats => seats == [careless])
}

test "many games have one winner, and no seat wins twice as often as another" {
  set_time_limit(120s)
  birds: BirdCount = each(2, 3, 4)
  results = List.filled_by(150, seed => play_out(birds, seed, none))
  expect results.count(seats => seats.size == 1) > results.size * 2 / 5
  wins = List.filled_by(birds, seat => results.count(seats => seats.has(seat)))
  expect wins.all(most => wins.all(fewest => most < 2 * fewest))
}

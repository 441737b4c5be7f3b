import ./samples { decided, row_of_four }

fn new_game(birds: BirdCount, seed: Int) -> Game {
  var rng = random.new(seed)
  nest = scatter.scatter(birds, edit rng)
  Game.deal(birds, nest, edit rng)
}

fn Game.move_at(self, index: Int) -> Move { Move { index, top: @nest.crossings[index].across } }

test "each bird is dealt an inner and an outer loop of its own" (seed: Int, birds: BirdCount) {
  sample = new_game(birds, seed)
  inner = sample.nest.neighbors(hoop)
  expect sample.hands.all(hand => inner.has(hand.inner) and not inner.has(hand.outer))
  owned = Set.of(sample.hands.flat_map(hand => hand.loops()))
  expect owned.size == 2 * birds and not owned.has(hoop)
}

test "any two loops may be dealt together" {
  hands = Set.of(List.filled_by(100, seed => new_game(2, seed).hand(0).loops()))
  expect hands.size == 3 * 3
}

test "the first turn is one crossing, the rest are two, and every bird gets as many" {
  birds: BirdCount = each(2, 3, 4)
  var sample = new_game(birds, 1)
  var seats = List<Seat>(), moves_left = List<Int>()
  while sample.seat_to_move() is some(seat) {
    moves_left.push(sample.moves_left_in_turn())
    expect sample.view(seat).moves_left == moves_left.last() and sample.view(seat).birds == birds
    sample.play(seat, sample.move_at(seats.size))
    seats.push(seat)
  }

  expect seats[..5] == [0, 1, 1, 2 % birds, 2 % birds]
  expect moves_left[..5] == [1, 2, 1, 2, 1] and moves_left.last() == 1
  for seat in 0..birds {
    expect seats.count(it => it == seat) * birds == sample.nest.crossings.size
  }
}

test "a refused move doesn't use up the turn" {
  var sample = new_game(2, 1)
  expect sample.play(1, sample.move_at(0)) fails NotYourTurn {}
  sample.play(0, sample.move_at(0))
  expect sample.play(1, sample.move_at(0)) fails Refusal.already_decided
  expect sample.seat_to_move() == 1 and sample.moves_left_in_turn() == 2
}

test "a loop scores a point for each hold between it and the hoop" {
  chains = shake.shake(decided(row_of_four(), [0, 1, 1, 2, 2, 2]))
  expect Hand { inner: 1, outer: 2 }.score(chains) == 3
  expect Hand { inner: 1, outer: 3 }.score(chains) == 1
  expect Hand { inner: 3, outer: 2 }.score(chains) == 2
}

expect winners([1, 3, 2]) == [1]
expect winners([2, 0, 2]) == [0, 2]
expect winners([0, 0]).is_empty()

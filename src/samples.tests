// Tangles for the tests of several modules.
import random
import ./tangle { Loop, Ring, Tangle }

pub fn ring(left: Int, top: Int, right: Int, bottom: Int) -> Ring {
  Ring { left, top, right, bottom }
}

// The first ring is the hoop.
pub fn tangle_of(rings: [Ring]) -> Tangle {
  var nest = Tangle(rings[0])
  for next in rings[1..] { expect nest.lay(next) }
  nest
}

// Decides the first crossings, in order.
pub fn decided(take nest: Tangle, tops: [Loop]) -> Tangle {
  for index, top in tops { nest.decide(index, top) }
  nest
}

// The hoop and three loops in a row. Each crosses the next twice.
pub fn row_of_four() -> Tangle {
  tangle_of([ring(0, 0, 3, 3), ring(2, 1, 6, 2), ring(5, 0, 9, 3), ring(8, 1, 11, 2)])
}

// The hoop and one loop, which cross four times, like a plus sign.
pub fn plus_sign() -> Tangle { tangle_of([ring(0, 1, 5, 3), ring(2, 0, 4, 4)]) }

// Makes a tangle of any shape with every crossing decided. On so small a grid, rings often cross,
// graze and enclose one another, and some cross nothing.
pub fn any_tangle(seed: Int) -> Tangle {
  var rng = random.new(seed)
  var nest = Tangle(any_ring(edit rng))
  for _ in 0..rng.below(30) { _ = nest.lay(any_ring(edit rng)) }
  for index, crossing in copy nest.crossings {
    nest.decide(index, if rng.chance(0.5) { crossing.across } else { crossing.down })
  }

  nest
}

fn any_ring(edit rng: random.Rng) -> Ring {
  left = rng.below(12)
  top = rng.below(12)
  ring(left, top, left + 1 + rng.below(8), top + 1 + rng.below(8))
}

// Scatters loops over the hoop at random, until they make a nest that's fair and easy to read.
import random
import ./tangle { Loop, Ring, Tangle, hoop }

pub const max_birds = 4
pub type BirdCount = Int where 2 <= it <= max_birds

// A picture of this grid fits in 80 columns.
const last_column = 18
const last_row = 11
const hoop_ring = Ring { left: 4, top: 0, right: 14, bottom: 3 }

const max_neighbors = 5
const tries_per_loop = 200

// Returns a nest with every crossing undecided. After the hoop come `birds + 1` inner loops, which
// cross the hoop, and then as many outer ones, which cross an inner loop but not the hoop.
pub fn scatter(birds: BirdCount, edit rng: random.Rng) -> Tangle {
  loop {
    if try_scatter(birds, edit rng) is some(nest) and is_playable(nest, birds) { return nest }
  }
}

fn try_scatter(birds: BirdCount, edit rng: random.Rng) -> Tangle? {
  inner_count = birds + 1
  var nest = Tangle(hoop_ring)
  for _ in 0..2 * inner_count { nest = try with_another_loop(nest, inner_count, edit rng) }
  nest
}

fn with_another_loop(nest: Tangle, inner_count: Int, edit rng: random.Rng) -> Tangle? {
  newest = nest.rings.size
  for _ in 0..tries_per_loop {
    var trial = copy nest
    if not trial.lay(random_ring(edit rng)) { continue }
    neighbors = trial.neighbors(newest)
    is_in_place = if newest <= inner_count {
      neighbors.has(hoop) and neighbors.size <= 2
    } else {
      not neighbors.has(hoop) and 2 <= neighbors.size <= 3 and neighbors[0] <= inner_count
    }

    if is_in_place and neighbors.all(other => trial.neighbors(other).size <= max_neighbors) {
      return trial
    }
  }

  none
}

fn random_ring(edit rng: random.Rng) -> Ring {
  width = 2 + rng.below(6)
  height = 2 + rng.below(4)
  left = rng.below(last_column - width + 1)
  top = 1 + rng.below(last_row - height)
  Ring { left, top, right: left + width, bottom: top + height }
}

// Every loop matters to another, every bird gets the same number of crossings to decide, and one or
// two pairs cross four times, which is where a linking number is more than taking turns on top.
fn is_playable(nest: Tangle, birds: BirdCount) -> Bool {
  loops = List<Loop>.filled_by(nest.rings.size, strand => strand)
  loops.all(strand => nest.neighbors(strand).size >= 2)
    and nest.crossings.size % (2 * birds) == 0
    and 1 <= nest.pairs().count(((a, b)) => nest.meetings(a, b).size == 4) <= 2
}

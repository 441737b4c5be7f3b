// Scatters loops over the hoop at random, until they make a nest that's fair and easy to read.
import random
import ./tangle { Loop, Ring, Tangle, hoop }

pub const max_birds = 4
pub type BirdCount = Int where 2 <= it <= max_birds

// A picture of this grid fits in 80 columns.
const last_column = 18
const last_row = 12
const hoop_ring = Ring { left: 2, top: 0, right: 16, bottom: 3 }

const tries_per_loop = 500

// Each is a multiple of twice the number of birds, so that all get equally many crossings to
// decide.
table crossing_total(birds: BirdCount) -> Int {
  2    => 24
  3    => 30
  else => 40
}

// Returns a nest with every crossing undecided. After the hoop come `birds + 1` inner loops, which
// cross the hoop, and then as many outer ones, which cross an inner loop but not the hoop.
pub fn scatter(birds: BirdCount, edit rng: random.Rng) -> Tangle {
  loop {
    nest = try_scatter(birds, edit rng) else continue

    // Only where two loops cross four times is a linking number more than taking turns on top.
    if nest.pairs().any(((a, b)) => nest.meetings(a, b).size == 4) { return nest }
  }
}

// Returns none if the first loops leave no room for a later one.
fn try_scatter(birds: BirdCount, edit rng: random.Rng) -> Tangle? {
  count = birds + 1
  var nest = Tangle(hoop_ring)
  for lane in 0..count {
    ring = try find_ring(nest, 2, 4, () => inner_ring(lane, count, edit rng))
    lay(edit nest, ring)
  }

  for still_to_lay in reverse 0..count {
    // Each outer loop adds four to eight crossings, and has to leave the total within reach.
    missing = crossing_total(birds) - nest.crossings.size
    fewest = max(4, missing - 8 * still_to_lay)
    most = min(8, missing - 4 * still_to_lay)
    anchors = find_anchors(nest)
    ring = try find_ring(nest, fewest, most, () => outer_ring(nest, anchors, edit rng))
    lay(edit nest, ring)
  }

  nest
}

// Looks among the proposed rings for one that fits, and would add `fewest` to `most` crossings.
fn find_ring(nest: Tangle, fewest: Int, most: Int, propose: fn() -> Ring?) -> Ring? {
  for _ in 0..tries_per_loop {
    ring = propose() else continue
    if nest.rings.any(other => other.grazes(ring)) { continue }
    if fewest <= nest.rings.sum(other => ring.crossing_count(other)) <= most { return ring }
  }

  none
}

fn lay(edit nest: Tangle, ring: Ring) {
  if not nest.lay(ring) { panic("a ring that was found to fit grazes another") }
}

// Proposes a ring that hangs over the bottom of the hoop. Each starts in a lane of its own, or the
// first few would crowd out the rest.
fn inner_ring(lane: Int, lane_count: Int, edit rng: random.Rng) -> Ring? {
  left = (lane * hoop_ring.right + rng.below(hoop_ring.right)) / lane_count
  right = left + 2 + rng.below(3)
  ring = Ring { left, top: 1 + rng.below(2), right, bottom: 5 + rng.below(7) }
  if right <= last_column and ring.crossing_count(hoop_ring) > 0 { ring } else { none }
}

// The inner loops that the next outer one may hang from. Those that cross only the hoop are served
// first, so that every loop ends up mattering to another.
fn find_anchors(nest: Tangle) -> List<Loop> {
  inner = nest.neighbors(hoop)
  bare = inner.filter(strand => nest.neighbors(strand).size == 1)
  if bare.is_empty() { inner } else { bare }
}

// Proposes a ring below the hoop, which crosses an anchor and at least one other loop.
fn outer_ring(nest: Tangle, anchors: [Loop], edit rng: random.Rng) -> Ring? {
  width = 2 + rng.below(6)
  height = 2 + rng.below(6)
  left = rng.below(last_column - width + 1)
  top = hoop_ring.bottom + 1 + rng.below(last_row - hoop_ring.bottom - height)
  ring = Ring { left, top, right: left + width, bottom: top + height }
  is_tangled = anchors.any(strand => ring.crossing_count(nest.rings[strand]) > 0)
    and nest.rings.count(other => ring.crossing_count(other) > 0) >= 2

  if is_tangled { ring } else { none }
}

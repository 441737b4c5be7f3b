// The nest itself: closed loops on a grid, their crossings, and which strand is on top at each.
// Nothing here knows who owns a loop.
part geometry

// A loop's position in `Tangle.rings`.
pub type Loop = Size

// The first ring of a tangle is the fixed hoop.
pub const hoop: Loop = 0

// A loop's shape. Rows count downward, and every loop is taken to run clockwise.
pub data Ring { left: Int, top: Int, right: Int, bottom: Int } where left < right, top < bottom

// Whether two rings share part of a grid line, or meet at a corner. If they don't, then wherever
// they meet, one passes cleanly across the other.
pub fn Ring.grazes(self, other: Ring) -> Bool {
  shares_row =
    @top == other.top or @top == other.bottom or @bottom == other.top or @bottom == other.bottom
  shares_column =
    @left == other.left or @left == other.right or @right == other.left or @right == other.right

  (shares_row and @left <= other.right and other.left <= @right)
    or (shares_column and @top <= other.bottom and other.top <= @bottom)
}

// How many times two rings cross, if they don't graze.
pub fn Ring.crossing_count(self, other: Ring) -> Int {
  @rows_within(other) * other.columns_within(self)
    + other.rows_within(self) * @columns_within(other)
}

fn Ring.rows_within(self, other: Ring) -> Int {
  [@top, @bottom].count(row => other.top < row < other.bottom)
}

fn Ring.columns_within(self, other: Ring) -> Int {
  [@left, @right].count(column => other.left < column < other.right)
}

pub type Sign = Int where it == 1 or it == -1

// A point where the loop `across`, running along a row, meets `down`, running along a column.
// `twist` is what it counts with `across` on top, and `top` is none until it's decided.
pub data Crossing {
  column: Int,
  row: Int,
  across: Loop,
  down: Loop,
  twist: Sign,
  top: Loop? = none,
}

pub fn Crossing.involves(self, strand: Loop) -> Bool { @across == strand or @down == strand }

pub fn Crossing.joins(self, a: Loop, b: Loop) -> Bool {
  (@across == a and @down == b) or (@across == b and @down == a)
}

// What this crossing counts if `top`, which is one of its two loops, lies on top.
pub fn Crossing.sign_with(self, top: Loop) -> Sign {
  if top == @across { @twist } else { -@twist }
}

// What it counts as it lies, which is 0 while it's undecided.
pub fn Crossing.sign(self) -> Int {
  if @top is some(top) { @sign_with(top) } else { 0 }
}

// What some crossings of two loops would add up to if `upper` lay on top at every one.
pub spec fn count_on_top(crossings: [Crossing], upper: Loop, lower: Loop) -> Int {
  crossings.sum(crossing => if crossing.joins(upper, lower) {
    crossing.sign_with(upper)
  } else {
    0
  })
}

pub type Tangle { pub readonly rings: List<Ring>, pub readonly crossings: List<Crossing> = [] }
  claim @rings.size > 0
  claim every crossing in @crossings {
    crossing.across != crossing.down
      and crossing.across < @rings.size
      and crossing.down < @rings.size
  }
  claim every crossing in @crossings {
    crossing.top is none or crossing.top == crossing.across or crossing.top == crossing.down
  }
  // There's one crossing wherever two loops pass across each other, and none anywhere else.
  claim every spot: Spot { count_at(@crossings, spot) == Int(is_crossed(@rings, spot)) }
  claim every crossing in @crossings { crossing.twist == cross_product(@rings, crossing) }
  // The loops are closed, so one leaves another as often as it enters it.
  claim every upper: Loop {
    every lower: Loop { count_on_top(@crossings, upper, lower) == 0 }
  }
  // Once a crossing is decided, it never changes.
  claim every method {
    every i, crossing in old @crossings {
      i < @crossings.size and (crossing.top is none or @crossings[i] == crossing)
    }
  }

pub fn Tangle.new(hoop_ring: Ring) -> Tangle { Tangle { rings: [hoop_ring] } }

// Lays one more loop on the others, with its crossings undecided. It returns false, and changes
// nothing, if the ring would graze another.
pub fn Tangle.lay(edit self, ring: Ring) -> Bool {
  if @rings.any(other => other.grazes(ring)) { return false }
  newest = @rings.size
  var added = List<Crossing>()
  for earlier, other in @rings {
    invariant every spot: Spot {
      is_done = max(spot.across, spot.down) == newest and min(spot.across, spot.down) < earlier
      count_at(added, spot) == Int(is_done and is_crossed(@rings + [ring], spot))
    }

    added.append(crossings_between(earlier, other, newest, ring))
  }

  @rings.push(ring)
  @crossings.append(added)
  true
}

fn crossings_between(a: Loop, ring_a: Ring, b: Loop, ring_b: Ring) -> List<Crossing> {
  proved require a != b and not ring_a.grazes(ring_b)
  claim every crossing in result { crossing.joins(a, b) and crossing.top is none }
  claim every upper: Loop {
    every lower: Loop { count_on_top(result, upper, lower) == 0 }
  }

  claim every spot: Spot {
    Spot { across, down, column, row } = spot
    a_across = across == a and down == b and passes_across(ring_a, ring_b, column, row)
    b_across = across == b and down == a and passes_across(ring_b, ring_a, column, row)
    count_at(result, spot) == Int(a_across or b_across)
  }

  crossings_along_rows(a, ring_a, b, ring_b) + crossings_along_rows(b, ring_b, a, ring_a)
}

// Finds where the top and bottom of one ring cross the sides of another. By the right-hand rule, a
// crossing counts +1 if the lower strand passes from the upper strand's right to its left.
fn crossings_along_rows(across: Loop, ring: Ring, down: Loop, other: Ring) -> List<Crossing> {
  claim every spot: Spot {
    is_this_pair = spot.across == across and spot.down == down
    count_at(result, spot)
      == Int(is_this_pair and passes_across(ring, other, spot.column, spot.row))
  }

  corners: [(Int, Int, Sign); 4] = [
    (other.left, ring.top, 1),
    (other.right, ring.top, -1),
    (other.left, ring.bottom, -1),
    (other.right, ring.bottom, 1),
  ]

  var found = List<Crossing>()
  for (column, row, twist) in corners {
    if ring.left < column < ring.right and other.top < row < other.bottom {
      found.push(Crossing { column, row, across, down, twist })
    }
  }

  found
}

pub type Refusal = no_such_crossing | already_decided | not_at_crossing

// Puts the loop `top` on top at the crossing whose position is `index`.
pub fn Tangle.decide(edit self, index: Int, top: Loop) fails Refusal {
  claim succeeds
    == (0 <= index < old @crossings.size
      and old @crossings[index].top is none
      and old @crossings[index].involves(top))
  claim if fails { identical(self, old self) }
  claim if succeeds {
    @crossings == (old @crossings).with_item_at(index, Crossing { ..old @crossings[index], top })
  }

  claim @rings == old @rings

  crossing = @crossings.get(index) else fail Refusal.no_such_crossing
  if crossing.top is not none { fail Refusal.already_decided }
  if not crossing.involves(top) { fail Refusal.not_at_crossing }
  @crossings[index].top = top
}

pub fn Tangle.undecided_count(self) -> Size { @crossings.count(crossing => crossing.top is none) }

// Adds up what the decided crossings of two loops count.
pub fn Tangle.signed_count(self, a: Loop, b: Loop) -> Int {
  @crossings.sum(crossing => if crossing.joins(a, b) { crossing.sign() } else { 0 })
}

// How many times two loops wind around each other, once all of their crossings are decided.
pub fn Tangle.linking_number(self, a: Loop, b: Loop) -> Int {
  claim if is_settled(self, a, b) { result == winding(self, a, b) }

  proof counts_agree(self, a, b)
  @signed_count(a, b) / 2
}

pub fn Tangle.holds(self, a: Loop, b: Loop) -> Bool {
  claim if is_settled(self, a, b) { result == (winding(self, a, b) != 0) }

  // Halving drops nothing, so the crossings of two loops that slip really do add up to zero.
  claim if is_settled(self, a, b) { result == (@signed_count(a, b) != 0) }

  proof counts_agree(self, a, b)
  @linking_number(a, b) != 0
}

proof fn counts_agree(nest: Tangle, a: Loop, b: Loop) {
  claim if is_settled(nest, a, b) {
    nest.signed_count(a, b) + count_on_top(nest.crossings, a, b) == 2 * winding(nest, a, b)
  }
}

// The positions in `crossings` where two loops meet.
pub fn Tangle.meetings(self, a: Loop, b: Loop) -> List<Size> {
  var found = List<Size>()
  for index, crossing in @crossings {
    if crossing.joins(a, b) { found.push(index) }
  }

  found
}

// The loops that cross this one, in order.
pub fn Tangle.neighbors(self, strand: Loop) -> List<Loop> {
  var found = List<Loop>()
  for other in 0..@rings.size {
    if @crossings.any(crossing => crossing.joins(strand, other)) { found.push(other) }
  }

  found
}

// Each two loops that cross, in the order of their crossings.
pub fn Tangle.pairs(self) -> List<(Loop, Loop)> {
  var found: List<(Loop, Loop)> =
    @crossings.map(at => (min(at.across, at.down), max(at.across, at.down)))
  found.dedup()
  found
}

// Says where loops cross and what their linking number is, from the rings' shapes alone. The claims
// in tangle.stet hold the code to this, so nothing here may call that code.
part of tangle

// Whether a row of one ring passes across a column of another at this point.
spec fn passes_across(ring: Ring, other: Ring, column: Int, row: Int) -> Bool {
  (row == ring.top or row == ring.bottom)
    and ring.left < column < ring.right
    and (column == other.left or column == other.right)
    and other.top < row < other.bottom
}

// A place where a crossing might be.
data Spot { across: Loop, down: Loop, column: Int, row: Int }

spec fn is_crossed(rings: [Ring], spot: Spot) -> Bool {
  spot.across < rings.size
    and spot.down < rings.size
    and passes_across(rings[spot.across], rings[spot.down], spot.column, spot.row)
}

spec fn count_at(crossings: [Crossing], spot: Spot) -> Int {
  crossings.count(
    at => at.across == spot.across
      and at.down == spot.down
      and at.column == spot.column
      and at.row == spot.row
  )
}

// A clockwise ring runs east along its top and west along its bottom.
spec fn eastward(ring: Ring, row: Int) -> Int {
  if row == ring.top { 1 } else { -1 }
}

// It runs north along its left side and south along its right.
spec fn northward(ring: Ring, column: Int) -> Int {
  if column == ring.left { 1 } else { -1 }
}

// The sign of a crossing is the cross product of the upper strand's direction and the lower one's.
// This is that sign if the strand that runs along the row is on top.
spec fn cross_product(rings: [Ring], at: Crossing) -> Int {
  if at.across >= rings.size or at.down >= rings.size { return 0 }
  eastward(rings[at.across], at.row) * northward(rings[at.down], at.column)
}

// How many times `upper` winds around `lower`: the sum of the signs where it passes over. The code
// takes the other road, and halves the sum of all of their crossings.
pub spec fn winding(nest: Tangle, upper: Loop, lower: Loop) -> Int {
  nest.crossings.sum(at => if at.top != upper {
    0
  } else if at.across == upper and at.down == lower {
    cross_product(nest.rings, at)
  } else if at.down == upper and at.across == lower {
    -cross_product(nest.rings, at)
  } else {
    0
  })
}

// Whether every crossing of two loops is decided.
pub spec fn is_settled(nest: Tangle, a: Loop, b: Loop) -> Bool {
  every at in nest.crossings {
    if (at.across == a and at.down == b) or (at.across == b and at.down == a) { at.top is not none }
  }
}

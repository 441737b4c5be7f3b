import math { pi }
import ./samples { any_tangle, decided, plus_sign, ring, row_of_four, tangle_of }

test "a ring that grazes another isn't laid" {
  var nest = Tangle(ring(2, 2, 6, 6))
  grazing = each(ring(2, 2, 6, 6), ring(4, 2, 8, 4), ring(6, 6, 8, 8), ring(0, 3, 2, 5))
  expect not nest.lay(grazing)
  expect nest.rings.size == 1 and nest.crossings.is_empty()
}

test "rings that are apart, or one inside the other, don't cross" {
  expect tangle_of([ring(0, 0, 4, 4), ring(5, 0, 7, 4), ring(1, 1, 3, 3)]).crossings.is_empty()
}

test "two loops that cross twice hold if each is on top once" {
  first: Loop = each(0, 1)
  second: Loop = each(0, 1)
  expect decided(row_of_four(), [first, second]).holds(0, 1) == (first != second)
}

test "two loops that cross four times may wind twice, or take turns on top and still not hold" {
  expect decided(plus_sign(), [0, 1, 1, 0]).linking_number(0, 1) == 2
  expect decided(plus_sign(), [1, 0, 0, 1]).linking_number(0, 1) == -2
  expect decided(plus_sign(), [0, 0, 0, 1]).linking_number(0, 1) == -1
  expect decided(plus_sign(), [0, 0, 1, 1]).linking_number(0, 1) == 0
}

test "two loops hold whichever way they wind, and however often" {
  tops: List<Loop> = each([0, 1, 1, 0], [1, 0, 0, 1], [0, 0, 0, 1], [0, 1, 0, 0])
  nest = decided(plus_sign(), tops)
  expect nest.holds(0, 1) and nest.holds(1, 0)
}

test "a crossing is decided once, for one of its own loops" {
  var nest = row_of_four()
  expect nest.decide(each(-1, 6), 0) fails :no_such_crossing
  expect nest.decide(0, 2) fails :not_at_crossing
  nest.decide(0, 1)
  expect nest.decide(0, each(0, 1)) fails :already_decided
  expect nest.crossings[0].top == 1 and nest.undecided_count() == 5
}

test "each two loops that cross are listed as one pair" (seed: Int) {
  nest = any_tangle(seed)
  pairs = nest.pairs()
  expect Set.of(pairs).size == pairs.size
  expect pairs.sum(((a, b)) => nest.meetings(a, b).size) == nest.crossings.size
  for (a, b) in pairs {
    expect nest.meetings(a, b).size == nest.rings[a].crossing_count(nest.rings[b])
  }
}

// The model below knows nothing of signs. It builds each loop as a curve in space, which rises
// where the loop is on top and dips where it's underneath, and works out Gauss's linking integral.

data Vector { x: F64, y: F64, z: F64 }

fn minus(a: Vector, b: Vector) -> Vector { Vector { x: a.x - b.x, y: a.y - b.y, z: a.z - b.z } }

fn dot(a: Vector, b: Vector) -> F64 { a.x * b.x + a.y * b.y + a.z * b.z }

fn cross(a: Vector, b: Vector) -> Vector {
  Vector { x: a.y * b.z - a.z * b.y, y: a.z * b.x - a.x * b.z, z: a.x * b.y - a.y * b.x }
}

// The solid angle of a triangle as it's seen from the origin, by Van Oosterom and Strackee.
fn solid_angle(a: Vector, b: Vector, c: Vector) -> F64 {
  (la, lb, lc) = (dot(a, a).sqrt(), dot(b, b).sqrt(), dot(c, c).sqrt())
  2.0 * dot(a, cross(b, c)).atan2(la * lb * lc + dot(a, b) * lc + dot(a, c) * lb + dot(b, c) * la)
}

fn curve(nest: Tangle, strand: Loop) -> List<Vector> {
  Ring { left, top, right, bottom } = nest.rings[strand]
  var points = List<(Int, Int)>()
  for column in left..right { points.push((column, top)) }
  for row in top..bottom { points.push((right, row)) }
  for column in reverse left..right { points.push((column + 1, bottom)) }
  for row in reverse top..bottom { points.push((left, row + 1)) }
  points.map(((column, row)) => {
    crossing = nest.crossings.first_where(found => found.column == column and found.row == row)
    z = if crossing is some(found) {
      if found.top == strand { 0.3 } else { -0.3 }
    } else {
      0.0
    }

    Vector { x: F64(column), y: F64(-row), z }
  })
}

fn gauss_integral(first: [Vector], second: [Vector]) -> F64 {
  var total = 0.0
  for i, p in first {
    for j, q in second {
      next_p = first[(i + 1) % first.size]
      next_q = second[(j + 1) % second.size]
      total += solid_angle(minus(q, p), minus(q, next_p), minus(next_q, next_p))
      total += solid_angle(minus(q, p), minus(next_q, next_p), minus(next_q, p))
    }
  }

  total / (4.0 * pi)
}

test "the linking number is Gauss's integral over the loops in space" (seed: Int) {
  nest = any_tangle(seed)
  curves = List.filled_by(nest.rings.size, strand => curve(nest, strand))
  for a in 0..curves.size {
    for b in 0..a {
      integral = gauss_integral(curves[a], curves[b])
      expect (integral - F64(nest.linking_number(a, b))).abs() < 0.001
      expect nest.holds(a, b) == (integral.abs() > 0.5)
    }
  }
}

import ./samples { any_tangle, decided, plus_sign, ring, row_of_four, tangle_of }

test "a loop stays by a chain, and all that hangs below a slipped pair falls" {
  expect shake(decided(row_of_four(), [0, 1, 1, 2, 2, 3])) == [[0], [0, 1], [0, 1, 2], [0, 1, 2, 3]]
  expect shake(decided(row_of_four(), [0, 1, 1, 1, 2, 3])) == [[0], [0, 1], none, none]
}

test "a loop that winds twice around the hoop stays" {
  tops: List<Loop> = each([0, 1, 1, 0], [1, 0, 0, 1])
  expect shake(decided(plus_sign(), tops)) == [[0], [0, 1]]
}

test "Borromean rings fall, since no two of them hold" {
  rings = tangle_of([ring(0, 0, 4, 4), ring(2, 1, 6, 5), ring(1, 2, 5, 6)])
  nest = decided(rings, [0, 0, 2, 2, 1, 1])
  expect nest.undecided_count() == 0
  expect shake(nest) == [[0], none, none]
}

test "a loop that's on top at all its crossings falls" (seed: Int) {
  nest = any_tangle(seed)
  for strand, chain in shake(nest) {
    is_on_top =
      nest.crossings.all(crossing => not crossing.involves(strand) or crossing.top == strand)
    if strand != hoop and is_on_top { expect chain is none }
  }
}

test "each chain is as short as a plain search finds" (seed: Int) {
  nest = any_tangle(seed)
  count = nest.rings.size
  var sizes = List<Int?>.filled(count, none)
  sizes[hoop] = 1
  for size in 1..count {
    for a in 0..count {
      for b in 0..count {
        if sizes[a] == size and sizes[b] is none and nest.holds(a, b) { sizes[b] = size + 1 }
      }
    }
  }

  for strand, chain in shake(nest) { expect chain?.size == sizes[strand] }
}

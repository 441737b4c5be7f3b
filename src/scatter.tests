test "a scattered nest is undecided, fair and on the grid" (seed: Int, birds: BirdCount) {
  var rng = random.new(seed)
  nest = scatter(birds, edit rng)
  expect nest.rings.size == 2 * birds + 3
  expect nest.undecided_count() == nest.crossings.size
  expect nest.crossings.size % (2 * birds) == 0
  expect nest.crossings.size == [24, 30, 40][birds - 2]

  inner = nest.neighbors(hoop)
  expect inner.size == birds + 1
  for strand, ring in nest.rings {
    expect 0 <= ring.left and ring.right <= 18 and 0 <= ring.top and ring.bottom <= 12
    expect nest.neighbors(strand).size >= 2
    expect inner.has(strand) or nest.neighbors(strand).any(other => inner.has(other))
  }
}

test "every nest has a pair that crosses four times" {
  var rng = random.new(1)
  birds: BirdCount = each(2, 3, 4)
  for _ in 0..100 {
    rings = scatter(birds, edit rng).rings
    expect rings.any(one => rings.any(other => one.crossing_count(other) == 4))
  }
}

test "nests differ from game to game" {
  var rng = random.new(1)
  birds: BirdCount = each(2, 3, 4)
  expect scatter(birds, edit rng).rings != scatter(birds, edit rng).rings
}

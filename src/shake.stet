// Shakes a nest, to find which loops stay. It's given only a Tangle, which has no owners.
import ./tangle { Loop, Tangle, hoop }

// Loops that each hold the next, beginning with the hoop.
pub type Chain = List<Loop>

// Whether `chain` joins the hoop to the loop `end` by holding pairs.
pub spec fn is_chain(nest: Tangle, chain: [Loop], end: Int) -> Bool {
  chain.size > 0
    and chain[0] == hoop
    and chain[chain.size - 1] == end
    and every i in 1..chain.size {
      chain[i] < nest.rings.size and nest.holds(chain[i - 1], chain[i])
    }
}

// Returns, for each loop, a shortest chain that keeps it up, or none if it falls.
pub fn shake(nest: Tangle) -> List<Chain?> {
  claim terminates
  claim result.size == nest.rings.size and result[hoop] is not none

  // A loop that stays comes with a true chain. A loop that has any chain stays, and the chain that
  // it's given is no longer than that one.
  claim every strand, found in result {
    if found is some(chain) { is_chain(nest, chain, strand) }
  }

  claim every strand, found in result {
    every chain: Chain {
      if is_chain(nest, chain, strand) { found is some(kept) and kept.size <= chain.size }
    }
  }

  // A loop that falls holds only loops that fall too, as its explanation will say.
  claim every strand, found in result {
    every partner in 0..result.size {
      if found is none and nest.holds(partner, strand) { result[partner] is none }
    }
  }

  var chains = List<Chain?>.filled(nest.rings.size, none)
  chains[hoop] = [hoop]
  var reached: List<Loop> = [hoop], explored = 0
  while explored < reached.size {
    decreases chains.count(found => found is none) + reached.size - explored
    invariant every strand, found in chains { (found is not none) == reached.has(strand) }
    invariant every done in reached[..explored] { keeps_partners(nest, chains, done) }
    invariant is_nearest_first(chains, reached, explored)
    invariant every seen in reached { length(chains, seen) > 0 }

    holder = reached[explored]
    chain = copy chains[holder] else panic("a loop was reached without a chain")
    spec work = chains.count(found => found is none) + reached.size
    for strand in 0..nest.rings.size {
      invariant chains.count(found => found is none) + reached.size == work
      invariant is_nearest_first(chains, reached, explored)
      invariant every done in reached[..explored] { keeps_partners(nest, chains, done) }
      invariant length(chains, holder) == chain.size
      invariant every seen in reached { length(chains, seen) > 0 }
      invariant every seen in 0..strand {
        if nest.holds(holder, seen) { reached.has(seen) }
      }

      if chains[strand] is none and nest.holds(holder, strand) {
        chains[strand] = chain + [strand]
        reached.push(strand)
      }
    }

    explored += 1
  }

  prove every chain: Chain {
    every strand in 0..chains.size {
      if is_chain(nest, chain, strand) { 0 < length(chains, strand) <= chain.size }
    }
  } by {
    chain_stays(nest, chains, chain, chain.size - 1)
  }

  chains
}

pub proof fn on_top_everywhere_falls(nest: Tangle, strand: Loop) {
  require strand != hoop, strand < nest.rings.size
  require every crossing in nest.crossings {
    if crossing.involves(strand) { crossing.top == strand }
  }

  claim shake(nest)[strand] is none

  // Its count with each loop is that pair's `count_on_top`, which a Tangle keeps at zero.
  prove every other: Loop { not nest.holds(other, strand) }
}

// How many loops are in the chain that a loop has been given, or 0 if it has none yet.
spec fn length(chains: [Chain?], strand: Int) -> Int {
  if chains.get(strand) is some(some(chain)) { chain.size } else { 0 }
}

// The search takes loops in order of length, and is never more than one hold ahead of itself.
spec fn is_nearest_first(chains: [Chain?], reached: [Loop], explored: Int) -> Bool {
  every later in 0..reached.size {
    every earlier in 0..=later {
      gap = length(chains, reached[later]) - length(chains, reached[earlier])
      gap >= 0 and (earlier < explored or gap <= 1)
    }
  }
}

// Whether every loop that `holder` holds has been given a chain, at most one longer than its own.
spec fn keeps_partners(nest: Tangle, chains: [Chain?], holder: Loop) -> Bool {
  every strand in 0..nest.rings.size {
    if nest.holds(holder, strand) { 0 < length(chains, strand) <= length(chains, holder) + 1 }
  }
}

// Once the search has nothing left to add, it has found each loop along any chain, by one
// that's no longer.
proof fn chain_stays(nest: Tangle, chains: [Chain?], chain: [Loop], at: Int) {
  require chains.size == nest.rings.size, length(chains, hoop) == 1
  require every holder, found in chains {
    if found is not none { keeps_partners(nest, chains, holder) }
  }

  claim if 0 <= at < chain.size and is_chain(nest, chain, chain[chain.size - 1]) {
    0 < length(chains, chain[at]) <= at + 1
  }

  if at > 0 { chain_stays(nest, chains, chain, at - 1) }
}

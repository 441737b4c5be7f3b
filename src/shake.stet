// Shakes a nest, to find which loops stay. It's given only a Tangle, which has no owners.
import ./tangle { Loop, Tangle, hoop }

// Loops that each hold the next, beginning with the hoop.
pub type Chain = List<Loop>

// Whether `chain` joins the hoop to the loop `end` by holding pairs.
pub spec fn is_chain(nest: Tangle, chain: [Loop], end: Int) -> Bool {
  chain.size > 0
    and chain[0] == hoop
    and chain[chain.size - 1] == end
    and every i in 1..chain.size {
      chain[i] < nest.rings.size and nest.holds(chain[i - 1], chain[i])
    }
}

// Returns, for each loop, a shortest chain that keeps it up, or none if it falls.
pub fn shake(nest: Tangle) -> List<Chain?> {
  claim terminates
  claim result.size == nest.rings.size

  // A loop that stays comes with a true chain, and a loop that has any chain stays.
  claim every strand, found in result {
    if found is some(chain) { is_chain(nest, chain, strand) }
  }

  claim every strand, found in result {
    every chain: Chain {
      if is_chain(nest, chain, strand) { found is not none }
    }
  }

  var chains = List<Chain?>.filled(nest.rings.size, none)
  chains[hoop] = [hoop]
  var reached: List<Loop> = [hoop], explored = 0
  while explored < reached.size {
    decreases chains.count(found => found is none) + reached.size - explored
    invariant every strand, found in chains { (found is not none) == reached.has(strand) }
    invariant every done in reached[..explored] { keeps_partners(nest, chains, done) }

    holder = reached[explored]
    chain = copy chains[holder] else panic("a loop was reached without a chain")
    spec work = chains.count(found => found is none) + reached.size
    for strand in 0..nest.rings.size {
      invariant chains.count(found => found is none) + reached.size == work

      if chains[strand] is none and nest.holds(holder, strand) {
        chains[strand] = chain + [strand]
        reached.push(strand)
      }
    }

    explored += 1
  }

  prove every chain: Chain {
    every strand in 0..chains.size {
      if is_chain(nest, chain, strand) { chains[strand] is not none }
    }
  } by {
    chain_stays(nest, chains, chain, chain.size - 1)
  }

  chains
}

pub proof fn on_top_everywhere_falls(nest: Tangle, strand: Loop) {
  require strand != hoop, strand < nest.rings.size
  require every crossing in nest.crossings {
    if crossing.involves(strand) { crossing.top == strand }
  }

  claim shake(nest)[strand] is none

  // Its count with each loop is that pair's `count_on_top`, which a Tangle keeps at zero.
  prove every other: Loop { not nest.holds(other, strand) }
}

// Whether every loop that `holder` holds has been given a chain.
spec fn keeps_partners(nest: Tangle, chains: [Chain?], holder: Loop) -> Bool {
  every strand in 0..nest.rings.size {
    if nest.holds(holder, strand) { strand < chains.size and chains[strand] is not none }
  }
}

// Once the search has nothing left to add, it has found each loop along any chain.
proof fn chain_stays(nest: Tangle, chains: [Chain?], chain: [Loop], at: Int) {
  require chains.size == nest.rings.size, chains[hoop] is not none
  require every holder, found in chains {
    if found is not none { keeps_partners(nest, chains, holder) }
  }

  claim if 0 <= at < chain.size and is_chain(nest, chain, chain[chain.size - 1]) {
    chains[chain[at]] is not none
  }

  if at > 0 { chain_stays(nest, chains, chain, at - 1) }
}

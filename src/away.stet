// How long a player is kept after a drop, and how many are kept at once.
import shared_state { Table, Visitor }

pub const away_minutes = 5
const max_away = 12_000
const max_away_unshared = 10_000  // The places past these are shared out by source.
const away_share = 10

// Stands for the IPv4 address, or the IPv6 network, that a connection came from.
pub type Source = u64

// How many players are away, in all and by where they dropped from.
pub type AwayCounts {
  pub readonly total: Size,
  pub readonly by_source: Table<Source, Size>,  // A count that falls to 0 is removed.
}

pub fn AwayCounts.new() -> AwayCounts { AwayCounts { total: 0, by_source: Table() } }

pub fn AwayCounts.visit_tables(edit self, edit visitor: Visitor) { @by_source.visit(edit visitor) }

// Whether there's a place for one more player who drops from this source.
pub fn AwayCounts.can_keep(self, source: Source) -> Bool {
  claim result == (@total < 10_000 or (@total < 12_000 and (@by_source.get(source) else 0) < 10))

  from_there = @by_source.get(source) else 0
  @total < max_away_unshared or (from_there < away_share and @total < max_away)
}

pub fn AwayCounts.add(edit self, source: Source) {
  @total += 1
  @by_source.get_or_insert(source, 0) += 1
}

pub fn AwayCounts.remove(edit self, source: Source) {
  @total -= 1
  @by_source.at_to_edit(source) -= 1
  if @by_source.at(source) == 0 { @by_source.remove(source) }
}

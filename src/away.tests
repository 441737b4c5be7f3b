// Counts that begin with this many players away, so that a test needn't drop them all. They're from
// `source`, or else from addresses that the test doesn't use.
pub fn crowd_of(total: Size, source: Source? = none) -> AwayCounts {
  var counts = AwayCounts { total, by_source: Table() }
  if source is some(address) { counts.by_source.put(address, total) }
  counts
}

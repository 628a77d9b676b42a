// Ending a run doesn't change a tally's value.
part of shares

proof fn run_is_spread(
  before: [i128; source_count],
  after: [i128; source_count],
  sources: Sources,
  run: Int,
  shares: Shares,
  count: Int,
) {
  require 0 <= count <= source_count
  require every source in 0..source_count {
    after[source] == before[source] + if sources.has(source) { run } else { 0 }
  }

  decreases count
  claim weighted(after, shares, count)
    == weighted(before, shares, count)
      + run * range_list(0, count)
        .sum(source => if sources.has(source) { shares.of_source(source) } else { 0 })

  if count > 0 {
    run_is_spread(before, after, sources, run, shares, count - 1)
  }
}

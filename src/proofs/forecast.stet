// The steps from each place's warning to a city's weighted totals.
part of forecast

proof fn no_total_improves(before: [Outlook], after: [Outlook], shares: Shares, count: Int) {
  require is_no_brighter(after, before), 0 <= count <= before.size
  decreases count
  claim total_share(after[..count], shares) == total_share(before[..count], shares)
  claim total_warning(after[..count], shares) <= total_warning(before[..count], shares)
  claim total_lost(after[..count], shares) >= total_lost(before[..count], shares)

  if count > 0 { no_total_improves(before, after, shares, count - 1) }
}

proof fn average_rises(lower: Int, higher: Int, weight: Int) {
  require lower <= higher, weight >= 0
  claim average_of(lower, weight) <= average_of(higher, weight)
}

proof fn totals_ignore_other_places(one: [Outlook], other: [Outlook], shares: Shares, count: Int) {
  require one.size == other.size, 0 <= count <= one.size
  require every at, seen in one {
    seen == other[at] or not (seen.counts() or other[at].counts())
  }

  decreases count
  claim total_share(one[..count], shares) == total_share(other[..count], shares)
  claim total_warning(one[..count], shares) == total_warning(other[..count], shares)
  claim total_lost(one[..count], shares) == total_lost(other[..count], shares)

  if count > 0 { totals_ignore_other_places(one, other, shares, count - 1) }
}

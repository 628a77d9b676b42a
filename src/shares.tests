fn sources_of(listed: [Source]) -> Sources {
  var sources = Sources.empty()
  for source in listed { sources = sources.and_also(source) }
  sources
}

// Each figure is for one place, which is in these sources.
fn weighted_average(zones: [Division], figures: [(List<Source>, Int)]) -> Int {
  shares = Shares.of(zones)
  var total = Tally.new(), weight = Tally.new()
  for (sources, figure) in figures {
    total.add(sources_of(sources), figure)
    weight.add(sources_of(sources), 1)
  }

  average(total.total(shares), weight.total(shares))
}

test "a zone's weight is shared among its places, and overlapping shares add up" {
  zones = [Division { weight: 1, places: 2 }, Division { weight: 3, places: 2 }]
  expect weighted_average(zones, [([0], 800), ([0, 1], 80), ([1], 8), ([], 9999)]) == 143
}

test "an average is rounded down, and one of nothing is zero" {
  expect weighted_average([], [([whole_grid], 1), ([whole_grid], 2)]) == 1
  expect weighted_average([], [([], 5)]) == 0
}

test "thirds add up to a whole" {
  zones = [Division { weight: 1, places: 3 }, Division { weight: 1, places: 1 }]
  expect weighted_average(zones, [([0], 20_000), ([0], 20_000), ([1], 0), ([0], 20_000)]) == 10_000
}

test "an average is exact with the most zones, whose sizes have little in common" {
  zones = List.filled_by(max_zones, zone => Division { weight: 1000, places: 250_000 - zone })
  var figures: List<(List<Source>, Int)> = List.filled_by(max_zones, zone => ([zone], 7000))
  expect weighted_average(zones, figures) == 7000
  figures[19].1 -= 1
  expect weighted_average(zones, figures) == 6999
}

// Exact sums of figures that are weighted by their places' shares.
//
// A zone's weight is shared among its places, so a share is a fraction. Shares are kept as whole
// numbers over one common denominator, which cancels out of any average. With 20 zones on a large
// grid they have over 100 digits, so a sum is kept for each zone, and they're weighted at the end.
part proofs/shares

import big { Integer }
import ./network { max_zones }

// A source of earthquakes is a zone, by its position in the network file, or else the whole grid.
pub type Source = Int where 0 <= it <= max_zones
pub const whole_grid = max_zones
pub const source_count = max_zones + 1

// A set of sources.
pub type Sources { bits: u32 } where bits < 1 << source_count

pub fn Sources.empty() -> Sources {
  claim every source in 0..source_count { not result.has(source) }

  Sources { bits: 0 }
}

pub fn Sources.and_also(self, added: Source) -> Sources {
  claim every source in 0..source_count { result.has(source) == (@has(source) or source == added) }

  Sources { bits: @bits | (1 << added) }
}

pub fn Sources.has(self, source: Int) -> Bool {
  0 <= source < source_count and ((@bits >> source) & 1) == 1
}

pub fn Sources.is_empty(self) -> Bool {
  claim result == every source in 0..source_count { not @has(source) }

  @bits == 0
}

// The share that each source gives to each of its places.
pub type Shares { each: List<Integer> } where each.size == source_count
  claim every share in @each { share.value() >= 0 }

pub spec fn Shares.of_source(self, source: Int) -> Int {
  claim result >= 0

  if 0 <= source < source_count { @each[source].value() } else { 0 }
}

// Where zones overlap, their shares add up.
pub spec fn Shares.of_all(self, sources: Sources) -> Int {
  claim result >= 0
  claim if sources.is_empty() { result == 0 }

  range_list(0, source_count)
    .sum(source => if sources.has(source) { @of_source(source) } else { 0 })
}

// A zone's weight, and the number of places that share it.
pub data Division { weight: Size, places: Size } where weight >= 1 and places >= 1

pub spec fn common_denominator(zones: [Division]) -> Int {
  claim result >= 1

  last = zones.last() else return 1
  common_denominator(zones[..zones.size - 1]) * last.places
}

pub fn Shares.of(zones: [Division]) -> Shares {
  require zones.size <= max_zones
  claim result.of_source(whole_grid) == 1
  claim every source, zone in zones {
    result.of_source(source) >= 1
      and result.of_source(source) * zone.places == zone.weight * common_denominator(zones)
  }

  var each = List<Integer>(), denominator = Integer.from_int(1)
  for at, zone in zones {
    invariant each.size == at and denominator.value() == common_denominator(zones[..at])
    invariant every source, share in each {
      share.value() >= 1
        and share.value() * zones[source].places == zones[source].weight * denominator.value()
    }

    each = each.map(share => share.mul_int(zone.places))
    each.push(denominator.mul_int(zone.weight))
    denominator = denominator.mul_int(zone.places)
  }

  each.grow_to(whole_grid, Integer.from_int(0))
  each.push(Integer.from_int(1))
  Shares { each }
}

// A sum of amounts, each times the shares of some sources. Neighboring places tend to have the same
// sources, so a run of them is added up first, and overlapping zones cost little more than one.
pub type Tally {
  by_source: [i128; source_count] = [0; source_count],
  run: i128 = 0,
  run_sources: Sources = Sources { bits: 0 },
}

spec fn weighted(amounts: [i128; source_count], shares: Shares, count: Int) -> Int {
  range_list(0, count).sum(source => shares.of_source(source) * (amounts.get(source) else 0))
}

pub spec fn Tally.value(self, shares: Shares) -> Int {
  weighted(@by_source, shares, source_count) + shares.of_all(@run_sources) * @run
}

pub fn Tally.new() -> Tally {
  claim every shares: Shares { result.value(shares) == 0 }

  Tally {}
}

pub fn Tally.add(edit self, sources: Sources, amount: i128) {
  claim every shares: Shares {
    @value(shares) == (old self).value(shares) + shares.of_all(sources) * amount
  }

  if sources.is_empty() { return }
  if sources != @run_sources { @start_run(sources) }
  @run += amount
}

fn Tally.start_run(edit self, sources: Sources) {
  claim @run_sources == sources and @run == 0
  claim every shares: Shares { @value(shares) == (old self).value(shares) }

  for source in 0..source_count {
    if @run_sources.has(source) { @by_source[source] += @run }
  }

  prove every shares: Shares {
    weighted(@by_source, shares, source_count) == (old self).value(shares)
  } by {
    run_is_spread(old @by_source, @by_source, @run_sources, @run, shares, source_count)
  }

  @run = 0
  @run_sources = sources
}

pub fn Tally.total(self, shares: Shares) -> Integer {
  claim result.value() == @value(shares)

  var ended = self, total = Integer.from_int(0)
  ended.start_run(Sources.empty())
  for source, amount in ended.by_source {
    invariant total.value() == weighted(ended.by_source, shares, source)

    if amount != 0 {
      total = total.add(shares.each[source].mul(Integer.from_i128(amount)))
    }
  }

  total
}

// Rounds down. An average of nothing is zero.
pub spec fn average_of(total: Int, weight: Int) -> Int {
  if weight == 0 { 0 } else { total.floor_div(weight) }
}

pub fn average(total: Integer, weight: Integer) -> Int {
  claim result == average_of(total.value(), weight.value())

  division = total.div_rem_floor(weight) else return 0
  division.quotient.to_int() else panic("an average is within the range of its figures")
}

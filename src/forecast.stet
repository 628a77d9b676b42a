// What the stations' delays mean for every place and every city.
part proofs/forecast

import big { Integer }
import ./atlas { Atlas, Place, Scope, all_on_time }
import ./shares { Shares, Sources, Tally, average, average_of }
import ./warning { Delay, Millis, Warning, is_no_better, is_time_of, time_of, working }
import ./worth { are_possible, counts_for, lead_at, share_at }

// What one city gets from an earthquake at one place. `healthy` is with every station on time.
// `sources` are those whose share of the place counts for the city.
pub data Outlook { warning: Warning, healthy: Warning, sources: Sources }

pub fn Outlook.counts(self) -> Bool { not @sources.is_empty() }

// A place that has become uncovered has lost all of its warning.
pub fn Outlook.lost(self) -> Int { @healthy.millis() - @warning.millis() }

// One city's figures over the places that count for it, whose shares add up to `weight`.
pub data Summary { average: Warning, average_lost: Int, worst_lost: Int, weight: Integer }

pub fn outlook(
  place: Place,
  detection: Size?,
  processing: Millis,
  scope: Scope,
  city: Size,
) -> Outlook {
  Outlook {
    warning: Warning.of(detection, processing, place.shaking[city]),
    healthy: Warning.of(place.healthy_detection, processing, place.shaking[city]),
    sources: place.sources(scope, city),
  }
}

pub spec fn are_detections(times: [Size?], atlas: Atlas, delays: [Delay]) -> Bool {
  times.size == atlas.places.size and every at, place in atlas.places {
    is_time_of(times[at], atlas.required, place.listeners, delays)
  }
}

// Returns when the required reports are in, for each place.
pub fn detections(atlas: Atlas, delays: [Delay]) -> List<Size?> {
  claim are_detections(result, atlas, delays)

  atlas.places.map(place => warning.detect(place.listeners, delays, atlas.required))
}

pub fn outlooks(atlas: Atlas, detections: [Size?], scope: Scope, city: Size) -> List<Outlook> {
  claim result.size == atlas.places.size
  claim every at, place in atlas.places {
    result[at].warning == Warning.of(detections[at], atlas.processing, place.shaking[city])
      and result[at].healthy
        == Warning.of(place.healthy_detection, atlas.processing, place.shaking[city])
      and result[at].sources == place.sources(scope, city)
  }

  List.filled_by(atlas.places.size, place => {
    outlook(atlas.places[place], detections[place], atlas.processing, scope, city)
  })
}

pub spec fn total_share(outlooks: [Outlook], shares: Shares) -> Int {
  claim result >= 0

  outlooks.sum(seen => shares.of_all(seen.sources))
}

pub spec fn total_warning(outlooks: [Outlook], shares: Shares) -> Int {
  outlooks.sum(seen => shares.of_all(seen.sources) * seen.warning.millis())
}

pub spec fn total_lost(outlooks: [Outlook], shares: Shares) -> Int {
  outlooks.sum(seen => shares.of_all(seen.sources) * seen.lost())
}

// Returns none if no place counts. Uncovered places stay in the average, as no warning. If they
// were left out, losing the stations around a place with little warning would raise it.
pub fn summarize(outlooks: [Outlook], shares: Shares) -> Summary? {
  claim (result is none) == outlooks.all(seen => not seen.counts())
  claim if result is none { total_share(outlooks, shares) == 0 }
  claim if result is some(summary) {
    (summary.average is :uncovered)
      == outlooks.all(seen => not seen.counts() or seen.warning is :uncovered)
  }

  claim if result is some(summary) {
    weight = total_share(outlooks, shares)
    summary.weight.value() == weight
      and summary.average.millis() == average_of(total_warning(outlooks, shares), weight)
      and summary.average_lost == average_of(total_lost(outlooks, shares), weight)
  }

  claim if result is some(summary) {
    outlooks.all(seen => not seen.counts() or seen.lost() <= summary.worst_lost)
      and outlooks.any(seen => seen.counts() and seen.lost() == summary.worst_lost)
  }

  var share = Tally.new(), lead = Tally.new(), lost = Tally.new()
  var worst_lost: Int? = none, is_covered = false
  for at, seen in outlooks {
    invariant share.value(shares) == total_share(outlooks[..at], shares)
    invariant lead.value(shares) == total_warning(outlooks[..at], shares)
    invariant lost.value(shares) == total_lost(outlooks[..at], shares)
    invariant is_covered
      == outlooks[..at].any(done => done.counts() and done.warning is not :uncovered)
    invariant is_covered or lead.value(shares) == 0
    invariant if worst_lost is some(worst) {
      outlooks[..at].all(done => not done.counts() or done.lost() <= worst)
        and outlooks[..at].any(done => done.counts() and done.lost() == worst)
    } else {
      outlooks[..at].all(done => not done.counts()) and share.value(shares) == 0
    }

    if not seen.counts() { continue }
    share.add(seen.sources, 1)
    lead.add(seen.sources, seen.warning.millis())
    lost.add(seen.sources, seen.lost())
    worst_lost = max(seen.lost(), worst_lost else seen.lost())
    if seen.warning is not :uncovered { is_covered = true }
  }

  weight = share.total(shares)
  Summary {
    worst_lost: try worst_lost,
    average: if is_covered { :lead(average(lead.total(shares), weight)) } else { :uncovered },
    average_lost: average(lost.total(shares), weight),
    weight,
  }
}

pub spec fn is_no_longer(after: Warning, before: Warning) -> Bool {
  if after is :lead(shorter) { before is :lead(longer) and shorter <= longer }
}

pub spec fn is_no_brighter(after: [Outlook], before: [Outlook]) -> Bool {
  after.size == before.size and every place, worse in after {
    is_no_longer(worse.warning, before[place].warning)
      and worse.healthy == before[place].healthy
      and worse.sources == before[place].sources
  }
}

// Says that a map has the warning for these delays, and the one with every station on time, and
// each place's share.
pub spec fn is_map_of(
  map: [Outlook],
  atlas: Atlas,
  delays: [Delay],
  scope: Scope,
  city: Int,
) -> Bool {
  map.size == atlas.places.size and every at, place in atlas.places {
    map[at].warning.millis() == lead_at(atlas, place, delays, city)
      and map[at].healthy.millis() == lead_at(atlas, place, all_on_time(atlas.allowed_delays), city)
      and (map[at].warning is :uncovered) == (working(place.listeners, delays) < atlas.required)
      and map[at].counts() == counts_for(place, scope, city)
      and atlas.shares.of_all(map[at].sources) == share_at(atlas, place, scope, city)
  }
}

// Seconds lost are measured from a network that's all on time, and no network does better.
pub proof fn losses_are_from_healthy(
  atlas: Atlas,
  delays: [Delay],
  times: [Size?],
  scope: Scope,
  city: Size,
) {
  require are_possible(delays, atlas), are_detections(times, atlas, delays), city < atlas.city_count
  claim if outlooks(atlas, times, scope, city) returns map {
    is_map_of(map, atlas, delays, scope, city) and every seen in map { seen.lost() >= 0 }
  }

  on_time = all_on_time(atlas.allowed_delays)
  prove every at, place in atlas.places {
    times[at] == time_of(atlas.required, place.listeners, delays)
      and place.healthy_detection == time_of(atlas.required, place.listeners, on_time)
      and if times[at] is some(later) {
        place.healthy_detection is some(sooner) and sooner <= later
      }
  } by {
    warning.time_is_unique(times[at], atlas.required, place.listeners, delays)
    warning.worse_is_never_sooner(
      place.listeners,
      atlas.required,
      on_time,
      place.healthy_detection,
      delays,
      times[at],
    )
  }
}

// A place is uncovered exactly when too few of the stations in its range are working.
pub proof fn too_few_means_uncovered(atlas: Atlas, delays: [Delay], scope: Scope, city: Size) {
  claim if outlooks(atlas, detections(atlas, delays), scope, city) returns map {
    every at, place in atlas.places {
      (map[at].warning is :uncovered) == (working(place.listeners, delays) < atlas.required)
    }
  }
}

// Losing stations, or their falling behind, improves no place on the map.
pub proof fn no_place_improves(
  atlas: Atlas,
  scope: Scope,
  city: Size,
  before: [Delay],
  times_before: [Size?],
  after: [Delay],
  times_after: [Size?],
) {
  require is_no_better(after, before)
  require are_detections(times_before, atlas, before), are_detections(times_after, atlas, after)

  claim if outlooks(atlas, times_before, scope, city) returns map_before {
    if outlooks(atlas, times_after, scope, city) returns map_after {
      is_no_brighter(map_after, map_before)
    }
  }
}

// If no place improves, nor does any of a city's figures.
pub proof fn no_summary_improves(before: [Outlook], after: [Outlook], shares: Shares) {
  require is_no_brighter(after, before)

  claim if summarize(before, shares) returns earlier and summarize(after, shares) returns later {
    (earlier is none) == (later is none)
      and if earlier is some(better) and later is some(worse) {
        is_no_longer(worse.average, better.average)
          and worse.average_lost >= better.average_lost
          and worse.worst_lost >= better.worst_lost
      }
  }

  no_total_improves(before, after, shares, before.size)
  weight = total_share(before, shares)
  average_rises(total_warning(after, shares), total_warning(before, shares), weight)
  average_rises(total_lost(before, shares), total_lost(after, shares), weight)
}

// The warning at a place that doesn't count for a city affects none of its figures.
pub proof fn summary_ignores_other_places(one: [Outlook], other: [Outlook], shares: Shares) {
  require one.size == other.size
  require every at, seen in one {
    seen == other[at] or not (seen.counts() or other[at].counts())
  }

  claim if summarize(one, shares) returns first and summarize(other, shares) returns second {
    first?.average == second?.average
      and first?.average_lost == second?.average_lost
      and first?.worst_lost == second?.worst_lost
  }

  totals_ignore_other_places(one, other, shares, one.size)
}

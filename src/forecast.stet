// What the stations' delays mean for every place and every city.
import ./atlas { Atlas, Place, all_on_time }
import ./warning { Delay, Millis, Warning, is_no_better, is_time_of, time_of, working }
import ./worth { are_possible, lead_at }

// What one city gets from an earthquake at one place. `healthy` is with every station on time.
pub data Outlook { warning: Warning, healthy: Warning }

// A place that has become uncovered has lost all of its warning.
pub fn Outlook.lost(self) -> Int { @healthy.millis() - @warning.millis() }

// One city's figures over the whole grid.
pub data Summary { average: Warning, average_lost: Int, worst_lost: Int }

pub fn outlook(place: Place, detection: Size?, processing: Millis, city: Size) -> Outlook {
  Outlook {
    warning: Warning.of(detection, processing, place.shaking[city]),
    healthy: Warning.of(place.healthy_detection, processing, place.shaking[city]),
  }
}

pub spec fn are_detections(times: [Size?], atlas: Atlas, delays: [Delay]) -> Bool {
  times.size == atlas.places.size and every at, place in atlas.places {
    is_time_of(times[at], atlas.required, place.listeners, delays)
  }
}

// Returns when the required reports are in, for each place.
pub fn detections(atlas: Atlas, delays: [Delay]) -> List<Size?> {
  claim are_detections(result, atlas, delays)

  atlas.places.map(place => warning.detect(place.listeners, delays, atlas.required))
}

pub fn outlooks(atlas: Atlas, detections: [Size?], city: Size) -> List<Outlook> {
  claim result.size == atlas.places.size
  claim every at, place in atlas.places {
    result[at].warning == Warning.of(detections[at], atlas.processing, place.shaking[city])
      and result[at].healthy
        == Warning.of(place.healthy_detection, atlas.processing, place.shaking[city])
  }

  List.filled_by(atlas.places.size, place => {
    outlook(atlas.places[place], detections[place], atlas.processing, city)
  })
}

// Uncovered places stay in the average, as no warning. If they were left out, losing the stations
// around a place with little warning would raise it.
pub fn summarize(outlooks: [Outlook]) -> Summary {
  require outlooks.size > 0
  claim (result.average is :uncovered) == outlooks.all(seen => seen.warning is :uncovered)
  claim result.average.millis() == outlooks.sum(seen => Int(seen.warning.millis())) / outlooks.size
  claim result.average_lost == outlooks.sum(seen => seen.lost()) / outlooks.size
  claim outlooks.all(seen => seen.lost() <= result.worst_lost)
    and outlooks.any(seen => seen.lost() == result.worst_lost)

  average = outlooks.sum(each => Int(each.warning.millis())) / outlooks.size
  is_covered = outlooks.any(seen => seen.warning is not :uncovered)
  Summary {
    average: if is_covered { :lead(average) } else { :uncovered },
    average_lost: outlooks.sum(seen => seen.lost()) / outlooks.size,
    worst_lost: outlooks.map(seen => seen.lost()).max() else panic("there's a place"),
  }
}

pub spec fn is_no_longer(after: Warning, before: Warning) -> Bool {
  if after is :lead(shorter) { before is :lead(longer) and shorter <= longer }
}

pub spec fn is_no_brighter(after: [Outlook], before: [Outlook]) -> Bool {
  after.size == before.size and every place, worse in after {
    is_no_longer(worse.warning, before[place].warning) and worse.healthy == before[place].healthy
  }
}

// Says that a map has the warning for these delays, and the one with every station on time.
pub spec fn is_map_of(map: [Outlook], atlas: Atlas, delays: [Delay], city: Int) -> Bool {
  map.size == atlas.places.size and every at, place in atlas.places {
    map[at].warning.millis() == lead_at(atlas, place, delays, city)
      and map[at].healthy.millis() == lead_at(atlas, place, all_on_time(atlas.allowed_delays), city)
      and (map[at].warning is :uncovered) == (working(place.listeners, delays) < atlas.required)
  }
}

// Seconds lost are measured from a network that's all on time, and no network does better.
pub proof fn losses_are_from_healthy(atlas: Atlas, delays: [Delay], times: [Size?], city: Size) {
  require are_possible(delays, atlas), are_detections(times, atlas, delays), city < atlas.city_count
  claim if outlooks(atlas, times, city) returns map {
    is_map_of(map, atlas, delays, city) and every seen in map { seen.lost() >= 0 }
  }

  on_time = all_on_time(atlas.allowed_delays)
  prove every at, place in atlas.places {
    times[at] == time_of(atlas.required, place.listeners, delays)
      and place.healthy_detection == time_of(atlas.required, place.listeners, on_time)
      and if times[at] is some(later) {
        place.healthy_detection is some(sooner) and sooner <= later
      }
  } by {
    warning.time_is_unique(times[at], atlas.required, place.listeners, delays)
    warning.worse_is_never_sooner(
      place.listeners,
      atlas.required,
      on_time,
      place.healthy_detection,
      delays,
      times[at],
    )
  }
}

// A place is uncovered exactly when too few of the stations in its range are working.
pub proof fn too_few_means_uncovered(atlas: Atlas, delays: [Delay], city: Size) {
  claim if outlooks(atlas, detections(atlas, delays), city) returns map {
    every at, place in atlas.places {
      (map[at].warning is :uncovered) == (working(place.listeners, delays) < atlas.required)
    }
  }
}

// Losing stations, or their falling behind, improves no place on the map.
pub proof fn no_place_improves(
  atlas: Atlas,
  city: Size,
  before: [Delay],
  times_before: [Size?],
  after: [Delay],
  times_after: [Size?],
) {
  require is_no_better(after, before)
  require are_detections(times_before, atlas, before), are_detections(times_after, atlas, after)

  claim if outlooks(atlas, times_before, city) returns map_before {
    if outlooks(atlas, times_after, city) returns map_after {
      is_no_brighter(map_after, map_before)
    }
  }
}

// If no place improves, nor does any of a city's figures.
pub proof fn no_summary_improves(before: [Outlook], after: [Outlook]) {
  require before.size > 0, is_no_brighter(after, before)

  claim is_no_longer(summarize(after).average, summarize(before).average)
  claim summarize(after).average_lost >= summarize(before).average_lost
  claim summarize(after).worst_lost >= summarize(before).worst_lost
}

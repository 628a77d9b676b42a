// What a repair is worth, for claims to use. It makes the repair and works the warnings out again,
// with none of the shortcuts in repairs.stet.
import ./atlas { Atlas, Place, Scope, all_on_time }
import ./shares { source_count }
import ./warning { Delay, delay_of, is_no_better, time_of, working }

// Says that there's a delay for each station, and that none counts as quicker than on time.
pub spec fn are_possible(delays: [Delay], atlas: Atlas) -> Bool {
  is_no_better(delays, all_on_time(atlas.allowed_delays))
}

pub spec fn mended(atlas: Atlas, delays: [Delay], station: Int) -> [Delay] {
  claim result.size == delays.size

  if not 0 <= station < min(delays.size, atlas.allowed_delays.size) { return delays }
  delays.with_item_at(station, atlas.allowed_delays[station])
}

// The milliseconds from an alert until the shaking reaches a city, or 0 if there are none.
pub spec fn lead_after(detected: Int?, atlas: Atlas, place: Place, city: Int) -> Int {
  time = detected else return 0
  max((place.shaking.get(city) else 0) - atlas.processing - time, 0)
}

pub spec fn lead_at(atlas: Atlas, place: Place, delays: [Delay], city: Int) -> Int {
  lead_after(time_of(atlas.required, place.listeners, delays), atlas, place, city)
}

pub spec fn gain_at(atlas: Atlas, place: Place, delays: [Delay], station: Int, city: Int) -> Int {
  lead_at(atlas, place, mended(atlas, delays, station), city) - lead_at(atlas, place, delays, city)
}

pub spec fn counts_for(place: Place, scope: Scope, city: Int) -> Bool {
  any source in 0..source_count { place.counts_in(source, scope, city) }
}

// The place's shares that count for a city, added up.
pub spec fn share_at(atlas: Atlas, place: Place, scope: Scope, city: Int) -> Int {
  claim result >= 0
  claim counts_for(place, scope, city) or result == 0

  range_list(0, source_count).sum(source => {
    if place.counts_in(source, scope, city) { atlas.shares.of_source(source) } else { 0 }
  })
}

pub spec fn people_in(atlas: Atlas, city: Int) -> Int { atlas.populations.get(city) else 0 }

// What a repair regains for a city at a place, if that place counts for it.
pub spec fn counted_gain(
  atlas: Atlas,
  place: Place,
  delays: [Delay],
  station: Int,
  scope: Scope,
  city: Int,
) -> Int {
  if counts_for(place, scope, city) { gain_at(atlas, place, delays, station, city) } else { 0 }
}

// The same, times the place's share and the city's population.
pub spec fn weighted_gain(
  atlas: Atlas,
  place: Place,
  delays: [Delay],
  station: Int,
  scope: Scope,
  city: Int,
) -> Int {
  share_at(atlas, place, scope, city)
    * (people_in(atlas, city) * gain_at(atlas, place, delays, station, city))
}

pub spec fn would_cover(atlas: Atlas, place: Place, delays: [Delay], station: Int) -> Bool {
  working(place.listeners, delays)
    < atlas.required
    <= working(place.listeners, mended(atlas, delays, station))
}

// Says that the repair would bring a place closer to being covered, and that others could finish
// it.
pub spec fn would_help(atlas: Atlas, place: Place, delays: [Delay], station: Int) -> Bool {
  working(place.listeners, delays)
    < working(place.listeners, mended(atlas, delays, station))
    < atlas.required
    <= place.listeners.size
}

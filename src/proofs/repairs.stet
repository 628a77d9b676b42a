// The steps from what a repair does at one place to its figures for the whole grid.
part of repairs

// Says that `after` is `before` with what the repair would do at one more place.
spec fn is_credited(
  after: Draft,
  before: Draft,
  atlas: Atlas,
  place: Place,
  delays: [Delay],
  scope: Scope,
  cities: [Size],
) -> Bool {
  station = before.station
  after.station == station
    and after.gain.value(atlas.shares)
      == before.gain.value(atlas.shares)
        + cities.sum(city => weighted_gain(atlas, place, delays, station, scope, city))
    and every city in cities {
      0 <= counted_gain(atlas, place, delays, station, scope, city) <= after.best_gain
    }
    and after.best_gain >= before.best_gain
    and (after.best_gain == before.best_gain or any city in cities {
      counted_gain(atlas, place, delays, station, scope, city) == after.best_gain
    })
    and after.covers == before.covers + Int(would_cover(atlas, place, delays, station))
    and after.helps == before.helps + Int(would_help(atlas, place, delays, station))
}

proof fn one_more_place(
  before: Draft,
  after: Draft,
  atlas: Atlas,
  at: Int,
  delays: [Delay],
  scope: Scope,
  cities: [Size],
) {
  require 0 <= at < atlas.places.size
  require is_right(before.figures(atlas), atlas, atlas.places[..at], delays, scope, cities)
  require is_credited(after, before, atlas, atlas.places[at], delays, scope, cities)
  claim is_right(after.figures(atlas), atlas, atlas.places[..at + 1], delays, scope, cities)
}

proof fn no_gain_is_negative(
  repair: Figures,
  atlas: Atlas,
  delays: [Delay],
  scope: Scope,
  cities: [Size],
) {
  require is_right(repair, atlas, atlas.places, delays, scope, cities)
  claim repair.total_gain >= 0

  prove every place in atlas.places {
    every city in cities {
      weighted_gain(atlas, place, delays, repair.station, scope, city) >= 0
    }
  }
}

// Says that the repair would change nothing at this place.
spec fn is_no_use(atlas: Atlas, place: Place, delays: [Delay], station: Int) -> Bool {
  time_of(atlas.required, place.listeners, mended(atlas, delays, station))
      == time_of(atlas.required, place.listeners, delays)
    and not would_cover(atlas, place, delays, station)
    and not would_help(atlas, place, delays, station)
}

proof fn nothing_to_credit(
  repair: Draft,
  atlas: Atlas,
  place: Place,
  delays: [Delay],
  scope: Scope,
  cities: [Size],
) {
  require repair.best_gain >= 0, is_no_use(atlas, place, delays, repair.station)
  claim is_credited(repair, repair, atlas, place, delays, scope, cities)
}

proof fn no_use_out_of_range(atlas: Atlas, place: Place, delays: [Delay], station: Int) {
  require every listener in place.listeners { listener.station != station }
  claim is_no_use(atlas, place, delays, station)

  after = mended(atlas, delays, station)
  prove every listener in place.listeners {
    delay_of(after, listener.station) == delay_of(delays, listener.station)
  }

  warning.time_is_unique(
    time_of(atlas.required, place.listeners, delays),
    atlas.required,
    place.listeners,
    after,
  )
}

// The alert after a repair is between the healthy one and the one before it.
proof fn no_use_if_healthy(atlas: Atlas, place: Place, delays: [Delay], station: Int) {
  require are_possible(delays, atlas)
  require is_time_of(
    time_of(atlas.required, place.listeners, delays),
    atlas.required,
    place.listeners,
    all_on_time(atlas.allowed_delays),
  )
  require are_distinct(place.listeners, delays.size)
  claim is_no_use(atlas, place, delays, station)

  on_time = all_on_time(atlas.allowed_delays)
  after = mended(atlas, delays, station)
  time = time_of(atlas.required, place.listeners, delays)
  time_after = time_of(atlas.required, place.listeners, after)
  warning.worse_is_never_sooner(place.listeners, atlas.required, on_time, time, after, time_after)
  warning.worse_is_never_sooner(place.listeners, atlas.required, after, time_after, delays, time)
}

// What `Draft.credit` needs to know about a station that's in the place's range.
proof fn mending_a_listener(
  atlas: Atlas,
  place: Place,
  delays: [Delay],
  at: Size,
  one_short: Size?,
  detected: Size?,
  repaired: Size?,
) {
  require are_possible(delays, atlas), are_distinct(place.listeners, delays.size)
  require at < place.listeners.size
  require is_time_of(one_short, atlas.required - 1, place.listeners, delays)
  require is_time_of(detected, atlas.required, place.listeners, delays)

  spec listener = place.listeners[at]
  spec allowed = atlas.allowed_delays[listener.station]
  spec after = mended(atlas, delays, listener.station)

  require repaired == detection_after_repair(
    one_short,
    detected,
    listener.travel,
    delays[listener.station],
    allowed,
  )

  claim repaired == time_of(atlas.required, place.listeners, after)
  claim working(place.listeners, after)
    == working(place.listeners, delays) + Int(delays[listener.station] is none)

  shortcut_is_exact(place.listeners, at, delays, allowed, atlas.required, one_short, detected)
}

// The steps from a repair's gain at each place to the rise in a city's average.
part of board

proof fn gains_add_up(
  atlas: Atlas,
  scope: Scope,
  city: Size,
  delays: [Delay],
  station: Size,
  before: [Outlook],
  after: [Outlook],
  count: Int,
) {
  require is_map_of(before, atlas, delays, scope, city)
  require is_map_of(after, atlas, mended(atlas, delays, station), scope, city)
  require 0 <= count <= atlas.places.size
  decreases count
  claim people_in(atlas, city) * forecast.total_warning(after[..count], atlas.shares)
    == people_in(atlas, city) * forecast.total_warning(before[..count], atlas.shares)
      + atlas.places[..count].sum(
        place => [city].sum(only => weighted_gain(atlas, place, delays, station, scope, only))
      )

  if count > 0 {
    gains_add_up(atlas, scope, city, delays, station, before, after, count - 1)
  }
}

proof fn shares_add_up(atlas: Atlas, scope: Scope, city: Size, map: [Outlook], count: Int) {
  require map.size == atlas.places.size, 0 <= count <= map.size
  require every at, place in atlas.places {
    atlas.shares.of_all(map[at].sources) == share_at(atlas, place, scope, city)
  }

  decreases count
  claim forecast.total_share(map[..count], atlas.shares)
    == atlas.places[..count].sum(place => share_at(atlas, place, scope, city))

  if count > 0 { shares_add_up(atlas, scope, city, map, count - 1) }
}

proof fn population_cancels(people: Int, gain: Int, weight: Int) {
  require people >= 1, weight >= 0
  claim average_of(people * gain, people * weight) == average_of(gain, weight)
}

proof fn rounding_loses_one(total: Int, gain: Int, weight: Int) {
  require weight >= 0
  claim average_of(gain, weight)
    <= average_of(total + gain, weight) - average_of(total, weight)
    <= average_of(gain, weight) + 1
}

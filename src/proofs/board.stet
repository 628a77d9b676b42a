// The steps from a repair's gain at each place to the rise in a city's average.
part of board

proof fn gains_add_up(
  atlas: Atlas,
  scope: Scope,
  city: Size,
  delays: [Delay],
  station: Size,
  before: [Outlook],
  after: [Outlook],
  count: Int,
) {
  require is_map_of(before, atlas, delays, scope, city)
  require is_map_of(after, atlas, mended(atlas, delays, station), scope, city)
  require 0 <= count <= atlas.places.size
  decreases count
  claim people_in(atlas, city) * forecast.total_warning(after[..count], atlas.shares)
    == people_in(atlas, city) * forecast.total_warning(before[..count], atlas.shares)
      + atlas.places[..count].sum(
        place => [city].sum(only => weighted_gain(atlas, place, delays, station, scope, only))
      )

  if count > 0 {
    gains_add_up(atlas, scope, city, delays, station, before, after, count - 1)
  }
}

proof fn rounding_loses_one(total: Int, gain: Int, count: Int) {
  require total >= 0, gain >= 0, count >= 1
  claim gain / count <= (total + gain) / count - total / count <= gain / count + 1
}

// What doesn't depend on the stations' health: the travel times from each of the grid's places, and
// which cities each place counts for.
import ./earth { Point }
import ./health
import ./network { Network, Population, Speed, Station, Zone }
import ./shares { Division, Shares, Source, Sources, source_count }
import ./warning { Delay, Listener, Millis, is_time_of }

pub data Place {
  listeners: List<Listener>,
  shaking: List<Millis>,     // when the S wave reaches each city
  healthy_detection: Size?,  // when the required reports are in, if every station is on time
  // For each city, the zones that hold this place and reach that far. It's empty if none holds it.
  threats: List<Sources>,
}

// The earthquakes that the figures go by.
pub type Scope = all_zones | zone(Source) | whole_grid

pub spec fn Place.threatens(self, city: Int, zone: Int) -> Bool {
  @threats.get(city) is some(zones) and zones.has(zone)
}

// Says that the share that this source gives to the place counts for the city.
pub spec fn Place.counts_in(self, source: Int, scope: Scope, city: Int) -> Bool {
  match scope {
    :all_zones => @threatens(city, source)
    :zone(chosen) => source == chosen and @threatens(city, source)
    :whole_grid => source == shares.whole_grid
  }
}

pub fn Place.sources(self, scope: Scope, city: Size) -> Sources {
  claim every source in 0..source_count { result.has(source) == @counts_in(source, scope, city) }

  match scope {
    :whole_grid => Sources.empty().and_also(shares.whole_grid)
    _ if @threats.is_empty() => Sources.empty()
    :all_zones => @threats[city]
    :zone(chosen) if @threats[city].has(chosen) => Sources.empty().and_also(chosen)
    :zone(_) => Sources.empty()
  }
}

pub type Atlas {
  pub readonly places: List<Place>,
  pub readonly allowed_delays: List<Millis>,
  pub readonly city_count: Size,
  pub readonly required: Int,
  pub readonly processing: Millis,
  pub readonly shares: Shares,
  pub readonly populations: List<Population>,
} where required >= 1 and places.size >= 1 and populations.size == city_count
  claim every place in @places {
    are_distinct(place.listeners, @allowed_delays.size) and place.shaking.size == @city_count
  }

  // Every second lost is measured from this.
  claim every place in @places {
    is_time_of(place.healthy_detection, @required, place.listeners, all_on_time(@allowed_delays))
  }

pub spec fn all_on_time(allowed_delays: [Millis]) -> [Delay] {
  claim result.size == allowed_delays.size
  claim every station, allowed in allowed_delays { result[station] == allowed }

  allowed_delays.map(allowed => some(allowed))
}

// Says that each listener is one of the network's stations, and that none is listed twice.
pub spec fn are_distinct(listeners: [Listener], station_count: Int) -> Bool {
  every i, listener in listeners {
    listener.station < station_count and every j in 0..i { listeners[j].station < listener.station }
  }
}

pub fn Atlas.of(network: Network) -> Atlas {
  claim result.required == network.required_detections
    and result.processing == network.processing_seconds.units
    and result.city_count == network.cities.size
    and result.allowed_delays.size == network.stations.size
    and result.places.size == network.grid.rows * network.grid.columns
  claim every station, site in network.stations {
    result.allowed_delays[station] == site.allowed_delay_seconds.units
  }

  claim every at, place in result.places {
    place.listeners == listeners_of(network, network.grid.center_of(at))
      and place.shaking == shaking_times(network, network.grid.center_of(at))
  }

  claim every city, site in network.cities { result.populations[city] == (site.population else 1) }

  claim every at, place in result.places {
    are_threats(place.threats, network, places_held(network), at)
  }

  claim are_shares(result.shares, network.zone_list(), places_held(network))

  held = places_held(network)
  allowed_delays: List<Millis> = network.stations.map(station => health.allowed_delay(station))
  on_time: List<Delay> = allowed_delays.map(delay => delay)
  places = List.filled_by(network.grid.place_count(), place => {
    epicenter = network.grid.center_of(place)
    listeners = listeners_of(network, epicenter)
    Place {
      healthy_detection: warning.detect(listeners, on_time, network.required_detections),
      listeners,
      shaking: shaking_times(network, epicenter),
      threats: threats_of(network, held, place),
    }
  })

  Atlas {
    places,
    allowed_delays,
    city_count: network.cities.size,
    required: network.required_detections,
    processing: network.processing_seconds.units,
    shares: shares_of(network.zone_list(), held),
    populations: network.cities.map(city => city.population else 1),
  }
}

// Says, for each zone and each place, whether the zone holds the place.
fn places_held(network: Network) -> List<List<Bool>> {
  network.zone_list().map(zone => zone.shape().places_held(network.grid))
}

// Says that each zone's weight is shared equally among all of the places that it holds. Only the
// ratios of the shares matter, so they're all multiplied by one scale.
spec fn are_shares(given: Shares, zones: [Zone], held: [List<Bool>]) -> Bool {
  held.size == zones.size and given.of_source(shares.whole_grid) == 1 and any scale: Scale {
    scale.factor >= 1 and every source, zone in zones {
      given.of_source(source) * held[source].count(is_held => is_held) == zone.weight * scale.factor
    }
  }
}

// A number that may be too large for an Int.
spec data Scale { factor: Int }

fn shares_of(zones: [Zone], held: [List<Bool>]) -> Shares {
  require held.size == zones.size
  claim are_shares(result, zones, held)

  divisions = List.filled_by(zones.size, zone => Division {
    weight: zones[zone].weight,
    places: held[zone].count(is_held => is_held),
  })

  given = Shares.of(divisions)
  spec scale = Scale { factor: shares.common_denominator(divisions) }
  prove scale.factor >= 1 and every source, zone in zones {
    given.of_source(source) * held[source].count(is_held => is_held) == zone.weight * scale.factor
  }

  given
}

// Says that a place counts for a city in just the zones that hold it and reach that far.
spec fn are_threats(threats: [Sources], network: Network, held: [List<Bool>], place: Size) -> Bool {
  every city, site in network.cities {
    every source in 0..source_count {
      (threats.get(city) is some(zones) and zones.has(source))
        == (network.zone_list().get(source) is some(zone)
          and held.get(source) is some(places)
          and places.get(place) == true
          and earth.surface_km(network.grid.center_of(place), site.point()) <= zone.reach_km)
    }
  }
}

fn threats_of(network: Network, held: [List<Bool>], place: Size) -> List<Sources> {
  require held.size == network.zone_list().size, held.all(places => place < places.size)
  claim are_threats(result, network, held, place)

  if not held.any(places => places[place]) { return [] }
  epicenter = network.grid.center_of(place)
  network.cities.map(city => {
    zones_within(earth.surface_km(epicenter, city.point()), network.zone_list(), held, place)
  })
}

// Returns the zones that hold the place, and whose earthquakes do harm at this distance.
fn zones_within(distance_km: F64, zones: [Zone], held: [List<Bool>], place: Size) -> Sources {
  claim every source in 0..source_count {
    result.has(source)
      == (source < zones.size and held[source][place] and distance_km <= zones[source].reach_km)
  }

  var within = Sources.empty()
  for source, zone in zones {
    if held[source][place] and distance_km <= zone.reach_km { within = within.and_also(source) }
  }

  within
}

// The first distance is never over the second, except by rounding.
spec fn is_in_range(network: Network, epicenter: Point, site: Station) -> Bool {
  not (earth.north_south_km(epicenter, site.point()) > network.detection_range_km)
    and not (earth.surface_km(epicenter, site.point()) > network.detection_range_km)
}

fn listeners_of(network: Network, epicenter: Point) -> List<Listener> {
  // No station is listed twice, which would make it count as two detections.
  claim are_distinct(result, network.stations.size)

  // The listeners are just the stations in range, and they detect the P wave.
  claim every station, site in network.stations {
    is_in_range(network, epicenter, site) == any listener in result { listener.station == station }
  }

  claim every listener in result {
    distance = earth.surface_km(epicenter, network.stations[listener.station].point())
    listener.travel == travel_time(distance, network.grid.depth_km, network.p_wave_km_per_second)
  }

  var listeners = List<Listener>()
  for station, site in network.stations {
    invariant every listener in listeners { listener.station < station }

    // This rules out most of a large network's stations, with no trigonometry.
    if earth.north_south_km(epicenter, site.point()) > network.detection_range_km { continue }
    distance = earth.surface_km(epicenter, site.point())
    if distance > network.detection_range_km { continue }
    travel = travel_time(distance, network.grid.depth_km, network.p_wave_km_per_second)
    listeners.push(Listener { station, travel })
  }

  listeners
}

fn shaking_times(network: Network, epicenter: Point) -> List<Millis> {
  claim result.size == network.cities.size

  network.cities.map(city => {
    distance = earth.surface_km(epicenter, city.point())
    travel_time(distance, network.grid.depth_km, network.s_wave_km_per_second)
  })
}

// The wave goes straight from the focus at a steady speed.
fn travel_time(surface_km: F64, depth_km: F64, speed: Speed) -> Millis {
  millis = (surface_km.hypot(depth_km) / speed * 1000.0).round()
  millis.to_int() else panic("the ranges of positions and speeds keep this small")
}

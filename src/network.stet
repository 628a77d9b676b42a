// The network file: the stations, the cities, the grid, the zones and the speeds of the waves.
import json { Json }
import ./earth { Grid, Latitude, Longitude, Point }
import ./outline { Outline }

pub type Seconds = Decimal(3) where 0 <= it <= 1_000_000

// The range catches a speed that was given in meters a second.
pub type Speed = F64 where 0.1 <= it <= 20.0, "must be 0.1 to 20"
pub type Range = F64 where it > 0.0, "must be above 0"
pub type Quorum = Int where it >= 1

// A heartbeat names its station or spare by this code, in a line of words.
pub type Code = Text
  where it.size > 0 and it.bytes.all(byte => '!' <= byte <= '~'), "must be one word in ASCII"

pub data Station {
  code: Code,
  latitude: Latitude,
  longitude: Longitude,
  allowed_delay_seconds: Seconds,
  spare: Code? = none,  // a second sensor in the same vault
}

Station is Json { null_is_none = false }

// Which of a vault's two sensors one is.
pub type Role = station | spare

pub type Population = Int where 1 <= it <= 50_000_000

pub data City {
  name: Text,
  latitude: Latitude,
  longitude: Longitude,
  population: Population? = none,
}

City is Json { null_is_none = false }

pub const max_zones = 20

pub type Weight = Int where 1 <= it <= 1000
pub type Reach = F64 where 1.0 <= it <= 2000.0, "must be 1 to 2000"
pub data Corner { latitude: Latitude, longitude: Longitude }
pub type Corners = List<Corner> where 3 <= it.size <= 100, "needs 3 to 100 corners"

// A source of earthquakes. `weight` is how likely they are, and `reach_km` how far they do harm.
pub data Zone { name: Text, weight: Weight, reach_km: Reach, outline: Corners }

pub type Zones = List<Zone> where 1 <= it.size <= max_zones, "needs 1 to 20 zones"
pub type Cities = List<City> where it.size > 0, "needs at least one city"
pub type Stations = List<Station> where it.size > 0, "needs at least one station"

pub data Network {
  name: Text,
  p_wave_km_per_second: Speed,
  s_wave_km_per_second: Speed,
  required_detections: Quorum,
  detection_range_km: Range,
  processing_seconds: Seconds,
  silent_after_seconds: Seconds,
  grid: Grid,
  cities: Cities,
  stations: Stations,
  zones: Zones? = none,
} where s_wave_km_per_second < p_wave_km_per_second, "the P wave must be faster than the S wave"

Network is Json { null_is_none = false }

// A mistake in the file. A zone or a city is known by its name, and a station or a spare by its
// code.
pub type Mistake =
  | in_zone(name: Text, json.Error)
  | in_city(name: Text, json.Error)
  | in_spare(code: Text, json.Error)
  | elsewhere(json.Error)
  | repeated_station(code: Text)
  | repeated_spare(code: Text)
  | repeated_zone(name: Text)
  | crossed_outline(name: Text)
  | empty_zone(name: Text)
  | no_population(name: Text, other: Text)

Mistake is Shown {
  fn text(self) -> LogLine {
    match self {
      :in_zone(name, error) => "in the zone {name}, {error}"
      :in_city(name, error) => "in the city {name}, {error}"
      :in_spare(code, error) => "in the spare {code}, {error}"
      :elsewhere(error) => "{error}"
      :repeated_station(code) => "two stations have the code {code}"
      :repeated_spare(code) => "the spare {code} has the code of a station or of another spare"
      :repeated_zone(name) => "two zones are called {name}"
      :crossed_outline(name) => "the outline of the zone {name} crosses or touches itself"
      :empty_zone(name) => "the zone {name} holds none of the grid's places"
      :no_population(name, other) => "the city {name} has no population, though {other} has one"
    }
  }
}

pub fn Network.from_json(bytes: [u8]) -> Network {
  claim if succeeds { have_distinct_codes(result.stations) }

  network = json.decode_strict<Network>(bytes) catch e { fail Mistake.of(e, bytes) }
  check_codes(network.stations)
  check_populations(network.cities)
  check_zones(network)
  network
}

// A sensor that was listed twice, as a station or as a spare, would count as two detections.
spec fn have_distinct_codes(stations: [Station]) -> Bool {
  every i, station in stations {
    every j in 0..i { stations[j].code != station.code }
      and if station.spare is some(code) {
        every j, other in stations { other.code != code and (j == i or other.spare != code) }
      }
  }
}

// Names the zone, city or spare that an error is in, if it's in one.
fn Mistake.of(take error: json.Error, bytes: [u8]) -> Mistake {
  if name_at(bytes, error.path, "zones") is some(name) { return :in_zone(name, error) }
  if name_at(bytes, error.path, "cities") is some(name) { return :in_city(name, error) }
  if error.path.ends_with(".spare")
      and name_at(bytes, error.path, "stations", "spare") is some(code) {
    return :in_spare(code, error)
  }

  :elsewhere(error)
}

// Returns the name of the item that a path such as "zones[1].weight" leads into, if it's in `list`.
fn name_at(bytes: [u8], path: Str, list: Str, field: Str = "name") -> Text? {
  (digits, _) = (try path.strip_prefix("{list}[")).cut(']')
  file = json.parse_with(bytes, json.Options { allow_duplicates: true }) catch _ { return none }
  try file.at(list).item(try digits.to_int()).at(field).as_text()
}

fn check_codes(stations: [Station]) {
  claim if succeeds { have_distinct_codes(stations) }

  var codes = Set<Text>()
  for at, station in stations {
    invariant every i in 0..at {
      codes.has(stations[i].code) and every j in 0..i { stations[j].code != stations[i].code }
    }

    if not codes.add(station.code) { fail Mistake.repeated_station(station.code) }
  }

  for at, station in stations {
    invariant every site in stations { codes.has(site.code) }
    invariant every i in 0..at {
      if stations[i].spare is some(code) {
        codes.has(code)
          and every site in stations { site.code != code }
          and every j in 0..i { stations[j].spare != code }
      }
    }

    if station.spare is some(code) and not codes.add(code) { fail Mistake.repeated_spare(code) }
  }
}

fn check_populations(cities: [City]) {
  counted = cities.first_where(city => city.population is not none) else return
  uncounted = cities.first_where(city => city.population is none) else return
  fail Mistake.no_population(uncounted.name, counted.name)
}

fn check_zones(network: Network) {
  var names = Set<Text>()
  for zone in network.zone_list() {
    if not names.add(zone.name) { fail Mistake.repeated_zone(zone.name) }
    if zone.shape().crosses_itself() { fail Mistake.crossed_outline(zone.name) }
    if not zone.shape().places_held(network.grid).has(true) { fail Mistake.empty_zone(zone.name) }
  }
}

pub fn Network.silent_after(self) -> Duration { Duration.from_ms(@silent_after_seconds.units) }

pub fn Network.zone_list(self) -> [Zone] {
  if @zones is some(zones) { zones } else { [] }
}

// Sensors are numbered with the stations first, and then each one's spare, whether it has one or
// not.
pub fn Network.sensor_count(self) -> Size { 2 * @stations.size }

pub fn Network.sensor(self, station: Size, role: Role) -> Size {
  match role {
    :station => station
    :spare => @stations.size + station
  }
}

// Returns none for the spare of a station that has none.
pub fn Network.sensor_code(self, sensor: Size) -> Str? {
  if sensor < @stations.size { return @stations[sensor].code }
  try @stations[sensor - @stations.size].spare
}

pub fn Zone.shape(self) -> Outline {
  Outline.of(@outline.map(corner => Point {
    latitude: corner.latitude,
    longitude: corner.longitude,
  }))
}

pub fn Station.point(self) -> Point { Point { latitude: @latitude, longitude: @longitude } }

pub fn City.point(self) -> Point { Point { latitude: @latitude, longitude: @longitude } }

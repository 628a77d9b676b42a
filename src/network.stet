// The network file: the stations, the cities, the grid and the speeds of the waves.
import json { Json }
import ./earth { Grid, Latitude, Longitude, Point }

pub type Seconds = Decimal(3) where 0 <= it <= 1_000_000

// The range catches a speed that was given in meters a second.
pub type Speed = F64 where 0.1 <= it <= 20.0, "must be 0.1 to 20"
pub type Range = F64 where it > 0.0, "must be above 0"
pub type Quorum = Int where it >= 1

// A heartbeat names its station by this code, in a line of words.
pub type Code = Text
  where it.size > 0 and it.bytes.all(byte => '!' <= byte <= '~'), "must be one word in ASCII"

pub data Station {
  code: Code,
  latitude: Latitude,
  longitude: Longitude,
  allowed_delay_seconds: Seconds,
}

pub data City { name: Text, latitude: Latitude, longitude: Longitude }

pub type Cities = List<City> where it.size > 0, "needs at least one city"
pub type Stations = List<Station> where it.size > 0, "needs at least one station"

pub data Network {
  name: Text,
  p_wave_km_per_second: Speed,
  s_wave_km_per_second: Speed,
  required_detections: Quorum,
  detection_range_km: Range,
  processing_seconds: Seconds,
  silent_after_seconds: Seconds,
  grid: Grid,
  cities: Cities,
  stations: Stations,
} where s_wave_km_per_second < p_wave_km_per_second, "the P wave must be faster than the S wave"

Network is Json

// A station that was listed twice would count as two detections.
pub data RepeatedCode { code: Text }

RepeatedCode is Shown {
  fn text(self) -> LogLine { "two stations have the code {@code}" }
}

pub fn Network.from_json(bytes: [u8]) -> Network {
  claim if succeeds {
    every i, station in result.stations {
      every j in 0..i { result.stations[j].code != station.code }
    }
  }

  network = json.decode_strict<Network>(bytes)
  var codes = Set<Text>()
  for station in network.stations {
    if not codes.add(station.code) { fail RepeatedCode { code: station.code } }
  }

  network
}

pub fn Station.point(self) -> Point { Point { latitude: @latitude, longitude: @longitude } }

pub fn City.point(self) -> Point { Point { latitude: @latitude, longitude: @longitude } }

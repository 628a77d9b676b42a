// A network that's small enough to work out by hand.
import time
import ./app { App }
import ./network { Network }

// Everything is on the equator, where a degree is 111.195 km, so the P wave crosses one in 10 s and
// the S wave in 20 s. The grid's three places are at longitudes 0, 1 and 2. A station hears the
// places within 1.5 degrees, and two have to report.
pub const equator_json = """
  \{
    "name": "Equator",
    "p_wave_km_per_second": 11.1195,
    "s_wave_km_per_second": 5.55975,
    "required_detections": 2,
    "detection_range_km": 166.8,
    "processing_seconds": 1,
    "silent_after_seconds": 10,
    "grid": \{
      "north": 0.5, "south": -0.5, "west": -0.5, "east": 2.5,
      "rows": 1, "columns": 3, "depth_km": 0
    },
    "cities": [
      \{ "name": "Far", "latitude": 0, "longitude": 4 },
      \{ "name": "Near", "latitude": 0, "longitude": 0 }
    ],
    "stations": [
      \{ "code": "AAA", "latitude": 0, "longitude": 0, "allowed_delay_seconds": 1 },
      \{ "code": "BBB", "latitude": 0, "longitude": 0.2, "allowed_delay_seconds": 1 },
      \{ "code": "CCC", "latitude": 0, "longitude": 1, "allowed_delay_seconds": 1 },
      \{ "code": "DDD", "latitude": 0, "longitude": 2, "allowed_delay_seconds": 1 }
    ]
  }
  """

pub fn equator() -> Network {
  Network.from_json(equator_json) catch e { panic("the fixture is invalid: {e}") }
}

// A moment on the day that the tests' heartbeats are dated.
pub fn at(time_of_day: Str) -> Moment {
  time.parse("2027-01-07T{time_of_day}Z") else panic("that isn't a time of day")
}

// The program at 09:00:00, having just heard from the stations given as "CODE DELAY".
pub fn equator_app(heard: [Str]) -> App {
  var app = App.new(equator(), at("09:00:00"))
  hear(edit app, "09:00:00", heard)
  app
}

pub fn two_late() -> App { equator_app(["AAA 1", "BBB 9", "CCC 1", "DDD 14"]) }

pub fn hear(edit app: App, time_of_day: Str, heard: [Str]) {
  now = at(time_of_day)
  for station in heard {
    app.heartbeats.read_line("{now} {station}", app.network, now)
  }

  app.refresh(now)
}

// Carries out what the user has asked for, as main does, though no time passes.
pub fn settle(edit app: App) {
  while app.is_behind() { app.refresh(app.now) }
}

pub fn select_station(edit app: App, station: Size) {
  app.select(:row(app.station_order().find(station) else panic("every station is listed")))
}

const sample_json: Str = embed "../sample/network.json"

// Two of the samples' stations, by their numbers.
pub const dune = 3
pub const yew = 23

// The sample network, with some of its stations and cities renamed.
pub fn sample(renamed: [(Str, Str)] = []) -> Network {
  var network = Network.from_json(sample_json) catch e { panic("the sample is invalid: {e}") }
  for (name, new_name) in renamed {
    for edit station in network.stations {
      if station.code == name { station.code = new_name }
    }

    for edit city in network.cities {
      if city.name == name { city.name = new_name }
    }
  }

  network
}

pub const zoned_json: Str = embed "../sample/zoned.json"

// The sample network, with two zones and the cities' populations.
pub fn zoned() -> Network {
  Network.from_json(zoned_json) catch e { panic("the zoned sample is invalid: {e}") }
}

// A network file in which these stations have these spares.
pub fn with_spares(file: Str, spares: [(Str, Str)]) -> Text {
  var changed = Text(file)
  for (station, spare) in spares {
    code = "\"code\": \"{station}\""
    changed = changed.replace(code, "{code}, \"spare\": \"{spare}\"")
  }

  changed
}

// The zoned sample, with spares for DUNE and YEW.
pub fn spared() -> Network {
  file = with_spares(zoned_json, [("DUNE", "DUNE-B"), ("YEW", "YEW-B")])
  Network.from_json(file) catch e { panic("the spares are invalid: {e}") }
}

// Hears a delay of 0.5 from every station and spare but these, each of which is "CODE DELAY", or
// just "CODE" if it sends nothing.
pub fn hear_all_but(edit app: App, time_of_day: Str, unusual: [Str]) {
  stations = app.network.stations
  codes = stations.map(site => Text(site.code)) + stations.filter_map(site => Text(try site.spare))
  lines =
    codes.map(code => Text(unusual.first_where(it => it.cut(' ').0 == code) else "{code} 0.5"))
  hear(edit app, time_of_day, lines.map(line => line[..]).filter(line => line.has(' ')))
}

// The program at 09:00:00, after one round of `hear_all_but`.
pub fn hearing_all_but(network: Network, unusual: [Str]) -> App {
  var app = App.new(network, at("09:00:00"))
  hear_all_but(edit app, "09:00:00", unusual)
  app
}

pub fn three_silent(network: Network = zoned()) -> App {
  hearing_all_but(network, ["DUNE", "MILL", "YEW"])
}

pub fn coast_silent() -> App {
  network = zoned()
  hearing_all_but(network, network.stations[..11].map(station => station.code[..]))
}

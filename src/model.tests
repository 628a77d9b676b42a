// A plain model of the spec, which shares no code with the program, compared with it on generated
// networks. It finds an alert by letting the clock run, and a repair's worth by making the repair.
import ./atlas { Atlas }
import ./fixtures { equator }
import ./forecast
import ./network { Network, Station }
import ./repairs
import ./warning { Delay }

// Stations stand on the equator, at whole tenths of a degree. The P wave takes a second to cross
// one, and the S wave two. So every time is a whole number of seconds, and ties are common.
type Tenths = Int where 0 <= it <= 24
type Lateness = Int where 0 <= it <= 12
type Required = Int where 1 <= it <= 4

// A station with no lateness is silent.
data Sensor { position: Tenths, allowed: Lateness, lateness: Lateness? }

type Sensors = List<Sensor> where 1 <= it.size <= 12

const epicenters = [0, 10, 20]
const city_positions = [40, 0]

fn model_warning(sensors: [Sensor], required: Int, epicenter: Int, city: Size) -> Int? {
  for second in 0..100 {
    reported = sensors.count(sensor => {
      distance = (sensor.position - epicenter).abs()
      distance <= 15
        and sensor.lateness is some(lateness)
        and distance + sensor.allowed + lateness <= second
    })

    if reported >= required {
      return max(2 * (city_positions[city] - epicenter).abs() - second - 1, 0) * 1000
    }
  }

  none
}

fn model_map(sensors: [Sensor], required: Int, city: Size) -> List<Int?> {
  epicenters.map(epicenter => model_warning(sensors, required, epicenter, city))
}

fn atlas_of(sensors: Sensors, required: Required) -> Atlas {
  var network = equator()
  network.required_detections = required
  network.stations = sensors.map(sensor => Station {
    code: "S",
    latitude: 0.0,
    longitude: F64(sensor.position) / 10.0,
    allowed_delay_seconds: network.processing_seconds * sensor.allowed,
  })

  Atlas.of(network)
}

fn delays_of(sensors: [Sensor]) -> List<Delay> {
  sensors.map(sensor => if sensor.lateness is some(late) {
    (sensor.allowed + late) * 1000
  } else {
    none
  })
}

test "the map and a city's figures match the model" (
  sensors: Sensors,
  required: Required,
  is_near: Bool,
) {
  city = Size(Int(is_near))
  atlas = atlas_of(sensors, required)
  map = forecast.outlooks(atlas, forecast.detections(atlas, delays_of(sensors)), city)
  expected = model_map(sensors, required, city)
  healthy = model_map(sensors.map(sensor => Sensor { ..sensor, lateness: 0 }), required, city)
  losses = List.filled_by(3, place => (healthy[place] else 0) - (expected[place] else 0))
  for place, outlook in map {
    expect outlook.warning == if expected[place] is some(lead) { :lead(lead) } else { :uncovered }
    expect outlook.lost() == losses[place] and outlook.lost() >= 0
  }

  summary = forecast.summarize(map)
  expect summary.average.millis() == expected.sum(lead => lead else 0) / 3
  expect (summary.average is :uncovered) == expected.all(lead => lead is none)
  expect summary.average_lost == losses.sum() / 3 and summary.worst_lost == losses.max()
}

test "each repair regains what making it does" (
  sensors: Sensors,
  required: Required,
  is_near: Bool,
) {
  city = Size(Int(is_near))
  atlas = atlas_of(sensors, required)
  delays = delays_of(sensors)
  ranked = repairs.rank(atlas, delays, forecast.detections(atlas, delays), [city])
  before = model_map(sensors, required, city)
  for station, sensor in sensors {
    expect ranked.count(repair => repair.station == station) == Int(sensor.lateness != 0)
    repair = ranked.first_where(listed => listed.station == station) else continue
    var mended = copy sensors
    mended[station].lateness = 0
    after = model_map(mended, required, city)
    gains = List.filled_by(3, place => (after[place] else 0) - (before[place] else 0))
    expect repair.total_gain == gains.sum() and repair.best_gain == gains.max()
    expect repair.covers == before.count(lead => lead is none) - after.count(lead => lead is none)
  }
}

// A plain model of the spec, which shares no code with the program, compared with it on generated
// networks. It finds an alert by letting the clock run, and a repair's worth by making the repair.
import ./atlas { Atlas }
import ./fixtures { equator }
import ./forecast
import ./network { Network, Station }
import ./repairs { Repair }
import ./warning { Delay }

// Stations stand on the equator, at whole tenths of a degree. The P wave takes a second to cross
// one, and the S wave two. So every time is a whole number of seconds, and ties are common.
type Tenths = Int where 0 <= it <= 24
type Lateness = Int where 0 <= it <= 12
type Required = Int where 1 <= it <= 4

// A station with no lateness is silent.
data Sensor { position: Tenths, allowed: Lateness, lateness: Lateness? }

type Sensors = List<Sensor> where 1 <= it.size <= 12

const epicenters = [0, 10, 20]
const city_positions = [40, 0]

fn Sensor.hears(self, epicenter: Int) -> Bool { (@position - epicenter).abs() <= 15 }

fn model_warning(sensors: [Sensor], required: Int, epicenter: Int, city: Size) -> Int? {
  for second in 0..100 {
    reported = sensors.count(sensor => {
      distance = (sensor.position - epicenter).abs()
      sensor.hears(epicenter)
        and sensor.lateness is some(lateness)
        and distance + sensor.allowed + lateness <= second
    })

    if reported >= required {
      return max(2 * (city_positions[city] - epicenter).abs() - second - 1, 0) * 1000
    }
  }

  none
}

fn model_map(sensors: [Sensor], required: Int, city: Size) -> List<Int?> {
  epicenters.map(epicenter => model_warning(sensors, required, epicenter, city))
}

fn atlas_of(sensors: Sensors, required: Required) -> Atlas {
  var network = equator()
  network.required_detections = required
  network.stations = sensors.map(sensor => Station {
    code: "S",
    latitude: 0.0,
    longitude: F64(sensor.position) / 10.0,
    allowed_delay_seconds: network.processing_seconds * sensor.allowed,
  })

  Atlas.of(network)
}

fn delays_of(sensors: [Sensor]) -> List<Delay> {
  sensors.map(sensor => if sensor.lateness is some(late) {
    (sensor.allowed + late) * 1000
  } else {
    none
  })
}

test "the map and a city's figures match the model" (
  sensors: Sensors,
  required: Required,
  is_near: Bool,
) {
  city = Size(Int(is_near))
  atlas = atlas_of(sensors, required)
  map = forecast.outlooks(atlas, forecast.detections(atlas, delays_of(sensors)), city)
  expected = model_map(sensors, required, city)
  healthy = model_map(sensors.map(sensor => Sensor { ..sensor, lateness: 0 }), required, city)
  losses = List.filled_by(3, place => (healthy[place] else 0) - (expected[place] else 0))
  for place, outlook in map {
    expect outlook.warning == if expected[place] is some(lead) { :lead(lead) } else { :uncovered }
    expect outlook.lost() == losses[place] and outlook.lost() >= 0
  }

  summary = forecast.summarize(map)
  expect summary.average.millis() == expected.sum(lead => lead else 0) / 3
  expect (summary.average is :uncovered) == expected.all(lead => lead is none)
  expect summary.average_lost == losses.sum() / 3 and summary.worst_lost == losses.max()
}

// Returns what making each repair does for these cities, in the order of the network file.
fn model_repairs(sensors: [Sensor], required: Int, cities: [Size]) -> List<Repair> {
  var made = List<Repair>()
  for station, sensor in sensors {
    if sensor.lateness == 0 { continue }
    var mended = copy sensors, repair = Repair { station }
    mended[station].lateness = 0
    for epicenter in epicenters {
      for city in cities {
        gain = (model_warning(mended, required, epicenter, city) else 0)
          - (model_warning(sensors, required, epicenter, city) else 0)
        repair.total_gain += gain
        repair.best_gain = max(repair.best_gain, gain)
      }

      in_range = sensors.filter(other => other.hears(epicenter))
      missing = required - in_range.count(other => other.lateness is not none)
      if sensor.lateness is none and sensor.hears(epicenter) {
        if missing == 1 { repair.covers += 1 }
        if missing > 1 and in_range.size >= required { repair.helps += 1 }
      }
    }

    made.push(repair)
  }

  made
}

// Picks the best of the repairs that are left, over and over. Of equals, it picks the first.
fn model_ranking(sensors: [Sensor], required: Int, cities: [Size]) -> List<Repair> {
  var left = model_repairs(sensors, required, cities), ranked = List<Repair>()
  while not left.is_empty() {
    most_gain = left.map(repair => repair.total_gain).max()
    var best = left.filter(repair => repair.total_gain == most_gain)
    most_covered = best.map(repair => repair.covers).max()
    best.retain(repair => repair.covers == most_covered)
    most_helped = best.map(repair => repair.helps).max()
    best.retain(repair => repair.helps == most_helped)
    ranked.push(best[0])
    left.retain(repair => repair.station != best[0].station)
  }

  ranked
}

test "the repairs and their order match the model, for each city and for both" (
  sensors: Sensors,
  required: Required,
) {
  atlas = atlas_of(sensors, required)
  delays = delays_of(sensors)
  choices: List<List<Size>> = [[0], [1], [0, 1]]
  for cities in choices {
    expect repairs.rank(atlas, delays, forecast.detections(atlas, delays), cities)
      == model_ranking(sensors, required, cities)
  }
}

// No alert from the first place beats the shaking to the second city, so a repair can cover that
// place and regain nothing.
test "ties are settled as in the model, for every state of a small network" {
  states: [Lateness?; 3] = [0, 3, none]
  sensors: Sensors = [20, 10, 0, 2].map(position => {
    Sensor { position, allowed: 12, lateness: states[each(0..3)] }
  })

  atlas = atlas_of(sensors, each(1..=3))
  delays = delays_of(sensors)
  expect repairs.rank(atlas, delays, forecast.detections(atlas, delays), [1])
    == model_ranking(sensors, atlas.required, [1])
}

// A plain model of the spec, which shares no code with the program, compared with it on generated
// networks. It finds an alert by letting the clock run, and a repair's worth by making the repair.
import big { Integer }
import ./app { App }
import ./atlas { Atlas }
import ./fixtures { at, equator, select_station, settle }
import ./forecast
import ./network { Corner, Network, Population, Station, Weight, Zone }
import ./repairs { Repair }
import ./warning { Delay }

// Stations stand on the equator, at whole tenths of a degree. The P wave takes a second to cross
// one, and the S wave two. So every time is a whole number of seconds, and ties are common.
type Tenths = Int where 0 <= it <= 24
type Lateness = Int where 0 <= it <= 12
type Required = Int where 1 <= it <= 4

// A station with no lateness is silent. `spare` is the lateness of its spare, if it has one
// working.
data Sensor { position: Tenths, allowed: Lateness, lateness: Lateness?, spare: Lateness? = none }

type Sensors = List<Sensor> where 1 <= it.size <= 12

const epicenters = [0, 10, 20]
const city_positions = [40, 0]

fn Sensor.hears(self, epicenter: Int) -> Bool { (@position - epicenter).abs() <= 15 }

fn Sensor.works(self) -> Bool { @lateness is not none or @spare is not none }

fn model_warning(sensors: [Sensor], required: Int, epicenter: Int, city: Size) -> Int? {
  for second in 0..100 {
    reported = sensors.count(sensor => {
      distance = (sensor.position - epicenter).abs()
      sensor.hears(epicenter) and [sensor.lateness, sensor.spare].any(either => {
        either is some(lateness) and distance + sensor.allowed + lateness <= second
      })
    })

    if reported >= required {
      return max(2 * (city_positions[city] - epicenter).abs() - second - 1, 0) * 1000
    }
  }

  none
}

fn model_map(sensors: [Sensor], required: Int, city: Size) -> List<Int?> {
  epicenters.map(epicenter => model_warning(sensors, required, epicenter, city))
}

fn network_of(sensors: Sensors, required: Required) -> Network {
  var network = equator()
  network.required_detections = required
  network.stations = List.filled_by(sensors.size, station => Station {
    code: "S{station}",
    latitude: 0.0,
    longitude: F64(sensors[station].position) / 10.0,
    allowed_delay_seconds: network.processing_seconds * sensors[station].allowed,
    spare: if sensors[station].spare is none { none } else { "B{station}" },
  })

  network
}

fn atlas_of(sensors: Sensors, required: Required) -> Atlas {
  Atlas.of(network_of(sensors, required))
}

fn delays_of(sensors: [Sensor]) -> List<Delay> {
  sensors.map(sensor => {
    least = [sensor.lateness, sensor.spare].filter_map(lateness => lateness).min()
    if least is some(late) { (sensor.allowed + late) * 1000 } else { none }
  })
}

test "the map and a city's figures match the model" (
  sensors: Sensors,
  required: Required,
  is_near: Bool,
) {
  city = Size(Int(is_near))
  atlas = atlas_of(sensors, required)
  map = forecast.outlooks(atlas, forecast.detections(atlas, delays_of(sensors)), :whole_grid, city)
  expected = model_map(sensors, required, city)
  healthy = model_map(sensors.map(sensor => Sensor { ..sensor, lateness: 0 }), required, city)
  losses = List.filled_by(3, place => (healthy[place] else 0) - (expected[place] else 0))
  for place, outlook in map {
    expect outlook.warning == if expected[place] is some(lead) { :lead(lead) } else { :uncovered }
    expect outlook.lost() == losses[place] and outlook.lost() >= 0
  }

  summary = forecast.summarize(map, atlas.shares) else panic("every place counts")
  expect summary.average.millis() == expected.sum(lead => lead else 0) / 3
  expect (summary.average is :uncovered) == expected.all(lead => lead is none)
  expect summary.average_lost == losses.sum() / 3 and summary.worst_lost == losses.max()
}

// A city, a place that counts for it, and how much that pair weighs in an average.
data Pair { city: Size, epicenter: Int, weight: Int }

fn equal_pairs(cities: [Size]) -> List<Pair> {
  cities.flat_map(city => List.filled_by(3, place => Pair {
    city,
    epicenter: epicenters[place],
    weight: 1,
  }))
}

fn model_lead(sensors: [Sensor], required: Int, pair: Pair) -> Int {
  model_warning(sensors, required, pair.epicenter, pair.city) else 0
}

// Returns what making each repair does for these pairs, in the order of the network file.
fn model_repairs(sensors: [Sensor], required: Int, pairs: [Pair]) -> List<Repair> {
  var made = List<Repair>()
  for station, sensor in sensors {
    if sensor.lateness == 0 { continue }
    var mended = copy sensors, repair = Repair { station, total_gain: Integer.from_int(0) }
    mended[station].lateness = 0
    for pair in pairs {
      gain = model_lead(mended, required, pair) - model_lead(sensors, required, pair)
      repair.total_gain = repair.total_gain.add_int(pair.weight * gain)
      repair.best_gain = max(repair.best_gain, gain)
    }

    for epicenter in epicenters {
      in_range = sensors.filter(other => other.hears(epicenter))
      missing = required - in_range.count(other => other.works())
      if not sensor.works() and sensor.hears(epicenter) {
        if missing == 1 { repair.covers += 1 }
        if missing > 1 and in_range.size >= required { repair.helps += 1 }
      }
    }

    made.push(repair)
  }

  made
}

fn whole(number: Integer) -> Int { number.to_int() else panic("it's small") }

// Picks the best of the repairs that are left, over and over. Of equals, it picks the first.
fn model_ranking(sensors: [Sensor], required: Int, pairs: [Pair]) -> List<Repair> {
  var left = model_repairs(sensors, required, pairs), ranked = List<Repair>()
  while not left.is_empty() {
    most_gain = left.map(repair => whole(repair.total_gain)).max()
    var best = left.filter(repair => whole(repair.total_gain) == most_gain)
    most_covered = best.map(repair => repair.covers).max()
    best.retain(repair => repair.covers == most_covered)
    most_helped = best.map(repair => repair.helps).max()
    best.retain(repair => repair.helps == most_helped)
    ranked.push(best[0])
    left.retain(repair => repair.station != best[0].station)
  }

  ranked
}

fn ranking_of(atlas: Atlas, sensors: [Sensor], cities: [Size]) -> List<Repair> {
  delays = delays_of(sensors)
  faulty = sensors.map(sensor => sensor.lateness != 0)
  repairs.rank(atlas, delays, faulty, forecast.detections(atlas, delays), :whole_grid, cities)
}

test "the repairs and their order match the model, for each city and for both" (
  sensors: Sensors,
  required: Required,
) {
  atlas = atlas_of(sensors, required)
  choices: List<List<Size>> = [[0], [1], [0, 1]]
  for cities in choices {
    expect ranking_of(atlas, sensors, cities)
      == model_ranking(sensors, required, equal_pairs(cities))
  }
}

// No alert from the first place beats the shaking to the second city, so a repair can cover that
// place and regain nothing.
test "ties are settled as in the model, for every state of a small network" {
  states: [Lateness?; 3] = [0, 3, none]
  sensors: Sensors = [20, 10, 0, 2].map(position => {
    Sensor { position, allowed: 12, lateness: states[each(0..3)] }
  })

  atlas = atlas_of(sensors, each(1..=3))
  expect ranking_of(atlas, sensors, [1]) == model_ranking(sensors, atlas.required, equal_pairs([1]))
}

// A zone holds the places from one of its ends to the other. Its reach is in tenths of a degree.
type End = Int where 0 <= it <= 2
type Reach = Int where 0 <= it <= 40
data Fault { ends: (End, End), weight: Weight, reach: Reach }

type Faults = List<Fault> where it.size <= 4
data Hazard { faults: Faults, populations: [Population; 2]? }

fn Fault.holds(self, epicenter: Int) -> Bool {
  min(@ends.0, @ends.1) * 10 <= epicenter <= max(@ends.0, @ends.1) * 10
}

// Choice 0 is all zones, and the last is the whole grid. Shares are in sixths, so they're whole.
fn Hazard.pairs(self, choice: Int, cities: [Size]) -> List<Pair> {
  var pairs = equal_pairs(cities)
  for edit pair in pairs {
    if not @faults.is_empty() and choice <= @faults.size {
      chosen = if choice == 0 { @faults[..] } else { @faults[choice - 1..choice] }
      pair.weight = chosen
        .filter(fault => fault.holds(pair.epicenter))
        .filter(fault => (city_positions[pair.city] - pair.epicenter).abs() <= fault.reach)
        .sum(fault => 6 * fault.weight / epicenters.count(other => fault.holds(other)))
    }

    if @populations is some(people) { pair.weight *= people[pair.city] }
  }

  pairs.filter(pair => pair.weight > 0)
}

fn with_hazard(take network: Network, hazard: Hazard) -> Network {
  for at, edit city in network.cities {
    city.population = hazard.populations.map(people => people[at])
  }

  if hazard.faults.is_empty() { return network }
  network.zones = List.filled_by(hazard.faults.size, zone => {
    Fault { ends, weight, reach } = hazard.faults[zone]
    (west, east) = (F64(min(ends.0, ends.1)) - 0.5, F64(max(ends.0, ends.1)))
    outline = [(1.0, west), (1.0, east), (-1.0, east), (-1.0, west)].map(
      ((latitude, longitude)) => Corner { latitude, longitude }
    )
    Zone { name: "Z{zone}", weight, reach_km: F64(reach) * 11.1195 + 1.0, outline }
  })

  network
}

// A station's number wraps around, so that any will do.
type Number = Int where 0 <= it <= 11
type Wait = Int where 1 <= it <= 11

type Event =
  | hear_all
  | hear(Number, delay: Lateness)
  | hear_spare(Number, delay: Lateness)
  | wait(Wait)
  | toggle(Number)
  | stop_pretending
  | next_city
  | toggle_ranking
  | step_zone(is_back: Bool)

type Events = List<Event> where it.size <= 12

// What the model keeps about a station or a spare: its last heartbeat's age and delay, in seconds.
data Heard { age: Int = 99, delay: Int = 0, is_off: Bool = false }

fn Heard.lateness(self, allowed: Int) -> Lateness? {
  if @is_off or @age > 10 { none } else { max(@delay - allowed, 0) }
}

test "the whole program's figures match the model after each event" (
  sensors: Sensors,
  required: Required,
  hazard: Hazard,
  events: Events,
) {
  var app = App.new(with_hazard(network_of(sensors, required), hazard), at("09:00:00"))
  var heard = sensors.map(_ => Heard {}), city: Size = 0, is_for_all = false, choice = 0
  var spares = sensors.map(_ => Heard {})
  for event in [Event.hear_all] + events {
    match event {
      :hear_all => for station, sensor in sensors {
        send(edit app, edit heard, "S", station, 2)
        if sensor.spare is some(delay) { send(edit app, edit spares, "B", station, delay) }
      }
      :hear(number, delay) => send(edit app, edit heard, "S", number % sensors.size, delay)
      :hear_spare(number, delay) => send(edit app, edit spares, "B", number % sensors.size, delay)
      :wait(seconds) => {
        app.refresh(app.now + 1s * seconds)
        for edit last in heard { last.age += seconds }
        for edit last in spares { last.age += seconds }
      }
      :toggle(number) => {
        station = number % sensors.size
        select_station(edit app, station)
        app.toggle_selected()
        heard[station].is_off = not heard[station].is_off
      }
      :stop_pretending => {
        app.stop_pretending()
        for edit last in heard { last.is_off = false }
      }
      :next_city => {
        app.change_city(1)
        city = 1 - city
      }
      :toggle_ranking => {
        app.toggle_ranking()
        is_for_all = not is_for_all
      }
      :step_zone(is_back) => {
        step = if is_back { -1 } else { 1 }
        app.change_scope(step)
        choice = (choice + step).floor_mod(hazard.faults.size + 2)
      }
    }

    settle(edit app)
    var current = copy sensors
    for station, edit sensor in current {
      sensor.lateness = heard[station].lateness(sensor.allowed)
      if sensor.spare is not none { sensor.spare = spares[station].lateness(sensor.allowed) }
    }

    expect_map(app, current, required, city, hazard.pairs(choice, [city]))
    for other in 0..2 {
      expect_summary(app, current, required, other, hazard.pairs(choice, [other]))
    }

    ranked_for: List<Size> = if is_for_all { [0, 1] } else { [city] }
    expect_repairs(app, current, required, hazard.pairs(choice, ranked_for))
  }
}

fn send(edit app: App, edit heard: [Heard], prefix: Str, station: Size, delay: Int) {
  app.heartbeats.read_line("{app.now} {prefix}{station} {delay}", app.network, app.now)
  app.refresh(app.now)
  edit last = heard[station]
  last.delay = if last.age == 0 { max(last.delay, delay) } else { delay }
  last.age = 0
}

fn expect_map(app: App, sensors: [Sensor], required: Int, city: Size, pairs: [Pair]) {
  for place, lead in model_map(sensors, required, city) {
    expect app.board.map[place].warning == if lead is some(ms) { :lead(ms) } else { :uncovered }
    expect app.board.map[place].counts() == pairs.any(pair => pair.epicenter == epicenters[place])
    in_range = sensors.filter(sensor => sensor.hears(epicenters[place]))
    expect app.stations_near(place) == (in_range.count(sensor => sensor.works()), in_range.size)
  }
}

fn expect_summary(app: App, sensors: [Sensor], required: Int, city: Size, pairs: [Pair]) {
  expect (app.board.summaries[city] is none) == pairs.is_empty()
  summary = app.board.summaries[city] else return
  on_time = sensors.map(sensor => Sensor { ..sensor, lateness: 0 })
  weight = pairs.sum(pair => pair.weight)
  total = pairs.sum(pair => pair.weight * model_lead(sensors, required, pair))
  healthy_total = pairs.sum(pair => pair.weight * model_lead(on_time, required, pair))
  losses =
    pairs.map(pair => model_lead(on_time, required, pair) - model_lead(sensors, required, pair))
  expect summary.average.millis() == total / weight
  expect summary.average_lost == (healthy_total - total) / weight
  expect summary.worst_lost == losses.max()
  expect (summary.average is :uncovered)
    == pairs.all(pair => model_warning(sensors, required, pair.epicenter, city) is none)
}

fn expect_repairs(app: App, sensors: [Sensor], required: Int, pairs: [Pair]) {
  ranking = model_ranking(sensors, required, pairs)
  weight = pairs.sum(pair => pair.weight)
  expect app.board.repairs.size == ranking.size
  for row, repair in app.board.repairs {
    expected = ranking[row]
    expect Repair { ..repair, total_gain: expected.total_gain } == expected

    // The model's shares are in other units, so the totals are compared as exact fractions.
    expect repair.total_gain.mul_int(weight) == expected.total_gain.mul(app.board.repair_weight)
    expect app.board.average_gain(repair)
      == if weight == 0 { 0 } else { whole(expected.total_gain) / weight }
  }
}

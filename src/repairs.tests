import ./fixtures { equator }
import ./forecast

const far = 0
const near = 1

fn ranked(atlas: Atlas, delays: [Delay], cities: [Size]) -> List<Repair> {
  faulty = delays.map(delay => delay != 1000)
  rank(atlas, delays, faulty, forecast.detections(atlas, delays), :whole_grid, cities)
}

test "a healthy network needs no repairs" {
  expect ranked(Atlas.of(equator()), [1000, 1000, 1000, 1000], [far]).is_empty()
}

test "the order depends on the city" {
  atlas = Atlas.of(equator())
  delays: List<Delay> = [none, 1000, 1000, 4000]
  expect ranked(atlas, delays, [far]) == [
    Repair { station: 0, total_gain: Integer.from_int(8000), best_gain: 8000 },
    Repair { station: 3, total_gain: Integer.from_int(0) },
  ]

  late_at_both_ends: List<Delay> = [1000, 9000, 1000, 14_000]
  expect ranked(atlas, late_at_both_ends, [far]).map(repair => repair.station) == [1, 3]
  expect ranked(atlas, late_at_both_ends, [near]).map(repair => repair.station) == [3, 1]
}

test "a repair that covers a place regains all of its warning" {
  expect ranked(Atlas.of(equator()), [1000, 1000, 1000, none], [far, near])
    == [Repair { station: 3, total_gain: Integer.from_int(56_000), best_gain: 28_000, covers: 1 }]
}

test "when no repair is enough by itself, the one that most places need comes first" {
  repairs = ranked(Atlas.of(equator()), [none, none, none, none], [far])
  expect repairs.map(repair => (repair.station, repair.total_gain.to_int(), repair.helps))
    == [(2, 0, 3), (0, 0, 2), (1, 0, 2), (3, 0, 2)]
}

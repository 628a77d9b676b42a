import ./fixtures { equator }

const far = 0
const near = 1

fn on_equator(delays: [Delay], city: Size) -> List<Outlook> {
  atlas = Atlas.of(equator())
  outlooks(atlas, detections(atlas, delays), :whole_grid, city)
}

fn warnings(delays: [Delay], city: Size) -> List<Warning> {
  on_equator(delays, city).map(seen => seen.warning)
}

fn summary(delays: [Delay], city: Size) -> Summary {
  summarize(on_equator(delays, city), Atlas.of(equator()).shares) else panic("every place counts")
}

const three = Integer.from_int(3)

// At the first place, the second report is BBB's, after 2 s of travel and 1 s of delay. Processing
// takes 1 s more, and the S wave takes 80 s to reach Far.
test "a healthy network gives the warnings that were worked out by hand" {
  expect warnings([1000, 1000, 1000, 1000], far) == [:lead(76_000), :lead(50_000), :lead(28_000)]
  expect warnings([1000, 1000, 1000, 1000], near) == [:lead(0), :lead(10_000), :lead(28_000)]
  expect summary([1000, 1000, 1000, 1000], far)
    == Summary { average: :lead(51_333), average_lost: 0, worst_lost: 0, weight: three }
}

test "a late station costs its lateness, until another overtakes it" {
  expect warnings([1000, 4000, 1000, 1000], far) == [:lead(73_000), :lead(48_000), :lead(28_000)]
  expect summary([1000, 4000, 1000, 1000], far)
    == Summary { average: :lead(49_666), average_lost: 1666, worst_lost: 3000, weight: three }
}

test "a place that's uncovered loses all of its warning, and stays in the average" {
  expect warnings([1000, 1000, 1000, none], far) == [:lead(76_000), :lead(50_000), :uncovered]
  expect summary([1000, 1000, 1000, none], far)
    == Summary { average: :lead(42_000), average_lost: 9333, worst_lost: 28_000, weight: three }
}

test "a city has no average when no place is covered" {
  expect summary([none, none, 1000, none], far).average == :uncovered
}

test "depth lengthens the path of both waves" {
  var network = equator()
  network.grid.depth_km = 111.195 * 0.75
  place = Atlas.of(network).places[1]
  expect place.listeners[0].travel == 12_500 and place.listeners[2].travel == 7500
  expect place.shaking[near] == 25_000
}

test "the range holds to the north and south too" {
  var network = equator()
  network.stations[0].latitude = 1.49
  network.stations[1].latitude = -1.51
  expect Atlas.of(network).places[0].listeners.map(listener => listener.station) == [0, 2]
}

const listeners = [
  Listener { station: 0, travel: 5000 },
  Listener { station: 1, travel: 1000 },
  Listener { station: 3, travel: 3000 },
]

test "the alert waits for the last of the required reports" {
  expect detect(listeners, [100, 200, 0, 300], 1) == 1200
  expect detect(listeners, [100, 200, 0, 300], 2) == 3300
  expect detect(listeners, [100, 200, 0, 300], 3) == 5100
}

test "a late station is overtaken by one that's farther away" {
  expect detect(listeners, [100, 9000, 0, 300], 2) == 5100
}

test "reports that arrive together each count" {
  expect detect(listeners, [0, 4000, 0, 2000], each(1..=3)) == 5000
}

test "a station that's silent or out of range doesn't count" {
  expect detect(listeners, [100, none, 0, 300], 2) == 5100
  expect detect(listeners, [100, none, 0, 300], 3) is none
  expect detect([], [0], 1) is none
}

test "a warning is what's left before the shaking" {
  expect Warning.of(3000, 1000, 10_000) == :lead(6000)
  expect Warning.of(3000, 1000, each(4000, 500)) == :lead(0)
  expect Warning.of(none, 1000, 10_000) == :uncovered
}

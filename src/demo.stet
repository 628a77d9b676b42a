// A made-up network whose stations fail and recover, for trying the program without a real one.
import ./network { Network }

const network_file: [u8] = embed "../sample/zoned.json"
const story_length = 90s

// From `start` until `end`, a station sends heartbeats with this delay, or sends none.
data Trouble { code: Str, start: Duration, end: Duration, delay_seconds: F64? = none }

const story = [
  Trouble { code: "SAGE", start: 0s, end: 60s },
  Trouble { code: "HAWK", start: 0s, end: 45s, delay_seconds: 6.5 },
  Trouble { code: "DUNE", start: 1s, end: 70s },
  Trouble { code: "OPAL", start: 5s, end: 80s, delay_seconds: 3.2 },
  Trouble { code: "ELKH", start: 10s, end: 55s },
  Trouble { code: "FERN", start: 20s, end: 50s },
  Trouble { code: "LARK", start: 30s, end: 75s, delay_seconds: 12.0 },
]

pub fn network() -> Network {
  Network.from_json(network_file) catch e { panic("the sample network is invalid: {e}") }
}

// Returns the lines that a log would get now, when the demo has run for `elapsed`.
pub fn heartbeat_lines(network: Network, elapsed: Duration, now: Moment) -> List<Text> {
  time = Duration.from_ms(elapsed.ms() % story_length.ms())
  network.stations.filter_map(station => {
    trouble = story.first_where(it => it.code == station.code and it.start <= time < it.end)
    delay = if trouble is some(current) { try current.delay_seconds } else { 0.6 }
    "{now} {station.code} {delay}"
  })
}

test "the story's stations are in the network, and all recover before it repeats" {
  sample = network()
  expect story.all(trouble => sample.stations.any(station => station.code == trouble.code))
  lines = heartbeat_lines(sample, 85s, Moment.epoch())
  expect lines.size == sample.stations.size and lines.all(line => line.ends_with(" 0.6"))
}

import ./fixtures { at, dune, equator, spared, yew }

fn after_reading(lines: [Str], network: Network = equator()) -> Heartbeats {
  var heartbeats = Heartbeats.new(network)
  for line in lines { heartbeats.read_line(line, network, at("09:00:05")) }
  heartbeats
}

fn Heartbeats.statuses(self, network: Network, now: Moment) -> List<Status> {
  @vaults(network, now).map(vault => vault.status)
}

// Each station that has a spare, with that spare's status.
fn Heartbeats.spare_statuses(self, network: Network, now: Moment) -> List<(Int, Status)> {
  var found = List<(Int, Status)>()
  for station, vault in @vaults(network, now) {
    if vault.spare_status is some(status) { found.push((station, status)) }
  }

  found
}

fn first_status(lines: [Str], time_of_day: Str) -> Status {
  after_reading(lines).statuses(equator(), at(time_of_day))[0]
}

test "a station is on time up to its allowed delay, and silent if it was never heard" {
  heartbeats = after_reading([
    "2027-01-07T09:00:00Z AAA 0.2",
    "  2027-01-07T10:00:00.5+01:00\tBBB  1.000000 \r",
    "2027-01-07T09:00:00Z CCC 1.001",
    "",
    "# a comment",
  ])
  expect heartbeats.statuses(equator(), at("09:00:05"))
    == [:on_time, :on_time, :late(1001), :silent]
  expect heartbeats.skipped_count == 0
}

test "a station goes silent when its heartbeat is too old" {
  expect first_status(["2027-01-07T09:00:00Z AAA 0.2"], "09:00:10") == :on_time
  expect first_status(["2027-01-07T09:00:00Z AAA 0.2"], "09:00:10.001") == :silent
}

test "the order of the lines makes no difference" {
  older = "2027-01-07T09:00:00Z AAA 9"
  quick = "2027-01-07T09:00:01Z AAA 0.5"
  slow = "2027-01-07T09:00:01Z AAA 3"
  expect first_status(each([older, quick], [quick, older]), "09:00:05") == :on_time
  expect first_status(each([slow, quick], [quick, slow]), "09:00:05") == :late(3000)
}

test "a heartbeat from the future doesn't keep a station alive" {
  lines: List<Str> = ["2027-01-07T09:00:00Z AAA 3", "2027-01-07T09:00:20Z AAA 0.2"]
  expect first_status(lines, "09:00:05") == :late(3000)
  expect first_status(lines, "09:00:20") == :silent
  expect first_status(["2027-01-07T09:00:07Z AAA 0.2"], "09:00:05") == :on_time
}

test "after the clock is set back, a station is silent until it's heard again" {
  var heartbeats = after_reading(["2027-01-07T09:00:00Z AAA 0.2"])
  expect heartbeats.statuses(equator(), at("08:00:00"))[0] == :silent
  heartbeats.read_line("2027-01-07T08:00:00Z AAA 3", equator(), at("08:00:00"))
  expect heartbeats.statuses(equator(), at("08:00:00"))[0] == :late(3000)
}

test "a station whose delays turn negative goes silent on time" {
  lines: List<Str> = ["2027-01-07T09:00:00Z AAA 0.2", "2027-01-07T09:00:05Z AAA -0.02"]
  expect first_status(lines, "09:00:10") == :on_time
  expect first_status(lines, "09:00:10.001") == :silent
}

test "a bad line is skipped, with its reason" {
  (line, problem) = each(
    ("2027-01-07T09:00:00Z AAA", Problem.malformed),
    ("2027-01-07T09:00:00Z AAA 1 2", Problem.malformed),
    ("09:00:00 AAA 1", Problem.bad_time),
    ("2027-01-07T09:00:00Z ZZZ 1", Problem.unknown_station),
    ("2027-01-07T09:00:00Z AAA -0.0001", Problem.negative_delay(0)),
    ("2027-01-07T09:00:00Z CCC -1e300", Problem.negative_delay(2)),
    ("2027-01-07T09:00:00Z AAA NaN", Problem.bad_delay),
    ("2027-01-07T09:00:00Z AAA 1e300", Problem.bad_delay),
    ("2027-01-07T09:00:07.001Z AAA 1", Problem.in_the_future),
    ("9999-01-07T09:00:00Z AAA 1", Problem.in_the_future),
  )
  heartbeats = after_reading([line])
  expect heartbeats.last_skipped == SkippedLine { text: line, problem }
  expect heartbeats.skipped_count == 1 and heartbeats.latest.all(beat => beat is none)
}

test "whatever else is in the log, a station that stops goes silent" (noise: List<List<u8>>) {
  var heartbeats = after_reading(["2027-01-07T09:00:00Z AAA 0.2"])
  for line in noise {
    heartbeats.read_line(line, equator(), at("09:00:05"))
    heartbeats.read_line(concat(["2027-01-07T09:00:05Z BBB ", line]), equator(), at("09:00:05"))
  }

  // The noise may have a true heartbeat of this station's, which can be dated up to 09:00:07.
  is_heard_again = noise.any(line => {
    [stamp, code, delay] = line.words().list() else return false
    code == "AAA" and time.parse(stamp) is not none and delay.to_float() is not none
  })

  deadline = if is_heard_again { "09:00:17.001" } else { "09:00:11" }
  expect heartbeats.statuses(equator(), at(deadline))[0] == :silent
}

type Second = Int where 0 <= it <= 9
type Halves = Int where 0 <= it <= 4
data Sent { is_from_first: Bool, second: Second, delay: Halves }

// The lines are read at 09:00:05, so those of the last two seconds are in the future.
test "a station's status comes from its latest heartbeat, in any log" (log: List<Sent>) {
  lines = log.map(sent => {
    code = if sent.is_from_first { "AAA" } else { "BBB" }
    "2027-01-07T09:00:0{sent.second}Z {code} {F64(sent.delay) / 2.0}"
  })

  heartbeats = after_reading(lines.map(line => line[..]))
  expect heartbeats.skipped_count == log.count(sent => sent.second > 7)
  for station in 0..2 {
    own = log.filter(sent => sent.is_from_first == (station == 0) and sent.second <= 7)
    latest = own.map(sent => (sent.second, sent.delay)).max()
    for now in 5..20 {
      expected: Status = match latest {
        some((second, delay)) if now - second <= 10 => if delay > 2 {
          :late(delay * 500)
        } else {
          :on_time
        }
        else => :silent
      }

      expect heartbeats.statuses(equator(), at("09:00:{now.zero_pad(2)}"))[station] == expected
    }
  }
}

test "a delay is rounded to a millisecond" {
  (text, millis) =
    each(("0.84", 840), ("1.0004", 1000), ("1.0006", 1001), ("86400", 86_400_000), ("-0.00", 0))
  expect parse_delay(text, 0) == millis
}

test "a spare goes by its station's allowed delay, and its heartbeats aren't the station's" {
  network = spared()
  heartbeats =
    after_reading(["2027-01-07T09:00:00Z DUNE-B 2", "2027-01-07T09:00:00Z YEW-B 2"], network)
  expect heartbeats.skipped_count == 0
  expect heartbeats.statuses(network, at("09:00:10")).all(status => status is :silent)

  expect heartbeats.spare_statuses(network, at("09:00:10"))
    == [(dune, :late(2000)), (yew, :on_time)]
  expect heartbeats.spare_statuses(network, at("09:00:10.001")) == [(dune, :silent), (yew, :silent)]
}

test "neither its station's heartbeat nor a bad line of its own keeps a spare working" {
  (line, reason) = each(
    ("2027-01-07T09:00:00Z DUNE-B -1", "DUNE-B's delay is negative"),
    ("2027-01-07T09:00:08Z DUNE-B 1", "dated in the future"),
    ("2027-01-07T09:00:00Z MILL-B 1", "no such station"),
  )
  network = spared()
  heartbeats = after_reading(["2027-01-07T09:00:00Z DUNE 1", line], network)
  expect heartbeats.last_skipped is some(skipped) and skipped.problem.message(network) == reason
  expect heartbeats.spare_statuses(network, at("09:00:09")) == [(dune, :silent), (yew, :silent)]
}

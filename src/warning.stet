// When the alert goes out for an earthquake at one place, and how much warning that leaves.
// Times are whole milliseconds since the earthquake began.

// The limit is some 30 years. No wave or delay comes near it, and sums of these can't overflow.
pub type Millis = Int where 0 <= it <= 1_000_000_000_000

// How long a station's report takes to arrive, or none if it's silent and no spare stands in.
pub type Delay = Millis?

// A station that's within range of a place, and how long the P wave takes to reach it.
pub data Listener { station: Size, travel: Millis }

// `lead(0)` is a covered place whose alert comes no sooner than the shaking.
pub type Warning = uncovered | lead(Millis)

pub spec fn delay_of(delays: [Delay], station: Int) -> Delay {
  if 0 <= station < delays.size { delays[station] } else { none }
}

pub spec fn working(listeners: [Listener], delays: [Delay]) -> Int {
  listeners.count(listener => delay_of(delays, listener.station) is not none)
}

pub spec fn reported_by(listeners: [Listener], delays: [Delay], time: Int) -> Int {
  listeners.count(listener => {
    delay_of(delays, listener.station) is some(delay) and listener.travel + delay <= time
  })
}

// Says that `time` is the first moment by which `count` working stations have reported, or that
// it's none and there aren't so many.
pub spec fn is_time_of(time: Int?, count: Int, listeners: [Listener], delays: [Delay]) -> Bool {
  moment = time else return working(listeners, delays) < count
  moment >= 0
    and working(listeners, delays) >= count
    and reported_by(listeners, delays, moment) >= count
    and (moment == 0 or reported_by(listeners, delays, moment - 1) < count)
}

// The one time that `is_time_of` allows.
pub spec fn time_of(count: Int, listeners: [Listener], delays: [Delay]) -> Int? {
  opaque

  claim is_time_of(result, count, listeners, delays)

  if count <= 0 { return 0 }
  if working(listeners, delays) < count { return none }
  latest = 2_000_000_000_000
  prove reported_by(listeners, delays, latest) == working(listeners, delays)
  first_time_in(-1, latest, count, listeners, delays)
}

// Halves the time between a moment with too few reports and one with enough.
spec fn first_time_in(
  too_soon: Int,
  enough: Int,
  count: Int,
  listeners: [Listener],
  delays: [Delay],
) -> Int {
  require too_soon < enough
  require reported_by(listeners, delays, too_soon) < count <= reported_by(listeners, delays, enough)
  decreases enough - too_soon
  claim too_soon < result <= enough
  claim reported_by(listeners, delays, result - 1) < count <= reported_by(listeners, delays, result)

  if too_soon + 1 == enough { return enough }
  middle = too_soon + (enough - too_soon) / 2
  if reported_by(listeners, delays, middle) < count {
    first_time_in(middle, enough, count, listeners, delays)
  } else {
    first_time_in(too_soon, middle, count, listeners, delays)
  }
}

pub proof fn time_is_unique(time: Int?, count: Int, listeners: [Listener], delays: [Delay]) {
  require is_time_of(time, count, listeners, delays)
  claim time == time_of(count, listeners, delays)
}

// Returns the time of each working station's report, earliest first.
fn report_times(listeners: [Listener], delays: [Delay]) -> List<Size> {
  claim result.size == working(listeners, delays) and result.is_sorted()
  claim every time: Int {
    result.count(report => report <= time) == reported_by(listeners, delays, time)
  }

  var reports = List<Size>()
  for listener in listeners {
    if delays[listener.station] is some(delay) { reports.push(listener.travel + delay) }
  }

  reports.sort()
  reports
}

proof fn counts_around(reports: [Size], at: Int) {
  require reports.is_sorted(), 0 <= at < reports.size
  claim reports.count(report => report <= reports[at]) >= at + 1
  claim reports.count(report => report <= reports[at] - 1) <= at
}

// Returns when the last of the required reports arrives, or none if too few stations are working.
pub fn detect(listeners: [Listener], delays: [Delay], required: Int) -> Size? {
  require required >= 0
  claim is_time_of(result, required, listeners, delays)

  if required == 0 { return 0 }
  reports = report_times(listeners, delays)
  if required > reports.size { return none }
  proof counts_around(reports, required - 1)
  reports[required - 1]
}

// `shaking` is when the S wave reaches the city.
pub fn Warning.of(detected: Size?, processing: Millis, shaking: Millis) -> Warning {
  claim (result is :uncovered) == (detected is none)
  claim if detected is some(time) and result is :lead(lead) {
    if time + processing <= shaking { time + processing + lead == shaking } else { lead == 0 }
  }

  time = detected else return :uncovered
  :lead(max(shaking - (time + processing), 0))
}

// The time that a city gets. An uncovered place gives it none.
pub fn Warning.millis(self) -> Millis {
  match self {
    :uncovered => 0
    :lead(millis) => millis
  }
}

// Says that each station has stayed as it was, become slower or gone silent.
pub spec fn is_no_better(after: [Delay], before: [Delay]) -> Bool {
  after.size == before.size and every station, delay in after {
    if delay is some(slower) { before[station] is some(faster) and faster <= slower }
  }
}

// Losing stations, or their falling behind, never covers a place or brings its alert forward.
pub proof fn worse_is_never_sooner(
  listeners: [Listener],
  count: Int,
  before: [Delay],
  time_before: Int?,
  after: [Delay],
  time_after: Int?,
) {
  require is_no_better(after, before)
  require is_time_of(time_before, count, listeners, before)
  require is_time_of(time_after, count, listeners, after)
  claim if time_after is some(later) { time_before is some(sooner) and sooner <= later }
}

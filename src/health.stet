// What the heartbeats say about each sensor, which is a station or a spare.
import time
import ./network { Network, Role, Station }
import ./warning { Delay, Millis }

// How far the clock that stamps the heartbeats may be ahead of this computer's.
const clock_tolerance = 2s

// A heartbeat has lapsed once its sensor has been found silent in spite of it.
pub data Heartbeat { received: Moment, delay: Millis, has_lapsed: Bool = false }

pub type Status = on_time | late(Millis) | silent

// The status of a station, and that of its spare if it has one.
pub data Vault { status: Status, spare_status: Status? }

pub spec fn Vault.status_of(self, role: Role) -> Status? {
  if role is :station { @status } else { @spare_status }
}

pub spec fn Vault.has_working_sensor(self) -> Bool {
  @status is not :silent or (@spare_status is some(spare) and spare is not :silent)
}

pub fn Vault.has_working_spare(self) -> Bool { @spare_status is some(:on_time | :late(_)) }

// A heartbeat from the future would keep a dead sensor alive until that time came.
fn Heartbeat.is_ahead_of(self, now: Moment) -> Bool { @received - now > clock_tolerance }

fn Heartbeat.counts_at(self, now: Moment, silent_after: Duration) -> Bool {
  not @has_lapsed and now - @received <= silent_after and not @is_ahead_of(now)
}

pub fn Status.of(
  latest: Heartbeat?,
  allowed: Millis,
  silent_after: Duration,
  now: Moment,
) -> Status {
  claim (result is not :silent)
    == (latest is some(beat) and not beat.has_lapsed and -2s <= now - beat.received <= silent_after)
  claim if result is :late(delay) { latest?.delay == delay and delay > allowed }
  claim if result is :on_time { latest is some(beat) and beat.delay <= allowed }

  beat = latest else return :silent
  if not beat.counts_at(now, silent_after) { return :silent }
  if beat.delay > allowed { :late(beat.delay) } else { :on_time }
}

// The delay that a sensor counts at.
pub fn Status.delay(self, allowed: Millis) -> Delay {
  claim (result is none) == (self is :silent)
  claim if self is :on_time { result == allowed }
  claim if self is :late(measured) { result == measured }

  match self {
    :on_time => allowed
    :late(delay) => delay
    :silent => none
  }
}

pub fn allowed_delay(station: Station) -> Millis { station.allowed_delay_seconds.units }

spec fn is_recent(beat: Heartbeat, network: Network, now: Moment) -> Bool {
  not beat.has_lapsed
    and -2s <= now - beat.received <= Duration.from_ms(network.silent_after_seconds.units)
}

// Says that this is the status that a sensor's latest heartbeat gives it. `site` is the station
// that it stands at.
pub spec fn is_status_of(
  status: Status,
  latest: Heartbeat?,
  site: Station,
  network: Network,
  now: Moment,
) -> Bool {
  beat = latest else return status is :silent
  works = is_recent(beat, network, now)
  allowed = site.allowed_delay_seconds.units
  match status {
    :silent => not works
    :on_time => works and beat.delay <= allowed
    :late(delay) => works and beat.delay > allowed and delay == beat.delay
  }
}

pub type Problem =
  | malformed
  | bad_time
  | bad_delay
  | negative_delay(sensor: Size)
  | unknown_station
  | in_the_future
  | too_long

pub fn Problem.message(self, network: Network) -> Text {
  match self {
    :malformed => "expected a time, a station and a delay"
    :bad_time => "the time isn't like 2027-01-07T09:30:00Z"
    :bad_delay => "the delay isn't a number of seconds"
    :negative_delay(sensor) => {
      code = network.sensor_code(sensor) else panic("the line had its code")
      "{code}'s delay is negative"
    }
    :unknown_station => "no such station"
    :in_the_future => "dated in the future"
    :too_long => "far too long for a heartbeat"
  }
}

const max_shown_bytes = 500

// The text is laid out for every frame, so its size mustn't be up to the log.
pub type SkippedLine { pub readonly text: Text, pub readonly problem: Problem }
  claim @text.size <= max_shown_bytes

// The latest heartbeat of each sensor, by the network's numbers.
pub type Heartbeats {
  sensors_by_code: Map<Text, Size>,
  pub readonly latest: List<Heartbeat?>,
  pub readonly skipped_count: Size = 0,
  pub readonly last_skipped: SkippedLine? = none,
}
  claim every _, sensor in @sensors_by_code { sensor < @latest.size }
  claim every method {
    identical(@sensors_by_code, old @sensors_by_code) and @latest.size == old @latest.size
  }

pub fn Heartbeats.new(network: Network) -> Heartbeats {
  // Every sensor's code is known, and leads to that sensor. Nothing has been heard yet.
  claim every site in network.stations {
    result.sensors_by_code.has(site.code)
      and if site.spare is some(code) { result.sensors_by_code.has(code) }
  }

  claim every code, sensor in result.sensors_by_code {
    network.stations.get(sensor)?.code == code
      or (network.stations.get(sensor - network.stations.size) is some(site) and site.spare == code)
  }

  claim result.latest.size == network.sensor_count() and result.latest.all(beat => beat is none)

  var sensors_by_code = Map<Text, Size>()
  for station, site in network.stations {
    sensors_by_code[site.code] = network.sensor(station, :station)
    if site.spare is some(code) { sensors_by_code[code] = network.sensor(station, :spare) }
  }

  Heartbeats { sensors_by_code, latest: List.filled(network.sensor_count(), none) }
}

// Takes in a line such as "2027-01-07T09:30:00Z ALDR 0.84". One that makes no sense is counted and
// skipped, since the other stations still have to be followed.
pub fn Heartbeats.read_line(edit self, line: [u8], network: Network, now: Moment) {
  // A line changes only its own sensor's heartbeat, and only to the one that it gives.
  claim every sensor, held in @latest {
    held == (old @latest)[sensor]
      or ((old self).parse(line.trim(), now) returns (named, beat)
        and named == sensor
        and held == beat)
  }

  // The sensor is left with the later of the two, unless the clock has been set back.
  claim if not line.trim().starts_with("#") {
    if (old self).parse(line.trim(), now) returns (sensor, beat) {
      @latest[sensor] == later_of((old @latest)[sensor], beat, network, now)
    }
  }

  // A good line that isn't too old leaves its sensor working, whatever came before it.
  claim if not line.trim().starts_with("#") {
    if (old self).parse(line.trim(), now) returns (sensor, beat) {
      if is_recent(beat, network, now) {
        @latest[sensor] is some(kept) and is_recent(kept, network, now)
      }
    }
  }

  // A sensor whose clock is fast can't keep itself working.
  claim if line.trim().word_list() is [_, _, delay] and is_negative(delay) {
    @latest == old @latest
  }

  text = line.trim()
  if text.is_empty() or text.starts_with("#") { return }
  (sensor, beat) = @parse(text, now) catch problem {
    @skip(text, problem)
    return
  }

  if replaces(beat, @latest[sensor], network.silent_after(), now) { @latest[sensor] = beat }
}

pub fn Heartbeats.skip(edit self, line: [u8], problem: Problem) {
  claim @latest == old @latest

  @skipped_count += 1
  @last_skipped = SkippedLine { text: line.utf8_lossy().first_bytes(max_shown_bytes), problem }
}

fn Heartbeats.parse(self, line: [u8], now: Moment) -> (Size, Heartbeat) {
  // A heartbeat has its line's date, which isn't in the future, and is for the sensor it names.
  claim if succeeds {
    line.word_list() is [stamp, code, _]
      and time.parse(stamp) == result.1.received
      and result.1.received - now <= 2s
      and not result.1.has_lapsed
      and @sensors_by_code.get(code.utf8_lossy()) == result.0
  }

  [stamp, code, seconds] = line.words().list() else fail Problem.malformed
  received = time.parse(stamp) else fail Problem.bad_time
  sensor = @sensors_by_code.get(code.utf8_lossy()) else fail Problem.unknown_station
  beat = Heartbeat { received, delay: parse_delay(seconds, sensor) }
  if beat.is_ahead_of(now) { fail Problem.in_the_future }
  (sensor, beat)
}

fn parse_delay(text: [u8], sensor: Size) -> Millis {
  seconds = text.to_float() else fail Problem.bad_delay
  if seconds < 0.0 { fail Problem.negative_delay(sensor) }
  millis = (seconds * 1000.0).round().to_int() else fail Problem.bad_delay
  Millis.of(millis) else fail Problem.bad_delay
}

spec fn is_negative(word: [u8]) -> Bool { word.to_float() is some(number) and number < 0.0 }

spec fn later_of(held: Heartbeat?, beat: Heartbeat, network: Network, now: Moment) -> Heartbeat {
  other = held else return beat
  if other.has_lapsed and is_recent(beat, network, now) { return beat }
  if other.received - now > 2s or other.received < beat.received { return beat }
  if other.received == beat.received and other.delay < beat.delay { beat } else { other }
}

// Lines may be out of order, so the later time wins, and in a tie the longer delay. But once this
// computer's clock has been set back, the one that's held may be in the future, or have lapsed in
// spite of a later date than the new one's.
fn replaces(beat: Heartbeat, held: Heartbeat?, silent_after: Duration, now: Moment) -> Bool {
  other = held else return true
  if other.has_lapsed and beat.counts_at(now, silent_after) { return true }
  other.is_ahead_of(now) or (beat.received, beat.delay) > (other.received, other.delay)
}

// Without this, a sensor that had stopped would come back to life if the clock were set back, when
// the time of its last heartbeat came round again.
pub fn Heartbeats.mark_lapsed(edit self, network: Network, now: Moment) {
  // Only the marks change, and only those of the sensors that are silent now.
  claim every sensor, held in old @latest {
    if held is some(beat) {
      @latest[sensor] == Heartbeat { ..beat, has_lapsed: not is_recent(beat, network, now) }
    } else {
      @latest[sensor] is none
    }
  }

  silent_after = network.silent_after()
  for edit held in @latest {
    if edit held is some(beat) { beat.has_lapsed = not beat.counts_at(now, silent_after) }
  }
}

pub fn Heartbeats.vaults(self, network: Network, now: Moment) -> List<Vault> {
  claim are_vaults_of(result, network)
  claim every station, site in network.stations {
    every role: Role {
      if result[station].status_of(role) is some(status) {
        is_status_of(status, @latest[network.sensor(station, role)], site, network, now)
      }
    }
  }

  List.filled_by(network.stations.size, station => {
    has_spare = network.stations[station].spare is not none
    Vault {
      status: @status(network, station, :station, now),
      spare_status: if has_spare { @status(network, station, :spare, now) } else { none },
    }
  })
}

fn Heartbeats.status(self, network: Network, station: Size, role: Role, now: Moment) -> Status {
  allowed = allowed_delay(network.stations[station])
  Status.of(@latest[network.sensor(station, role)], allowed, network.silent_after(), now)
}

// Says that there's a status for just the network's stations and spares, and that a late one is
// over its allowed delay.
pub spec fn are_vaults_of(vaults: [Vault], network: Network) -> Bool {
  vaults.size == network.stations.size and every station, site in network.stations {
    (vaults[station].spare_status is none) == (site.spare is none) and every role: Role {
      if vaults[station].status_of(role) is some(:late(delay)) {
        delay > site.allowed_delay_seconds.units
      }
    }
  }
}

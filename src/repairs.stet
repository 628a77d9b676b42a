// What mending each late or silent station would regain, if it were the only one to be mended.
import ./atlas { Atlas, Place }
import ./warning { Delay, Listener, Millis, Warning, is_time_of, reported_by, working }

pub data Repair {
  station: Size,
  total_gain: Int = 0,  // milliseconds, added up over the places and the cities
  best_gain: Int = 0,   // the most for one city from one place
  covers: Size = 0,     // how many uncovered places it would cover
  helps: Size = 0,      // how many it would bring closer to that, which need other repairs too
}

// Repairs that regain the same go by what they do for uncovered places. So when it takes two
// repairs to regain anything, those two still come before one that's no use.
fn Repair.priority(self) -> (Int, Int, Int) { (-@total_gain, -@covers, -@helps) }

// Returns a repair for each station that's late or silent, with the best for these cities first.
// `detections` has to be what `forecast.detections` gives for these delays.
pub fn rank(atlas: Atlas, delays: [Delay], detections: [Size?], cities: [Size]) -> List<Repair> {
  claim every i in 1..result.size { result[i - 1].total_gain >= result[i].total_gain }

  var repairs = List.filled_by(delays.size, station => Repair { station })
  for at, place in atlas.places {
    add_gains(edit repairs, atlas, place, delays, detections[at], cities)
  }

  repairs.retain(repair => delays[repair.station] != atlas.allowed_delays[repair.station])
  repairs.sort_by(repair => repair.priority())
  repairs
}

fn add_gains(
  edit repairs: [Repair],
  atlas: Atlas,
  place: Place,
  delays: [Delay],
  detected: Size?,
  cities: [Size],
) {
  // Nothing can be regained where the alert is as early as in a healthy network.
  if detected == place.healthy_detection { return }

  one_short = warning.detect(place.listeners, delays, atlas.required - 1)
  for listener in place.listeners {
    delay = delays[listener.station]
    edit repair = repairs[listener.station]
    allowed = atlas.allowed_delays[listener.station]
    repaired = detection_after_repair(one_short, detected, listener.travel, delay, allowed)
    if detected is none and delay is none {
      if repaired is none { repair.helps += 1 } else { repair.covers += 1 }
    }

    if repaired == detected { continue }
    for city in cities {
      gain = Warning.of(repaired, atlas.processing, place.shaking[city]).millis()
        - Warning.of(detected, atlas.processing, place.shaking[city]).millis()
      repair.total_gain += gain
      repair.best_gain = max(repair.best_gain, gain)
    }
  }
}

// Returns when the required reports would be in if one station's delay came down to `allowed`,
// without going through the other stations again. `one_short` is when all but one are in now.
fn detection_after_repair(
  one_short: Size?,
  detected: Size?,
  travel: Millis,
  delay: Delay,
  allowed: Millis,
) -> Size? {
  others = try one_short
  if delay is some(slow) and travel + slow <= others { return detected }
  with_repair = max(others, travel + allowed)
  min(with_repair, detected else with_repair)
}

// The shortcut gives just what starting again with the station mended would.
pub proof fn shortcut_is_exact(
  listeners: [Listener],
  at: Size,
  delays: [Delay],
  allowed: Millis,
  required: Int,
  one_short: Size?,
  detected: Size?,
) {
  require at < listeners.size, listeners[at].station < delays.size, required >= 1
  require every i, other in listeners { i == at or other.station != listeners[at].station }
  require (delays[listeners[at].station] else allowed) >= allowed
  require is_time_of(one_short, required - 1, listeners, delays)
  require is_time_of(detected, required, listeners, delays)

  claim is_time_of(
    detection_after_repair(
      one_short,
      detected,
      listeners[at].travel,
      delays[listeners[at].station],
      allowed,
    ),
    required,
    listeners,
    delays.with_item_at(listeners[at].station, allowed),
  )
}
